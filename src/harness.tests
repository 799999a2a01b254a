// Helpers for the tests that run the real main on a simulated machine.
import file_details
import io
import sim
import unix
import server/scenarios { CommandResult, HostProcess, read_file_bytes, run_command }
import ./main

// Runs a command that has to succeed, and returns what it printed.
pub fn fence(arguments: Str) -> Text {
  result = run_command(arguments)
  expect result.stderr == "" and result.exit_code == 0
  result.stdout
}

pub fn fence_all(commands: [Text], folder: Str = ".") {
  for command in commands {
    _ = fence(if folder == "." { command } else { "-f {folder} {command}" })
  }
}

pub fn refusal(exit_code: Int, message: Str) -> CommandResult {
  CommandResult { exit_code, stderr: "fence: {message}\n" }
}

// How a command stands after a second. The exit code is none if it's still waiting.
pub fn outcome(command: HostProcess) -> (Int?, Text, Text) {
  (command.wait_for_exit(1s), command.stdout(), command.stderr())
}

pub fn saved_season() -> List<u8> { read_file_bytes("season") else panic("a season was saved") }

// A command gives up, with nothing changed, if the one that holds the lock stays paused.
pub const gave_way: List<Text> = ["holding the folder"]

// The commands that set up a scene for `with_game`. The first weeks of seed 1 are fair, wet and
// wet.
pub const lobby: List<Text> = ["new --seed 1", "join ann", "join bob"]
pub const started: List<Text> = lobby + ["start"]
pub const hourly_weeks = in_rounds_of(1h, started)

// Ann has filed for week 1, and Bob hasn't.
pub const ann_has_filed: List<Text> = started + ["--as ann plan 1 sow beans c2"]

// Only Cat has yet to file for week 1. The three commands below are for this scene.
pub const one_to_file: List<Text> = lobby + [
  "join cat",
  "start",
  "--as ann plan 1 sow beans c2",
  "--as bob plan 1 sow tomato a2, pay ann 3",
]

pub const replacement = "--as ann plan 1 sow flowers c2, pay bob 1"
pub const last_plan = "--as cat plan 1 sow pumpkin a1"
pub const cats_weeks_away = "--as cat ahead 1-3 sow pumpkin a1, pay ann 1"

// The same scene, with weeks of another length than a day.
pub fn in_rounds_of(round: Duration, setup: [Text]) -> List<Text> {
  setup.map(command => if command.starts_with("new") {
    "{command} --round {round}"
  } else {
    command
  })
}

pub fn own_main() -> u8 { main.main() }

pub fn strangers_main() -> u8 {
  var process = unix.FakeProcess.new()
  process.own_user = 1001
  with Process = take process { main.main() }
}

// Runs a command as a second user.
pub fn as_stranger(arguments: Str) -> CommandResult { run_command(arguments, program: "stranger") }

// Plays a scene on a new machine, once the commands in `setup` have succeeded. A command runs
// `program`, unless it names another, and then it runs `other`.
pub fn with_game(
  setup: [Text],
  program: concurrent fn() -> u8 = own_main,
  other: concurrent fn() -> u8 = strangers_main,
  scene: fn(),
) {
  scenarios.run(program, autostart: false, other_programs: _ => other(), () => {
    fence_all(setup)
    scene()
  })
}

// Runs the test once for each of a command's file operations, with the command paused before that
// one while `meanwhile` runs. In the last runs the command ends first, and the second result is
// none.
pub fn interrupt<T>(
  command: Str,
  most_operations: Int = 60,
  meanwhile: concurrent fn() -> T,
) -> (CommandResult, T?) {
  operation = each(1..=most_operations)
  results =
    sim.pause_at_file_operation(operation, 48h, () => run_command(command), _ => meanwhile())
  if operation == most_operations { expect results.1 is none }  // So no operation was left out.
  results
}

// The lock's mode, or none if it's missing.
pub const lock_modes: List<Int?> = [0o666, 0o444, 0o000, none]

pub fn set_lock(mode: Int?) {
  if mode is some(bits) { file_details.chmod(".lock", bits) } else { io.remove(".lock") }
}

pub fn replay_line(seed: Int) -> Text {
  "To replay this season's weather and weeds, use `fence new --seed {seed}`.\n"
}
