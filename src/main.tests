// These tests run the real main on a simulated machine.
import server/scenarios {
  CommandResult, check_all_or_nothing, check_concurrent, read_file_bytes, run_command, write_file,
}

// Runs a command that has to succeed, and returns what it printed.
fn fence(arguments: Str) -> Text {
  result = run_command(arguments)
  expect result.stderr == "" and result.exit_code == 0
  result.stdout
}

fn refusal(exit_code: Int, message: Str) -> CommandResult {
  CommandResult { exit_code, stderr: "fence: {message}\n" }
}

fn with_lobby(scene: fn()) {
  scenarios.run(main, autostart: false, () => {
    for command in ["new --seed 1", "join ann", "join bob"] { _ = fence(command) }
    scene()
  })
}

test "gardeners join until one of them starts the season" with scenarios {
  with_lobby(() => {
    expect run_command("new") == refusal(4, "this folder already has a season")
    expect run_command("join Ann") == refusal(1, "another gardener has that name")
    expect run_command("join a,b").exit_code == 2
    expect fence("start").contains("Week 1")
    expect run_command("join cat") == refusal(1, "the season has already started")
  })
}

test "the folder comes from the option, or else the variable" with scenarios {
  scenarios.run(main, autostart: false, () => {
    _ = fence("new --folder lane")
    _ = fence("FENCE_FOLDER=lane join ann")
    expect fence("FENCE_FOLDER=elsewhere -f lane").contains("ann")
    expect run_command("").exit_code == 4 and run_command("-f elsewhere").exit_code == 4
    expect read_file_bytes(".lock") is none
  })
}

test "a damaged season is reported, and left as it is" (position: u16, flip: u8) with scenarios {
  with_lobby(() => {
    var saved = read_file_bytes("season") else panic("the lobby saved a season")
    at = Int(position) % saved.size
    if flip == 0 { saved.truncate(at) } else { saved[at] ^= flip }
    write_file("season", saved)
    expect run_command("join cat").exit_code == 4
    expect read_file_bytes("season") == saved
  })
}

// A command gives up, with nothing changed, if the one that holds the lock stays paused.
const gave_way: List<Text> = ["holding the folder"]

test "gardeners can join while others join or start" with scenarios {
  commands = ["join cat", "join dan", "start"]
  with_lobby(
    () => check_concurrent(each(commands), each(commands), reads: ["status"], busy: gave_way)
  )
}

test "whatever fails, a gardener has joined or hasn't" with scenarios {
  with_lobby(() => check_all_or_nothing("join cat", reads: ["status"]))
}
