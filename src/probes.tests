// A list of every command, for the tests that ask the same of them all.
import server/scenarios { CommandResult, start_command, write_file }
import ./harness { fence, with_game }

// Each command, with the arguments that might be turned on a plan of Ann's for week 2.
pub const probes: List<Text> = [
  "new",
  "join eve",
  "start",
  "say Hello",
  "status",
  "rules",
  "account",
  "account 1",
  "account 2",
  "wait",
  "wait 1",
  "wait 2",
  "plan 1 hoe a",
  "plan 3 rest",
  "plan 2 rest",
  "plan 2 pick c2",
  "plan 2 sow flowers c2",
  "plan 2 pay ann 11",
  "plan 2 pay ann 1 if flowers c2",
  "try rest",
  "try sow pumpkin a2, sow tomato a1",
  "try pay ann 1 if flowers c2",
  "try pay ann 11",
  "ahead",
  "ahead 1-3 hoe a",
  "ahead 2-3 rest",
  "ahead 2-3 pick c2, pay ann 11",
]

pub fn first_word(text: Str) -> Text { text.trim().cut(' ').0 }

test "every command is probed for a leak" with scenarios {
  with_game([], () => {
    listed = fence("--help").lines().filter(line => line.starts_with("  ") and line[2].is_letter())
    expect Set.of(listed.map(first_word)) == Set.of(probes.map(first_word))
  })
}

// Lists all that a user is told by each probe, by default another one than Ann. Every probe begins
// from the same season.
pub fn told_by_probes(saved: [u8], name: Str, program: Str = "stranger") -> List<CommandResult> {
  var told = List<CommandResult>()
  for probe in probes {
    write_file("season", saved)
    command = start_command("{name} {probe}", program: program)

    // Someone who's waiting wakes at each remark.
    if command.wait_for_exit(10ms) is none {
      _ = fence("--as ann say Hello")
      if command.wait_for_exit(1s) is none { command.signal(:kill) }
    }

    exit_code = command.wait_for_exit(1s) else panic("it has ended or been killed")
    told.push(CommandResult { exit_code, stdout: command.stdout(), stderr: command.stderr() })
  }

  told
}
