// The seed is a secret until the show, and then it replays the season.
import server/scenarios { CommandResult, move_clock, run_command, write_file }
import ../harness { fence, fence_all, lobby, replay_line, saved_season, with_game }
import ../probes { told_by_probes }
import ../weather

test "`new` doesn't print the seed, whether it's drawn or chosen" with scenarios {
  with_game([], () => {
    expect fence(each("new", "new --seed 469853")).lines() == [
      "The allotments are open. Take a plot with `fence join NAME`.",
      "To let other users play, give them write permission on the folder.",
    ]
  })
}

test "no command prints the seed in any week before the show" with scenarios {
  with_game([], () => {
    var told =
      ["new --seed 469853", "join ann", "join bob", "start"].map(command => run_command(command))
    move_clock(each(0..12) * 24h)
    saved = saved_season()
    told.append(told_by_probes(saved, "--as ann", "main"))
    expect told.all(result => not (result.stdout + result.stderr).contains("469853"))
  })
}

// Finds two seeds with the same first week, and the same weather as far as week 2's forecast.
fn look_alikes(first: Int) -> (Int, Int) {
  var seen = Map<Text, Int>(), seed = first
  loop {
    outlook = [2, 3].map(week => weather.sky_of(seed, week).weather)
    other = seen.get_or_insert("{weather.sky_of(seed, 1)} {outlook}", seed)
    if other != seed { return (other, seed) }
    seed += 1
  }
}

// Lists all that the user who begins a season is told, and could ask, until week 2 is open.
fn told_to_founder(seed: Int) -> List<CommandResult> {
  var told = List<CommandResult>()
  with_game([], () => {
    for command in ["new --seed {seed}", "join ann", "join bob", "join cat"] {
      told.push(run_command(command))
    }

    for command in ["status", "start", "status"] {
      told.push(run_command(command))
      saved = saved_season()
      told.append(told_by_probes(saved, "--as ann", "main"))
      write_file("season", saved)
      move_clock(24h)
    }
  })

  told
}

test "whoever begins a season is told nothing of its future but the forecast" (first: i32)
    with scenarios {
  (one, other) = look_alikes(first)
  told = told_to_founder(one)
  expect told == told_to_founder(other)
  expect told.any(result => result.stdout.contains("Week 2 of 12"))
}

test "the seed follows the show's table, once week 12 has resolved" with scenarios {
  with_game(lobby, () => {
    var told = fence("start")
    for week in 1..=11 {
      for command in ["--as ann plan {week} rest", "--as bob plan {week} rest", "wait {week}", ""] {
        told.add(fence(command))
      }
    }

    told.add(fence("--as ann plan 12 rest") + fence(""))
    expect not told.contains("--seed")

    ending = "1.  bob     10     10           0     0 lb\n\n" + replay_line(1)
    for command in ["--as bob plan 12 rest", "wait 12", "wait 1", ""] {
      expect fence(command).ends_with(ending)
    }

    talk = fence("--as ann say Again?")
    expect fence("").ends_with("{ending}\n{talk}")
  })
}

// Returns all the accounts of a season in which nobody files, and the command that its show gives
// for replaying it.
fn idle_season(folder: Str, begin: Str) -> (Text, Text) {
  fence_all([Text(begin), "join ann", "join bob", "start"], folder)
  move_clock(12 * 24h)
  accounts = List.filled_by(12, at => fence("-f {folder} account {at + 1}")).join("")
  show = fence("-f {folder}")
  (accounts, show.cut_text("`fence ").1?.trim_suffix("`.\n") else panic("it says how to replay"))
}

// Plays a season, and then replays it as its show says to. Returns the seed that the show printed.
fn replayed_seed(folder: Str, begin: Str) -> Int {
  (accounts, replay) = idle_season(folder, begin)
  expect idle_season("{folder}-again", replay) == (accounts, replay)
  replay.strip_prefix("new --seed ")?.to_int() else panic("it prints a seed")
}

test "the show's last line does replay the season" with scenarios {
  with_game([], () => { expect replayed_seed("lane", "new --seed -5") == -5 })
}

// The first number of 18 digits.
const long_seed = 100_000_000_000_000_000

test "drawn seeds are too many to try, and each replays its season" with scenarios {
  with_game([], () => {
    var seeds = Set<Int>()
    for lane in 0..20 { seeds.add(replayed_seed("lane{lane}", "new")) }
    expect seeds.size == 20 and seeds.any(seed => seed >= long_seed)
  })
}
