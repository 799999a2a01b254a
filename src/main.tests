// These tests run the real main on a simulated machine.
import server/scenarios { CommandResult, move_clock, run_command, start_command, write_file }
import ./harness {
  ann_has_filed, as_stranger, fence, fence_all, in_rounds_of, lobby, refusal, replay_line,
  saved_season, started, with_game,
}
import ./probes { told_by_probes }
import ./weather

test "gardeners join until one of them starts the season" with scenarios {
  with_game(lobby, () => {
    expect run_command("new") == refusal(4, "this folder already has a season")
    expect run_command("join Ann") == refusal(1, "another gardener has that name")
    expect run_command("join a,b").exit_code == 2
    expect as_stranger("start") == refusal(1, "you have no plot here")
    expect run_command("--as dan start") == refusal(1, "no gardener has that name")
    expect fence("start").contains("Week 1")
    expect run_command("join cat") == refusal(1, "the season has already started")
  })
}

test "a plan can be replaced until the last one is filed" with scenarios {
  with_game(ann_has_filed, () => {
    expect fence("plan 1 Sow tomato a1 hoe b --as ann")
      == "Your sealed plan for week 1: sow tomato a1, hoe b\nWaiting for bob.\n"
    expect fence("--as bob plan 1 rest").starts_with("You filed last. Week 1 was fair.")
    expect run_command("--as ann plan 1 hoe a")
      == refusal(3, "late: week 1 has closed, and your earlier plan counted: sow tomato a1, hoe b")
    expect fence("--as bob plan 1 rest") == "Week 1 has closed, and that's the plan that counted.\n"
    expect fence("").contains("Week 2 of 12") and fence("").contains("Waiting for ann, bob.")
  })
}

test "a replacement with a mistake in it leaves the earlier plan standing" with scenarios {
  with_game(ann_has_filed, () => {
    expect run_command("--as ann plan 1 sow tomato a1, pick b1")
      == refusal(1, "nothing is growing in b1")
    expect run_command("--as ann plan 1 sow tomato a1, hoe d")
      == refusal(2, "expected column a, b or c, but found \"d\"")
    expect run_command("--as ann plan 2 rest") == refusal(1, "that week hasn't opened yet")
    expect run_command("plan 1 rest").exit_code == 1
    expect fence("--as ann").contains("Your sealed plan for week 1: sow beans c2\n")
  })
}

test "whoever notices the deadline resolves the week, even with a late plan" with scenarios {
  with_game(ann_has_filed, () => {
    move_clock(24h)
    expect run_command("--as bob plan 1 rest")
      == refusal(3, "late: week 1 has closed, and you had no plan")

    move_clock(-24h)
    expect fence("").contains("Week 2 of 12")
  })
}

test "a late plan is held against the whole of the one that counted in its own week"
    with scenarios {
  with_game(ann_has_filed, () => {
    fence_all(["--as bob plan 1 hoe a, pay ann 1", "--as bob plan 2 hoe b", "--as ann plan 2 rest"])

    late = refusal(3, "late: week 1 has closed, and your earlier plan counted: hoe a, pay ann 1")
    for plan in ["hoe a", "pay ann 1", "hoe a, pay ann 2", "hoe b"] {
      expect run_command("--as bob plan 1 {plan}") == late
    }

    expect fence("--as bob plan 1 hoe a, pay ann 1")
      == "Week 1 has closed, and that's the plan that counted.\n"
    expect fence("--as bob").contains("You have no plan yet.")
  })
}

test "another user can't see or replace a plan" with scenarios {
  with_game(ann_has_filed, () => {
    not_yours = refusal(1, "that plot belongs to another user")
    expect as_stranger("--as ann") == not_yours and as_stranger("--as ann plan 1 rest") == not_yours
    expect as_stranger("plan 1 rest") == refusal(1, "you have no plot here")
    expect as_stranger("").stdout.contains("Waiting for bob")
      and not as_stranger("").stdout.contains("sow")
  })
}

test "two users each speak for the plot that they joined with" with scenarios {
  with_game(["new --seed 1", "join ann"], () => {
    expect as_stranger("join bob").exit_code == 0 and as_stranger("start").exit_code == 0
    expect as_stranger("plan 1 hoe b").stdout
      == "Your sealed plan for week 1: hoe b\nWaiting for ann.\n"
    expect run_command("--as bob") == refusal(1, "that plot belongs to another user")

    account = fence("plan 1 hoe a")
    expect account.contains("ann: hoe a\n") and account.contains("bob: hoe b\n")
  })
}

test "nothing that another user is told depends on what's in an open plan" with scenarios {
  // The other user gardens Bob's plot, if there is one. Cat never files, so the week stays open.
  ring = each("ann bob cat", "cat bob ann", "ann cat")
  name = each("", "--as ann")
  with_game(["new --seed 1"], () => {
    for gardener in ring.words() {
      program = if gardener == "bob" { "stranger" } else { "main" }
      expect run_command("join {gardener}", program: program).exit_code == 0
    }

    _ = fence("start")
    move_clock(24h + 30s)  // This keeps the time left, in minutes, the same for every probe.

    var worlds = List<List<u8>>()
    payments = ring.words().map(payee => "pay {payee} 3").join(", ")
    for plan in ["rest", "sow flowers c2, sow beans a1, water c, hoe b, {payments}"] {
      _ = fence("--as ann plan 2 {plan}")
      worlds.push(saved_season())
    }

    expect told_by_probes(worlds[0], name) == told_by_probes(worlds[1], name)
  })
}

test "nothing that another user is told depends on a plan ahead that hasn't counted"
    with scenarios {
  // Ann's plan for week 1 wins over her plan ahead. If she files for week 2, Bob can close that
  // too.
  filing = each("status", "plan 2 hoe a")
  name = each("", "--as ann")
  with_game(["new --seed 1", "join ann"], () => {
    expect as_stranger("join bob").exit_code == 0
    fence_all(["start", "plan 1 rest"])

    var worlds = List<List<u8>>()
    worlds.push(saved_season())
    _ = fence("ahead 1-12 sow flowers c2, pick a1, pay bob 3")
    worlds.push(saved_season())

    move_clock(24h + 30s)  // This keeps the time left, in minutes, the same for every probe.
    told = worlds.map(saved => {
      write_file("season", saved)
      _ = fence(filing)
      told_by_probes(saved_season(), name)
    })

    expect told[0] == told[1]
  })
}

test "someone who waits hears nothing of a plan ahead" with scenarios {
  with_game(ann_has_filed, () => {
    waiter = start_command("--as ann wait")
    expect waiter.wait_for_exit(1s) is none
    _ = fence("--as bob ahead 1-2 hoe a")
    expect waiter.wait_for_exit(1m) is none and waiter.stdout() == ""
  })
}

test "what's said over the fence is shown that week, and then in its account" with scenarios {
  with_game(ann_has_filed, () => {
    talk = "Said over the fence in week 1:\n  ann: 3 coins for flowers?\n  bob: Deal\n"
    _ = fence("--as ann say 3 coins for flowers?")
    expect fence("--as bob say Deal") == talk and fence("").ends_with(talk)
    expect run_command("--as bob say \u{1b}[2J").exit_code == 2
    expect as_stranger("--as bob say No").exit_code == 1

    expect fence("--as bob plan 1 rest").contains(talk) and fence("account").contains(talk)
    expect not fence("").contains("Deal")
  })
}

test "a last plan from a clock that's far behind doesn't end the season" with scenarios {
  with_game(ann_has_filed, () => {
    move_clock(-30 * 24h)
    _ = fence("--as bob plan 1 rest")
    move_clock(30 * 24h)
    expect fence("").contains("Week 2 of 12")
  })
}

test "`new` doesn't print the seed, whether it's drawn or chosen" with scenarios {
  with_game([], () => {
    expect fence(each("new", "new --seed 469853")).lines() == [
      "The allotments are open. Take a plot with `fence join NAME`.",
      "To let other users play, give them write permission on the folder.",
    ]
  })
}

test "the seed follows the show's table, once week 12 has resolved" with scenarios {
  with_game(lobby, () => {
    var told = fence("start")
    for week in 1..=11 {
      for command in ["--as ann plan {week} rest", "--as bob plan {week} rest", "wait {week}", ""] {
        told.add(fence(command))
      }
    }

    told.add(fence("--as ann plan 12 rest") + fence(""))
    expect not told.contains("--seed")

    ending = "1.  bob     10     10           0     0 lb\n\n" + replay_line(1)
    for command in ["--as bob plan 12 rest", "wait 12", "wait 1", ""] {
      expect fence(command).ends_with(ending)
    }

    talk = fence("--as ann say Again?")
    expect fence("").ends_with("{ending}\n{talk}")
  })
}

// Finds two seeds with the same first week, and the same weather as far as week 2's forecast.
fn look_alikes(first: Int) -> (Int, Int) {
  var seen = Map<Text, Int>(), seed = first
  loop {
    outlook = [2, 3].map(week => weather.sky_of(seed, week).weather)
    other = seen.get_or_insert("{weather.sky_of(seed, 1)} {outlook}", seed)
    if other != seed { return (other, seed) }
    seed += 1
  }
}

// Lists all that the user who begins a season is told, and could ask, until week 2 is open.
fn told_to_founder(seed: Int) -> List<CommandResult> {
  var told = List<CommandResult>()
  with_game([], () => {
    for command in ["new --seed {seed}", "join ann", "join bob", "join cat"] {
      told.push(run_command(command))
    }

    for command in ["status", "start", "status"] {
      told.push(run_command(command))
      saved = saved_season()
      told.append(told_by_probes(saved, "--as ann", "main"))
      write_file("season", saved)
      move_clock(24h)
    }
  })

  told
}

test "whoever begins a season is told nothing of its future but the forecast" (first: i32)
    with scenarios {
  (one, other) = look_alikes(first)
  told = told_to_founder(one)
  expect told == told_to_founder(other)
  expect told.any(result => result.stdout.contains("Week 2 of 12"))
}

test "no command prints the seed in any week before the show" with scenarios {
  with_game([], () => {
    var told =
      ["new --seed 469853", "join ann", "join bob", "start"].map(command => run_command(command))
    move_clock(each(0..12) * 24h)
    saved = saved_season()
    told.append(told_by_probes(saved, "--as ann", "main"))
    expect told.all(result => not (result.stdout + result.stderr).contains("469853"))
  })
}

// Returns all the accounts of a season in which nobody files, and the command that its show gives
// for replaying it.
fn idle_season(folder: Str, begin: Str) -> (Text, Text) {
  fence_all([Text(begin), "join ann", "join bob", "start"], folder)
  move_clock(12 * 24h)
  accounts = List.filled_by(12, at => fence("-f {folder} account {at + 1}")).join("")
  show = fence("-f {folder}")
  (accounts, show.cut_text("`fence ").1?.trim_suffix("`.\n") else panic("it says how to replay"))
}

// Plays a season, and then replays it as its show says to. Returns the seed that the show printed.
fn replayed_seed(folder: Str, begin: Str) -> Int {
  (accounts, replay) = idle_season(folder, begin)
  expect idle_season("{folder}-again", replay) == (accounts, replay)
  replay.strip_prefix("new --seed ")?.to_int() else panic("it prints a seed")
}

test "the show's last line does replay the season" with scenarios {
  with_game([], () => { expect replayed_seed("lane", "new --seed -5") == -5 })
}

// The first number of 18 digits.
const long_seed = 100_000_000_000_000_000

test "drawn seeds are too many to try, and each replays its season" with scenarios {
  with_game([], () => {
    var seeds = Set<Int>()
    for lane in 0..20 { seeds.add(replayed_seed("lane{lane}", "new")) }
    expect seeds.size == 20 and seeds.any(seed => seed >= long_seed)
  })
}

test "a name may have combining marks" with scenarios {
  with_game(["new"], () => {
    for name in ["राम", "น้ำ", "Zoe\u{308}", "தமிழ்"] {
      expect fence("join {name}")
        == "{name} has a plot. When everyone has one, run `fence start`.\n"
    }

    expect run_command("join ZO\u{cb}") == refusal(1, "another gardener has that name")
    for name in ["\u{308}ann", "ann\u{34f}"] {
      refused = run_command("join {name}")
      expect refused.exit_code == 2 and refused.stdout == "" and refused.stderr.contains("NAME")
    }

    expect fence("status").lines() == [
      "The season hasn't started. From west to east: राम, น้ำ, Zoe\u{308}, தமிழ்.",
      "Take a plot with `fence join NAME`, and when everyone has one, run `fence start`.",
    ]
  })
}

test "an accent can be typed either way, and a name is shown as it was joined" with scenarios {
  (joined, typed) = each(("Zo\u{eb}", "Zoe\u{308}"), ("Zoe\u{308}", "Zo\u{eb}"))
  with_game(["new --seed 1", "join राम", "join {joined}", "start"], () => {
    _ = fence("--as राम plan 1 pay {typed} 3")
    account = fence("--as {typed} plan 1 rest")
    expect account.contains("  paid {joined} 3 coins\n  ended the week with 7 coins\n")
    expect account.contains("  got 3 coins from राम\n  ended the week with 13 coins\n")
    expect run_command("--as राम plan 1 rest")
      == refusal(3, "late: week 1 has closed, and your earlier plan counted: pay {joined} 3")
  })
}

// Lists a plan as `ahead` does.
fn listed(weeks: [Int], plan: Str) -> Text {
  weeks.map(week => "Your plan ahead for week {week}: {plan}\n").join("")
}

const no_plans_ahead = "You have no plans ahead.\n"

test "plans ahead can be left, replaced and removed, even before the start" with scenarios {
  with_game(lobby, () => {
    long = "pick b1, sow lettuce b1, water b, hoe a, hoe b, pay bob 20 if flowers c2"
    words = "pay BOB 20 if flowers c2, pick b1 sow lettuce b1, water b, hoe a, hoe b"
    expect fence("--as ann ahead 2-4 {words}") == listed([2, 3, 4], long)
    expect fence("--as ann ahead 1-2 sow beans a1")
      == listed([1, 2], "sow beans a1") + listed([3, 4], long)

    picks = "pick a1, pick b1, pick c1, pick a2, pick b2, pick c2, pick a3, pick b3"
    expect run_command("--as ann ahead 4-5 {picks}, pick c3")
      == refusal(1, "a plan ahead can have up to 8 jobs")

    left = listed([1], "sow beans a1") + listed([4], long)
    expect fence("--as ann ahead 2-3 rest") == left
    expect fence("--as bob ahead") == no_plans_ahead
    expect fence("--as bob ahead 12 {picks}, pay ann 1") == listed([12], "{picks}, pay ann 1")
    expect fence("--as ann ahead") == left
    expect fence("--as ann ahead 1-12 rest") == no_plans_ahead
  })
}

test "an `ahead` with mistyped weeks or words changes nothing" with scenarios {
  with_game(lobby, () => {
    left = fence("--as ann ahead 5-5 hoe a")
    for weeks in ["0", "13", "0-5", "5-13", "7-5", "5-", "-5", "5-6-7", "5--7", "5-+7", "5,7", ""] {
      refused = run_command("--as ann ahead {weeks} rest")
      expect refused.exit_code == 2 and refused.stdout == "" and refused.stderr.contains("WEEKS")
    }

    for words in ["", "hoe d", "pay cat 1"] {
      expect run_command("--as ann ahead 5 {words}").exit_code == 2
    }

    expect fence("--as ann ahead") == left and left == listed([5], "hoe a")
  })
}

test "only its own user lists or changes a plot's plans ahead" with scenarios {
  with_game(lobby, () => {
    left = fence("--as ann ahead 1 hoe a")
    for command in ["ahead", "ahead 1 rest"] {
      expect as_stranger(command) == refusal(1, "you have no plot here")
      expect as_stranger("--as ann {command}") == refusal(1, "that plot belongs to another user")
      expect run_command(command).exit_code == 1
    }

    expect fence("--as ann ahead") == left
  })
}

test "an `ahead` whose first week has closed is late, whatever it says" with scenarios {
  with_game(ann_has_filed, () => {
    _ = fence("--as ann ahead 1-2 hoe b")
    move_clock(24h)
    for words in ["hoe a", "sow beans c2", "rest", "hoe d", "hoe a ".repeat(9)] {
      expect run_command("--as ann ahead 1-3 {words}")
        == refusal(3, "late: week 1 has closed, and your earlier plan counted: sow beans c2")
    }

    expect run_command("--as bob ahead 1 rest")
      == refusal(3, "late: week 1 has closed, and you had no plan")
    expect fence("--as ann ahead") == listed([2], "hoe b")

    move_clock(11 * 24h)
    expect fence("--as ann ahead") == no_plans_ahead
    expect run_command("--as ann ahead 12 hoe a").exit_code == 3
  })
}

// Week 1 has just opened for an hour.
const hourly_weeks = in_rounds_of(1h, started)

// A gardener's heading in a week's account, and the lines directly under it on what was skipped.
fn heading(week: Int, name: Str) -> List<Text> {
  var lines = List<Text>()
  for line in fence("account {week}").lines() {
    if line.starts_with(if lines.is_empty() { name } else { "  skipped " }) {
      lines.push(line)
    } else if not lines.is_empty() {
      break
    }
  }

  lines
}

test "a plan ahead is fitted to each of its weeks, whenever anyone looks" with scenarios {
  is_watched = each(false, true)
  with_game(hourly_weeks, () => {
    _ = fence("--as ann ahead 1-3 pick b1, sow lettuce b1, water b, hoe c")
    for _ in 0..4 {
      move_clock(1h)
      if is_watched { _ = fence("--as bob") }
    }

    move_clock(30m)
    expect heading(1, "ann") == [
      "ann (planned ahead): sow lettuce b1",
      "  skipped pick b1: bed empty",
      "  skipped water b: not hot",
      "  skipped hoe c: no weeds",
    ]
    expect heading(2, "ann") == [
      "ann (planned ahead): hoe c",
      "  skipped pick b1: not ripe",
      "  skipped sow lettuce b1: bed in use",
      "  skipped water b: not hot",
    ]
    expect heading(3, "ann")
      == ["ann (planned ahead): pick b1, sow lettuce b1, hoe c", "  skipped water b: not hot"]
    expect fence("account 3").contains("  ended the week with 14 coins\n\nbob: filed no plan\n")
    expect heading(4, "ann") == ["ann: filed no plan"]
  })
}

test "the week waits for a gardener who planned ahead, and skips what doesn't fit" with scenarios {
  with_game(hourly_weeks, () => {
    jobs = "sow beans a1, sow tomato a1, sow tomato a2, sow tomato a3, sow lettuce b1, pull c1"
    _ = fence("--as ann ahead 1 {jobs}, pay bob 6 if flowers c2, pay bob 5, pay bob 4")
    expect fence("--as bob plan 1 rest") == "Your sealed plan for week 1: rest\nWaiting for ann.\n"

    move_clock(1h)
    expect heading(1, "ann") == [
      "ann (planned ahead): sow beans a1, sow tomato a2, sow tomato a3, sow lettuce b1, "
        + "pay bob 6 if flowers c2, pay bob 4",
      "  skipped sow tomato a1: bed in use",
      "  skipped pull c1: no time",
      "  skipped pay bob 5: too few coins",
    ]
    expect fence("").contains("ann, 6 coins") and fence("").contains("bob, 14 coins")
  })
}

test "a filed plan wins whichever came first, and however the week closes" with scenarios {
  var commands = ["plan 1 rest", "ahead 1-2 sow beans a1"]
  if each(false, true) { commands.reverse() }
  with_game(hourly_weeks, () => {
    for command in commands { _ = fence("--as ann {command}") }
    if each(false, true) {
      expect not fence("--as bob plan 1 rest").contains("beans")
    } else {
      move_clock(1h)
    }

    expect heading(1, "ann") == ["ann: rest"] and not fence("account").contains("beans")
    move_clock(1h)
    expect heading(2, "ann") == ["ann (planned ahead): sow beans a1"]
  })
}

test "a plan ahead from before the start counts, even if nothing is left of it" with scenarios {
  with_game(lobby, () => {
    fence_all(["--as bob ahead 1 pick a1, pay ann 11 unless beans a1", "join cat", "start"])

    move_clock(24h)
    expect heading(1, "bob") == [
      "bob (planned ahead): rest",
      "  skipped pick a1: bed empty",
      "  skipped pay ann 11 unless beans a1: too few coins",
    ]
    expect heading(1, "cat") == ["cat: filed no plan"]
  })
}

test "the overview shows the open week's plan ahead until its gardener files" with scenarios {
  with_game(hourly_weeks, () => {
    notice = "\nYou haven't filed, so your plan ahead will count at the deadline: "
    _ = fence("--as ann plan 1 rest")
    expect fence("--as ann ahead 1-2 sow beans a1") == listed([1, 2], "sow beans a1")
    expect fence("--as ann").ends_with("Waiting for bob.\nYour sealed plan for week 1: rest\n")

    _ = fence("--as bob ahead 3 pick a1, hoe c")
    expect fence("--as bob plan 1 rest").contains("You have no plan yet.")
    expect fence("--as ann").ends_with("Waiting for ann, bob.{notice}sow beans a1\n")
    expect run_command("--as bob plan 3 hoe c") == refusal(1, "that week hasn't opened yet")

    move_clock(1h)
    expect fence("--as ann").contains("You have no plan yet.")
    expect fence("--as bob").ends_with("{notice}pick a1, hoe c\n")
  })
}

test "a late command is told what was left of the plan ahead" with scenarios {
  with_game(hourly_weeks, () => {
    _ = fence("--as ann ahead 1-2 sow lettuce b1, hoe a")
    _ = fence("--as bob ahead 1 hoe a")
    move_clock(1h)

    late = "late: week 1 has closed, and your plan ahead counted: "
    for command in [
      "ahead 1-3 sow beans b1",
      "ahead 1 sow lettuce b1",
      "plan 1 sow lettuce b1, hoe a",
      "plan 1 rest",
    ] {
      expect run_command("--as ann {command}") == refusal(3, "{late}sow lettuce b1")
    }

    expect fence("--as ann ahead") == listed([2], "sow lettuce b1, hoe a")
    expect run_command("--as bob plan 1 hoe a") == refusal(3, "{late}rest")
    for repeat in ["--as ann plan 1 sow lettuce b1", "--as bob plan 1 rest"] {
      expect fence(repeat) == "Week 1 has closed, and that's the plan that counted.\n"
    }
  })
}

test "a plan can be tried before the start" with scenarios {
  with_game(lobby, () => {
    plan = "sow beans c1, sow flowers c3, sow lettuce b1, sow pumpkin a2, pay bob 3"
    expect fence("--as ann try {plan}").lines() == [
      "Trying week 1: {plan}",
      "  b1 lettuce: +2, now 2",
      "  c1 beans: +4, now 4",
      "  a2 pumpkin: +2, now 2 lb",
      "  c3 flowers: came into bloom",
      "  paid bob 3 coins",
      "  ended the week with 7 coins",
      "Nothing was filed.",
    ]
    expect fence("--as ann try sow tomato c1").lines() == [
      "Trying week 1: sow tomato c1",
      "  c1 tomato: +4, now 4",
      "  ended the week with 10 coins",
      "Nothing was filed.",
    ]
  })
}

test "the first gardener to join can try a plan, and is told it as the account would be"
    with scenarios {
  with_game(["new --seed 1"], () => {
    expect run_command("try rest") == refusal(1, "you have no plot here")
    _ = fence("join ann")
    expect fence("try PAY Ann 2 Sow beans c1 rest sow tomato a1").lines() == [
      "Trying week 1: sow beans c1, sow tomato a1, pay ann 2",
      "  a1 tomato: +4, now 4",
      "  c1 beans: +4, now 4",
      "  paid ann 2 coins",
      "  got 2 coins from ann",
      "  ended the week with 10 coins",
      "Nothing was filed.",
    ]
  })
}

test "`try` refuses what `plan` does, in the same words" with scenarios {
  (words, exit_code, reason) = each(
    ("sow beans a1, sow tomato a1", 1, "something is growing in a1"),
    ("pay bob 6, pay bob 5", 1, "more coins than you have"),
    ("pick a1", 1, "nothing is growing in a1"),
    ("sow lettuce a1, pick a1", 1, "nothing in a1 is ripe"),
    ("hoe a, hoe b, hoe c, water a, water b", 1, "time for 4 jobs"),
    ("sow roses a1", 2, "roses"),
    ("pay cat 1", 2, "a gardener's name"),
    (",", 2, "the plan ends there"),
  )

  with_game(lobby, () => {
    refused = run_command("--as ann try {words}")
    expect refused.exit_code == u8(exit_code) and refused.stdout == ""
    expect refused.stderr.contains(reason)

    _ = fence("start")
    expect run_command("--as ann try {words}") == refused
    expect run_command("--as ann plan 1 {words}") == refused
    for name in ["", "--as ann", "--as dan"] {
      expect run_command("{name} try {words}") == run_command("{name} plan 1 {words}")
      expect as_stranger("{name} try {words}") == as_stranger("{name} plan 1 {words}")
    }
  })
}

test "`try` needs words, and takes no week" with scenarios {
  with_game(ann_has_filed, () => {
    refused = run_command("--as ann try {each("", "1 rest")}")
    expect refused.exit_code == 2 and refused.stdout == ""
  })
}

test "a try shows the shade, pollen and weeds of the open week" with scenarios {
  with_game(hourly_weeks, () => {
    _ = fence("--as ann plan 1 sow beans b1, sow lettuce a1, sow tomato c1, sow pumpkin a2")
    _ = fence("--as bob plan 1 sow flowers c2")
    expect fence("--as ann try rest").lines() == [
      "Trying week 2: rest",
      "  a1 lettuce: +5, now 7 and ripe, in the shade of own beans",
      "  b1 beans: +4, now 8",
      "  c1 tomato: +1, now 5, in the shade of own beans",
      "  a2 pumpkin: +4, now 6 lb, with pollen from bob's flowers",
      "  weeds will choke c1, c2, c3",
      "  ended the week with 10 coins",
      "Nothing was filed.",
    ]
    expect fence("--as ann try hoe c, pull b1").lines() == [
      "Trying week 2: hoe c, pull b1",
      "  a1 lettuce: +2, now 4 and ripe",
      "  c1 tomato: +4, now 8",
      "  a2 pumpkin: +4, now 6 lb, with pollen from bob's flowers",
      "  ended the week with 10 coins",
      "Nothing was filed.",
    ]
    expect fence("--as ann").contains("Waiting for ann, bob.")
  })
}

test "a plan is tried in place of one that's filed or left ahead, and those stay" with scenarios {
  with_game(hourly_weeks, () => {
    fence_all(["--as ann plan 1 sow beans a1", "--as bob ahead 1-2 sow beans a1"])

    // If Bob's try were filing, it would close the week.
    saved = saved_season()
    for name in ["ann", "bob"] {
      expect fence("--as {name} try sow tomato a1").contains("\n  a1 tomato: +4, now 4\n")
    }

    expect saved_season() == saved
    expect fence("--as ann").ends_with("Your sealed plan for week 1: sow beans a1\n")
  })
}

test "a try first closes each week that's overdue, until the season is over" with scenarios {
  with_game(hourly_weeks, () => {
    move_clock(90m)
    expect fence("--as ann try rest").starts_with("Trying week 2: rest\n")

    // The week was saved as closed, so a clock that's set back finds it so.
    move_clock(-90m)
    expect fence("").contains("Week 2 of 12")

    move_clock(90m + 10h)
    expect fence("--as ann try rest").starts_with("Trying week 12: rest\n")
    move_clock(1h)
    for words in ["rest", "pick a1"] {
      expect run_command("--as ann try {words}") == refusal(1, "the season is over")
    }

    expect run_command("--as ann try hoe d").exit_code == 2
  })
}
