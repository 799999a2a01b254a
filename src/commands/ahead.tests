// `ahead`, and the weeks in which a plan ahead counts, through the real main.
import server/scenarios { move_clock, run_command }
import ../harness {
  ann_has_filed, as_stranger, fence, fence_all, hourly_weeks, lobby, refusal, with_game,
}

// Lists a plan as `ahead` does.
fn listed(weeks: [Int], plan: Str) -> Text {
  weeks.map(week => "Your plan ahead for week {week}: {plan}\n").join("")
}

const no_plans_ahead = "You have no plans ahead.\n"

test "plans ahead can be left, replaced and removed, even before the start" with scenarios {
  with_game(lobby, () => {
    long = "pick b1, sow lettuce b1, water b, hoe a, hoe b, pay bob 20 if flowers c2"
    words = "pay BOB 20 if flowers c2, pick b1 sow lettuce b1, water b, hoe a, hoe b"
    expect fence("--as ann ahead 2-4 {words}") == listed([2, 3, 4], long)
    expect fence("--as ann ahead 1-2 sow beans a1")
      == listed([1, 2], "sow beans a1") + listed([3, 4], long)

    picks = "pick a1, pick b1, pick c1, pick a2, pick b2, pick c2, pick a3, pick b3"
    expect run_command("--as ann ahead 4-5 {picks}, pick c3")
      == refusal(1, "a plan ahead can have up to 8 jobs")

    left = listed([1], "sow beans a1") + listed([4], long)
    expect fence("--as ann ahead 2-3 rest") == left
    expect fence("--as bob ahead") == no_plans_ahead
    expect fence("--as bob ahead 12 {picks}, pay ann 1") == listed([12], "{picks}, pay ann 1")
    expect fence("--as ann ahead") == left
    expect fence("--as ann ahead 1-12 rest") == no_plans_ahead
  })
}

test "an `ahead` with mistyped weeks or words changes nothing" with scenarios {
  with_game(lobby, () => {
    left = fence("--as ann ahead 5-5 hoe a")
    for weeks in ["0", "13", "0-5", "5-13", "7-5", "5-", "-5", "5-6-7", "5--7", "5-+7", "5,7", ""] {
      refused = run_command("--as ann ahead {weeks} rest")
      expect refused.exit_code == 2 and refused.stdout == "" and refused.stderr.contains("WEEKS")
    }

    for words in ["", "hoe d", "pay cat 1"] {
      expect run_command("--as ann ahead 5 {words}").exit_code == 2
    }

    expect fence("--as ann ahead") == left and left == listed([5], "hoe a")
  })
}

test "only its own user lists or changes a plot's plans ahead" with scenarios {
  with_game(lobby, () => {
    left = fence("--as ann ahead 1 hoe a")
    for command in ["ahead", "ahead 1 rest"] {
      expect as_stranger(command) == refusal(1, "you have no plot here")
      expect as_stranger("--as ann {command}") == refusal(1, "that plot belongs to another user")
      expect run_command(command).exit_code == 1
    }

    expect fence("--as ann ahead") == left
  })
}

test "an `ahead` whose first week has closed is late, whatever it says" with scenarios {
  with_game(ann_has_filed, () => {
    _ = fence("--as ann ahead 1-2 hoe b")
    move_clock(24h)
    for words in ["hoe a", "sow beans c2", "rest", "hoe d", "hoe a ".repeat(9)] {
      expect run_command("--as ann ahead 1-3 {words}")
        == refusal(3, "late: week 1 has closed, and your earlier plan counted: sow beans c2")
    }

    expect run_command("--as bob ahead 1 rest")
      == refusal(3, "late: week 1 has closed, and you had no plan")
    expect fence("--as ann ahead") == listed([2], "hoe b")

    move_clock(11 * 24h)
    expect fence("--as ann ahead") == no_plans_ahead
    expect run_command("--as ann ahead 12 hoe a").exit_code == 3
  })
}

test "the overview shows the open week's plan ahead until its gardener files" with scenarios {
  with_game(hourly_weeks, () => {
    notice = "\nYou haven't filed, so your plan ahead will count at the deadline: "
    _ = fence("--as ann plan 1 rest")
    expect fence("--as ann ahead 1-2 sow beans a1") == listed([1, 2], "sow beans a1")
    expect fence("--as ann").ends_with("Waiting for bob.\nYour sealed plan for week 1: rest\n")

    _ = fence("--as bob ahead 3 pick a1, hoe c")
    expect fence("--as bob plan 1 rest").contains("You have no plan yet.")
    expect fence("--as ann").ends_with("Waiting for ann, bob.{notice}sow beans a1\n")
    expect run_command("--as bob plan 3 hoe c") == refusal(1, "that week hasn't opened yet")

    move_clock(1h)
    expect fence("--as ann").contains("You have no plan yet.")
    expect fence("--as bob").ends_with("{notice}pick a1, hoe c\n")
  })
}

// A gardener's heading in a week's account, and the lines directly under it on what was skipped.
fn heading(week: Int, name: Str) -> List<Text> {
  var lines = List<Text>()
  for line in fence("account {week}").lines() {
    if line.starts_with(if lines.is_empty() { name } else { "  skipped " }) {
      lines.push(line)
    } else if not lines.is_empty() {
      break
    }
  }

  lines
}

test "a plan ahead is fitted to each of its weeks, whenever anyone looks" with scenarios {
  is_watched = each(false, true)
  with_game(hourly_weeks, () => {
    _ = fence("--as ann ahead 1-3 pick b1, sow lettuce b1, water b, hoe c")
    for _ in 0..4 {
      move_clock(1h)
      if is_watched { _ = fence("--as bob") }
    }

    move_clock(30m)
    expect heading(1, "ann") == [
      "ann (planned ahead): sow lettuce b1",
      "  skipped pick b1: bed empty",
      "  skipped water b: not hot",
      "  skipped hoe c: no weeds",
    ]
    expect heading(2, "ann") == [
      "ann (planned ahead): hoe c",
      "  skipped pick b1: not ripe",
      "  skipped sow lettuce b1: bed in use",
      "  skipped water b: not hot",
    ]
    expect heading(3, "ann")
      == ["ann (planned ahead): pick b1, sow lettuce b1, hoe c", "  skipped water b: not hot"]
    expect fence("account 3").contains("  ended the week with 14 coins\n\nbob: filed no plan\n")
    expect heading(4, "ann") == ["ann: filed no plan"]
  })
}

test "the week waits for a gardener who planned ahead, and skips what doesn't fit" with scenarios {
  with_game(hourly_weeks, () => {
    jobs = "sow beans a1, sow tomato a1, sow tomato a2, sow tomato a3, sow lettuce b1, pull c1"
    _ = fence("--as ann ahead 1 {jobs}, pay bob 6 if flowers c2, pay bob 5, pay bob 4")
    expect fence("--as bob plan 1 rest") == "Your sealed plan for week 1: rest\nWaiting for ann.\n"

    move_clock(1h)
    expect heading(1, "ann") == [
      "ann (planned ahead): sow beans a1, sow tomato a2, sow tomato a3, sow lettuce b1, "
        + "pay bob 6 if flowers c2, pay bob 4",
      "  skipped sow tomato a1: bed in use",
      "  skipped pull c1: no time",
      "  skipped pay bob 5: too few coins",
    ]
    expect fence("").contains("ann, 6 coins") and fence("").contains("bob, 14 coins")
  })
}

test "a filed plan wins whichever came first, and however the week closes" with scenarios {
  var commands = ["plan 1 rest", "ahead 1-2 sow beans a1"]
  if each(false, true) { commands.reverse() }
  with_game(hourly_weeks, () => {
    for command in commands { _ = fence("--as ann {command}") }
    if each(false, true) {
      expect not fence("--as bob plan 1 rest").contains("beans")
    } else {
      move_clock(1h)
    }

    expect heading(1, "ann") == ["ann: rest"] and not fence("account").contains("beans")
    move_clock(1h)
    expect heading(2, "ann") == ["ann (planned ahead): sow beans a1"]
  })
}

test "a plan ahead from before the start counts, even if nothing is left of it" with scenarios {
  with_game(lobby, () => {
    fence_all(["--as bob ahead 1 pick a1, pay ann 11 unless beans a1", "join cat", "start"])

    move_clock(24h)
    expect heading(1, "bob") == [
      "bob (planned ahead): rest",
      "  skipped pick a1: bed empty",
      "  skipped pay ann 11 unless beans a1: too few coins",
    ]
    expect heading(1, "cat") == ["cat: filed no plan"]
  })
}

test "a late command is told what was left of the plan ahead" with scenarios {
  with_game(hourly_weeks, () => {
    _ = fence("--as ann ahead 1-2 sow lettuce b1, hoe a")
    _ = fence("--as bob ahead 1 hoe a")
    move_clock(1h)

    late = "late: week 1 has closed, and your plan ahead counted: "
    for command in [
      "ahead 1-3 sow beans b1",
      "ahead 1 sow lettuce b1",
      "plan 1 sow lettuce b1, hoe a",
      "plan 1 rest",
    ] {
      expect run_command("--as ann {command}") == refusal(3, "{late}sow lettuce b1")
    }

    expect fence("--as ann ahead") == listed([2], "sow lettuce b1, hoe a")
    expect run_command("--as bob plan 1 hoe a") == refusal(3, "{late}rest")
    for repeat in ["--as ann plan 1 sow lettuce b1", "--as bob plan 1 rest"] {
      expect fence(repeat) == "Week 1 has closed, and that's the plan that counted.\n"
    }
  })
}
