// `try`, through the real main.
import server/scenarios { move_clock, run_command }
import ../harness {
  ann_has_filed, as_stranger, fence, fence_all, hourly_weeks, lobby, refusal, saved_season,
  with_game,
}

test "a plan can be tried before the start" with scenarios {
  with_game(lobby, () => {
    plan = "sow beans c1, sow flowers c3, sow lettuce b1, sow pumpkin a2, pay bob 3"
    expect fence("--as ann try {plan}").lines() == [
      "Trying week 1: {plan}",
      "  b1 lettuce: +2, now 2",
      "  c1 beans: +4, now 4",
      "  a2 pumpkin: +2, now 2 lb",
      "  c3 flowers: came into bloom",
      "  paid bob 3 coins",
      "  ended the week with 7 coins",
      "Nothing was filed.",
    ]
    expect fence("--as ann try sow tomato c1").lines() == [
      "Trying week 1: sow tomato c1",
      "  c1 tomato: +4, now 4",
      "  ended the week with 10 coins",
      "Nothing was filed.",
    ]
  })
}

test "the first gardener to join can try a plan, and is told it as the account would be"
    with scenarios {
  with_game(["new --seed 1"], () => {
    expect run_command("try rest") == refusal(1, "you have no plot here")
    _ = fence("join ann")
    expect fence("try PAY Ann 2 Sow beans c1 rest sow tomato a1").lines() == [
      "Trying week 1: sow beans c1, sow tomato a1, pay ann 2",
      "  a1 tomato: +4, now 4",
      "  c1 beans: +4, now 4",
      "  paid ann 2 coins",
      "  got 2 coins from ann",
      "  ended the week with 10 coins",
      "Nothing was filed.",
    ]
  })
}

test "`try` refuses what `plan` does, in the same words" with scenarios {
  (words, exit_code, reason) = each(
    ("sow beans a1, sow tomato a1", 1, "something is growing in a1"),
    ("pay bob 6, pay bob 5", 1, "more coins than you have"),
    ("pick a1", 1, "nothing is growing in a1"),
    ("sow lettuce a1, pick a1", 1, "nothing in a1 is ripe"),
    ("hoe a, hoe b, hoe c, water a, water b", 1, "time for 4 jobs"),
    ("sow roses a1", 2, "roses"),
    ("pay cat 1", 2, "a gardener's name"),
    (",", 2, "the plan ends there"),
  )

  with_game(lobby, () => {
    refused = run_command("--as ann try {words}")
    expect refused.exit_code == u8(exit_code) and refused.stdout == ""
    expect refused.stderr.contains(reason)

    _ = fence("start")
    expect run_command("--as ann try {words}") == refused
    expect run_command("--as ann plan 1 {words}") == refused
    for name in ["", "--as ann", "--as dan"] {
      expect run_command("{name} try {words}") == run_command("{name} plan 1 {words}")
      expect as_stranger("{name} try {words}") == as_stranger("{name} plan 1 {words}")
    }
  })
}

test "`try` needs words, and takes no week" with scenarios {
  with_game(ann_has_filed, () => {
    refused = run_command("--as ann try {each("", "1 rest")}")
    expect refused.exit_code == 2 and refused.stdout == ""
  })
}

test "a try shows the shade, pollen and weeds of the open week" with scenarios {
  with_game(hourly_weeks, () => {
    _ = fence("--as ann plan 1 sow beans b1, sow lettuce a1, sow tomato c1, sow pumpkin a2")
    _ = fence("--as bob plan 1 sow flowers c2")
    expect fence("--as ann try rest").lines() == [
      "Trying week 2: rest",
      "  a1 lettuce: +5, now 7 and ripe, in the shade of own beans",
      "  b1 beans: +4, now 8",
      "  c1 tomato: +1, now 5, in the shade of own beans",
      "  a2 pumpkin: +4, now 6 lb, with pollen from bob's flowers",
      "  weeds will choke c1, c2, c3",
      "  ended the week with 10 coins",
      "Nothing was filed.",
    ]
    expect fence("--as ann try hoe c, pull b1").lines() == [
      "Trying week 2: hoe c, pull b1",
      "  a1 lettuce: +2, now 4 and ripe",
      "  c1 tomato: +4, now 8",
      "  a2 pumpkin: +4, now 6 lb, with pollen from bob's flowers",
      "  ended the week with 10 coins",
      "Nothing was filed.",
    ]
    expect fence("--as ann").contains("Waiting for ann, bob.")
  })
}

test "a plan is tried in place of one that's filed or left ahead, and those stay" with scenarios {
  with_game(hourly_weeks, () => {
    fence_all(["--as ann plan 1 sow beans a1", "--as bob ahead 1-2 sow beans a1"])

    // If Bob's try were filing, it would close the week.
    saved = saved_season()
    for name in ["ann", "bob"] {
      expect fence("--as {name} try sow tomato a1").contains("\n  a1 tomato: +4, now 4\n")
    }

    expect saved_season() == saved
    expect fence("--as ann").ends_with("Your sealed plan for week 1: sow beans a1\n")
  })
}

test "a try first closes each week that's overdue, until the season is over" with scenarios {
  with_game(hourly_weeks, () => {
    move_clock(90m)
    expect fence("--as ann try rest").starts_with("Trying week 2: rest\n")

    // The week was saved as closed, so a clock that's set back finds it so.
    move_clock(-90m)
    expect fence("").contains("Week 2 of 12")

    move_clock(90m + 10h)
    expect fence("--as ann try rest").starts_with("Trying week 12: rest\n")
    move_clock(1h)
    for words in ["rest", "pick a1"] {
      expect run_command("--as ann try {words}") == refusal(1, "the season is over")
    }

    expect run_command("--as ann try hoe d").exit_code == 2
  })
}
