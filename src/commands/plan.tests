// `plan`: filing, replacing and being late, through the real main.
import server/scenarios { move_clock, run_command }
import ../harness { ann_has_filed, fence, fence_all, refusal, with_game }

test "a plan can be replaced until the last one is filed" with scenarios {
  with_game(ann_has_filed, () => {
    expect fence("plan 1 Sow tomato a1 hoe b --as ann")
      == "Your sealed plan for week 1: sow tomato a1, hoe b\nWaiting for bob.\n"
    expect fence("--as bob plan 1 rest").starts_with("You filed last. Week 1 was fair.")
    expect run_command("--as ann plan 1 hoe a")
      == refusal(3, "late: week 1 has closed, and your earlier plan counted: sow tomato a1, hoe b")
    expect fence("--as bob plan 1 rest") == "Week 1 has closed, and that's the plan that counted.\n"
    expect fence("").contains("Week 2 of 12") and fence("").contains("Waiting for ann, bob.")
  })
}

test "a replacement with a mistake in it leaves the earlier plan standing" with scenarios {
  with_game(ann_has_filed, () => {
    expect run_command("--as ann plan 1 sow tomato a1, pick b1")
      == refusal(1, "nothing is growing in b1")
    expect run_command("--as ann plan 1 sow tomato a1, hoe d")
      == refusal(2, "expected column a, b or c, but found \"d\"")
    expect run_command("--as ann plan 2 rest") == refusal(1, "that week hasn't opened yet")
    expect run_command("plan 1 rest").exit_code == 1
    expect fence("--as ann").contains("Your sealed plan for week 1: sow beans c2\n")
  })
}

test "whoever notices the deadline resolves the week, even with a late plan" with scenarios {
  with_game(ann_has_filed, () => {
    move_clock(24h)
    expect run_command("--as bob plan 1 rest")
      == refusal(3, "late: week 1 has closed, and you had no plan")

    move_clock(-24h)
    expect fence("").contains("Week 2 of 12")
  })
}

test "a late plan is held against the whole of the one that counted in its own week"
    with scenarios {
  with_game(ann_has_filed, () => {
    fence_all(["--as bob plan 1 hoe a, pay ann 1", "--as bob plan 2 hoe b", "--as ann plan 2 rest"])

    late = refusal(3, "late: week 1 has closed, and your earlier plan counted: hoe a, pay ann 1")
    for plan in ["hoe a", "pay ann 1", "hoe a, pay ann 2", "hoe b"] {
      expect run_command("--as bob plan 1 {plan}") == late
    }

    expect fence("--as bob plan 1 hoe a, pay ann 1")
      == "Week 1 has closed, and that's the plan that counted.\n"
    expect fence("--as bob").contains("You have no plan yet.")
  })
}

test "a last plan from a clock that's far behind doesn't end the season" with scenarios {
  with_game(ann_has_filed, () => {
    move_clock(-30 * 24h)
    _ = fence("--as bob plan 1 rest")
    move_clock(30 * 24h)
    expect fence("").contains("Week 2 of 12")
  })
}
