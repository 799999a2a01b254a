// `join`, `start` and `say`, through the real main. The tests of the other commands are in
// commands/ and waiting.tests.
import server/scenarios { run_command }
import ./harness { ann_has_filed, as_stranger, fence, lobby, refusal, started, with_game }

test "gardeners join until one of them starts the season" with scenarios {
  with_game(lobby, () => {
    expect run_command("new") == refusal(4, "this folder already has a season")
    expect run_command("join Ann") == refusal(1, "another gardener has that name")
    expect run_command("join a,b").exit_code == 2
    expect as_stranger("start") == refusal(1, "you have no plot here")
    expect run_command("--as dan start") == refusal(1, "no gardener has that name")
    expect fence("start").contains("Week 1")
    expect run_command("join cat") == refusal(1, "the season has already started")
  })
}

test "a name may have combining marks" with scenarios {
  with_game(["new"], () => {
    for name in ["राम", "น้ำ", "Zoe\u{308}", "தமிழ்"] {
      expect fence("join {name}")
        == "{name} has a plot. When everyone has one, run `fence start`.\n"
    }

    expect run_command("join ZO\u{cb}") == refusal(1, "another gardener has that name")
    for name in ["\u{308}ann", "ann\u{34f}"] {
      refused = run_command("join {name}")
      expect refused.exit_code == 2 and refused.stdout == "" and refused.stderr.contains("NAME")
    }

    expect fence("status").lines() == [
      "The season hasn't started. From west to east: राम, น้ำ, Zoe\u{308}, தமிழ்.",
      "Take a plot with `fence join NAME`, and when everyone has one, run `fence start`.",
    ]
  })
}

test "an accent can be typed either way, and a name is shown as it was joined" with scenarios {
  (joined, typed) = each(("Zo\u{eb}", "Zoe\u{308}"), ("Zoe\u{308}", "Zo\u{eb}"))
  with_game(["new --seed 1", "join राम", "join {joined}", "start"], () => {
    _ = fence("--as राम plan 1 pay {typed} 3")
    account = fence("--as {typed} plan 1 rest")
    expect account.contains("  paid {joined} 3 coins\n  ended the week with 7 coins\n")
    expect account.contains("  got 3 coins from राम\n  ended the week with 13 coins\n")
    expect run_command("--as राम plan 1 rest")
      == refusal(3, "late: week 1 has closed, and your earlier plan counted: pay {joined} 3")
  })
}

test "what's said over the fence is shown that week, and then in its account" with scenarios {
  with_game(ann_has_filed, () => {
    talk = "Said over the fence in week 1:\n  ann: 3 coins for flowers?\n  bob: Deal\n"
    _ = fence("--as ann say 3 coins for flowers?")
    expect fence("--as bob say Deal") == talk and fence("").ends_with(talk)
    expect run_command("--as bob say \u{1b}[2J").exit_code == 2
    expect as_stranger("--as bob say No").exit_code == 1

    expect fence("--as bob plan 1 rest").contains(talk) and fence("account").contains(talk)
    expect not fence("").contains("Deal")
  })
}
