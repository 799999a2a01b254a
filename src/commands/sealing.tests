// No command gives away another user's plan or plan ahead.
import server/scenarios { move_clock, run_command, start_command, write_file }
import ../harness { ann_has_filed, as_stranger, fence, fence_all, refusal, saved_season, with_game }
import ../probes { told_by_probes }

test "another user can't see or replace a plan" with scenarios {
  with_game(ann_has_filed, () => {
    not_yours = refusal(1, "that plot belongs to another user")
    expect as_stranger("--as ann") == not_yours and as_stranger("--as ann plan 1 rest") == not_yours
    expect as_stranger("plan 1 rest") == refusal(1, "you have no plot here")
    expect as_stranger("").stdout.contains("Waiting for bob")
      and not as_stranger("").stdout.contains("sow")
  })
}

test "two users each speak for the plot that they joined with" with scenarios {
  with_game(["new --seed 1", "join ann"], () => {
    expect as_stranger("join bob").exit_code == 0 and as_stranger("start").exit_code == 0
    expect as_stranger("plan 1 hoe b").stdout
      == "Your sealed plan for week 1: hoe b\nWaiting for ann.\n"
    expect run_command("--as bob") == refusal(1, "that plot belongs to another user")

    account = fence("plan 1 hoe a")
    expect account.contains("ann: hoe a\n") and account.contains("bob: hoe b\n")
  })
}

test "nothing that another user is told depends on what's in an open plan" with scenarios {
  // The other user gardens Bob's plot, if there is one. Cat never files, so the week stays open.
  ring = each("ann bob cat", "cat bob ann", "ann cat")
  name = each("", "--as ann")
  with_game(["new --seed 1"], () => {
    for gardener in ring.words() {
      program = if gardener == "bob" { "stranger" } else { "main" }
      expect run_command("join {gardener}", program: program).exit_code == 0
    }

    _ = fence("start")
    move_clock(24h + 30s)  // This keeps the time left, in minutes, the same for every probe.

    var worlds = List<List<u8>>()
    payments = ring.words().map(payee => "pay {payee} 3").join(", ")
    for plan in ["rest", "sow flowers c2, sow beans a1, water c, hoe b, {payments}"] {
      _ = fence("--as ann plan 2 {plan}")
      worlds.push(saved_season())
    }

    expect told_by_probes(worlds[0], name) == told_by_probes(worlds[1], name)
  })
}

test "nothing that another user is told depends on a plan ahead that hasn't counted"
    with scenarios {
  // Ann's plan for week 1 wins over her plan ahead. If she files for week 2, Bob can close that
  // too.
  filing = each("status", "plan 2 hoe a")
  name = each("", "--as ann")
  with_game(["new --seed 1", "join ann"], () => {
    expect as_stranger("join bob").exit_code == 0
    fence_all(["start", "plan 1 rest"])

    var worlds = List<List<u8>>()
    worlds.push(saved_season())
    _ = fence("ahead 1-12 sow flowers c2, pick a1, pay bob 3")
    worlds.push(saved_season())

    move_clock(24h + 30s)  // This keeps the time left, in minutes, the same for every probe.
    told = worlds.map(saved => {
      write_file("season", saved)
      _ = fence(filing)
      told_by_probes(saved_season(), name)
    })

    expect told[0] == told[1]
  })
}

test "someone who waits hears nothing of a plan ahead" with scenarios {
  with_game(ann_has_filed, () => {
    waiter = start_command("--as ann wait")
    expect waiter.wait_for_exit(1s) is none
    _ = fence("--as bob ahead 1-2 hoe a")
    expect waiter.wait_for_exit(1m) is none and waiter.stdout() == ""
  })
}
