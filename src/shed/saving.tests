// Each change is saved whole or not at all, whether its command crashes, races another or is
// paused.
//
// These tests leave out jumps of the clock, which no program could tell from a deadline that really
// passed.
import tasks
import server/scenarios {
  check_all_or_nothing, check_concurrent, move_clock, power_loss, run_command,
}
import ../harness {
  cats_weeks_away, fence_all, gave_way, interrupt, last_plan, lobby, one_to_file, replacement,
  with_game,
}

const cats_try = "--as cat try sow pumpkin a1"

test "whatever fails, a gardener has joined or hasn't" with scenarios {
  with_game(lobby, () => check_all_or_nothing("join cat", reads: ["status"]))
}

test "whatever fails, the last plan resolves the week or isn't filed" with scenarios {
  with_game(one_to_file, () => check_all_or_nothing(last_plan, reads: ["account 1", "account 2"]))
}

test "whatever fails, a replacement counts whole or not at all" with scenarios {
  with_game(one_to_file, () => {
    result = simulate(except: [:clock_jump], () => run_command(replacement))
    power_loss()
    fence_all([last_plan])

    account = run_command("account").stdout
    expect account.contains("ann: sow flowers c2, pay bob 1\n")
      or (result.exit_code != 0 and account.contains("ann: sow beans c2\n"))
  })
}

test "a week that anyone has seen resolved stays so, after a crash and a power cut" with scenarios {
  with_game(one_to_file, () => {
    _ = simulate(except: [:clock_jump], () => run_command(last_plan))
    seen = run_command("account 1")
    power_loss()
    expect run_command("account 1") == seen
  })
}

test "whatever fails, a deadline that several notice resolves the week once" with scenarios {
  with_game(one_to_file, () => {
    move_clock(25h)
    results = simulate(except: [:clock_jump], () => tasks.map_index(3, _ => run_command("account")))

    account = run_command("account").stdout
    expect account.starts_with("Week 1 ") and account.contains("ann, 13 coins")
    expect results.all(result => result.exit_code != 0 or result.stdout == account)
  })
}

test "whatever fails, an `ahead` changes all of its weeks or none" with scenarios {
  with_game(one_to_file, () => {
    fence_all(["--as cat ahead 2-4 hoe a"])
    command = each(cats_weeks_away, "--as cat ahead 1-3 rest")
    check_all_or_nothing(command, reads: ["--as cat ahead"])
  })
}

test "whatever fails, plans ahead count once in each week that several notice" with scenarios {
  with_game(one_to_file, () => {
    fence_all([cats_weeks_away])
    move_clock(4 * 24h)
    _ = simulate(except: [:clock_jump], () => tasks.map_index(3, _ => run_command("account")))
    power_loss()
    account = run_command("account").stdout
    expect account.starts_with("Week 4 ") and account.contains("cat, 7 coins")
  })
}

test "whatever fails, a try closes just the week that's overdue, and files nothing" with scenarios {
  with_game(one_to_file, () => {
    move_clock(25h)
    _ = simulate(except: [:clock_jump], () => tasks.map_index(2, _ => run_command(cats_try)))
    power_loss()
    account = run_command("account").stdout
    expect account.starts_with("Week 1 ") and account.contains("cat: filed no plan\n")
    expect run_command("").stdout.contains("Waiting for ann, bob, cat.")
  })
}

test "of two seasons that are begun at once, one is refused" with scenarios {
  with_game([], () => {
    check_concurrent("new --seed 1", "new --seed 2", busy: gave_way)
  })
}

test "gardeners can join while others join or start" with scenarios {
  commands = ["join cat", "join dan", "start"]
  with_game(
    lobby,
    () => check_concurrent(each(commands), each(commands), reads: ["status"], busy: gave_way),
  )
}

test "a replacement that races the last plan counts, or is reported as late" with scenarios {
  with_game(one_to_file, () => {
    commands: [Str] = [replacement, last_plan, "--as bob plan 1 hoe a"]
    results = simulate(only: [], () => tasks.map(commands, command => run_command(command)))

    account = run_command("account").stdout
    expect account.starts_with("Week 1 ") and results[1].exit_code == 0
    expect results[0].exit_code
      == if account.contains("ann: sow flowers c2, pay bob 1\n") { 0 } else { 3 }
    expect results[2].exit_code == if account.contains("bob: hoe a\n") { 0 } else { 3 }
  })
}

test "a try and another command act in turn" with scenarios {
  with_game(one_to_file, () => {
    other = each(cats_try, last_plan, replacement, cats_weeks_away)
    check_concurrent(cats_try, other, reads: ["--as cat ahead", "account"], busy: gave_way)
  })
}

test "a replacement that's paused while the deadline passes counts, or is reported as late"
    with scenarios {
  with_game(one_to_file, () => {
    (result, noticed) = interrupt(replacement, () => {
      move_clock(25h)
      run_command("account")
    })

    if noticed is none { move_clock(25h) }

    account = run_command("account").stdout
    expect result.exit_code == if account.contains("ann: sow beans c2\n") { 3 } else { 0 }
    if noticed is some(seen) { expect seen.exit_code == 4 or seen.stdout == account }
  })
}

test "an `ahead` that's paused while the deadline passes counts, or is late and changes no week"
    with scenarios {
  with_game(one_to_file, () => {
    (result, noticed) = interrupt(cats_weeks_away, () => {
      move_clock(25h)
      run_command("account")
    })

    if noticed is none { move_clock(25h) }

    has_counted = run_command("account").stdout.contains("cat (planned ahead): sow pumpkin a1")
    expect result.exit_code == if has_counted { 0 } else { 3 }
    expect run_command("--as cat ahead").stdout.count("pumpkin") == if has_counted { 2 } else { 0 }
  })
}
