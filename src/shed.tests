// These tests crash and race the real main, on a simulated machine.
//
// They leave out jumps of the clock, which no program could tell from a deadline that really
// passed.
import sim
import tasks
import server/scenarios {
  HostProcess, check_all_or_nothing, check_concurrent, move_clock, power_loss, remove_file,
  run_command, set_disk_fault, start_command, write_file,
}
import ./harness { fence_all, gave_way, interrupt, last_plan, one_to_file, replacement, with_game }
import ./main

test "whatever fails, the last plan resolves the week or isn't filed" with scenarios {
  with_game(one_to_file, () => check_all_or_nothing(last_plan, reads: ["account 1", "account 2"]))
}

test "whatever fails, a replacement counts whole or not at all" with scenarios {
  with_game(one_to_file, () => {
    result = simulate(except: [:clock_jump], () => run_command(replacement))
    power_loss()
    fence_all([last_plan])

    account = run_command("account").stdout
    expect account.contains("ann: sow flowers c2, pay bob 1\n")
      or (result.exit_code != 0 and account.contains("ann: sow beans c2\n"))
  })
}

test "a week that anyone has seen resolved stays so, after a crash and a power cut" with scenarios {
  with_game(one_to_file, () => {
    _ = simulate(except: [:clock_jump], () => run_command(last_plan))
    seen = run_command("account 1")
    power_loss()
    expect run_command("account 1") == seen
  })
}

test "an onlooker is never shown a week that a power cut could undo" with scenarios {
  with_game(one_to_file, () => {
    (_, seen) = interrupt(last_plan, () => {
      remove_file(lock_name)
      file_details.chmod(".", 0o555)
      account = run_command("account 1")
      power_loss()
      account
    })

    if seen is some(account) {
      expect account.exit_code <= 1 and run_command("account 1") == account
    }
  })
}

test "whatever fails, a deadline that several notice resolves the week once" with scenarios {
  with_game(one_to_file, () => {
    move_clock(25h)
    results = simulate(except: [:clock_jump], () => tasks.map_index(3, _ => run_command("account")))

    account = run_command("account").stdout
    expect account.starts_with("Week 1 ") and account.contains("ann, 13 coins")
    expect results.all(result => result.exit_code != 0 or result.stdout == account)
  })
}

test "a replacement that races the last plan counts, or is reported as late" with scenarios {
  with_game(one_to_file, () => {
    commands: [Str] = [replacement, last_plan, "--as bob plan 1 hoe a"]
    results = simulate(only: [], () => tasks.map(commands, command => run_command(command)))

    account = run_command("account").stdout
    expect account.starts_with("Week 1 ") and results[1].exit_code == 0
    expect results[0].exit_code
      == if account.contains("ann: sow flowers c2, pay bob 1\n") { 0 } else { 3 }
    expect results[2].exit_code == if account.contains("bob: hoe a\n") { 0 } else { 3 }
  })
}

test "of two seasons that are begun at once, one is refused" with scenarios {
  with_game([], () => {
    check_concurrent("new --seed 1", "new --seed 2", busy: gave_way)
  })
}

// Another player's program, which is suspended for a minute while it has the lock.
fn suspended_player() -> u8 {
  _turn = take_turn(".", io.Folder.open_to_edit(".")) catch _ { return 1 }
  _ = tasks.sleep(1m)
  0
}

// A `wait` only needs the lock once its week is overdue. It then has to outlast the 15 seconds for
// which it tries at a time. Before that, it's the last plan that ends it.
fn expect_to_outlast(waiter: HostProcess, suspended: HostProcess, is_overdue: Bool) {
  expect waiter.wait_for_exit(40s) is none and suspended.exit_code() is none
  expect suspended.wait_for_exit(1m) == 0
  if not is_overdue {
    expect waiter.wait_for_exit(1s) is none
    fence_all([last_plan])
  }

  expect waiter.wait_for_exit(1s) == 0 and waiter.stdout().starts_with("Week 1 was fair.")
}

test "a command gives up on a held lock after 15 seconds, but `wait` keeps trying" with scenarios {
  is_overdue = each(false, true)
  with_game(one_to_file, other: suspended_player, () => {
    waiter = start_command("wait")
    expect waiter.wait_for_exit(1s) is none

    suspended = start_command("", program: "suspended")
    expect suspended.wait_for_exit(1s) is none
    filer = start_command(last_plan)
    expect filer.wait_for_exit(14s) is none and filer.wait_for_exit(2s) == 4

    if is_overdue { move_clock(24h) }
    expect_to_outlast(waiter, suspended, is_overdue)
  })
}

test "`wait` can begin while the lock is held" with scenarios {
  is_overdue = each(false, true)
  with_game(one_to_file, other: suspended_player, () => {
    suspended = start_command("", program: "suspended")
    expect suspended.wait_for_exit(1s) is none
    if is_overdue { move_clock(24h) }

    // A bare `wait` would be for the week after the overdue one.
    waiter = start_command(if is_overdue { "wait 1" } else { "wait" })
    expect_to_outlast(waiter, suspended, is_overdue)
  })
}

// Each player meets the lock with one of these modes, as its owner and a neighbor do after `cp -r`.
const readable_modes = [0o666, 0o444]

test "players take turns, whichever of them can write to the lock" with scenarios {
  with_game(one_to_file, other: suspended_player, () => {
    file_details.chmod(lock_name, each(readable_modes))
    suspended = start_command("", program: "suspended")
    expect suspended.wait_for_exit(1s) is none

    file_details.chmod(lock_name, each(readable_modes))
    impatient = start_command(replacement)
    expect impatient.wait_for_exit(14s) is none and impatient.wait_for_exit(2s) == 4
    expect impatient.stderr().contains(gave_way[0])

    if each(false, true) {
      remove_file(lock_name)
      fence_all([last_plan])
    } else {
      expect suspended.wait_for_exit(35s) is none
      expect start_command(last_plan).wait_for_exit(14s) == 0 and suspended.exit_code() == 0
    }
  })
}

test "of two plans that race for a read-only lock, both count, and one is last" with scenarios {
  with_game(one_to_file, () => {
    fence_all([last_plan, "--as ann plan 2 rest"])
    file_details.chmod(lock_name, 0o444)
    commands: [Str] = ["--as bob plan 2 rest", "--as cat plan 2 rest"]
    results = simulate(only: [], () => tasks.map(commands, command => run_command(command)))
    expect results.all(result => result.exit_code == 0)
    expect results.count(result => result.stdout.starts_with("You filed last.")) == 1
  })
}

test "a week resolves once, whatever is done to the lock as the last plan is filed" with scenarios {
  with_game(one_to_file, () => {
    file_details.chmod(lock_name, each(readable_modes))
    (result, seen) = interrupt(replacement, () => {
      remove_file(lock_name)
      write_file(lock_name, "")
      file_details.chmod(lock_name, each(readable_modes))
      (run_command(last_plan), run_command("account 1"))
    })

    if seen is some((filed, account)) and filed.exit_code == 0 {
      expect run_command("account 1") == account
    }

    fence_all([last_plan])
    plan = if result.exit_code == 0 { "sow flowers c2, pay bob 1" } else { "sow beans c2" }
    expect run_command("account").stdout.contains("ann: {plan}\n")
  })
}

test "a replacement that's paused while the deadline passes counts, or is reported as late"
    with scenarios {
  with_game(one_to_file, () => {
    (result, noticed) = interrupt(replacement, () => {
      move_clock(25h)
      run_command("account")
    })

    if noticed is none { move_clock(25h) }

    account = run_command("account").stdout
    expect result.exit_code == if account.contains("ann: sow beans c2\n") { 3 } else { 0 }
    if noticed is some(seen) { expect seen.exit_code == 4 or seen.stdout == account }
  })
}

test "a week stays resolved if someone deletes the lock of a paused replacement" with scenarios {
  with_game(one_to_file, () => {
    (_, seen) = interrupt(replacement, () => {
      remove_file(".lock")
      fence_all([last_plan])
      run_command("account 1")
    })

    if seen is some(account) { expect run_command("account 1") == account }
  })
}

// Deletes the lock first, so that it keeps nobody out.
fn lock_breaker() -> u8 {
  io.remove(lock_name) catch _ { return 1 }
  main.main()
}

test "even with no lock, two commands act in turn, or one gives way" with scenarios {
  commands = [replacement, last_plan, "--as bob say Deal"]
  with_game(one_to_file, program: lock_breaker, () => {
    check_concurrent(each(commands), each(commands), reads: ["--as ann", "account"], busy: gave_way)
  })
}

test "even with no lock, one of two seasons that are begun at once is refused" with scenarios {
  with_game([], program: lock_breaker, () => {
    check_concurrent("new --seed 1", "new --seed 2", busy: gave_way)
  })
}

test "even with no lock, just the commands that succeed count, however they overlap"
    with scenarios {
  with_game(one_to_file, program: lock_breaker, () => {
    commands: [Str] = [replacement, last_plan, "--as bob plan 1 hoe a"]
    results = simulate(only: [:slow], () => tasks.map(commands, command => run_command(command)))
    expect results.all(
      result => result.exit_code == 0
        or result.exit_code == 3
        or result.stderr.contains(gave_way[0])
    )

    expect (run_command("account").exit_code == 0) == (results[1].exit_code == 0)
    fence_all([last_plan])
    account = run_command("account 1").stdout
    expect account.contains("ann: sow flowers c2, pay bob 1\n") == (results[0].exit_code == 0)
    expect account.contains("bob: hoe a\n") == (results[2].exit_code == 0)
  })
}

test "even with no lock, a command never saves the draft that another left unfinished"
    with scenarios {
  with_game(one_to_file, program: lock_breaker, () => {
    (result, other) = interrupt(replacement, () => {
      set_disk_fault(:full)
      expect run_command(last_plan).exit_code == 4
      set_disk_fault(:ok)
    })

    fence_all([last_plan])
    plan = if result.exit_code == 0 { "sow flowers c2, pay bob 1" } else { "sow beans c2" }
    expect run_command("account").stdout.contains("ann: {plan}\n")
  })
}

test "whatever fails, a private umask leaves no lock that shuts the others out" with scenarios {
  with_game([], () => {
    scenarios.main_host().edit_disk(disk => { disk.default_umask = 0o077 })
    _ = simulate(except: [:clock_jump], () => run_command("new"))
    if file_details.metadata(lock_name, follow: false) is some(lock) { expect lock.mode == 0o666 }
  })
}

test "a command whose folder is removed at any point says so, and blames nobody" with scenarios {
  (command, has_season) = each(("new", false), ("join bob", true))
  has_lock = each(false, true)
  with_game(["-f lane new", "-f lane join ann"], () => {
    if not has_season { remove_file("lane/season") }
    if not has_lock { remove_file("lane/.lock") }
    (result, removal) = interrupt("-f lane {command}", () => io.remove_tree("lane"))

    expect (result.exit_code, result.stderr) == (0, "")
      or (result.exit_code, result.stderr) == (4, "fence: the folder is missing\n")
      or (result.exit_code == 4 and has_season and result.stderr.contains("no season"))
  })
}

const cats_weeks_away = "--as cat ahead 1-3 sow pumpkin a1, pay ann 1"

test "whatever fails, an `ahead` changes all of its weeks or none" with scenarios {
  with_game(one_to_file, () => {
    fence_all(["--as cat ahead 2-4 hoe a"])
    command = each(cats_weeks_away, "--as cat ahead 1-3 rest")
    check_all_or_nothing(command, reads: ["--as cat ahead"])
  })
}

test "whatever fails, plans ahead count once in each week that several notice" with scenarios {
  with_game(one_to_file, () => {
    fence_all([cats_weeks_away])
    move_clock(4 * 24h)
    _ = simulate(except: [:clock_jump], () => tasks.map_index(3, _ => run_command("account")))
    power_loss()
    account = run_command("account").stdout
    expect account.starts_with("Week 4 ") and account.contains("cat, 7 coins")
  })
}

test "an `ahead` and another command act in turn, even with no lock" with scenarios {
  others = ["--as cat ahead 3-4 hoe b", "--as bob ahead 2-3 hoe c", last_plan]
  with_game(one_to_file, program: lock_breaker, () => {
    reads: List<Text> = ["--as cat ahead", "--as bob ahead", "account"]
    check_concurrent(cats_weeks_away, each(others), reads: reads, busy: gave_way)
  })
}

test "an `ahead` that's paused while the deadline passes counts, or is late and changes no week"
    with scenarios {
  with_game(one_to_file, () => {
    (result, noticed) = interrupt(cats_weeks_away, () => {
      move_clock(25h)
      run_command("account")
    })

    if noticed is none { move_clock(25h) }

    has_counted = run_command("account").stdout.contains("cat (planned ahead): sow pumpkin a1")
    expect result.exit_code == if has_counted { 0 } else { 3 }
    expect run_command("--as cat ahead").stdout.count("pumpkin") == if has_counted { 2 } else { 0 }
  })
}

const cats_try = "--as cat try sow pumpkin a1"

test "a try and another command act in turn" with scenarios {
  with_game(one_to_file, () => {
    other = each(cats_try, last_plan, replacement, cats_weeks_away)
    check_concurrent(cats_try, other, reads: ["--as cat ahead", "account"], busy: gave_way)
  })
}

test "whatever fails, a try closes just the week that's overdue, and files nothing" with scenarios {
  with_game(one_to_file, () => {
    move_clock(25h)
    _ = simulate(except: [:clock_jump], () => tasks.map_index(2, _ => run_command(cats_try)))
    power_loss()
    account = run_command("account").stdout
    expect account.starts_with("Week 1 ") and account.contains("cat: filed no plan\n")
    expect run_command("").stdout.contains("Waiting for ann, bob, cat.")
  })
}
