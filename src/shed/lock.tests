// The lock: held by a suspended program, with a mode that shuts a player out, and deleted.
import sim
import tasks
import server/scenarios {
  HostProcess, check_concurrent, move_clock, remove_file, run_command, set_disk_fault,
  start_command, write_file,
}
import ../harness {
  ann_has_filed, cats_weeks_away, fence, fence_all, gave_way, interrupt, last_plan, lock_modes,
  one_to_file, outcome, refusal, replacement, saved_season, set_lock, started, with_game,
}
import ../main
import ../probes { probes }

// Another player's program, which is suspended for a minute while it has the lock.
fn suspended_player() -> u8 {
  _turn = take_turn(".", io.Folder.open_to_edit(".")) catch _ { return 1 }
  _ = tasks.sleep(1m)
  0
}

// A `wait` only needs the lock once its week is overdue. It then has to outlast the 15 seconds for
// which it tries at a time. Before that, it's the last plan that ends it.
fn expect_to_outlast(waiter: HostProcess, suspended: HostProcess, is_overdue: Bool) {
  expect waiter.wait_for_exit(40s) is none and suspended.exit_code() is none
  expect suspended.wait_for_exit(1m) == 0
  if not is_overdue {
    expect waiter.wait_for_exit(1s) is none
    fence_all([last_plan])
  }

  expect waiter.wait_for_exit(1s) == 0 and waiter.stdout().starts_with("Week 1 was fair.")
}

test "a command gives up on a held lock after 15 seconds, but `wait` keeps trying" with scenarios {
  is_overdue = each(false, true)
  with_game(one_to_file, other: suspended_player, () => {
    waiter = start_command("wait")
    expect waiter.wait_for_exit(1s) is none

    suspended = start_command("", program: "suspended")
    expect suspended.wait_for_exit(1s) is none
    filer = start_command(last_plan)
    expect filer.wait_for_exit(14s) is none and filer.wait_for_exit(2s) == 4

    if is_overdue { move_clock(24h) }
    expect_to_outlast(waiter, suspended, is_overdue)
  })
}

test "`wait` can begin while the lock is held" with scenarios {
  is_overdue = each(false, true)
  with_game(one_to_file, other: suspended_player, () => {
    suspended = start_command("", program: "suspended")
    expect suspended.wait_for_exit(1s) is none
    if is_overdue { move_clock(24h) }

    // A bare `wait` would be for the week after the overdue one.
    waiter = start_command(if is_overdue { "wait 1" } else { "wait" })
    expect_to_outlast(waiter, suspended, is_overdue)
  })
}

test "a player who can't write to the lock can play" with scenarios {
  with_game(started, () => {
    file_details.chmod(".lock", 0o444)
    _ = fence("--as ann plan 1 rest")
    expect fence("--as bob plan 1 rest").starts_with("You filed last. Week 1 was fair.")
  })
}

test "a player who can't even read the lock is told to delete it" with scenarios {
  with_game(ann_has_filed, () => {
    file_details.chmod(".lock", 0o000)
    expect run_command("--as bob plan 1 rest")
      == refusal(4, "access to the file `.lock` is denied: deleting `.lock` cures that")
    io.remove(".lock")
    expect fence("--as bob plan 1 rest").starts_with("You filed last.")
  })
}

test "a player is answered alike whatever the lock's mode, or told to delete it" with scenarios {
  (lock, probe, elapsed) = (each(lock_modes), each(probes), each(30s, 24h + 30s))
  with_game(ann_has_filed, () => {
    move_clock(elapsed)
    saved = saved_season()
    ends = [some(0o666), lock].map(mode => {
      write_file("season", saved)
      set_lock(mode)
      command = start_command("--as ann {probe}")
      ended = (outcome(command), saved_season())
      if command.exit_code() is none { command.signal(:kill) }
      ended
    })

    ((exit_code, _, complaint), season_left) = ends[1]
    if lock == 0o000 and complaint.contains("deleting `.lock`") {
      expect exit_code == 4 and season_left == saved
    } else {
      expect ends[1] == ends[0]
    }
  })
}

// Each player meets the lock with one of these modes, as its owner and a neighbor do after `cp -r`.
const readable_modes = [0o666, 0o444]

test "players take turns, whichever of them can write to the lock" with scenarios {
  with_game(one_to_file, other: suspended_player, () => {
    file_details.chmod(lock_name, each(readable_modes))
    suspended = start_command("", program: "suspended")
    expect suspended.wait_for_exit(1s) is none

    file_details.chmod(lock_name, each(readable_modes))
    impatient = start_command(replacement)
    expect impatient.wait_for_exit(14s) is none and impatient.wait_for_exit(2s) == 4
    expect impatient.stderr().contains(gave_way[0])

    if each(false, true) {
      remove_file(lock_name)
      fence_all([last_plan])
    } else {
      expect suspended.wait_for_exit(35s) is none
      expect start_command(last_plan).wait_for_exit(14s) == 0 and suspended.exit_code() == 0
    }
  })
}

test "of two plans that race for a read-only lock, both count, and one is last" with scenarios {
  with_game(one_to_file, () => {
    fence_all([last_plan, "--as ann plan 2 rest"])
    file_details.chmod(lock_name, 0o444)
    commands: [Str] = ["--as bob plan 2 rest", "--as cat plan 2 rest"]
    results = simulate(only: [], () => tasks.map(commands, command => run_command(command)))
    expect results.all(result => result.exit_code == 0)
    expect results.count(result => result.stdout.starts_with("You filed last.")) == 1
  })
}

test "whatever fails, a private umask leaves no lock that shuts the others out" with scenarios {
  with_game([], () => {
    scenarios.main_host().edit_disk(disk => { disk.default_umask = 0o077 })
    _ = simulate(except: [:clock_jump], () => run_command("new"))
    if file_details.metadata(lock_name, follow: false) is some(lock) { expect lock.mode == 0o666 }
  })
}

test "a week resolves once, whatever is done to the lock as the last plan is filed" with scenarios {
  with_game(one_to_file, () => {
    file_details.chmod(lock_name, each(readable_modes))
    (result, seen) = interrupt(replacement, () => {
      remove_file(lock_name)
      write_file(lock_name, "")
      file_details.chmod(lock_name, each(readable_modes))
      (run_command(last_plan), run_command("account 1"))
    })

    if seen is some((filed, account)) and filed.exit_code == 0 {
      expect run_command("account 1") == account
    }

    fence_all([last_plan])
    plan = if result.exit_code == 0 { "sow flowers c2, pay bob 1" } else { "sow beans c2" }
    expect run_command("account").stdout.contains("ann: {plan}\n")
  })
}

test "a week stays resolved if someone deletes the lock of a paused replacement" with scenarios {
  with_game(one_to_file, () => {
    (_, seen) = interrupt(replacement, () => {
      remove_file(".lock")
      fence_all([last_plan])
      run_command("account 1")
    })

    if seen is some(account) { expect run_command("account 1") == account }
  })
}

// Deletes the lock first, so that it keeps nobody out.
fn lock_breaker() -> u8 {
  io.remove(lock_name) catch _ { return 1 }
  main.main()
}

test "even with no lock, two commands act in turn, or one gives way" with scenarios {
  commands = [replacement, last_plan, "--as bob say Deal"]
  with_game(one_to_file, program: lock_breaker, () => {
    check_concurrent(each(commands), each(commands), reads: ["--as ann", "account"], busy: gave_way)
  })
}

test "even with no lock, one of two seasons that are begun at once is refused" with scenarios {
  with_game([], program: lock_breaker, () => {
    check_concurrent("new --seed 1", "new --seed 2", busy: gave_way)
  })
}

test "even with no lock, just the commands that succeed count, however they overlap"
    with scenarios {
  with_game(one_to_file, program: lock_breaker, () => {
    commands: [Str] = [replacement, last_plan, "--as bob plan 1 hoe a"]
    results = simulate(only: [:slow], () => tasks.map(commands, command => run_command(command)))
    expect results.all(
      result => result.exit_code == 0
        or result.exit_code == 3
        or result.stderr.contains(gave_way[0])
    )

    expect (run_command("account").exit_code == 0) == (results[1].exit_code == 0)
    fence_all([last_plan])
    account = run_command("account 1").stdout
    expect account.contains("ann: sow flowers c2, pay bob 1\n") == (results[0].exit_code == 0)
    expect account.contains("bob: hoe a\n") == (results[2].exit_code == 0)
  })
}

test "even with no lock, a command never saves the draft that another left unfinished"
    with scenarios {
  with_game(one_to_file, program: lock_breaker, () => {
    (result, other) = interrupt(replacement, () => {
      set_disk_fault(:full)
      expect run_command(last_plan).exit_code == 4
      set_disk_fault(:ok)
    })

    fence_all([last_plan])
    plan = if result.exit_code == 0 { "sow flowers c2, pay bob 1" } else { "sow beans c2" }
    expect run_command("account").stdout.contains("ann: {plan}\n")
  })
}

test "an `ahead` and another command act in turn, even with no lock" with scenarios {
  others = ["--as cat ahead 3-4 hoe b", "--as bob ahead 2-3 hoe c", last_plan]
  with_game(one_to_file, program: lock_breaker, () => {
    reads: List<Text> = ["--as cat ahead", "--as bob ahead", "account"]
    check_concurrent(cats_weeks_away, each(others), reads: reads, busy: gave_way)
  })
}
