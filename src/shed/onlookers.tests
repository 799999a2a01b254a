// Somebody who may only read the folder.
import file_details
import io
import server/scenarios { move_clock, power_loss, remove_file, run_command, start_command }
import ../harness {
  ann_has_filed, fence, fence_all, in_rounds_of, interrupt, last_plan, lobby, lock_modes,
  one_to_file, outcome, refusal, saved_season, set_lock, started, with_game,
}
import ../probes { first_word, probes }

test "someone who can't write to the folder may look, unless a week is waiting to be resolved"
    with scenarios {
  with_game(ann_has_filed, () => {
    file_details.chmod(".", 0o555)
    expect fence("").contains("Week 1 of 12")
    move_clock(24h)
    expect run_command("").exit_code == 4
  })
}

test "a season that's kept read-only can be read, with its lock or without" with scenarios {
  with_game(started + ["--as ann plan 1 rest", "--as bob plan 1 rest"], () => {
    looks = ["account 1", "status", "--as ann try sow beans c1"]
    answers = looks.map(look => fence(look))
    saved = saved_season()

    if each(false, true) { io.remove(".lock") } else { file_details.chmod(".lock", 0o444) }
    file_details.chmod("season", 0o444)
    file_details.chmod(".", 0o555)
    names = io.list_names(".")

    expect looks.map(look => fence(look)) == answers
    expect run_command("--as ann plan 2 rest").exit_code == 4
    expect saved_season() == saved and io.list_names(".") == names
  })
}

test "an onlooker's `wait` outlasts the deadline, until a player resolves the week" with scenarios {
  with_game(in_rounds_of(3s, started), () => {
    file_details.chmod(".", 0o555)
    waiter = start_command("wait 1")
    expect waiter.wait_for_exit(4s) is none
    expect run_command("status")
      == refusal(4, "week 1 is overdue, and needs a player to resolve it")

    file_details.chmod(".", 0o755)
    _ = fence("status")
    expect waiter.wait_for_exit(1s) == 0 and waiter.stdout().starts_with("Week 1 was fair.")
  })
}

fn only_looks(probe: Str) -> Bool {
  probe == "ahead" or first_word(probe) is "status" | "account" | "wait" | "try" | "rules"
}

test "an onlooker sees all that a player does, and changes nothing" with scenarios {
  (lock, probe, weeks_closed) = (each(lock_modes), each(probes), each(none, some(1), some(12)))
  with_game(lobby, () => {
    _ = fence("--as ann ahead 3 hoe a")
    if weeks_closed is some(weeks) {
      _ = fence("start")
      move_clock(weeks * 24h + 30s)  // This keeps the time left, in minutes, the same for both.
      _ = fence("status")
    }

    set_lock(lock)
    file_details.chmod(".", 0o555)
    (saved, names) = (saved_season(), io.list_names("."))
    onlookers = outcome(start_command("--as ann {probe}"))
    expect saved_season() == saved and io.list_names(".") == names

    file_details.chmod(".", 0o755)
    io.remove(".lock")
    players = outcome(start_command("--as ann {probe}"))
    if only_looks(probe) { expect onlookers == players }
    if saved_season() != saved { expect onlookers.0 == 4 and onlookers.1 == "" }
  })
}

test "while a week is overdue, an onlooker is told so, or waits as a player would" with scenarios {
  (lock, probe) = (each(lock_modes), each(probes.filter(probe => probe is not "new" | "rules")))
  with_game(ann_has_filed, () => {
    move_clock(24h + 30s)
    set_lock(lock)
    file_details.chmod(".", 0o555)
    onlooker = start_command("--as ann {probe}")
    if first_word(probe) != "wait" {
      expect outcome(onlooker)
        == (4, "", "fence: week 1 is overdue, and needs a player to resolve it\n")
      return
    }

    expect outcome(onlooker) == (none, "", "")
    file_details.chmod(".", 0o755)
    io.remove(".lock")
    player = start_command("--as ann {probe}")
    expect outcome(player) == outcome(onlooker)
    fence_all(["--as bob say Hello", "--as ann plan 2 rest", "--as bob plan 2 rest"])

    expect outcome(player) == outcome(onlooker) and onlooker.exit_code() == 0
  })
}

test "an onlooker is never shown a week that a power cut could undo" with scenarios {
  with_game(one_to_file, () => {
    (_, seen) = interrupt(last_plan, () => {
      remove_file(".lock")
      file_details.chmod(".", 0o555)
      account = run_command("account 1")
      power_loss()
      account
    })

    if seen is some(account) {
      expect account.exit_code <= 1 and run_command("account 1") == account
    }
  })
}
