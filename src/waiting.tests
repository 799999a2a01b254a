// `wait`: what it prints, how it does without a watch, and how it keeps to one season. The tests of
// a held lock are in shed/lock.tests, and those of an onlooker's `wait` in shed/onlookers.tests.
import file_details
import io
import system { FsError }
import unix { Watch, Watcher }
import server/scenarios { move_clock, run_command, start_command, write_file }
import ./harness {
  ann_has_filed, fence, fence_all, in_rounds_of, interrupt, one_to_file, outcome, saved_season,
  started, with_game,
}
import ./main

test "someone who waits hears the talk, and gets the account when the last plan is filed"
    with scenarios {
  with_game(ann_has_filed, () => {
    waiter = start_command("--as ann wait")
    expect waiter.wait_for_exit(1s) is none
    _ = fence("--as bob say Nearly done")
    expect waiter.wait_for_exit(1s) is none and waiter.stdout() == "bob: Nearly done\n"

    _ = fence("--as bob plan 1 rest")
    expect waiter.wait_for_exit(1s) == 0 and waiter.stdout().contains("Week 1 was fair.")
    expect fence("wait 1").starts_with("Week 1 was fair.")
  })
}

test "those who wait see the season start, and resolve the week at its deadline" with scenarios {
  with_game(["new --round 100s", "join ann", "join bob"], () => {
    early = start_command("wait")
    expect early.wait_for_exit(1s) is none
    _ = fence("start")
    expect early.wait_for_exit(1s) == 0 and early.stdout().contains("Week 1 of 12")

    waiters = [start_command("wait"), start_command("wait")]
    expect waiters[0].wait_for_exit(98s) is none
    expect waiters.all(waiter => waiter.wait_for_exit(3s) == 0)
    expect waiters.all(waiter => waiter.stdout().contains("Week 2 of 12"))
  })
}

// An inotify instance is what `open` takes, and a watch is what `add` takes.
type WatchStep = open | add | read

data BrokenWatch { step: WatchStep, error: FsError = :too_many }

BrokenWatch is Watch {
  forward add_tree, remove, close

  fn open(self) -> Watch.open {
    if @step == :open { :failed(@error) } else { Watch.open() }
  }

  fn add(self, watcher: Watcher, path: Path) -> Watch.add {
    if @step == :add { :failed(@error) } else { Watch.add(watcher, path) }
  }

  fn read(self, _watcher: Watcher) -> Watch.read { :failed(@error) }
}

// The game with a watch that doesn't work. The tests run it as the program "unwatched".
fn BrokenWatch.main(self) -> u8 {
  with Watch = self { main.main() }
}

test "`wait` hears the talk and the last plan when inotify is used up" with scenarios {
  watch = BrokenWatch { step: each(:open, :add) }
  with_game(started, other: () => watch.main(), () => {
    waiter = start_command("wait 1", program: "unwatched")
    expect waiter.wait_for_exit(100ms) is none
    fence_all(["--as ann say hello"])
    expect waiter.wait_for_exit(3s) is none and waiter.stdout() == "ann: hello\n"

    fence_all(["--as ann plan 1 rest", "--as bob plan 1 rest"])
    expect waiter.wait_for_exit(3s) == 0
    expect waiter.stdout().starts_with("ann: hello\nWeek 1 was fair.")
  })
}

test "`wait` resolves the week at its deadline when inotify is used up" with scenarios {
  watch = BrokenWatch { step: each(:open, :add) }
  with_game(in_rounds_of(5s, started), other: () => watch.main(), () => {
    waiter = start_command("wait 1", program: "unwatched")
    expect waiter.wait_for_exit(4900ms) is none and waiter.wait_for_exit(200ms) == 0
    expect waiter.stdout().starts_with("Week 1 was fair.")
  })
}

type Event = remark | anns_plan | bobs_plan | pause(seconds: u8)
type Events = List<Event> where it.size <= 8

// Both waiters may print at a moment when the deadline is a minute nearer.
fn but_time_left(text: Str) -> List<Text> {
  text.lines().map(line => Text(line.cut_text("(in ").0))
}

test "however its watch fails, `wait` prints the same within three seconds" (
  watch: BrokenWatch,
  events: Events,
) with scenarios {
  // That's how a watch says that its folder has gone.
  if watch == BrokenWatch { step: :read, error: :closed } { return }

  with_game(started, other: () => watch.main(), () => {
    waiters = [start_command("wait"), start_command("wait", program: "unwatched")]
    for at, event in events + [:anns_plan, :bobs_plan] {
      _ = tasks.sleep(100ms)
      match event {
        :remark => fence_all(["--as ann say Remark {at}"])
        :anns_plan => fence_all(["--as ann plan 1 hoe a"])
        :bobs_plan => fence_all(["--as bob plan 1 rest"])
        :pause(seconds) => _ = tasks.sleep(1s * Int(seconds))
      }

      _ = tasks.sleep(3s)
      expect but_time_left(waiters[1].stdout()) == but_time_left(waiters[0].stdout())
      expect waiters[1].exit_code() == waiters[0].exit_code()
    }

    expect waiters[1].exit_code() == 0
  })
}

type Mishap = damaged | removed | made_sticky | begun_again

test "real trouble with the folder ends `wait`, with a watch or without" with scenarios {
  watch = BrokenWatch { step: each(WatchStep.all) }
  with_game(started, other: () => watch.main(), () => {
    waiter = start_command("wait", program: each("main", "unwatched"))
    expect waiter.wait_for_exit(100ms) is none
    match each(Mishap.all) {
      :damaged => io.save("season", concat([saved_season().cut('\n').0, "\n"]))
      :removed => io.remove("season")
      :made_sticky => file_details.chmod(".", 0o1777)
      :begun_again => {
        io.remove("season")
        fence_all(["new --seed 1"])
      }
    }

    expect waiter.wait_for_exit(longest_nap + 1s) == 4
  })
}

const replaced = "fence: another season has taken this one's place\n"

test "`wait` prints nothing of a season that's moved into its place" with scenarios {
  with_game(ann_has_filed, () => {
    fence_all(["new --seed 9", "join cat", "join dan", "start", "--as cat say Hello"], "other")

    for name in ["cat", "dan"] { _ = fence("-f other --as {name} plan 1 rest") }
    waiter = start_command("wait 1")
    expect waiter.wait_for_exit(1s) is none
    io.rename("other/season", "season")
    expect outcome(waiter) == (4, "", replaced)
  })
}

test "`wait` ends if an older copy is put back, and later commands go by that" with scenarios {
  with_game(started, () => {
    io.copy_file("season", "backup")
    for name in ["ann", "bob"] { _ = fence("--as {name} plan 1 rest") }
    waiter = start_command("wait 2")
    expect waiter.wait_for_exit(1s) is none
    io.rename("backup", "season")
    expect outcome(waiter) == (4, "", replaced) and fence("status").contains("Week 1 of 12")
  })
}

// Seasons that differ in one way from Ann and Bob's, in which week 1 has closed with no plans.
table Impostor    | commands: Text {
  other_seed      | "new --seed 9; join ann; join bob; start"
  other_gardeners | "new --seed 1; join ann; join cat; start"
  other_week      | "new --seed 1; join ann; join bob; start; --as ann plan 1 hoe a"
  not_started     | "new --seed 1; join ann; join bob"
}

type Swap = renamed | overwritten | removed_first

fn put_in_place(saved: [u8], swap: Swap) {
  match swap {
    :renamed => {}
    :overwritten => write_file("season", "")
    :removed_first => io.remove("season")
  }

  _ = tasks.sleep(200ms)
  io.save("season", saved)
}

test "`wait` tells of no other season, however it's put there" with scenarios {
  with_game(started, other: () => BrokenWatch { step: :open }.main(), () => {
    // With no impostor, it's this older copy, whose week 1 would close just as the real one does.
    var other = saved_season()
    impostor = each(Impostor.all.map(kind => some(kind)) + [none])
    if impostor is some(kind) {
      fence_all(kind.commands.split(';').map(command => Text(command)), "other")
    }

    move_clock(25h)
    if impostor is not none {
      fence_all(["-f other --as ann say Hello"])
      other = io.read("other/season")
    }

    waiter = start_command("wait 2", program: each("main", "unwatched"))
    expect waiter.wait_for_exit(each(500ms, 1s)) is none
    put_in_place(other, each(Swap.all))
    expect waiter.wait_for_exit(3s) == 4 and waiter.stdout() == "" and waiter.stderr() == replaced
    expect saved_season() == other
  })
}

test "`wait` carries on if its own season is put back as it was" with scenarios {
  with_game(started, other: () => BrokenWatch { step: :open }.main(), () => {
    waiter = start_command("wait 1", program: each("main", "unwatched"))
    expect waiter.wait_for_exit(each(100ms, 1s)) is none
    put_in_place(saved_season(), each(Swap.all))
    fence_all(["--as ann plan 1 rest", "--as bob plan 1 rest"])
    expect waiter.wait_for_exit(3s) == 0 and waiter.stdout().starts_with("Week 1 was fair.")
  })
}

// The weeks are short, so that `wait` ends after a few looks, and each step of it can be tried.
test "`wait` keeps to the first season that it read, whenever that's replaced" with scenarios {
  other: List<Text> = ["new --seed 9", "join dan", "join eve", "start", "--as dan say Hello"]
  with_game(in_rounds_of(40s, one_to_file), () => {
    fence_all(in_rounds_of(40s, other), "other")
    if each(false, true) { move_clock(41s) }
    (result, swapped_out) = interrupt("--as ann wait 2", most_operations: 150, () => {
      seen = shed.peek(".")
      io.rename("other/season", "season")
      seen
    })

    // A rename takes no lock, so one that falls just before `wait` saves a week is overwritten. One
    // that comes once week 2 is saved is too late to matter.
    is_unaffected = if swapped_out is some(seen) {
      seen.game.weeks.size == 2 or (seen.is_overdue() and run_command("--as ann").exit_code == 0)
    } else {
      true
    }

    if is_unaffected {
      expect result.exit_code == 0 and result.stdout.starts_with("Week 2 was wet.\n\nann: ")
      return
    }

    // If it only ever read the other season, Ann isn't in it.
    expect result.stdout == ""
    expect (result.exit_code, result.stderr) == (4, replaced)
      or (result.exit_code, result.stderr) == (1, "fence: no gardener has that name\n")
  })
}
