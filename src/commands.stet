// What the commands do. Each returns its answer, which is printed once it has left the folder. Only
// `wait` also prints as it goes, and it holds no lock as it does. `name` is the user's `--as`.
import unix { Process }
import ./account
import ./calendar { WeekNumber, Weeks }
import ./notation
import ./pages
import ./plans
import ./roster { Gardener, Name, Seat, my_seat }
import ./season { Remark, Round, Season }
import ./shed { Snapshot }
import ./status
import ./waiting

pub fn begin_season(folder: Path, chosen_seed: Int?, round: Round) -> Text {
  seed = chosen_seed else Random.below(Int.max_value())
  is_shared = shed.create(folder, Season(seed, round))
  welcome = "The allotments are open. Take a plot with `fence join NAME`.\n"
  if is_shared { return welcome }
  welcome + "To let other users play, give them write permission on the folder.\n"
}

pub fn join(folder: Path, name: Name) -> Text {
  gardener = Gardener { name, user: Process.user() }
  _ = shed.update(folder, (edit game, _) => game.join(gardener))
  "{name} has a plot. When everyone has one, run `fence start`.\n"
}

pub fn start(folder: Path, name: Text?) -> Text {
  snapshot = shed.update(folder, (edit game, now) => {
    _ = my_seat(game.gardeners, name) catch :which_one {}  // Any of a user's plots will do.
    game.start(now)
  })

  pages.overview(snapshot, name)
}

pub fn plan_week(folder: Path, name: Text?, week: WeekNumber, text: Str) -> Text {
  receipt = file_plan(folder, name, week, text)
  game = receipt.snapshot.game
  if receipt.is_repeat {
    return "Week {week} has closed, and that's the plan that counted.\n"
  }

  if week < game.next_week() {
    return "You filed last. " + pages.news(receipt.snapshot, week, name)
  }

  status.own_plan(game, my_seat(game.gardeners, name)) + status.waiting_for(game)
}

// `is_repeat` is true if the week had already closed with this very plan.
data Receipt { snapshot: Snapshot, is_repeat: Bool }

// A plan names its week, so that one that's late can't be taken for the next week's.
fn file_plan(folder: Path, name: Text?, week: WeekNumber, text: Str) -> Receipt {
  claim before Season.file(_, _, filed_week, plan, _) {
    filed_week == week and last notation.read_plan(text, _) returned plan
  }

  // Nobody is told that a plan was taken, or that it counted, unless the season in the folder has
  // it.
  claim if succeeds {
    last shed.visit returned snapshot
      and snapshot == result.snapshot
      and last my_seat returned seat
      and last notation.read_plan(text, _) returned plan
      and snapshot.game.own_plan(seat, week) == plan
  }

  var is_repeat = false
  snapshot = shed.update(folder, (edit game, now) => {
    seat = my_seat(game.gardeners, name)
    plan = notation.read_plan(text, game.names())
    game.file(seat, week, plan, now) catch season.Refusal.late {
      // Someone whose program died before it could answer has to be able to try again.
      is_repeat = game.own_plan(seat, week) == plan
      if not is_repeat { fail too_late(game, seat, week) }
    }
  })

  Receipt { snapshot, is_repeat }
}

// `counted` is the plan that stood when the week closed, or what was left of a plan ahead.
pub data Late { week: Int, counted: Text?, was_ahead: Bool }

Late is Shown {
  fn text(self) -> Text {
    instead = match @counted {
      some(plan) if @was_ahead => "your plan ahead counted: {plan}"
      some(plan) => "your earlier plan counted: {plan}"
      none => "you had no plan"
    }

    "late: week {@week} has closed, and {instead}"
  }
}

fn too_late(game: Season, seat: Seat, week: Int) -> Late {
  Late {
    week,
    counted: game.own_plan(seat, week).map(plan => notation.plan_text(plan, game.names())),
    was_ahead: game.weeks[week - 1].was_planned_ahead(seat.plot),
  }
}

pub fn try_plan(folder: Path, name: Text?, text: Str) -> Text {
  // All that a try ever saves is the closing of weeks that are overdue.
  claim never uses files except [shed.look]

  game = shed.look(folder).game
  seat = my_seat(game.gardeners, name)
  account.of_try(game, seat, notation.read_plan(text, game.names()))
}

pub fn plan_ahead(folder: Path, name: Text?, weeks: Weeks, text: Str) -> Text {
  pages.plans_ahead(leave_plan(folder, name, weeks, text).game, name)
}

fn leave_plan(folder: Path, name: Text?, weeks: Weeks, text: Str) -> Snapshot {
  // Nobody is told that a plan ahead was left unless the season in the folder has it, for each
  // week.
  claim if succeeds {
    last shed.visit returned snapshot
      and snapshot == result
      and last my_seat returned seat
      and last notation.read_plan(text, _) returned plan
      and every week in weeks.first..=weeks.last {
        (snapshot.game.own_plan_ahead(seat, week) else plans.Plan {}) == plan
      }
  }

  shed.update(folder, (edit game, _) => {
    seat = my_seat(game.gardeners, name)

    // The visit has already closed each week whose deadline has come.
    if weeks.first < game.next_week() { fail too_late(game, seat, weeks.first) }
    plan = notation.read_plan(text, game.names())
    game.plan_ahead(seat, weeks, plan)

    // The visit then saves just this season.
    prove every week in weeks.first..=weeks.last {
      (game.own_plan_ahead(seat, week) else plans.Plan {}) == plan
    }
  })
}

pub fn say(folder: Path, name: Text?, remark: Remark) -> Text {
  game = shed.update(folder, (edit game, _) => game.say(my_seat(game.gardeners, name), remark)).game
  status.talk(game, game.next_week()).trim_start()
}

// With no week, it waits for whatever comes next: the season's start or the open week's end.
pub fn wait(folder: Path, name: Text?, chosen: WeekNumber?) -> Text {
  // It only reports on the season that it began waiting for.
  claim before status.notice_line(game, _) { waiting.follows_all_seen(game) }
  claim before status.talk(game, _) { waiting.follows_all_seen(game) }
  claim before account.of_week(game, _) { waiting.follows_all_seen(game) }
  claim before pages.overview(snapshot, _) { waiting.follows_all_seen(snapshot.game) }

  first = shed.peek(folder)
  if name is not none { _ = my_seat(first.game.gardeners, name) }

  awaits_start = chosen is none and not first.game.has_started()
  week = chosen else first.game.week_at(first.now)
  var heard = first.game.notices.size
  snapshot = waiting.watch(folder, first.game, game => {
    for index in heard..game.notices.size {
      Console.print(status.notice_line(game, game.notices[index]).trim())
    }

    heard = game.notices.size
    if awaits_start { game.has_started() } else { week < game.next_week() }
  })

  if awaits_start { pages.overview(snapshot, name) } else { pages.news(snapshot, week, name) }
}
