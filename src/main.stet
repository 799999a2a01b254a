// The command line. A command visits the shared folder, and prints once it has left.
import bytes
import cli
import file_details
import io
import settings
import system
import unix { Process }
import ./account
import ./calendar { WeekNumber, Weeks }
import ./notation
import ./pages
import ./plans
import ./roster { Gardener, Name, Seat, my_seat }
import ./season { Remark, Round, Season }
import ./shed { Snapshot }
import ./show
import ./status
import ./waiting

// No command replaces the season with one that has lost or altered a resolved week.
claim before shed.replace_season(_, was, now) inside shed.visit, shed.create {
  if was is some(earlier) { season.keeps_history(earlier, now) }
}

claim never uses files except [files.read, io.Folder.sync, shed.visit, shed.create]

// A file that's found in the folder could be any of the user's. So a command only adds to one
// that it has just made, or changes the mode of one.
claim before file_details.set_metadata<io.File>(file) { is_new(file) }
claim before io.File.add(file) { is_new(file) }
claim never uses file_details.set_metadata except [shed.new_draft]

spec fn is_new(file: io.File) -> Bool {
  any io.Folder.create_new returned made { identical(made, file) }
}

// A week only closes, and a plan is only late, by the clock as it was read under the lock.
claim before Season.catch_up(_, now) inside shed.visit { was_read_in_turn(now) }
claim before Season.file(_, _, _, _, now) inside shed.visit { was_read_in_turn(now) }
claim before Season.start(_, now) inside shed.visit { was_read_in_turn(now) }

spec fn was_read_in_turn(now: Moment) -> Bool {
  shed.take_turn returned _ and after shed.take_turn returned _ { last Clock.now returned now }
}

// A plan ahead can't be changed for a week whose deadline has come, since that week has closed.
claim before Season.plan_ahead(game, _, _, _) inside shed.visit {
  last Clock.now returned now and was_read_in_turn(now) and not game.is_overdue(now)
}

// Whichever command asks, a plot is only taken, and its plans only read or changed, for the user
// who's running it.
claim before Season.join(_, gardener) {
  any Process.user returned user { gardener.user == user }
}

claim before Season.own_plan(game, seat, _) { is_callers(game, seat) }
claim before Season.file(game, seat, _, _, _) { is_callers(game, seat) }
claim before Season.own_plan_ahead(game, seat, _) { is_callers(game, seat) }
claim before Season.plan_ahead(game, seat, _, _) { is_callers(game, seat) }
claim before Season.say(game, seat, _) { is_callers(game, seat) }

spec fn is_callers(game: Season, seat: Seat) -> Bool {
  seat.plot < game.gardeners.size
    and any Process.user returned user { game.gardeners[seat.plot].user == user }
}

// These would give the open plans away too: the season's encoding, and a week that's closed on a
// copy of it.
claim never uses bytes.encode except [shed.save]
claim never uses Season.catch_up except [shed.visit]
claim never uses Season.file except [file_plan]

// A seed that wasn't chosen is one of too many to try against the weeks so far, all equally likely.
claim before Season.new(seed, _) {
  (any cli.read<Options> returned options {
    options.command is some(:new(setup)) and setup.seed == seed
  }) or (last Random.below(choices) returned seed and choices >= 1_000_000_000_000_000_000)
}

// No rosette is awarded but by the season, which proves that it took a neighbor's flowers.
claim never uses show.judge except [Season.entries]

// Over the Garden Fence, a gardening game for neighbors who share a folder.
data Options {
  folder: cli.File?,  // the shared folder, if it isn't $FENCE_FOLDER or the current one
  gardener: Text?,    // who you are, if you have several plots
  command: Command?,
}

type Command =
  | new(Setup)                          // begin a season in the folder
  | join(name: Name)                    // take a plot
  | start                               // open the first week, once everyone has joined
  | plan(week: WeekNumber, job: Words)  // file your plan for a week, or replace it
  | try(job: Words)                     // see what a plan would do this week, without filing it
  | ahead(weeks: Weeks?, job: Jobs)     // leave a plan for weeks away, or list yours
  | say(word: Remarks)                  // tell your neighbors something
  | status                              // show the map, the weather and who has filed (the default)
  | account(week: WeekNumber?)          // show what happened in a week, by default the latest
  | wait(week: WeekNumber?)             // listen until a week resolves, by default the open one
  | rules                               // explain how to play

type Words = List<Text> where it.size > 0
type Jobs = List<Text>  // There are none if `ahead` is only to list.
type Remarks = List<Remark> where it.size > 0

data Setup {
  round: Round = 24h,  // how long each week stays open
  seed: Int?,          // repeat another season's weather and weeds
}

Options is cli.Cli {
  folder as "-f --folder DIR", gardener as "--as NAME", command as "COMMAND"
}

Setup is cli.Cli { round as "--round TIME" }

const rules: Str = embed "../RULES.txt"

fn begin_season(folder: Path, setup: Setup) -> Text {
  seed = setup.seed else Random.below(Int.max_value())
  is_shared = shed.create(folder, Season(seed, setup.round))
  welcome = "The allotments are open. Take a plot with `fence join NAME`.\n"
  if is_shared { return welcome }
  welcome + "To let other users play, give them write permission on the folder.\n"
}

fn join(folder: Path, name: Name) -> Text {
  gardener = Gardener { name, user: Process.user() }
  _ = shed.update(folder, (edit game, _) => game.join(gardener))
  "{name} has a plot. When everyone has one, run `fence start`.\n"
}

fn start(folder: Path, name: Text?) -> Text {
  snapshot = shed.update(folder, (edit game, now) => {
    _ = my_seat(game.gardeners, name) catch :which_one {}  // Any of a user's plots will do.
    game.start(now)
  })

  pages.overview(snapshot, name)
}

// `counted` is the plan that stood when the week closed, or what was left of a plan ahead.
data Late { week: Int, counted: Text?, was_ahead: Bool }

Late is Shown {
  fn text(self) -> Text {
    instead = match @counted {
      some(plan) if @was_ahead => "your plan ahead counted: {plan}"
      some(plan) => "your earlier plan counted: {plan}"
      none => "you had no plan"
    }

    "late: week {@week} has closed, and {instead}"
  }
}

fn too_late(game: Season, seat: Seat, week: Int) -> Late {
  Late {
    week,
    counted: game.own_plan(seat, week).map(plan => notation.plan_text(plan, game.names())),
    was_ahead: game.weeks[week - 1].skipped_by(seat.plot) is not none,
  }
}

// `is_repeat` is true if the week had already closed with this very plan.
data Receipt { snapshot: Snapshot, is_repeat: Bool }

// A plan names its week, so that one that's late can't be taken for the next week's.
fn file_plan(folder: Path, name: Text?, week: WeekNumber, text: Str) -> Receipt {
  claim before Season.file(_, _, filed_week, plan, _) {
    filed_week == week and last notation.read_plan(text, _) returned plan
  }

  // Nobody is told that a plan was taken, or that it counted, unless the season in the folder has
  // it.
  claim if succeeds {
    last shed.visit returned snapshot
      and snapshot == result.snapshot
      and last my_seat returned seat
      and last notation.read_plan(text, _) returned plan
      and snapshot.game.own_plan(seat, week) == plan
  }

  var is_repeat = false
  snapshot = shed.update(folder, (edit game, now) => {
    seat = my_seat(game.gardeners, name)
    plan = notation.read_plan(text, game.names())
    game.file(seat, week, plan, now) catch season.Refusal.late {
      // Someone whose program died before it could answer has to be able to try again.
      is_repeat = game.own_plan(seat, week) == plan
      if not is_repeat { fail too_late(game, seat, week) }
    }
  })

  Receipt { snapshot, is_repeat }
}

fn answer_plan(receipt: Receipt, name: Text?, week: WeekNumber) -> Text {
  game = receipt.snapshot.game
  if receipt.is_repeat {
    return "Week {week} has closed, and that's the plan that counted.\n"
  }

  if week < game.next_week() {
    return "You filed last. " + pages.news(receipt.snapshot, week, name)
  }

  status.own_plan(game, my_seat(game.gardeners, name)) + status.waiting_for(game)
}

fn try_plan(folder: Path, name: Text?, text: Str) -> Text {
  // All that a try ever saves is the closing of weeks that are overdue.
  claim never uses files except [shed.look]

  game = shed.look(folder).game
  seat = my_seat(game.gardeners, name)
  account.of_try(game, seat, notation.read_plan(text, game.names()))
}

fn leave_plan(folder: Path, name: Text?, weeks: Weeks, text: Str) -> Snapshot {
  // Nobody is told that a plan ahead was left unless the season in the folder has it, for each
  // week.
  claim if succeeds {
    last shed.visit returned snapshot
      and snapshot == result
      and last my_seat returned seat
      and last notation.read_plan(text, _) returned plan
      and every week in weeks.first..=weeks.last {
        (snapshot.game.own_plan_ahead(seat, week) else plans.Plan {}) == plan
      }
  }

  shed.update(folder, (edit game, _) => {
    seat = my_seat(game.gardeners, name)

    // The visit has already closed each week whose deadline has come.
    if weeks.first < game.next_week() { fail too_late(game, seat, weeks.first) }
    plan = notation.read_plan(text, game.names())
    game.plan_ahead(seat, weeks, plan)

    // The visit then saves just this season.
    prove every week in weeks.first..=weeks.last {
      (game.own_plan_ahead(seat, week) else plans.Plan {}) == plan
    }
  })
}

fn say(folder: Path, name: Text?, words: Remarks) -> Text {
  remark = Remark(words.join(" "))
  game = shed.update(folder, (edit game, _) => game.say(my_seat(game.gardeners, name), remark)).game
  status.talk(game, game.next_week()).trim_start()
}

// With no week, it waits for whatever comes next: the season's start or the open week's end.
fn wait(folder: Path, name: Text?, chosen: WeekNumber?) -> Text {
  // It only reports on the season that it began waiting for.
  claim before status.notice_line(game, _) { waiting.follows_all_seen(game) }
  claim before status.talk(game, _) { waiting.follows_all_seen(game) }
  claim before account.of_week(game, _) { waiting.follows_all_seen(game) }
  claim before pages.overview(snapshot, _) { waiting.follows_all_seen(snapshot.game) }

  first = shed.peek(folder)
  if name is not none { _ = my_seat(first.game.gardeners, name) }

  awaits_start = chosen is none and not first.game.has_started()
  week = chosen else first.game.week_at(first.now)
  var heard = first.game.notices.size
  snapshot = waiting.watch(folder, first.game, game => {
    for index in heard..game.notices.size {
      Console.print(status.notice_line(game, game.notices[index]).trim())
    }

    heard = game.notices.size
    if awaits_start { game.has_started() } else { week < game.next_week() }
  })

  if awaits_start { pages.overview(snapshot, name) } else { pages.news(snapshot, week, name) }
}

fn run(options: Options, folder: Path) -> Text {
  name = options.gardener
  match options.command else :status {
    :new(setup) => begin_season(folder, setup)
    :join(new_name) => join(folder, new_name)
    :start => start(folder, name)
    :plan(week, jobs) => answer_plan(file_plan(folder, name, week, jobs.join(" ")), name, week)
    :try(jobs) => try_plan(folder, name, jobs.join(" "))
    :ahead(some(weeks), jobs) =>
      pages.plans_ahead(leave_plan(folder, name, weeks, jobs.join(" ")).game, name)
    :ahead(none, _) => pages.plans_ahead(shed.look(folder).game, name)
    :say(words) => say(folder, name, words)
    :wait(week) => wait(folder, name, week)
    :rules => rules
    :status => pages.overview(shed.look(folder), name)
    :account(week) => pages.past_week(shed.look(folder).game, week)
  }
}

table Exit | code: u8 {
  refused  | 1
  misused  | 2
  late     | 3
  trouble  | 4
}

fn complain(exit: Exit, message: Str) -> u8 {
  io.report(exit.code, "fence: {system.unquoted_line(message)}")
}

fn main() -> u8 {
  options = cli.read<Options>("fence") catch e { return cli.report(e) }
  folder = (options.folder?.path() else settings.path("FENCE_FOLDER") else ".") catch e {
    return complain(:misused, "{e}")
  }

  output = run(options, folder) catch failure {
    return match failure {
      season.Refusal(_) | roster.NoSeat(_) | plans.Problem(_) | pages.Unresolved(_) =>
        complain(:refused, "{failure}")
      notation.Misreading(_) => complain(:misused, "{failure}")
      Late(_) => complain(:late, "{failure}")
      shed.Trouble(_) | io.Error(_) => complain(:trouble, "{failure}")
    }
  }

  Console.print(output.trim_end())
  0
}
