// The command line.
import bytes
import cli
import file_details
import io
import settings
import system
import unix { Process }
import ./calendar { WeekNumber, Weeks }
import ./commands
import ./notation
import ./pages
import ./plans
import ./roster { Name, Seat }
import ./season { Remark, Round, Season }
import ./shed
import ./show

// No command replaces the season with one that has lost or altered a resolved week.
claim before shed.replace_season(_, was, now) inside shed.visit, shed.create {
  if was is some(earlier) { season.keeps_history(earlier, now) }
}

claim never uses files except [files.read, io.Folder.sync, shed.visit, shed.create]

// A file that's found in the folder could be any of the user's. So a command only adds to one
// that it has just made, or changes the mode of one.
claim before file_details.set_metadata<io.File>(file) { is_new(file) }
claim before io.File.add(file) { is_new(file) }
claim never uses file_details.set_metadata except [shed.new_draft]

spec fn is_new(file: io.File) -> Bool {
  any io.Folder.create_new returned made { identical(made, file) }
}

// A week only closes, and a plan is only late, by the clock as it was read under the lock.
claim before Season.catch_up(_, now) inside shed.visit { was_read_in_turn(now) }
claim before Season.file(_, _, _, _, now) inside shed.visit { was_read_in_turn(now) }
claim before Season.start(_, now) inside shed.visit { was_read_in_turn(now) }

spec fn was_read_in_turn(now: Moment) -> Bool {
  shed.take_turn returned _ and after shed.take_turn returned _ { last Clock.now returned now }
}

// A plan ahead can't be changed for a week whose deadline has come, since that week has closed.
claim before Season.plan_ahead(game, _, _, _) inside shed.visit {
  last Clock.now returned now and was_read_in_turn(now) and not game.is_overdue(now)
}

// Whichever command asks, a plot is only taken, and its plans only read or changed, for the user
// who's running it.
claim before Season.join(_, gardener) {
  any Process.user returned user { gardener.user == user }
}

claim before Season.own_plan(game, seat, _) { is_callers(game, seat) }
claim before Season.file(game, seat, _, _, _) { is_callers(game, seat) }
claim before Season.own_plan_ahead(game, seat, _) { is_callers(game, seat) }
claim before Season.plan_ahead(game, seat, _, _) { is_callers(game, seat) }
claim before Season.say(game, seat, _) { is_callers(game, seat) }

spec fn is_callers(game: Season, seat: Seat) -> Bool {
  seat.plot < game.gardeners.size
    and any Process.user returned user { game.gardeners[seat.plot].user == user }
}

// These would give the open plans away too: the season's encoding, and a week that's closed on a
// copy of it.
claim never uses bytes.encode except [shed.save]
claim never uses Season.catch_up except [shed.visit]
claim never uses Season.file except [commands.file_plan]

// A seed that wasn't chosen is one of too many to try against the weeks so far, all equally likely.
claim before Season.new(seed, _) {
  (any cli.read<Options> returned options {
    options.command is some(:new(setup)) and setup.seed == seed
  }) or (last Random.below(choices) returned seed and choices >= 1_000_000_000_000_000_000)
}

// No rosette is awarded but by the season, which proves that it took a neighbor's flowers.
claim never uses show.judge except [Season.entries]

// Over the Garden Fence, a gardening game for neighbors who share a folder.
data Options {
  folder: cli.File?,  // the shared folder, if it isn't $FENCE_FOLDER or the current one
  gardener: Text?,    // who you are, if you have several plots
  command: Command?,
}

type Command =
  | new(Setup)                          // begin a season in the folder
  | join(name: Name)                    // take a plot
  | start                               // open the first week, once everyone has joined
  | plan(week: WeekNumber, job: Words)  // file your plan for a week, or replace it
  | try(job: Words)                     // see what a plan would do this week, without filing it
  | ahead(weeks: Weeks?, job: Jobs)     // leave a plan for weeks away, or list yours
  | say(word: Remarks)                  // tell your neighbors something
  | status                              // show the map, the weather and who has filed (the default)
  | account(week: WeekNumber?)          // show what happened in a week, by default the latest
  | wait(week: WeekNumber?)             // listen until a week resolves, by default the open one
  | rules                               // explain how to play

type Words = List<Text> where it.size > 0
type Jobs = List<Text>  // There are none if `ahead` is only to list.
type Remarks = List<Remark> where it.size > 0

data Setup {
  round: Round = 24h,  // how long each week stays open
  seed: Int?,          // repeat another season's weather and weeds
}

Options is cli.Cli {
  folder as "-f --folder DIR", gardener as "--as NAME", command as "COMMAND"
}

Setup is cli.Cli { round as "--round TIME" }

const rules: Str = embed "../RULES.txt"

fn run(options: Options, folder: Path) -> Text {
  name = options.gardener
  match options.command else :status {
    :new(setup) => commands.begin_season(folder, setup.seed, setup.round)
    :join(new_name) => commands.join(folder, new_name)
    :start => commands.start(folder, name)
    :plan(week, words) => commands.plan_week(folder, name, week, words.join(" "))
    :try(words) => commands.try_plan(folder, name, words.join(" "))
    :ahead(some(weeks), words) => commands.plan_ahead(folder, name, weeks, words.join(" "))
    :ahead(none, _) => pages.plans_ahead(shed.look(folder).game, name)
    :say(words) => commands.say(folder, name, Remark(words.join(" ")))
    :wait(week) => commands.wait(folder, name, week)
    :rules => rules
    :status => pages.overview(shed.look(folder), name)
    :account(week) => pages.past_week(shed.look(folder).game, week)
  }
}

table Exit | code: u8 {
  refused  | 1
  misused  | 2
  late     | 3
  trouble  | 4
}

fn complain(exit: Exit, message: Str) -> u8 {
  io.report(exit.code, "fence: {system.unquoted_line(message)}")
}

fn main() -> u8 {
  options = cli.read<Options>("fence") catch e { return cli.report(e) }
  folder = (options.folder?.path() else settings.path("FENCE_FOLDER") else ".") catch e {
    return complain(:misused, "{e}")
  }

  output = run(options, folder) catch failure {
    return match failure {
      season.Refusal(_) | roster.NoSeat(_) | plans.Problem(_) | pages.Unresolved(_) =>
        complain(:refused, "{failure}")
      notation.Misreading(_) => complain(:misused, "{failure}")
      commands.Late(_) => complain(:late, "{failure}")
      shed.Trouble(_) | io.Error(_) => complain(:trouble, "{failure}")
    }
  }

  Console.print(output.trim_end())
  0
}
