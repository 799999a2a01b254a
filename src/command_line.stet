// Reads the command line, and turns a command's answer or failure into output and an exit code.
import cli
import io
import settings
import system
import ./calendar { WeekNumber, Weeks }
import ./commands
import ./notation
import ./pages
import ./plans
import ./roster { Name }
import ./season { Remark, Round }
import ./shed

// Over the Garden Fence, a gardening game for neighbors who share a folder.
pub data Options {
  folder: cli.File?,  // the shared folder, if it isn't $FENCE_FOLDER or the current one
  gardener: Text?,    // who you are, if you have several plots
  command: Command?,
}

pub type Command =
  | new(Setup)  // begin a season in the folder
  | join(name: Name)  // take a plot
  | start  // open the first week, once everyone has joined
  | plan(week: WeekNumber, job: PlanWords)  // file your plan for a week, or replace it
  | try(job: PlanWords)  // see what a plan would do this week, without filing it
  | ahead(weeks: Weeks?, job: AheadWords)  // leave a plan for weeks away, or list yours
  | say(word: RemarkWords)  // tell your neighbors something
  | status  // show the map, the weather and who has filed (the default)
  | account(week: WeekNumber?)  // show what happened in a week, by default the latest
  | wait(week: WeekNumber?)  // listen until a week resolves, by default the open one
  | rules  // explain how to play

type PlanWords = List<Text> where it.size > 0
type AheadWords = List<Text>  // There are none if `ahead` is only to list.
type RemarkWords = List<Remark> where it.size > 0

pub data Setup {
  round: Round = 24h,  // how long each week stays open
  seed: Int?,          // repeat another season's weather and weeds
}

Options is cli.Cli {
  folder as "-f --folder DIR", gardener as "--as NAME", command as "COMMAND"
}

Setup is cli.Cli { round as "--round TIME" }

const rules: Str = embed "../RULES.txt"

fn answer(options: Options, folder: Path) -> Text {
  name = options.gardener
  match options.command else :status {
    :new(setup) => commands.begin_season(folder, setup.seed, setup.round)
    :join(new_name) => commands.join(folder, new_name)
    :start => commands.start(folder, name)
    :plan(week, words) => commands.plan_week(folder, name, week, words.join(" "))
    :try(words) => commands.try_plan(folder, name, words.join(" "))
    :ahead(some(weeks), words) => commands.plan_ahead(folder, name, weeks, words.join(" "))
    :ahead(none, _) => pages.plans_ahead(shed.look(folder).game, name)
    :say(words) => commands.say(folder, name, Remark(words.join(" ")))
    :wait(week) => commands.wait(folder, name, week)
    :rules => rules
    :status => pages.overview(shed.look(folder), name)
    :account(week) => pages.past_week(shed.look(folder).game, week)
  }
}

table Exit | code: u8 {
  refused  | 1
  misused  | 2
  late     | 3
  trouble  | 4
}

fn complain(exit: Exit, message: Str) -> u8 {
  io.report(exit.code, "fence: {system.unquoted_line(message)}")
}

pub fn run() -> u8 {
  options = cli.read<Options>("fence") catch e { return cli.report(e) }
  folder = (options.folder?.path() else settings.path("FENCE_FOLDER") else ".") catch e {
    return complain(:misused, "{e}")
  }

  output = answer(options, folder) catch failure {
    return match failure {
      season.Refusal(_) | roster.NoSeat(_) | plans.Problem(_) | pages.Unresolved(_) =>
        complain(:refused, "{failure}")
      notation.Misreading(_) => complain(:misused, "{failure}")
      commands.Late(_) => complain(:late, "{failure}")
      shed.Trouble(_) | io.Error(_) => complain(:trouble, "{failure}")
    }
  }

  Console.print(output.trim_end())
  0
}
