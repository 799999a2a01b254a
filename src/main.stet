// The command line. Each command makes one visit to the shared folder, and then prints.
import cli
import io
import settings
import system
import unix { Process }
import ./roster { Gardener, Name }
import ./season { Round, Season }
import ./shed

// Over the Garden Fence, a gardening game for neighbors who share a folder.
data Options {
  folder: cli.File?,  // the shared folder, if it isn't $FENCE_FOLDER or the current one
  command: Command?,
}

type Command =
  | new(Setup)        // begin a season in the folder
  | join(name: Name)  // take a plot
  | start             // open the first week, once everyone has joined
  | status            // show how things stand (the default)

data Setup {
  round: Round = 24h,  // how long each week stays open
  seed: Int?,          // repeat another season's weather and weeds
}

Options is cli.Cli { folder as "-f --folder DIR", command as "COMMAND" }
Setup is cli.Cli { round as "--round TIME" }

fn begin_season(folder: Path, setup: Setup) -> Text {
  seed = setup.seed else Random.below(1_000_000)
  is_shared = shed.create(folder, Season(seed, setup.round))
  welcome = "The allotments are open (seed {seed}). Take a plot with `fence join NAME`.\n"
  if is_shared { return welcome }
  welcome + "To let other users play, give them write permission on the folder.\n"
}

fn join(folder: Path, name: Name) -> Text {
  gardener = Gardener { name, user: Process.user() }
  _ = shed.visit(folder, (edit game, _) => game.join(gardener))
  "{name} has a plot. When everyone has one, run `fence start`.\n"
}

fn start(folder: Path) -> Text {
  _ = shed.visit(folder, (edit game, now) => {
    if not game.gardeners.any(gardener => gardener.user == Process.user()) {
      fail roster.NoSeat.not_joined
    }

    game.start(now)
  })

  "Week 1 is open.\n"
}

fn status(folder: Path) -> Text {
  game = shed.look(folder).game
  stage = if game.has_started() { "Week {game.next_week()}" } else { "Not started" }
  "{stage}: {game.names().join(", ")}\n"
}

fn run(options: Options, folder: Path) -> Text {
  match options.command else :status {
    :new(setup) => begin_season(folder, setup)
    :join(name) => join(folder, name)
    :start => start(folder)
    :status => status(folder)
  }
}

table Exit | code: u8 {
  refused  | 1
  misused  | 2
  trouble  | 4
}

fn complain(exit: Exit, message: Str) -> u8 {
  io.report(exit.code, "fence: {system.unquoted_line(message)}")
}

fn main() -> u8 {
  options = cli.read<Options>("fence") catch e { return cli.report(e) }
  folder = (options.folder?.path() else settings.path("FENCE_FOLDER") else ".") catch e {
    return complain(:misused, "{e}")
  }

  output = run(options, folder) catch failure {
    return match failure {
      season.Refusal(_) | roster.NoSeat(_) => complain(:refused, "{failure}")
      shed.Trouble(_) | io.Error(_) => complain(:trouble, "{failure}")
    }
  }

  Console.print(output.trim_end())
  0
}
