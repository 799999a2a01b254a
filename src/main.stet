// Where the program begins, and the claims that every command has to keep. Stet only takes those in
// this file. The command line is in command_line.stet.
import bytes
import cli
import file_details
import io
import unix { Process }
import ./command_line
import ./commands
import ./roster { Seat }
import ./season { Season }
import ./shed
import ./show

fn main() -> u8 { command_line.run() }

// No command replaces the season with one that has lost or altered a resolved week.
claim before shed.replace_season(_, was, now) inside shed.visit, shed.create {
  if was is some(earlier) { season.keeps_history(earlier, now) }
}

claim never uses files except [files.read, io.Folder.sync, shed.visit, shed.create]

// A file that's found in the folder could be any of the user's. So a command only adds to one
// that it has just made, or changes the mode of one.
claim before file_details.set_metadata<io.File>(file) { is_new(file) }
claim before io.File.add(file) { is_new(file) }
claim never uses file_details.set_metadata except [shed.new_draft]

spec fn is_new(file: io.File) -> Bool {
  any io.Folder.create_new returned made { identical(made, file) }
}

// A week only closes, and a plan is only late, by the clock as it was read under the lock.
claim before Season.catch_up(_, now) inside shed.visit { was_read_in_turn(now) }
claim before Season.file(_, _, _, _, now) inside shed.visit { was_read_in_turn(now) }
claim before Season.start(_, now) inside shed.visit { was_read_in_turn(now) }

spec fn was_read_in_turn(now: Moment) -> Bool {
  shed.take_turn returned _ and after shed.take_turn returned _ { last Clock.now returned now }
}

// A plan ahead can't be changed for a week whose deadline has come, since that week has closed.
claim before Season.plan_ahead(game, _, _, _) inside shed.visit {
  last Clock.now returned now and was_read_in_turn(now) and not game.is_overdue(now)
}

// Whichever command asks, a plot is only taken, and its plans only read or changed, for the user
// who's running it.
claim before Season.join(_, gardener) {
  any Process.user returned user { gardener.user == user }
}

claim before Season.own_plan(game, seat, _) { is_callers(game, seat) }
claim before Season.file(game, seat, _, _, _) { is_callers(game, seat) }
claim before Season.own_plan_ahead(game, seat, _) { is_callers(game, seat) }
claim before Season.plan_ahead(game, seat, _, _) { is_callers(game, seat) }
claim before Season.say(game, seat, _) { is_callers(game, seat) }

spec fn is_callers(game: Season, seat: Seat) -> Bool {
  seat.plot < game.gardeners.size
    and any Process.user returned user { game.gardeners[seat.plot].user == user }
}

// These would give the open plans away too: the season's encoding, and a week that's closed on a
// copy of it.
claim never uses bytes.encode except [shed.save]
claim never uses Season.catch_up except [shed.visit]
claim never uses Season.file except [commands.file_plan]

// A seed that wasn't chosen is one of too many to try against the weeks so far, all equally likely.
claim before Season.new(seed, _) {
  (any cli.read<command_line.Options> returned options {
    options.command is some(:new(setup)) and setup.seed == seed
  }) or (last Random.below(choices) returned seed and choices >= 1_000_000_000_000_000_000)
}

// No rosette is awarded but by the season, which proves that it took a neighbor's flowers.
claim never uses show.judge except [Season.entries]
