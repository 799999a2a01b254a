// Whole pages, put together for the user, terminal and time zone at hand. Their sections come from
// account.stet, status.stet and map.stet, which use no ports. `name` is the user's `--as`.
import system
import terminal
import zone
import ./account
import ./calendar { WeekNumber }
import ./garden { Plot }
import ./map
import ./roster { my_seat }
import ./season { Season }
import ./shed { Snapshot }
import ./status

// What `fence status` prints.
pub fn overview(snapshot: Snapshot, name: Text?) -> Text {
  game = snapshot.game
  talk = status.talk(game, game.next_week())
  if not game.has_started() { return status.lobby(game) + talk }

  outlook = if game.deadline is some(end) {
    open_week(snapshot, end, name)
  } else {
    account.of_show(game)
  }

  map_of(game, game.plots) + "\n" + outlook + talk
}

fn open_week(snapshot: Snapshot, deadline: Moment, name: Text?) -> Text {
  game = snapshot.game

  // The deadline is printed with its zone's name, so it's still right in UTC.
  here = zone.local(system.time_zone()) catch zone.UnknownZone(_) { zone.Zone.new_utc() }
  text = status.open_week(game, deadline, snapshot.now, here)
  seat = my_seat(game.gardeners, name) catch :not_joined | :which_one { return text }
  text + status.own_plan(game, seat)
}

fn map_of(game: Season, plots: [Plot]) -> Text {
  map.draw(plots, game.names(), terminal.palette(:output))
}

// What a gardener reads when a week has just resolved.
pub fn news(snapshot: Snapshot, week: Int, name: Text?) -> Text {
  game = snapshot.game
  account.of_week(game, week) + status.talk(game, week) + "\n" + overview(snapshot, name)
}

pub type Unresolved {}

Unresolved is Shown {
  fn text(self) -> Text { "there's no account until the week has resolved" }
}

// What `fence account` prints.
pub fn past_week(game: Season, chosen: WeekNumber?) -> Text {
  week = chosen else game.weeks.size
  if not (1 <= week <= game.weeks.size) { fail Unresolved {} }

  plots = game.weeks[week - 1].reports.map(report => report.plot())
  account.of_week(game, week) + status.talk(game, week) + "\n" + map_of(game, plots)
}

// What `fence ahead` prints.
pub fn plans_ahead(game: Season, name: Text?) -> Text {
  status.own_plans_ahead(game, my_seat(game.gardeners, name))
}
