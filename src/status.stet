// How things stand: the weather, the deadline and who has filed.
import zone { Zone }
import ./calendar { season_weeks }
import ./notation
import ./plans { Plan }
import ./roster { Seat }
import ./season { Notice, Season }
import ./weather { Weather }

table forecast(weather: Weather) -> Str {
  :fair => "fair"
  :hot  => "hot, so only watered or shaded beds will grow"
  :wet  => "wet, so more weeds will sprout"
}

fn time_left(left: Duration) -> Text {
  minutes = left.seconds() / 60
  if minutes == 0 { "{left.seconds()}s" } else { "{minutes / 60}h {minutes % 60}m" }
}

test time_left {
  59s            => "59s"
  49h + 5m + 59s => "49h 5m"
}

fn deadline_text(deadline: Moment, now: Moment, here: Zone) -> Text {
  local = here.to_local(deadline)
  clock = "{local.time}".first_bytes(5)
  "{local.date} {clock} {here.offset_at(deadline).name} (in {time_left(deadline - now)})"
}

pub fn waiting_for(game: Season) -> Text {
  var names = List<Text>()
  for plot, gardener in game.gardeners {
    if not game.has_filed(plot) { names.push(gardener.name) }
  }

  "Waiting for {names.join(", ")}.\n"
}

pub fn lobby(game: Season) -> Text {
  names = if game.gardeners.is_empty() { "nobody yet" } else { game.names().join(", ") }
  "The season hasn't started. From west to east: {names}.\n"
    + "Take a plot with `fence join NAME`, and when everyone has one, run `fence start`.\n"
}

pub fn open_week(game: Season, deadline: Moment, now: Moment, here: Zone) -> Text {
  week = game.next_week()
  next = if week < season_weeks {
    "Next week will be {game.sky(week + 1).weather.name}"
  } else {
    "Then comes the show"
  }

  "Week {week} of {season_weeks} is {forecast(game.sky(week).weather)}. {next}.\n"
    + "It closes when everyone has filed, or at {deadline_text(deadline, now, here)}.\n"
    + waiting_for(game)
}

pub fn own_plan(game: Season, seat: Seat) -> Text {
  week = game.next_week()
  if game.own_plan(seat, week) is some(plan) {
    "Your sealed plan for week {week}: {notation.plan_text(plan, game.names())}\n"
  } else if game.own_plan_ahead(seat, week) is some(plan) {
    text = notation.plan_text(plan, game.names())
    "You haven't filed, so your plan ahead will count at the deadline: {text}\n"
  } else {
    "You have no plan yet. File one with `fence plan {week} JOB...`, or see `fence rules`.\n"
  }
}

// `by_week` begins with week 1.
fn list_plans_ahead(by_week: [Plan?], names: [Text]) -> Text {
  var text = ""
  for at, planned in by_week {
    plan = planned else continue
    text.add("Your plan ahead for week {at + 1}: {notation.plan_text(plan, names)}\n")
  }

  if text.is_empty() { "You have no plans ahead.\n" } else { text }
}

pub fn own_plans_ahead(game: Season, seat: Seat) -> Text {
  by_week = List.filled_by(season_weeks, at => game.own_plan_ahead(seat, at + 1))
  list_plans_ahead(by_week, game.names())
}

pub fn notice_line(game: Season, notice: Notice) -> Text {
  "  {game.gardeners[notice.plot].name}: {notice.remark}\n"
}

// Lists what was said in a week, after a blank line.
pub fn talk(game: Season, week: Int) -> Text {
  notices = game.notices.filter(notice => notice.week == week)
  if notices.is_empty() { return "" }

  occasion = if week > season_weeks { "after the show" } else { "in week {week}" }
  "\nSaid over the fence {occasion}:\n" + notices.map(notice => notice_line(game, notice)).join("")
}

// Nothing here depends on what's in somebody else's open plan, or on their plans ahead.
pub proof fn keeps_plans_sealed(one: Season, other: Season, plot: Size, now: Moment, here: Zone) {
  require season.differ_in_a_plan(one, other, plot)
  claim lobby(one) == lobby(other) and waiting_for(one) == waiting_for(other)
  claim every week: Int { talk(one, week) == talk(other, week) }
  claim every seat: Seat {
    if seat.plot != plot { own_plan(one, seat) == own_plan(other, seat) }
  }

  claim every seat: Seat {
    if seat.plot != plot { own_plans_ahead(one, seat) == own_plans_ahead(other, seat) }
  }

  claim if one.deadline is some(end)
      and open_week(one, end, now, here) returns page
      and open_week(other, end, now, here) returns other_page {
    page == other_page
  } by {
    prove waiting_for(one) == waiting_for(other)
  }
}
