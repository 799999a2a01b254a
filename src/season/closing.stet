// The rules for when a week closes, and which plans it goes by: at the last plan, or at the
// deadline.
part of season

// Files a plan for `week`, or replaces one, and closes the week if it was the last to be filed.
pub fn Season.file(edit self, seat: Seat, week: Int, plan: Plan, now: Moment) {
  require seat.plot < @gardeners.size
  proved require plan.pays_within(@gardeners.size)

  // The plan counts whole, for the week that it names, or else nothing changes.
  claim if succeeds {
    week == (old self).next_week() and @own_plan(seat, week) == plan
  }

  claim if fails { identical(self, old self) }
  claim if succeeds {
    every other in 0..@gardeners.size {
      other == seat.plot or @plan_of(other, week) == (old self).plan_of(other, week)
    }
  }

  // It's called late just if it is, and a workable plan that's on time is taken.
  claim (fails Refusal.late) == (old self).has_closed(week, now)
  claim succeeds
    == (old @deadline is some(end)
      and now < end
      and week == old @weeks.size + 1
      and plan.problem(old @plots[seat.plot]) is none)

  // What's wrong with a plan is judged by its own plot, and so gives away nothing of the others'.
  claim if fails Problem(problem) { plan.problem(old @plots[seat.plot]) == problem }

  // A plan that's taken changes nothing else, unless it closes the week with the plans that stand.
  claim if succeeds {
    spec standing = (old @filed).with_item_at(seat.plot, plan)
    if @weeks.size < week {
      @filed == standing and @plots == old @plots and @deadline == old @deadline
    } else {
      @weeks[week - 1].closed == max(now, (old self).opened() else now)
        and (old self).resolves_to(@weeks[week - 1].reports)
        and @weeks[week - 1].plans() == standing
        and every open in @filed { open is none }
    }
  }

  // No plan ahead counts before the deadline.
  claim every index in old @weeks.size..@weeks.size { @weeks[index].has_no_plan_ahead() }

  // The week closes just if everyone else had filed.
  claim if succeeds {
    spec is_last = every other in 0..@gardeners.size {
      other == seat.plot or (old self).has_filed(other)
    }

    @weeks.size == old @weeks.size + if is_last { 1 } else { 0 }
  }

  if week <= @weeks.size or (week == @next_week() and @is_overdue(now)) { fail Refusal.late }
  if not @has_started() { fail Refusal.not_started }
  if week > @next_week() { fail Refusal.not_open_yet }
  opening = @opened() else fail Refusal.not_open_yet
  if plan.problem(@plots[seat.plot]) is some(problem) { fail problem }

  @filed[seat.plot] = plan

  // A clock that's behind can't close a week before it opened.
  if @filed.all(filed => filed is not none) { @close_week(max(now, opening)) }
}

// When the open week began.
fn Season.opened(self) -> Moment? { (try @deadline) - @round }

pub fn Season.is_overdue(self, now: Moment) -> Bool { @deadline is some(end) and now >= end }

// Closes each week whose deadline has passed. It's closed as of that deadline and not of `now`, so
// it makes no difference when anyone notices.
pub fn Season.catch_up(edit self, now: Moment) {
  claim not @is_overdue(now)
  claim if not (old self).is_overdue(now) { identical(self, old self) }
  claim @closed_on_time(old self, now)

  // The standing plans count for their own week, and for no later one.
  claim if (old self).is_overdue(now) {
    @weeks.size > old @weeks.size
      and (old self).resolves_to(@weeks[old @weeks.size].reports)
      and (old self).is_counted_in(@weeks[old @weeks.size])
  }

  claim if (old self).is_overdue(now) {
    every plan in @filed { plan is none }
  }

  claim every index in old @weeks.size + 1..@weeks.size { @was_away(old self, index) }

  // Each of those later weeks begins with the plots that the one before it left.
  claim every index in old @weeks.size + 1..@weeks.size {
    week.is_outcome(@weeks[index].reports, @weeks[index - 1].plots(), @sky(index + 1))
  }

  while @deadline is some(end) and now >= end {
    invariant @deadline is none or @deadline == @due(old self, @weeks.size)
    invariant if @weeks.size == old @weeks.size {
      identical(self, old self)
    } else {
      (old self).resolves_to(@weeks[old @weeks.size].reports)
        and (old self).is_counted_in(@weeks[old @weeks.size])
        and every plan in @filed { plan is none }
    }

    invariant @keeps_plans_ahead(old self)

    @close_week(end)
  }
}

// The week that's open once those that are overdue have closed, or else the last one.
pub fn Season.week_at(self, now: Moment) -> Int {
  var week = min(@next_week(), season_weeks)
  var end = @deadline else return week
  while week < season_weeks and now >= end {
    week += 1
    end += @round
  }

  week
}

// The only place where a week resolves. The result depends on the plots, the plans and the sky, and
// neither on the time nor on who is asking.
fn Season.close_week(edit self, at: Moment) {
  proved require @opened() is some(opening) and opening <= at
  claim @weeks == old @weeks + [(old self).outcome(at)]
  claim @plots == (old self).outcome(at).plots()
  claim every plan in @filed { plan is none }
  claim (old self).resolves_to(@weeks[old @weeks.size].reports)
  claim (old self).is_counted_in(@weeks[old @weeks.size])
  claim @keeps_plans_ahead(old self)
  claim if (every plan in old @filed { plan is not none }) {
    @weeks[old @weeks.size].plans() == old @filed and @weeks[old @weeks.size].has_no_plan_ahead()
  }

  resolved = @outcome(at)
  @plots = resolved.reports.map(report => report.plot())
  @weeks.push(resolved)
  @filed = List.filled(@plots.size, none)
  @left_ahead.retain(((_, week), _) => week > @weeks.size)
  @deadline = if @weeks.size < season_weeks { at + @round } else { none }
}

fn Season.outcome(self, at: Moment) -> Week {
  stand_ins = List.filled_by(@plots.size, plot => @stand_in(plot))
  counted = List.filled_by(@plots.size, plot => @filed[plot] else stand_ins[plot]?.left)
  Week {
    closed: at,
    reports: week.resolve(@plots, counted, @sky(@next_week())),
    skipped: stand_ins.map(fitted => fitted?.skipped),
  }
}

// A plan ahead only counts for a gardener who hasn't filed, and so only at the deadline.
fn Season.stand_in(self, plot: Size) -> Fitted? {
  if @has_filed(plot) { return none }
  plan = try @left_ahead.get((plot, @next_week()))
  ahead.fit(plan, @plots[plot], @sky(@next_week()).weather)
}
