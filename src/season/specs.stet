// The terms in which the claims about a season are stated. No command runs this code.
part of season

// --- A week that has resolved ---

spec fn Week.plans(self) -> [Plan?] { @reports.map(report => report.plan) }

spec fn Week.plots(self) -> [Plot] { @reports.map(report => report.plot()) }

spec fn had_flowers_next_door(weeks: [Week], plot: Size) -> Bool {
  any past in weeks { week.has_flowers_next_door(past.reports, plot) }
}

// Whether these are the reports that the open week has with the plans that they name.
spec fn Season.resolves_to(self, reports: [Report]) -> Bool {
  week.is_outcome(reports, @plots, @sky(@next_week()))
}

// --- Deadlines ---

spec fn Season.has_closed(self, week: Int, now: Moment) -> Bool {
  week <= @weeks.size or (week == @weeks.size + 1 and @deadline is some(end) and end <= now)
}

pub spec fn Season.caught_up(self, now: Moment) -> Season {
  var later = self
  later.catch_up(now)
  later
}

// Each week that has closed since `was` did so at its deadline, which had come.
spec fn Season.closed_on_time(self, was: Season, now: Moment) -> Bool {
  every index in was.weeks.size..@weeks.size {
    @weeks[index].closed <= now and @weeks[index].closed == @due(was, index)
  }
}

spec fn Season.due(self, was: Season, index: Int) -> Moment? {
  if index <= was.weeks.size { was.deadline } else { @weeks[index - 1].closed + was.round }
}

// --- Plans ahead, and which plan counted ---

spec fn Season.planned(self, plot: Size, week: Int) -> Plan? { @left_ahead.get((plot, week)) }

spec fn Season.keeps_plans_ahead(self, was: Season) -> Bool {
  every key: (Size, Int) {
    if key.1 > @weeks.size { @left_ahead.get(key) == was.left_ahead.get(key) }
  }
}

spec fn Week.has_no_plan_ahead(self) -> Bool {
  every skipped in @skipped { skipped is none }
}

// Whether `counted` is the plan that was filed, or if none was, what's left of the plan ahead.
spec fn counts(counted: Plan?, filed: Plan?, planned: Plan?, plot: Plot, weather: Weather) -> Bool {
  if filed is none and planned is some(plan) {
    counted is some(left) and ahead.is_left_of(left, plan, plot, weather)
  } else {
    counted == filed
  }
}

// The same, and the week says truly whether it was a plan ahead.
spec fn Week.went_by(self, plot: Int, filed: Plan?, planned: Plan?, start: Plot, sky: Sky) -> Bool {
  0 <= plot < @reports.size
    and plot < @skipped.size
    and counts(@reports[plot].plan, filed, planned, start, sky.weather)
    and (@skipped[plot] is not none) == (filed is none and planned is not none)
}

// Whether this, the open week as it closed, went by the plans that stand.
spec fn Season.is_counted_in(self, closed: Week) -> Bool {
  every plot in 0..@plots.size {
    planned = @planned(plot, @next_week())
    closed.went_by(plot, @filed[plot], planned, @plots[plot], @sky(@next_week()))
  }
}

// Whether a later week went by nothing but the plans ahead that `was` had for it.
spec fn Season.was_away(self, was: Season, index: Int) -> Bool {
  1 <= index < @weeks.size and every plot, report in @weeks[index - 1].reports {
    @weeks[index].went_by(plot, none, was.planned(plot, index + 1), report.plot(), @sky(index + 1))
  }
}

// --- What a page may not give away ---

// Two seasons that differ in nothing but what's in one plot's open plan, and in what plans ahead it
// has, if any. Whatever the others are shown has to be the same for both.
pub spec fn differ_in_a_plan(one: Season, other: Season, plot: Size) -> Bool {
  plot < one.filed.size
    and plot < other.filed.size
    and (one.filed[plot] is none) == (other.filed[plot] is none)
    and other.filed == one.filed.with_item_at(plot, other.filed[plot])
    and (one.seed, one.round, one.deadline) == (other.seed, other.round, other.deadline)
    and identical(one.gardeners, other.gardeners)
    and identical(one.plots, other.plots)
    and identical(one.weeks, other.weeks)
    and identical(one.notices, other.notices)
    and every key: (Size, Int) {
      key.0 == plot or one.left_ahead.get(key) == other.left_ahead.get(key)
    }
}

// Two seasons with the same map and the same weather for the open week. They may have any plans,
// plans ahead and wind.
pub spec fn look_alike(one: Season, other: Season) -> Bool {
  identical(one.gardeners, other.gardeners)
    and identical(one.plots, other.plots)
    and one.next_week() == other.next_week()
    and one.sky(one.next_week()).weather == other.sky(other.next_week()).weather
}
