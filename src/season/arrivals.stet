// The proofs that the order in which plans arrive makes no difference. No command runs this code.
part of season

// Two plans that are both in time leave the same season, whichever of them comes first.
// `only_the_latest_plans_matter` covers any number of plans, but only the week's reports. This adds
// the rest of the season: whether the week closed and when, the next deadline, and the open plans.
pub fn order_makes_no_difference(
  season: Season,
  first: (Seat, Plan),
  second: (Seat, Plan),
  earlier: Moment,
  later: Moment,
) -> ProofOnly<Bool> {
  require first.0.plot < season.gardeners.size, second.0.plot < season.gardeners.size
  require first.1.pays_within(season.gardeners.size), second.1.pays_within(season.gardeners.size)
  require first.0.plot != second.0.plot
  require not season.has_filed(first.0.plot), not season.has_filed(second.0.plot)
  claim if succeeds { result }

  week = season.next_week()
  var one = copy season, other = copy season
  one.file(first.0, week, first.1, earlier)
  one.file(second.0, week, second.1, later)
  other.file(second.0, week, second.1, earlier)
  other.file(first.0, week, first.1, later)
  proof_only(identical(one, other))
}

// A plan for the open week, or a replacement, and when its command got the lock.
pub data Arrival { seat: Seat, plan: Plan, at: Moment }

type Answer = taken | late | refused

// What a visit does with a plan.
fn Season.receive(edit self, week: Int, arrival: Arrival) -> Answer {
  require arrival.seat.plot < @gardeners.size, arrival.plan.pays_within(@gardeners.size)

  @catch_up(arrival.at)
  @file(arrival.seat, week, arrival.plan, arrival.at) catch failure {
    return if failure is Refusal(:late) { :late } else { :refused }
  }

  :taken
}

spec fn is_workable(season: Season, arrival: Arrival) -> Bool {
  arrival.seat.plot < season.plots.size
    and arrival.plan.is_workable(season.plots[arrival.seat.plot])
}

// A gardener's latest workable plan. The other gardeners' arrivals have no part in it.
spec fn latest_plan(season: Season, arrivals: [Arrival], plot: Int) -> Plan? {
  last = arrivals.last() else return season.filed.get(plot) else none
  if last.seat.plot == plot and is_workable(season, last) { return last.plan }
  latest_plan(season, arrivals[..arrivals.size - 1], plot)
}

// Whether a plot's report has its gardener's latest plan, or with none, what's left of their plan
// ahead.
spec fn has_latest_plan(report: Report, season: Season, arrivals: [Arrival], plot: Size) -> Bool {
  week = season.next_week()
  latest = latest_plan(season, arrivals, plot)
  plot < season.plots.size
    and counts(
      report.plan,
      latest,
      season.planned(plot, week),
      season.plots[plot],
      season.sky(week).weather,
    )
}

// `in_time` has the arrivals that weren't told that they were late.
data Played { in_time: List<Arrival>, taken: List<Arrival>, reports: List<Report> }

// Plays out the open week. If the arrivals don't close it, somebody notices the deadline.
fn play_week(season: Season, arrivals: [Arrival], noticed: Moment) -> Played {
  require season.is_overdue(noticed)
  require arrivals.all(
    arrival => arrival.seat.plot < season.gardeners.size
      and arrival.plan.pays_within(season.gardeners.size)
  )

  // Order can make a plan late. It can't get it refused in any other way.
  claim result.taken == result.in_time.filter(arrival => is_workable(season, arrival))

  // The week resolves with each gardener's latest plan or plan ahead, and from nothing else that
  // happened.
  claim season.resolves_to(result.reports)
  claim result.reports.size == season.plots.size and every plot in 0..season.plots.size {
    has_latest_plan(result.reports[plot], season, result.in_time, plot)
  }

  week = season.next_week()
  var game = copy season, in_time = List<Arrival>(), taken = List<Arrival>()
  for arrival in arrivals {
    invariant taken == in_time.filter(each => is_workable(season, each))
    invariant if game.weeks.size < week {
      game.plots == season.plots
        and game.deadline == season.deadline
        and game.keeps_plans_ahead(season)
        and every plot in 0..season.plots.size {
          game.filed[plot] == latest_plan(season, in_time, plot)
        }
    } else {
      spec reports = game.weeks[week - 1].reports
      season.resolves_to(reports)
        and reports.size == season.plots.size
        and every plot in 0..season.plots.size {
          has_latest_plan(reports[plot], season, in_time, plot)
        }
    }

    answer = game.receive(week, arrival)
    if answer != :late { in_time.push(arrival) }
    if answer == :taken { taken.push(arrival) }
  }

  game.catch_up(noticed)
  Played { in_time, taken, reports: game.weeks[week - 1].reports }
}

// However many plans and replacements arrive, in whatever order, and whenever the deadline is
// noticed, the week is the same if each gardener's latest plan that wasn't late is.
pub fn only_the_latest_plans_matter(
  season: Season,
  one: ([Arrival], Moment),
  other: ([Arrival], Moment),
) -> ProofOnly<Bool> {
  claim result

  first = play_week(season, one.0, one.1)
  second = play_week(season, other.0, other.1)
  spec is_alike = every plot in 0..season.plots.size {
    latest_plan(season, first.in_time, plot) == latest_plan(season, second.in_time, plot)
  }

  proof_only(not is_alike or first.reports == second.reports)
}
