// Trying a plan without filing it.
part of season

// The reports that the open week would have with this plan, or week 1 before the start. The others
// do nothing and no weeds blow in, since their plans and the wind are secrets until it closes.
pub fn Season.try_plan(self, seat: Seat, plan: Plan) -> List<Report> {
  require seat.plot < @gardeners.size
  proved require plan.pays_within(@gardeners.size)

  // It takes the plans that `file` does, for as long as there's a week left. The 12 is RULES.txt's.
  // It's written out so that a slip in `season_weeks` can't change both.
  claim (fails Refusal.over) == (@weeks.size == 12)
  claim succeeds == (@weeks.size < 12 and plan.is_workable(@plots[seat.plot]))
  claim if fails Problem(problem) { plan.problem(@plots[seat.plot]) == problem }

  // It's the open week in still air, with no plan but this one.
  claim if succeeds {
    week.is_outcome(result, @plots, Sky { weather: @sky(@next_week()).weather })
      and result.size == @plots.size
      and every plot, report in result {
        report.plan == if plot == seat.plot { some(plan) } else { none }
      }
  }

  if @weeks.size == season_weeks { fail Refusal.over }
  if plan.problem(@plots[seat.plot]) is some(problem) { fail problem }

  var alone: List<Plan?> = List.filled(@plots.size, none)
  alone[seat.plot] = plan
  week.resolve(@plots, alone, Sky { weather: @sky(@next_week()).weather })
}

// If the week closes with the plan that was tried, and nobody else does anything, it goes as the
// try did, but for the weeds that blow in.
pub proof fn tries_come_true(game: Season, seat: Seat, plan: Plan, closed: Week) {
  require seat.plot < game.gardeners.size, plan.pays_within(game.gardeners.size)
  require game.resolves_to(closed.reports)
  require every plot, report in closed.reports {
    (report.plan else Plan {}) == if plot == seat.plot { plan } else { Plan {} }
  }

  claim if game.try_plan(seat, plan) returns tried { week.foretells(tried, closed.reports) }

  if game.try_plan(seat, plan) returns tried {
    week.is_foretold(tried, closed.reports, game.plots, game.sky(game.next_week()))
  }
}
