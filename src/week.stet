// Resolves everyone's plans at once. Each stage reads only what the stage before it left, so no
// plot goes first.
import ./deals { Payment }
import ./garden { Plot, Spot }
import ./growth { BedWeek }
import ./plans { Picking, Plan }
import ./weather { Sky }

// One for each spot.
pub type BedWeeks = List<BedWeek> where it.size == 9

// What became of one plot in one week. `plan` is none if its gardener filed nothing, and `paid`
// has those of its payments that fell due.
pub data Report {
  plan: Plan?,
  pickings: List<Picking>,
  paid: List<Payment>,
  beds: BedWeeks,
  coins: Int,
}

pub fn Report.plot(self) -> Plot {
  var plot = Plot { coins: @coins }
  for at, bed in @beds { plot.beds[at] = bed.after }
  plot
}

pub spec fn Report.sales(self) -> Int { @pickings.sum(picking => picking.coins) }

fn grow_plot(dug: [Plot], plot: Size, plan: Plan, sky: Sky) -> BedWeeks {
  around = garden.surroundings(dug, plot)
  Spot.all.map(spot => {
    growth.grow(around.own.bed(spot), growth.conditions_at(around, spot, sky, plan.waters(spot)))
  })
}

pub spec fn can_cover(plot: Plot, filed: Plan?) -> Bool {
  plot.coins >= if filed is some(plan) { deals.total(plan.payments) } else { 0 }
}

// `filed` is in the order of the plots, and says nothing of who filed when.
pub fn resolve(plots: [Plot], filed: [Plan?], sky: Sky) -> List<Report> {
  require filed.size == plots.size
  claim result.map(report => report.plan) == filed

  // Only sales bring in coins, and nobody who could afford their plan ends up in debt.
  claim result.sum(report => report.coins)
    == plots.sum(plot => plot.coins) + result.sum(report => report.sales())
  claim every plot in 0..plots.size {
    if can_cover(plots[plot], filed[plot]) { result[plot].coins >= 0 }
  }

  plans = filed.map(plan => plan else Plan {})
  spadework = List.filled_by(plots.size, plot => plans[plot].dig(plots[plot]))
  dug = spadework.map(work => work.plot)

  due = plans.map(plan => deals.falling_due(plan.payments, dug))
  purses = deals.settle(plots.map(plot => plot.coins), due)

  var reports = List<Report>()
  for plot, work in spadework {
    invariant every done in 0..plot {
      reports[done].plan == filed[done] and reports[done].coins >= purses[done]
    }

    invariant reports.sum(report => report.coins)
      == purses[..plot].sum() + reports.sum(report => report.sales())

    reports.push(Report {
      plan: filed[plot],
      pickings: work.pickings,
      paid: due[plot],
      beds: grow_plot(dug, plot, plans[plot], sky),
      coins: purses[plot] + work.pickings.sum(picking => picking.coins),
    })
  }

  reports
}
