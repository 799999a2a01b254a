// Resolves everyone's plans at once. Each stage reads only what the stage before it left, so no
// plot goes first.
import ./deals { Payment }
import ./garden { Plot, Spot }
import ./growth { BedWeek }
import ./plans { Picking, Plan }
import ./weather { Sky }

// One for each spot.
pub type BedWeeks = List<BedWeek> where it.size == 9

// What became of one plot in one week. `plan` is none if its gardener had no plan of either kind,
// and `paid` has those of its payments that fell due.
pub data Report {
  plan: Plan?,
  pickings: List<Picking>,
  paid: List<Payment>,
  beds: BedWeeks,
  coins: Int,
}

pub fn Report.plot(self) -> Plot {
  claim result.coins == @coins and every spot: Spot { result.bed(spot) == @beds[Int(spot)].after }

  var plot = Plot { coins: @coins }
  for at, bed in @beds { plot.beds[at] = bed.after }
  plot
}

pub spec fn Report.sales(self) -> Int { @pickings.sum(picking => picking.coins) }

spec fn Report.has_flowers(self) -> Bool {
  any bed in @beds { bed.before.holds(:flowers) }
}

// Whether the plot on either side had flowers in it once the week's jobs were done.
pub spec fn has_flowers_next_door(reports: [Report], plot: Size) -> Bool {
  plot < reports.size
    and (reports[garden.west_of(plot, reports.size)].has_flowers()
      or reports[garden.east_of(plot, reports.size)].has_flowers())
}

// The same, going by the plots as the jobs left them.
spec fn is_beside_flowers(dug: [Plot], plot: Size) -> Bool {
  plot < dug.size and any spot in Spot.all {
    dug[garden.west_of(plot, dug.size)].bed(spot).holds(:flowers)
      or dug[garden.east_of(plot, dug.size)].bed(spot).holds(:flowers)
  }
}

fn grow_plot(dug: [Plot], plot: Size, plan: Plan, sky: Sky) -> BedWeeks {
  claim every spot: Spot {
    result[Int(spot)].before == dug[plot].bed(spot)
      and result[Int(spot)].conditions.is_hot_and_dry
        == (sky.weather == :hot and not plan.jobs.has(:water(spot.column)))
  }

  claim grows_slowly(result) or is_beside_flowers(dug, plot)

  around = garden.surroundings(dug, plot)
  Spot.all.map(spot => {
    growth.grow(around.own.bed(spot), growth.conditions_at(around, spot, sky, plan.waters(spot)))
  })
}

// No pumpkin gained more than its gardener's own flowers could give it.
pub spec fn grows_slowly(beds: [BedWeek]) -> Bool {
  every bed in beds {
    bed.after.pumpkin_pounds() <= bed.before.pumpkin_pounds() + growth.most_pounds_alone
  }
}

pub spec fn can_cover(plot: Plot, filed: Plan?) -> Bool {
  plot.coins >= if filed is some(plan) { deals.total(plan.payments) } else { 0 }
}

pub spec fn can_all_be_carried_out(plots: [Plot], filed: [Plan?]) -> Bool {
  filed.size == plots.size and every plot in 0..plots.size {
    if filed[plot] is some(plan) {
      plan.is_workable(plots[plot]) and plan.pays_within(plots.size)
    }
  }
}

// Every job was done, and what was picked was sold.
pub spec fn Report.has_jobs_done(self, plan: Plan, plot: Plot) -> Bool {
  @pickings == plans.harvest(plan.jobs, plot) and every spot: Spot {
    @beds[Int(spot)].before == plans.bed_after(plan.jobs, plot, spot)
      and not (plan.jobs.has(:water(spot.column)) and @beds[Int(spot)].conditions.is_hot_and_dry)
  }
}

// Whether a payment's terms were met, going by the payee's own report.
pub spec fn is_due(payment: Payment, reports: [Report]) -> Bool {
  terms = payment.condition else return true
  payment.to < reports.size and terms.is_met_by(reports[payment.to].beds[Int(terms.spot)].before)
}

// `filed` is in the order of the plots, and says nothing of who filed when.
pub fn resolve(plots: [Plot], filed: [Plan?], sky: Sky) -> List<Report> {
  require filed.size == plots.size
  proved require can_all_be_carried_out(plots, filed)
  claim result.map(report => report.plan) == filed

  // Only sales bring in coins, and nobody who could afford their plan ends up in debt.
  claim result.sum(report => report.coins)
    == plots.sum(plot => plot.coins) + result.sum(report => report.sales())
  claim every plot in 0..plots.size {
    if can_cover(plots[plot], filed[plot]) { result[plot].coins >= 0 }
  }

  // Each plan is carried out whole.
  claim every plot in 0..plots.size {
    result[plot].has_jobs_done(filed[plot] else Plan {}, plots[plot])
  }

  claim every plot in 0..plots.size {
    result[plot].paid
      == (filed[plot] else Plan {}).payments.filter(payment => is_due(payment, result))
  }

  claim every plot in 0..plots.size {
    result[plot].coins
      == plots[plot].coins
        + result[plot].sales()
        - deals.total(result[plot].paid)
        + result.sum(report => deals.paid_to(plot, report.paid))
  }

  // A pumpkin only grows fast with a neighbor's flowers.
  claim every plot in 0..plots.size {
    grows_slowly(result[plot].beds) or has_flowers_next_door(result, plot)
  }

  standing = filed.map(plan => plan else Plan {})
  spadework = List.filled_by(plots.size, plot => standing[plot].dig(plots[plot]))
  dug = spadework.map(work => work.plot)

  due = standing.map(plan => deals.falling_due(plan.payments, dug))
  purses = deals.settle(plots.map(plot => plot.coins), due)

  var reports = List<Report>()
  for plot, work in spadework {
    invariant every done in 0..plot {
      reports[done].plan == filed[done] and reports[done].coins >= purses[done]
    }

    invariant every done in 0..plot { reports[done].has_jobs_done(standing[done], plots[done]) }
    invariant every done in 0..plot { reports[done].coins == purses[done] + reports[done].sales() }
    invariant every done in 0..plot {
      grows_slowly(reports[done].beds) or is_beside_flowers(dug, done)
    }

    invariant reports.map(report => report.paid) == due[..plot]
    invariant reports.sum(report => report.coins)
      == purses[..plot].sum() + reports.sum(report => report.sales())

    reports.push(Report {
      plan: filed[plot],
      pickings: work.pickings,
      paid: due[plot],
      beds: grow_plot(dug, plot, standing[plot], sky),
      coins: purses[plot] + work.pickings.sum(picking => picking.coins),
    })
  }

  prove every plot in 0..plots.size {
    if is_beside_flowers(dug, plot) { has_flowers_next_door(reports, plot) }
  }

  prove every payment: Payment { is_due(payment, reports) == deals.is_owed(payment, dug) }
  prove every plot in 0..plots.size {
    reports[plot].paid == standing[plot].payments.filter(payment => is_due(payment, reports))
  } by {
    prove reports[plot].paid == due[plot]
    prove due[plot] == standing[plot].payments.filter(payment => deals.is_owed(payment, dug))
  }

  reports
}

// Whether these reports are what `resolve` makes of the plans that they name.
pub spec fn is_outcome(reports: [Report], plots: [Plot], sky: Sky) -> Bool {
  opaque
  filed = reports.map(report => report.plan)
  can_all_be_carried_out(plots, filed)
    and resolve(plots, filed, sky) returns _
    and resolve(plots, filed, sky) == reports
}
