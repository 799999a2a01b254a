// Resolves everyone's plans at once. Each stage reads only what the stage before it left, so no
// plot goes first.
import ./deals { Payment }
import ./garden { Plot, Spot }
import ./growth { BedWeek, Conditions }
import ./plans { Picking, Plan }
import ./weather { Sky }

// One for each spot.
pub type BedWeeks = List<BedWeek> where it.size == 9

// What became of one plot in one week. `plan` is none if its gardener had no plan of either kind,
// and `paid` has those of its payments that fell due.
pub data Report {
  plan: Plan?,
  pickings: List<Picking>,
  paid: List<Payment>,
  beds: BedWeeks,
  coins: Int,
}

pub fn Report.plot(self) -> Plot {
  claim result.coins == @coins and every spot: Spot { result.bed(spot) == @beds[Int(spot)].after }

  var plot = Plot { coins: @coins }
  for at, bed in @beds { plot.beds[at] = bed.after }
  plot
}

pub spec fn Report.sales(self) -> Int { @pickings.sum(picking => picking.coins) }

spec fn Report.has_flowers(self) -> Bool {
  any bed in @beds { bed.before.holds(:flowers) }
}

// Whether the plot on either side had flowers in it once the week's jobs were done.
pub spec fn has_flowers_next_door(reports: [Report], plot: Size) -> Bool {
  plot < reports.size
    and (reports[garden.west_of(plot, reports.size)].has_flowers()
      or reports[garden.east_of(plot, reports.size)].has_flowers())
}

// The same, going by the plots as the jobs left them.
spec fn is_beside_flowers(dug: [Plot], plot: Size) -> Bool {
  plot < dug.size and any spot in Spot.all {
    dug[garden.west_of(plot, dug.size)].bed(spot).holds(:flowers)
      or dug[garden.east_of(plot, dug.size)].bed(spot).holds(:flowers)
  }
}

fn grow_plot(dug: [Plot], plot: Size, plan: Plan, sky: Sky) -> BedWeeks {
  claim every spot: Spot {
    result[Int(spot)].before == dug[plot].bed(spot)
      and result[Int(spot)].conditions.is_hot_and_dry
        == (sky.weather == :hot and not plan.jobs.has(:water(spot.column)))
  }

  claim grows_slowly(result) or is_beside_flowers(dug, plot)

  around = garden.surroundings(dug, plot)
  Spot.all.map(spot => {
    growth.grow(around.own.bed(spot), growth.conditions_at(around, spot, sky, plan.waters(spot)))
  })
}

// No pumpkin gained more than its gardener's own flowers could give it.
pub spec fn grows_slowly(beds: [BedWeek]) -> Bool {
  every bed in beds {
    bed.after.pumpkin_pounds() <= bed.before.pumpkin_pounds() + growth.most_pounds_alone
  }
}

pub spec fn can_cover(plot: Plot, counted: Plan?) -> Bool {
  plot.coins >= if counted is some(plan) { deals.total(plan.payments) } else { 0 }
}

pub spec fn can_all_be_carried_out(plots: [Plot], counted: [Plan?]) -> Bool {
  counted.size == plots.size and every plot in 0..plots.size {
    if counted[plot] is some(plan) {
      plan.is_workable(plots[plot]) and plan.pays_within(plots.size)
    }
  }
}

// Every job was done, and what was picked was sold.
pub spec fn Report.has_jobs_done(self, plan: Plan, plot: Plot) -> Bool {
  @pickings == plans.harvest(plan.jobs, plot) and every spot: Spot {
    @beds[Int(spot)].before == plans.bed_after(plan.jobs, plot, spot)
      and not (plan.jobs.has(:water(spot.column)) and @beds[Int(spot)].conditions.is_hot_and_dry)
  }
}

// The spec of a payment that fell due, going by the payee's own report. It lets a claim speak of a
// week's result alone, and `resolve` proves that it agrees with `deals.rules_say_due`.
pub spec fn reports_say_due(payment: Payment, reports: [Report]) -> Bool {
  terms = payment.condition else return true
  payment.to < reports.size and terms.is_met_by(reports[payment.to].beds[Int(terms.spot)].before)
}

// The plots as the jobs leave them.
spec fn dug_by(plots: [Plot], counted: [Plan?]) -> [Plot] {
  require can_all_be_carried_out(plots, counted)

  List.filled_by(plots.size, plot => (counted[plot] else Plan {}).dig(plots[plot]).plot)
}

// `counted` has each plot's plan, whether it was counted or is what's left of a plan ahead. It's in
// the order of the plots, and says nothing of who filed when.
pub fn resolve(plots: [Plot], counted: [Plan?], sky: Sky) -> List<Report> {
  require counted.size == plots.size
  proved require can_all_be_carried_out(plots, counted)
  claim result.map(report => report.plan) == counted

  // Only sales bring in coins, and nobody who could afford their plan ends up in debt.
  claim result.sum(report => report.coins)
    == plots.sum(plot => plot.coins) + result.sum(report => report.sales())
  claim every plot in 0..plots.size {
    if can_cover(plots[plot], counted[plot]) { result[plot].coins >= 0 }
  }

  // Each plan is carried out whole.
  claim every plot in 0..plots.size {
    result[plot].has_jobs_done(counted[plot] else Plan {}, plots[plot])
  }

  claim every plot in 0..plots.size {
    result[plot].paid
      == (counted[plot] else Plan {}).payments.filter(payment => reports_say_due(payment, result))
  }

  claim every plot in 0..plots.size {
    result[plot].coins
      == plots[plot].coins
        + result[plot].sales()
        - deals.total(result[plot].paid)
        + result.sum(report => deals.paid_to(plot, report.paid))
  }

  // A plot grows by what the jobs left in it and beside it, its own watering and the sky.
  claim every plot in 0..plots.size {
    result[plot].beds == grow_plot(dug_by(plots, counted), plot, counted[plot] else Plan {}, sky)
  }

  // A pumpkin only grows fast with a neighbor's flowers.
  claim every plot in 0..plots.size {
    grows_slowly(result[plot].beds) or has_flowers_next_door(result, plot)
  }

  standing = counted.map(plan => plan else Plan {})
  spadework = List.filled_by(plots.size, plot => standing[plot].dig(plots[plot]))
  dug = spadework.map(work => work.plot)

  due = standing.map(plan => deals.falling_due(plan.payments, dug))
  purses = deals.settle(plots.map(plot => plot.coins), due)

  var reports = List<Report>()
  for plot, work in spadework {
    invariant every done in 0..plot {
      reports[done].plan == counted[done] and reports[done].coins >= purses[done]
    }

    invariant every done in 0..plot { reports[done].has_jobs_done(standing[done], plots[done]) }
    invariant every done in 0..plot { reports[done].coins == purses[done] + reports[done].sales() }
    invariant every done in 0..plot {
      grows_slowly(reports[done].beds) or is_beside_flowers(dug, done)
    }

    invariant every done in 0..plot {
      reports[done].beds == grow_plot(dug, done, standing[done], sky)
    }

    invariant reports.map(report => report.paid) == due[..plot]
    invariant reports.sum(report => report.coins)
      == purses[..plot].sum() + reports.sum(report => report.sales())

    reports.push(Report {
      plan: counted[plot],
      pickings: work.pickings,
      paid: due[plot],
      beds: grow_plot(dug, plot, standing[plot], sky),
      coins: purses[plot] + work.pickings.sum(picking => picking.coins),
    })
  }

  prove dug == dug_by(plots, counted)
  prove every plot in 0..plots.size {
    if is_beside_flowers(dug, plot) { has_flowers_next_door(reports, plot) }
  }

  prove every payment: Payment {
    reports_say_due(payment, reports) == deals.rules_say_due(payment, dug)
  }

  prove every plot in 0..plots.size {
    reports[plot].paid
      == standing[plot].payments.filter(payment => reports_say_due(payment, reports))
  } by {
    prove reports[plot].paid == due[plot]
    prove due[plot] == standing[plot].payments.filter(payment => deals.rules_say_due(payment, dug))
  }

  reports
}

// Whether these reports are what `resolve` makes of the plans that they name.
pub spec fn is_outcome(reports: [Report], plots: [Plot], sky: Sky) -> Bool {
  opaque
  counted = reports.map(report => report.plan)
  can_all_be_carried_out(plots, counted)
    and resolve(plots, counted, sky) returns _
    and resolve(plots, counted, sky) == reports
}

// Whether a bed fared as it did in a try, apart from any weeds that blew into it.
spec fn fared_as_tried(bed: BedWeek, tried: BedWeek) -> Bool {
  blew_in = bed.before.weeds == :clear
    and bed.conditions.is_windblown
    and not bed.conditions.weed_seed.is_felt()
  bed.before == tried.before
    and tried.conditions == Conditions { ..bed.conditions, is_windblown: false }
    and bed.progress == tried.progress
    and bed.after.plant == tried.after.plant
    and tried.after.weeds == if blew_in { :clear } else { bed.after.weeds }
}

pub spec fn foretells(tried: [Report], reports: [Report]) -> Bool {
  tried.size == reports.size and every plot, report in reports {
    report.pickings == tried[plot].pickings
      and report.paid == tried[plot].paid
      and report.coins == tried[plot].coins
      and every at, bed in report.beds { fared_as_tried(bed, tried[plot].beds[at]) }
  }
}

proof fn wind_only_adds_weeds(dug: [Plot], plot: Size, plan: Plan, sky: Sky) {
  require plot < dug.size
  claim if grow_plot(dug, plot, plan, sky) returns beds
      and grow_plot(dug, plot, plan, Sky { weather: sky.weather }) returns tried {
    every at, bed in beds { fared_as_tried(bed, tried[at]) }
  }
}

// Resting is the same as having no plan, and the wind changes nothing but where weeds sprout.
pub proof fn is_foretold(tried: [Report], reports: [Report], plots: [Plot], sky: Sky) {
  require is_outcome(tried, plots, Sky { weather: sky.weather }), is_outcome(reports, plots, sky)
  require tried.size == reports.size
  require every plot, report in reports {
    (report.plan else Plan {}) == (tried[plot].plan else Plan {})
  }

  claim foretells(tried, reports)

  calm = Sky { weather: sky.weather }
  counted = reports.map(report => report.plan)
  alone = tried.map(report => report.plan)
  prove can_all_be_carried_out(plots, counted) and resolve(plots, counted, sky) == reports
  prove can_all_be_carried_out(plots, alone) and resolve(plots, alone, calm) == tried
  prove dug_by(plots, counted) == dug_by(plots, alone)
  prove every plot in 0..plots.size {
    every at in 0..9 { fared_as_tried(reports[plot].beds[at], tried[plot].beds[at]) }
  } by {
    wind_only_adds_weeds(dug_by(plots, counted), plot, counted[plot] else Plan {}, sky)
  }

  prove every payment: Payment {
    reports_say_due(payment, reports) == reports_say_due(payment, tried)
  }

  prove every plot in 0..plots.size { reports[plot].paid == tried[plot].paid }
  prove every plot in 0..plots.size { reports[plot].pickings == tried[plot].pickings }
  prove every plot in 0..plots.size { reports[plot].coins == tried[plot].coins }
}
