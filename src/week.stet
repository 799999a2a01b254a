// Resolves everyone's plans at once. Each stage reads only what the stage before it left, so no
// plot goes first.
import arrays
import ./garden { Plot, Spot }
import ./growth { BedWeek }
import ./plans { Picking, Plan }
import ./weather { Sky }

// What became of one plot in one week. `plan` is none if its gardener filed nothing.
pub data Report { plan: Plan?, pickings: List<Picking>, beds: [BedWeek; 9], coins: Int }

pub fn Report.plot(self) -> Plot {
  Plot { beds: arrays.map(@beds, bed => bed.after), coins: @coins }
}

pub fn Report.sales(self) -> Int { @pickings.sum(picking => picking.coins) }

fn grow_plot(dug: [Plot], plot: Size, plan: Plan, sky: Sky) -> [BedWeek; 9] {
  around = garden.surroundings(dug, plot)
  arrays.map(Spot.all, spot => {
    growth.grow(around.own.bed(spot), growth.conditions_at(around, spot, sky, plan.waters(spot)))
  })
}

// `filed` is in the order of the plots, and says nothing of who filed when.
pub fn resolve(plots: [Plot], filed: [Plan?], sky: Sky) -> List<Report> {
  require filed.size == plots.size
  claim result.map(report => report.plan) == filed

  plans = filed.map(plan => plan else Plan {})
  spadework = List.filled_by(plots.size, plot => plans[plot].dig(plots[plot]))
  dug = spadework.map(work => work.plot)

  List.filled_by(plots.size, plot => {
    pickings = spadework[plot].pickings
    Report {
      plan: filed[plot],
      pickings,
      beds: grow_plot(dug, plot, plans[plot], sky),
      coins: plots[plot].coins + pickings.sum(picking => picking.coins),
    }
  })
}
