// The show as RULES.txt words it, for the claims. It has its own numbers and calls none of the
// judge's helpers, so that one slip can't change both.
import ./garden { Bed, Plot }
import ./show { Entry }

pub spec fn sale(bed: Bed) -> Int {
  plant = bed.plant else return 0
  match plant.crop {
    :lettuce if plant.age >= 2 => plant.worth
    :beans | :tomato if plant.age >= 3 => plant.worth
    else => 0
  }
}

spec fn weight(bed: Bed) -> Int {
  if bed.plant is some(plant) and plant.crop == :pumpkin { plant.worth } else { 0 }
}

pub spec fn heaviest(plot: Plot) -> Int { plot.beds.map(weight).max() else 0 }

spec fn is_entry_for(entry: Entry, plot: Plot, plots: [Plot]) -> Bool {
  is_heaviest_of_all = every other in plots { heaviest(other) <= heaviest(plot) }
  entry.purse == plot.coins
    and entry.last_crops == plot.beds.sum(sale)
    and entry.pounds == heaviest(plot)
    and entry.is_best_in_show == (heaviest(plot) > 0 and is_heaviest_of_all)
}

pub spec fn wins_rosette(entry: Entry) -> Bool { entry.pounds >= 45 }

pub spec fn earnings(entry: Entry) -> Int {
  rosette = if wins_rosette(entry) { 25 } else { 0 }
  best = if entry.is_best_in_show { 10 } else { 0 }
  entry.purse + entry.last_crops + entry.pounds + rosette + best
}

// Each plot has one entry, which counts all that's in it, and those that earned more come first.
pub spec fn is_fair(entries: [Entry], plots: [Plot]) -> Bool {
  (every plot in 0..plots.size { entries.count(entry => entry.plot == plot) == 1 })
    and (every entry in entries {
      entry.plot < plots.size and is_entry_for(entry, plots[entry.plot], plots)
    })
    and every at in 1..entries.size { earnings(entries[at - 1]) >= earnings(entries[at]) }
}
