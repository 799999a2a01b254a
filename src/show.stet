// The village show, which ends the season and decides who won.
import ./calendar { season_weeks }
import ./garden { Plot }
import ./growth
import ./show_rules { earnings }

pub const prize_pounds = 45
pub const rosette_coins = 25
pub const best_in_show_coins = 10

// A whole season of a gardener's own flowers doesn't make a prize pumpkin.
pub proof fn prizes_take_a_neighbor() {
  claim season_weeks * growth.most_pounds_alone < prize_pounds
}

// A gardener shows their heaviest pumpkin, and sells what's ripe. Gardeners who tie share a place.
pub data Entry { plot: Size, purse: Int, last_crops: Int, pounds: Size, is_best_in_show: Bool }

pub fn Entry.has_rosette(self) -> Bool {
  claim result == show_rules.wins_rosette(self)

  @pounds >= prize_pounds
}

pub fn Entry.score(self) -> Int {
  claim result == earnings(self)

  rosette = if @has_rosette() { rosette_coins } else { 0 }
  best = if @is_best_in_show { best_in_show_coins } else { 0 }
  @purse + @last_crops + @pounds + rosette + best
}

pub fn Entry.place(self, entries: [Entry]) -> Int {
  // A gardener is placed behind just those who earned more.
  claim result == 1 + entries.count(other => earnings(other) > earnings(self))

  1 + entries.count(other => other.score() > @score())
}

fn heaviest_pumpkin(plot: Plot) -> Size {
  claim result == show_rules.heaviest(plot)

  var heaviest: Size = 0
  for bed in plot.beds { heaviest = max(heaviest, bed.pumpkin_pounds()) }
  heaviest
}

fn ripe_worth(plot: Plot) -> Int {
  claim result == plot.beds.sum(show_rules.sale)

  plot.beds.sum(bed => if bed.plant is some(plant) and plant.is_ripe() { plant.worth } else { 0 })
}

// Returns the entries, with the highest score first.
pub fn judge(plots: [Plot]) -> List<Entry> {
  claim show_rules.is_fair(result, plots)

  weights = plots.map(heaviest_pumpkin)
  entries = List.filled_by(plots.size, plot => Entry {
    plot,
    purse: plots[plot].coins,
    last_crops: ripe_worth(plots[plot]),
    pounds: weights[plot],
    is_best_in_show: weights[plot] > 0 and weights[plot] == weights.max(),
  })

  entries.sorted_by(entry => -entry.score())
}
