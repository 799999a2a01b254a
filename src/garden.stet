// The plots and their beds, and how far shade, pollen and weed seed reach.
//
// The plots lie in a ring, so each has a neighbor to the west and one to the east.

// A bed's place in its plot. Column a runs along the west fence, and column c along the east one.
pub table Spot | column: Column | row: Int {
  a1           | :a             | 1
  b1           | :b             | 1
  c1           | :c             | 1
  a2           | :a             | 2
  b2           | :b             | 2
  c2           | :c             | 2
  a3           | :a             | 3
  b3           | :b             | 3
  c3           | :c             | 3
}

pub type Column = a | b | c

// `ripens_at` is in weeks of growth. `in_sun` and `in_shade` are what one such week adds to a
// plant's worth, which is in coins, or for a pumpkin in pounds.
pub table Crop | ripens_at: Int? | in_sun: Size | in_shade: Size | needs_pollen: Bool {
  lettuce      | 2               | 2            | 5              | false
  beans        | 3               | 4            | 2              | true
  tomato       | 3               | 4            | 1              | true
  pumpkin      | none            | 2            | 0              | true
  flowers      | none            | 0            | 0              | false
}

// `age` counts only the weeks in which the plant grew.
pub data Plant { crop: Crop, age: Size = 0, worth: Size = 0 }

pub fn Plant.is_ripe(self) -> Bool { @crop.ripens_at is some(weeks) and @age >= weeks }

pub type Weeds = clear | sprouting | choking | seeding

pub data Bed { plant: Plant? = none, weeds: Weeds = :clear }

pub fn Bed.holds(self, crop: Crop) -> Bool { @plant is some(plant) and plant.crop == crop }

pub fn Bed.pumpkin_pounds(self) -> Size {
  if @plant is some(plant) and plant.crop == :pumpkin { plant.worth } else { 0 }
}

pub fn Bed.is_choked(self) -> Bool { @weeds is :choking | :seeding }

fn Bed.has_grown(self, crop: Crop) -> Bool {
  @plant is some(plant) and plant.crop == crop and plant.age >= 1
}

const starting_coins = 10

pub data Plot { beds: [Bed; 9] = [Bed {}; 9], coins: Int = starting_coins }

pub fn Plot.bed(self, spot: Spot) -> Bed { @beds[Int(spot)] }

// What a bed can send to the beds around it.
pub type Influence = shade | pollen | weed_seed

fn Influence.comes_from(self, bed: Bed) -> Bool {
  match self {
    :shade => bed.has_grown(:beans)
    :pollen => bed.has_grown(:flowers) and not bed.is_choked()
    :weed_seed => bed.weeds == :seeding
  }
}

// Shade falls east and west, as the sun moves. The others reach all eight beds around.
fn Influence.carries(self, columns: Int, rows: Int) -> Bool {
  match self {
    :shade => columns.abs() == 1 and rows == 0
    :pollen | :weed_seed => max(columns.abs(), rows.abs()) == 1
  }
}

// Whether an influence reaches a bed from its own plot, and from over the fence.
pub data Reach { own: Bool = false, neighbor: Bool = false }

pub fn Reach.is_felt(self) -> Bool { @own or @neighbor }

pub fn west_of(plot: Size, plots: Size) -> Size {
  require plot < plots
  claim result == (plot + plots - 1) % plots

  if plot == 0 { plots - 1 } else { plot - 1 }
}

pub fn east_of(plot: Size, plots: Size) -> Size {
  require plot < plots
  claim result == (plot + 1) % plots

  if plot == plots - 1 { 0 } else { plot + 1 }
}

// A plot and the two beside it. In a ring of two, those are the same plot.
pub data Surroundings { west: Plot, own: Plot, east: Plot }

pub fn surroundings(plots: [Plot], plot: Size) -> Surroundings {
  require plot < plots.size

  Surroundings {
    west: plots[west_of(plot, plots.size)],
    own: plots[plot],
    east: plots[east_of(plot, plots.size)],
  }
}

// `shift` is how many columns east of the spot's own plot this one lies.
fn Plot.sends(self, influence: Influence, to: Spot, shift: Int) -> Bool {
  Spot.all.any(from => {
    columns = Int(from.column) + shift - Int(to.column)
    influence.comes_from(@bed(from)) and influence.carries(columns, from.row - to.row)
  })
}

pub fn Surroundings.reach(self, influence: Influence, to: Spot) -> Reach {
  claim if influence == :pollen and result.neighbor {
    Spot.all.any(spot => @west.bed(spot).holds(:flowers) or @east.bed(spot).holds(:flowers))
  }

  Reach {
    own: @own.sends(influence, to, 0),
    neighbor: @west.sends(influence, to, -3) or @east.sends(influence, to, 3),
  }
}
