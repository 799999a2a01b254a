// Lists the beds that feel an influence, in a ring of plots where only one bed of plot 0 is in use.
fn felt_in(plots: Size, source: Spot, bed: Bed, influence: Influence) -> Text {
  var ring = List.filled(plots, Plot {}), felt = List<Text>()
  ring[0].beds[Int(source)] = bed
  for plot in 0..plots {
    for spot in Spot.all {
      reach = surroundings(ring, plot).reach(influence, spot)
      expect not (if plot == 0 { reach.neighbor } else { reach.own })
      if reach.is_felt() { felt.push("{plot}{spot.name}") }
    }
  }

  felt.join(" ")
}

fn grown(crop: Crop) -> Bed { Bed { plant: Plant { crop, age: 1 } } }

test "tall beans shade the beds east and west of them, over a fence too" {
  expect felt_in(3, :b2, grown(:beans), :shade) == "0a2 0c2"
  expect felt_in(3, :c1, grown(:beans), :shade) == "0b1 1a1"
  expect felt_in(3, :a3, grown(:beans), :shade) == "0b3 2c3"
}

test "in a ring of two, both fences have the same neighbor" {
  expect felt_in(2, :c1, grown(:beans), :shade) == "0b1 1a1"
  expect felt_in(2, :a1, grown(:beans), :shade) == "0b1 1c1"
}

test "pollen and weed seed reach the beds that touch" {
  expect felt_in(3, :c2, grown(:flowers), :pollen) == "0b1 0c1 0b2 0b3 0c3 1a1 1a2 1a3"
  expect felt_in(3, :a1, Bed { weeds: :seeding }, :weed_seed) == "0b1 0a2 0b2 2c1 2c2"
}

test "seedlings, choked flowers and young weeds send nothing" {
  expect felt_in(3, :c2, Bed { plant: Plant { crop: :beans } }, :shade) == ""
  expect felt_in(3, :c2, Bed { plant: Plant { crop: :flowers } }, :pollen) == ""
  expect felt_in(3, :c2, Bed { ..grown(:flowers), weeds: :choking }, :pollen) == ""
  expect felt_in(3, :c2, Bed { weeds: :choking }, :weed_seed) == ""
}
