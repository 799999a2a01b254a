import random
import ./garden { Bed, Column, Crop, Plant, Weeds }
import ./notation
import ./plans { Job }
import ./samples { RingSize }
import ./weather { Weather }

// Plays a week for each row of plans, in a ring that starts empty.
fn play(rows: [List<Text>], weather: Weather = :fair) -> List<Plot> {
  var plots = List.filled(rows[0].size, Plot {})
  for row in rows {
    filed = row.map(text => some(notation.read_plan(text, ["ann", "bob"])))
    plots = resolve(plots, filed, Sky { weather }).map(report => report.plot())
  }

  plots
}

fn Plot.worth(self, spot: Spot) -> Int? { @bed(spot).plant?.worth }

test "a neighbor's beans shade a tomato from their second week, and their flowers help it" {
  expect play([["sow beans c2", "sow tomato a2"], ["rest", "rest"]])[1].worth(:a2) == 4 + 1
  expect play([["sow flowers c2", "sow tomato a2"], ["rest", "rest"]])[1].worth(:a2) == 4 + 6
}

test "beans that are pulled cast no shade that week" {
  expect play([["sow beans c2", "sow tomato a2"], ["pull c2", "rest"]])[1].worth(:a2) == 4 + 4
}

test "in the heat, only watered beds grow" {
  plot = play([["sow tomato a1, sow tomato b1, water b", "rest"]], :hot)[0]
  expect plot.worth(:a1) == 0 and plot.worth(:b1) == 4
}

fn purses(ann: Str, bob: Str) -> List<Int> { play([[ann, bob]]).map(plot => plot.coins) }

test purses {
  "pay bob 3", "pay ann 10"                                 => [17, 3]
  "pay bob 3 if flowers a2", "sow flowers a2"               => [7, 13]
  "pay bob 3 if flowers a2", "sow flowers a1, sow beans a2" => [10, 10]
  "pay bob 3 if flowers a2", "sow flowers a2, pull a2"      => [10, 10]
  "pay bob 3 unless beans a2", "sow beans a2"               => [10, 10]
  "pay bob 3 unless beans a2, sow beans a2", "rest"         => [7, 13]
}

// A model of RULES.txt. It lays the ring out as one strip of beds, three columns to a plot.
data Cell { crop: Text = "", age: Int = 0, worth: Int = 0, weeds: Int = 0 }
data Strip { columns: List<[Cell; 3]>, coins: List<Int> }

fn Strip.of(plots: [Plot]) -> Strip {
  var columns = List.filled(3 * plots.size, [Cell {}, Cell {}, Cell {}])
  for index, plot in plots {
    for at, bed in plot.beds {
      edit cell = columns[3 * index + at % 3][at / 3]
      cell.weeds = Int(bed.weeds)
      if bed.plant is some(plant) {
        cell = Cell { crop: plant.crop.name, age: plant.age, worth: plant.worth, weeds: cell.weeds }
      }
    }
  }

  Strip { columns, coins: plots.map(plot => plot.coins) }
}

fn Strip.work(edit self, plot: Int, job: Job) {
  match job {
    :sow(crop, spot) => @columns[3 * plot + Int(spot) % 3][Int(spot) / 3].crop = crop.name
    :pick(spot) | :pull(spot) => {
      edit cell = @columns[3 * plot + Int(spot) % 3][Int(spot) / 3]
      if job is :pick(_) { @coins[plot] += cell.worth }
      stays = job is :pick(_) and cell.crop == "beans"
      cell = if stays { Cell { ..cell, age: 1, worth: 0 } } else { Cell { weeds: cell.weeds } }
    }
    :hoe(column) => for edit cell in @columns[3 * plot + Int(column)] { cell.weeds = 0 }
    :water(_) => {}
  }
}

fn Strip.grown(self, x: Int, y: Int, sky: Sky, is_watered: Bool) -> Cell {
  var is_shaded = false, is_seeded = sky.windblown.has(Spot.all[3 * y + x % 3]), own = 0, other = 0
  for near_x in x - 1..=x + 1 {
    for near_y in max(y - 1, 0)..=min(y + 1, 2) {
      if near_x == x and near_y == y { continue }
      near = @columns[near_x.floor_mod(@columns.size)][near_y]
      if near.crop == "beans" and near.age > 0 and near_y == y { is_shaded = true }
      if near.weeds == 3 { is_seeded = true }
      if near.crop == "flowers" and near.age > 0 and near.weeds < 2 {
        if near_x.floor_div(3) == x / 3 { own = 1 } else { other = 2 }
      }
    }
  }

  var cell = copy @columns[x][y]
  (ripe, sun, shade) = match cell.crop {
    "lettuce" => (2, 2, 5)
    "beans" => (3, 4 + own + other, 2)
    "tomato" => (3, 4 + own + other, 1)
    "pumpkin" => (99, 2 + own + other, 0)
    "flowers" => (99, 0, 0)
    else => (0, 0, 0)
  }

  if cell.age < ripe and cell.weeds < 2 and (sky.weather != :hot or is_watered or is_shaded) {
    cell.age += 1
    cell.worth += if is_shaded { shade } else { sun }
  }

  if cell.crop == "flowers" and cell.age == 6 { cell = Cell { weeds: cell.weeds } }
  if cell.weeds is 1 | 2 or (cell.weeds == 0 and is_seeded) { cell.weeds += 1 }
  cell
}

fn Strip.play(edit self, plans: [Plan], sky: Sky) {
  for plot, plan in plans {
    for job in plan.jobs { @work(plot, job) }
  }

  for plot, plan in plans {
    for payment in plan.payments {
      if payment.condition is some(terms) {
        crop = @columns[3 * payment.to + Int(terms.spot) % 3][Int(terms.spot) / 3].crop
        if terms.is_wanted and crop != terms.crop.name { continue }
        if not terms.is_wanted and crop == terms.crop.name { continue }
      }

      @coins[plot] -= payment.coins
      @coins[payment.to] += payment.coins
    }
  }

  dug = copy self
  for x in 0..dug.columns.size {
    is_watered = plans[x / 3].jobs.has(:water(Column.all[x % 3]))
    for y in 0..3 { @columns[x][y] = dug.grown(x, y, sky, is_watered) }
  }
}

// Tries random jobs and payments, and keeps those that can be done.
fn random_plan(edit chance: random.Rng, plot: Plot, size: RingSize) -> Plan {
  var plan = Plan {}
  for _ in 0..8 {
    longer = samples.longer_plan(edit chance, plan, size)
    if longer.problem(plot) is none { plan = longer }
  }

  plan
}

test "a whole season agrees with the model" (seed: Int, size: RingSize) {
  var chance = random.new(seed), plots = List.filled(size, Plot {})
  var model = Strip.of(plots)
  for week in 1..=12 {
    var filed = List<Plan?>()
    for plot in plots {
      filed.push(if chance.below(5) == 0 { none } else { random_plan(edit chance, plot, size) })
    }

    sky = weather.sky_of(seed, week)
    plots = resolve(plots, filed, sky).map(report => report.plot())
    model.play(filed.map(plan => plan else Plan {}), sky)
    expect Strip.of(plots) == model
  }
}
