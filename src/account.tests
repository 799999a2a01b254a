import random
import ./calendar { Weeks }
import ./garden { Bed, Plant, Plot, Weeds }
import ./plans { Plan }
import ./samples { RingSize }

test "a fence bed is told of the neighbor on its own side" {
  names: [Text] = ["ann", "bob", "cat"]
  expect neighbor_at(:a2, 0, names) == "cat" and neighbor_at(:c2, 0, names) == "bob"
}

test whose {
  Reach { own: true }, "bob"                 => "own"
  Reach { neighbor: true }, "bob"            => "bob's"
  Reach { own: true, neighbor: true }, "bob" => "own and bob's"
}

// A model of the account. It looks at the beds themselves, as the jobs left them and as the week
// did, and never at the causes that the reports record.
type Witness { game: Season, week: Int }

fn Witness.reports(self) -> [Report] { @game.weeks[@week - 1].reports }

fn Witness.plan(self, plot: Int) -> Plan { @reports()[plot].plan else Plan {} }

// Names the owners of those beds around a spot that pass a test, which is also told how many rows
// away each is. It returns none if there are none.
fn Witness.owners(self, plot: Int, spot: Spot, is_source: fn(Bed, Int) -> Bool) -> Text? {
  x = 3 * plot + Int(spot) % 3
  y = Int(spot) / 3
  var owners = List<Text>()
  for near_x in x - 1..=x + 1 {
    owner = near_x.floor_div(3).floor_mod(@game.gardeners.size)
    for near_y in max(y - 1, 0)..=min(y + 1, 2) {
      bed = @reports()[owner].beds[3 * near_y + near_x.floor_mod(3)].before
      if (near_x, near_y) != (x, y) and is_source(bed, near_y - y) {
        owners.push_unique(if owner == plot { "own" } else { "{@game.gardeners[owner].name}'s" })
      }
    }
  }

  if owners.is_empty() { none } else { owners.sorted_by(owner => owner != "own").join(" and ") }
}

fn is_grown(bed: Bed, crop: Crop) -> Bool { bed.plant?.crop == crop and bed.plant?.age != 0 }

fn Witness.plant_line(self, plot: Int, spot: Spot) -> Text? {
  bed = @reports()[plot].beds[Int(spot)]
  was = try bed.before.plant
  label = "{spot.name} {was.crop.name}:"
  now = bed.after.plant else return "{label} finished blooming"
  if was.is_ripe() { return "{label} ready to pick" }
  if now.age == was.age {
    return label + if Int(bed.before.weeds) >= 2 { " choked by weeds" } else { " too dry to grow" }
  }

  if was.crop == :flowers {
    return if was.age == 0 { "{label} came into bloom" } else { none }
  }

  unit = if was.crop == :pumpkin { " lb" } else if now.is_ripe() { " and ripe" } else { "" }
  line = "{label} +{now.worth - was.worth}, now {now.worth}{unit}"
  beans = @owners(plot, spot, (near, rows) => is_grown(near, :beans) and rows == 0)
  if beans is some(owners) { return "{line}, in the shade of {owners} beans" }

  flowers = @owners(plot, spot, (near, _) => is_grown(near, :flowers) and Int(near.weeds) < 2)
  if flowers is some(owners) and was.crop != :lettuce {
    return "{line}, with pollen from {owners} flowers"
  }

  line
}

fn Witness.weed_lines(self, plot: Int) -> List<Text> {
  var lines = List<Text>()
  for spot in Spot.all {
    bed = @reports()[plot].beds[Int(spot)]
    seeding = @owners(plot, spot, (near, _) => near.weeds == :seeding)
    start = match (Int(bed.before.weeds), Int(bed.after.weeds)) {
      (0, 1) => seeding.map(owners => "weeds spread from {owners} beds to") else "weeds blew into"
      (1, 2) => "weeds will choke"
      (2, 3) => "weeds went to seed in"
      else => continue
    }

    if lines.find_where(line => line.starts_with(start)) is some(at) {
      lines[at].add(", {spot.name}")
    } else {
      lines.push("{start} {spot.name}")
    }
  }

  lines
}

fn Witness.is_due(self, payment: Payment) -> Bool {
  terms = payment.condition else return true
  grown = @reports()[payment.to].beds[Int(terms.spot)].before.plant?.crop
  (grown == terms.crop) == terms.is_wanted
}

// The purse is added up from the lines, so they have to explain all that happened to it.
fn Witness.purse_lines(self, plot: Int) -> List<Text> {
  names = @game.names()
  start = if @week == 1 { garden.Plot {} } else { @game.weeks[@week - 2].reports[plot].plot() }
  var lines = List<Text>(), purse = start.coins
  for job in @plan(plot).jobs {
    if job is :pick(spot) and start.bed(spot).plant is some(plant) {
      lines.push("sold the {plant.crop.name} from {spot.name} for {coins(plant.worth)}")
      purse += plant.worth
    }
  }

  for payment in @plan(plot).payments {
    if @is_due(payment) {
      lines.push("paid {names[payment.to]} {coins(payment.coins)}")
      purse -= payment.coins
    } else {
      lines.push("kept {coins(payment.coins)}, as {names[payment.to]} didn't meet the terms")
    }
  }

  for payer, name in names {
    for payment in @plan(payer).payments.filter(each => each.to == plot and @is_due(each)) {
      lines.push("got {coins(payment.coins)} from {name}")
      purse += payment.coins
    }
  }

  lines + ["ended the week with {coins(purse)}"]
}

fn Witness.account(self) -> List<Text> {
  var lines: List<Text> = ["Week {@week} was {@game.sky(@week).weather.name}."]
  for plot, name in @game.names() {
    filed = @reports()[plot].plan.map(plan => notation.plan_text(plan, @game.names()))
    lines.append(["", "{name}: {filed else "filed no plan"}"])
    plants = Spot.all.filter_map(spot => @plant_line(plot, spot))
    for line in plants + @weed_lines(plot) + @purse_lines(plot) { lines.push("  {line}") }
  }

  lines
}

// Returns the season's accounts.
fn checked_accounts(game: Season) -> Text {
  var accounts = ""
  for week in 1..=game.weeks.size {
    account = of_week(game, week)
    expect account.lines().map(line => Text(line)) == Witness { game, week }.account()
    accounts.add(account)
  }

  accounts
}

test "every line of an account names the true cause" (seed: Int, size: RingSize) {
  _ = checked_accounts(samples.played_season(seed, size))
}

test "the model is tried on every kind of line" {
  accounts = List.filled_by(60, seed => checked_accounts(samples.played_season(seed, 3))).join("")
  for owners in ["own", "ann's", "own and ann's"] {
    for cause in ["shade of {owners} beans", "from {owners} flowers", "from {owners} beds"] {
      expect accounts.contains(cause)
    }
  }

  rest = [
    "ready to pick", "choked by", "too dry", "finished", "came into", "blew", "will choke",
    "to seed", "sold", "paid", "kept", "got", "filed no plan",
  ]
  expect rest.filter(words => not accounts.contains(words)).is_empty()
}

// A gardener's lines in the account if they file this plan, and the others rest or stay away.
fn lines_once_filed(game: Season, seat: Seat, plan: Plan, do_others_rest: Bool) -> List<Text> {
  week = game.next_week()
  end = game.deadline else panic("a week is open")
  var later = copy game
  later.file(seat, week, plan, end - 1s)
  for other in seats(game) {
    if do_others_rest and other.plot != seat.plot { later.file(other, week, Plan {}, end - 1s) }
  }

  later.catch_up(end)
  part = of_week(later, week).split_text("\n\n").list()[1 + seat.plot]
  part.lines()[1..].map(line => Text(line))
}

fn seats(game: Season) -> List<Seat> {
  game.gardeners.map(gardener => {
    roster.seat_of(game.gardeners, gardener.user, none) catch _ { panic("each has one plot") }
  })
}

// Plays a season again, with each plan tried before it's filed. Returns what the tries printed.
fn checked_tries(seed: Int, size: RingSize) -> Text {
  played = samples.played_season(seed, size)
  var chance = random.new(seed), game = Season(seed, 24h), told = ""
  for gardener in played.gardeners { game.join(gardener) }
  game.start(Moment.from_seconds(1_800_000_000))

  for past in played.weeks {
    week = game.next_week()
    end = game.deadline else panic("a week is open")
    filed = past.reports.map(report => report.plan else Plan {})
    tries = seats(game).map(seat => of_try(game, seat, filed[seat.plot]))
    told.add(tries.join(""))

    for seat in seats(game) {
      lines = lines_once_filed(game, seat, filed[seat.plot], chance.below(2) == 0)
      expect tries[seat.plot].lines().map(line => Text(line))
        == ["Trying week {week}: {notation.plan_text(filed[seat.plot], game.names())}"]
          + lines.filter(line => not line.starts_with("  weeds blew into "))
          + ["Nothing was filed."]
    }

    // No try changes as the plans and the plans ahead come in.
    for seat in seats(game) {
      game.plan_ahead(seat, Weeks { first: week, last: week }, samples.any_plan(edit chance, size))
    }

    for seat in seats(game) {
      expect seats(game).map(other => of_try(game, other, filed[other.plot])) == tries
      game.file(seat, week, filed[seat.plot], end - 1s)
    }
  }

  told
}

test "a try has the lines that the account would, whatever anyone has planned" (
  seed: Int,
  size: RingSize,
) {
  _ = checked_tries(seed, size)
}

test "tries are checked on every kind of line" {
  told = List.filled_by(30, seed => checked_tries(seed, 3)).join("")
  kinds = [
    "shade of ann's", "from ann's flowers", "from ann's beds", "from own beds", "ready to pick",
    "choked by", "too dry", "finished", "came into", "will choke", "to seed", "sold", "paid",
    "kept", "got",
  ]
  expect kinds.filter(words => not told.contains(words)).is_empty()
}

fn prizes_for(pounds: Size, is_best_in_show: Bool) -> Text {
  prizes(Entry { plot: 0, purse: 0, last_crops: 0, pounds, is_best_in_show })
}

test prizes_for {
  44, false => ""
  44, true  => "best in show +10"
  45, false => "rosette +25"
  45, true  => "rosette +25, best in show +10"
}

// A model of the show's table, from RULES.txt. It has one space between words.
fn model_table(plots: [Plot], names: [Text]) -> List<Text> {
  plants = plots.map(plot => plot.beds.filter_map(bed => bed.plant))
  weights = plants.map(
    own => own.filter(plant => plant.crop == :pumpkin).map(plant => plant.worth).max() else 0
  )

  var rows = List<(Int, Text)>()
  for plot, name in names {
    sales = plants[plot].sum(plant => match (plant.crop, plant.age) {
      (:lettuce, 2..) | (:beans, 3..) | (:tomato, 3..) => plant.worth
      else => 0
    })

    pounds = weights[plot]
    var won = List<(Text, Int)>()
    if pounds >= 45 { won.push(("rosette", 25)) }
    if pounds > 0 and weights.all(other => other <= pounds) { won.push(("best in show", 10)) }

    score = plots[plot].coins + sales + pounds + won.sum(prize => prize.1)
    awards = won.map(((prize, amount)) => " {prize} +{amount}").join(",")
    rows.push((score, "{name} {score} {plots[plot].coins} {sales} {pounds} lb{awards}"))
  }

  rows
    .sorted_by(row => -row.0)
    .map(((score, row)) => "{1 + rows.count(other => other.0 > score)}. {row}")
}

fn rows_of(page: Str) -> List<Text> {
  page.lines().filter(line => line.contains(" lb")).map(line => line.words().list().join(" "))
}

// The numbers lie close together, so that ties and pumpkins of about 45 pounds are common.
fn mixed_plot(edit chance: random.Rng) -> Plot {
  var plot = Plot { coins: chance.below(4) + 100 * chance.below(2) }
  planted = chance.below(10)
  for edit bed in plot.beds {
    bed.weeds = Weeds.all[chance.below(4)]
    if chance.below(9) < planted {
      worth = chance.below(4) + 43 * chance.below(2)
      bed.plant = Plant { crop: Crop.all[chance.below(5)], age: chance.below(6), worth }
    }
  }

  plot
}

test "the show's table is right for any mix of beds" (seed: Int) {
  var chance = random.new(seed)
  for size in 2..=12 {
    plots = List.filled_by(size, _ => mixed_plot(edit chance))
    names = List.filled_by(size, plot => "g{plot}")
    expect rows_of(show_table(show.judge(plots), names)) == model_table(plots, names)
  }
}

test "the show judges the plots that the last week left" (seed: Int, size: RingSize) {
  game = samples.played_season(seed, size)
  plots = game.weeks[11].reports.map(report => report.plot())
  expect rows_of(of_show(game)) == model_table(plots, game.names())
}
