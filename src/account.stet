// The weekly account: what everyone planned, and what it did to each plot.
import unicode
import ./deals { Payment }
import ./garden { Crop, Reach, Spot }
import ./growth { BedWeek }
import ./notation
import ./plans { Plan }
import ./roster { Seat }
import ./season { Season }
import ./show { Entry }
import ./week { Report }

fn coins(amount: Int) -> Text { amount.with_noun("coin", "coins") }

fn amount_text(crop: Crop, amount: Int) -> Text {
  if crop == :pumpkin { "{amount} lb" } else { "{amount}" }
}

// Names the plots that something came from, as in "own and bob's".
fn whose(reach: Reach, neighbor: Str) -> Text {
  if not reach.neighbor {
    "own"
  } else if reach.own {
    "own and {neighbor}'s"
  } else {
    "{neighbor}'s"
  }
}

fn growth_news(bed: BedWeek, crop: Crop, gain: Size, neighbor: Str) -> Text? {
  plant = bed.after.plant else panic("a plant that grew is still in its bed")
  if crop == :flowers {
    return if plant.age == 1 { "came into bloom" } else { none }
  }

  var news = "+{gain}, now {amount_text(crop, plant.worth)}"
  if plant.is_ripe() { news.add(" and ripe") }
  if bed.conditions.shade.is_felt() {
    news.add(", in the shade of {whose(bed.conditions.shade, neighbor)} beans")
  } else if crop.needs_pollen and bed.conditions.pollen.is_felt() {
    news.add(", with pollen from {whose(bed.conditions.pollen, neighbor)} flowers")
  }

  news
}

fn plant_news(bed: BedWeek, crop: Crop, neighbor: Str) -> Text? {
  match bed.progress {
    :bare => none
    :waiting => "ready to pick"
    :choked => "choked by weeds"
    :parched => "too dry to grow"
    :faded => "finished blooming"
    :grew(gain) => growth_news(bed, crop, gain, neighbor)
  }
}

fn weed_news(bed: BedWeek, neighbor: Str) -> Text? {
  if bed.after.weeds == bed.before.weeds { return none }
  match bed.after.weeds {
    :clear => none
    :sprouting if bed.conditions.weed_seed.is_felt() =>
      "spread from {whose(bed.conditions.weed_seed, neighbor)} beds to"
    :sprouting => "blew into"
    :choking => "will choke"
    :seeding => "went to seed in"
  }
}

// Only a bed on a fence feels a neighbor, and only the one behind that fence.
fn neighbor_at(spot: Spot, plot: Size, names: [Text]) -> Str {
  side = if spot.column == :a {
    garden.west_of(plot, names.size)
  } else {
    garden.east_of(plot, names.size)
  }

  names[side]
}

fn bed_lines(report: Report, plot: Size, names: [Text]) -> List<Text> {
  var lines = List<Text>(), weeds = Map<Text, List<Text>>()
  for spot in Spot.all {
    bed = report.beds[Int(spot)]
    neighbor = neighbor_at(spot, plot, names)
    if bed.before.plant is some(plant) and plant_news(bed, plant.crop, neighbor) is some(news) {
      lines.push("{spot.name} {plant.crop.name}: {news}")
    }

    if weed_news(bed, neighbor) is some(news) { weeds.get_or_insert(news, []).push(spot.name) }
  }

  lines + weeds.map((news, spots) => "weeds {news} {spots.join(", ")}")
}

fn payment_line(payment: Payment, report: Report, names: [Text]) -> Text {
  payee = names[payment.to]
  if report.paid.has(payment) { return "paid {payee} {coins(payment.coins)}" }
  "kept {coins(payment.coins)}, as {payee} didn't meet the terms"
}

fn money_lines(reports: [Report], plot: Size, names: [Text]) -> List<Text> {
  report = reports[plot]
  var lines = report.pickings.map(picking => {
    "sold the {picking.crop.name} from {picking.spot.name} for {coins(picking.coins)}"
  })

  if report.plan is some(plan) {
    for payment in plan.payments { lines.push(payment_line(payment, report, names)) }
  }

  for payer, theirs in reports {
    for payment in theirs.paid {
      if payment.to == plot { lines.push("got {coins(payment.coins)} from {names[payer]}") }
    }
  }

  lines
}

// What a week did to one plot and its purse.
fn plot_news(reports: [Report], plot: Size, names: [Text]) -> Text {
  report = reports[plot]
  var text = ""
  for line in bed_lines(report, plot, names) + money_lines(reports, plot, names) {
    text.add("  {line}\n")
  }

  text + "  ended the week with {coins(report.coins)}\n"
}

pub fn of_week(game: Season, week: Int) -> Text {
  require 1 <= week <= game.weeks.size

  names = game.names()
  past = game.weeks[week - 1]
  var text = "Week {week} was {game.sky(week).weather.name}.\n"
  for plot, report in past.reports {
    plan = report.plan.map(counted => notation.plan_text(counted, names)) else "filed no plan"
    mark = if past.was_planned_ahead(plot) { " (planned ahead)" } else { "" }
    text.add("\n{names[plot]}{mark}: {plan}\n")
    for skip in past.skipped_by(plot) { text.add("  skipped {notation.skip_text(skip, names)}\n") }
    text.add(plot_news(past.reports, plot, names))
  }

  text
}

// One gardener's part of the open week's account, as it would be with this plan.
pub fn of_try(game: Season, seat: Seat, plan: Plan) -> Text {
  proved require plan.pays_within(game.gardeners.size)

  names = game.names()
  "Trying week {game.next_week()}: {notation.plan_text(plan, names)}\n"
    + plot_news(game.try_plan(seat, plan), seat.plot, names)
    + "Nothing was filed.\n"
}

fn prizes(entry: Entry) -> Text {
  var won = List<Text>()
  if entry.has_rosette() { won.push("rosette +{show.rosette_coins}") }
  if entry.is_best_in_show { won.push("best in show +{show.best_in_show_coins}") }
  won.join(", ")
}

fn show_table(entries: [Entry], names: [Text]) -> Text {
  var rows: List<List<Text>> = [["", "", "score", "purse", "last crops", "pumpkin"]]
  for entry in entries {
    rows.push([
      "{entry.place(entries)}.",
      names[entry.plot],
      "{entry.score()}",
      "{entry.purse}",
      "{entry.last_crops}",
      "{entry.pounds} lb",
      prizes(entry),
    ])
  }

  unicode.format_table(rows, [:right, :left, :right, :right, :right, :right])
}

fn how_to_replay(game: Season) -> Text {
  seed = game.replay_seed() else return ""
  "\nTo replay this season's weather and weeds, use `fence new --seed {seed}`.\n"
}

pub fn of_show(game: Season) -> Text {
  "The season is over, and the judges of the village show have decided.\n\n"
    + show_table(game.entries(), game.names())
    + how_to_replay(game)
}

// No account depends on what's in an open plan, or on a plan ahead that hasn't counted.
pub proof fn keeps_plans_sealed(one: Season, other: Season, plot: Size) {
  require season.differ_in_a_plan(one, other, plot)
  claim every week in 1..=one.weeks.size { of_week(one, week) == of_week(other, week) }
  claim of_show(one) == of_show(other)
}

// A try doesn't depend on anyone's plan or plan ahead, or on where weeds will blow in.
pub proof fn tries_keep_secrets(one: Season, other: Season, seat: Seat, plan: Plan) {
  require seat.plot < one.gardeners.size, plan.pays_within(one.gardeners.size)
  require season.look_alike(one, other)
  claim if of_try(one, seat, plan) returns page and of_try(other, seat, plan) returns other_page {
    page == other_page
  }
}
