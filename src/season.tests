import random
import ./notation
import ./samples

const opening = Moment.from_seconds(1_800_000_000)

// Plot n belongs to user n.
fn started(seed: Int = 1) -> Season {
  var season = Season(seed, 24h)
  for user, name in ["ann", "bob", "cat"] { season.join(Gardener { name, user }) }
  season.start(opening)
  season
}

fn Season.send(edit self, user: Int, week: Int, text: Str, after: Duration = 0s) {
  seat = roster.seat_of(@gardeners, user, none)
  @file(seat, week, notation.read_plan(text, @names()), opening + after)
}

fn Season.counted(self, week: Int) -> List<Text> {
  @weeks[week - 1].reports.map(report => {
    if report.plan is some(plan) { notation.plan_text(plan, @names()) } else { "" }
  })
}

test "a season takes two gardeners with different names, and nobody joins once it has started" {
  var season = Season(1, 1h)
  season.join(Gardener { name: "ann", user: 0 })
  expect season.join(Gardener { name: "ANN", user: 1 }) fails :name_taken
  expect season.start(opening) fails :too_few_gardeners
  expect season.send(0, 1, "rest") fails Refusal.not_started

  season = started()
  expect season.join(Gardener { name: "dan", user: 3 }) fails :already_started
  expect season.start(opening) fails :already_started
}

test "the last plan closes the week, with each gardener's latest" {
  var season = started()
  season.send(0, 1, "sow beans a1")
  season.send(1, 1, "hoe a")
  season.send(0, 1, "sow tomato a1")
  expect season.weeks.is_empty()
  expect season.send(2, 2, "rest") fails Refusal.not_open_yet

  season.send(2, 1, "rest", after: 1h)
  expect season.counted(1) == ["sow tomato a1", "hoe a", "rest"]
  expect season.deadline == opening + 25h
  expect season.send(0, 1, "rest", after: 1h) fails Refusal.late
}

test "a plan is late from the very moment of the deadline" {
  var season = started()
  season.send(0, 1, "hoe a", after: 24h - 1us)
  expect season.send(0, 1, "hoe b", after: 24h) fails Refusal.late
  season.catch_up(opening + 24h)
  expect season.counted(1) == ["hoe a", "", ""]

  // A clock that's set back doesn't open it again.
  expect season.send(0, 1, "hoe b") fails Refusal.late
}

test "a forgotten season ends after twelve weeks" {
  var season = started()
  season.catch_up(opening + 1_000_000h)
  expect season.weeks.size == 12 and season.deadline is none
  expect season.send(0, 12, "rest") fails Refusal.late
  expect season.send(0, 13, "rest") fails Refusal.not_open_yet
}

test "it makes no difference when, or how often, anyone looks" (seed: Int, hours: List<u8>) {
  var watched = started(seed)
  watched.send(1, 1, "sow beans a2, pay ann 2")
  var ignored = copy watched
  for hour in hours { watched.catch_up(opening + 1h * Int(hour)) }
  watched.catch_up(opening + 256h)
  ignored.catch_up(opening + 256h)
  expect watched == ignored
}

// The model keeps the plans ahead and the filed plans in lists of its own, and resolves one week at
// a time. The season is only looked at when somebody has something to send.
test "a plan ahead counts just in a week that reaches its deadline without a plan" (seed: Int) {
  var chance = random.new(seed), season = started(seed), now = opening
  var plots = List.filled(3, Plot {}), expected = List<Week>()
  var diaries = List.filled(3, List.filled(13, Plan {}))

  for number in 1..=12 {
    var filed: List<Plan?> = [none, none, none]
    for _ in 0..(if chance.below(2) == 0 { 0 } else { chance.below(8) }) {
      season.catch_up(now)
      user = chance.below(3)
      if chance.below(2) == 0 {
        season.send(user, number, "hoe a", after: now - opening)
        filed[user] = Plan { jobs: [:hoe(:a)] }
        if not filed.has(none) { break }
      } else {
        first = min(number + chance.below(3), 12)
        last = min(first + chance.below(6), 12)
        plan = samples.any_plan(edit chance, 3)
        season.plan_ahead(roster.seat_of(season.gardeners, user, none), Weeks { first, last }, plan)
        for away in first..=last { diaries[user][away] = plan }
      }
    }

    if filed.has(none) { now += 24h }
    sky = weather.sky_of(seed, number)
    var skipped: List<List<Skip>?> = [none, none, none]
    for user in 0..3 {
      if filed[user] is not none or diaries[user][number] == Plan {} { continue }
      fitted = ahead.fit(diaries[user][number], plots[user], sky.weather)
      filed[user] = fitted.left
      skipped[user] = fitted.skipped
    }

    reports = week.resolve(plots, filed, sky)
    plots = reports.map(report => report.plot())
    expected.push(Week { closed: now, reports, skipped })
  }

  season.catch_up(now + 1000h)
  expect season.weeks == expected and season.left_ahead.is_empty()
}

test "plans and their replacements can arrive in any order" (seed: Int) {
  plans = ["sow beans c2, pay bob 9", "sow tomato a2, pay cat 10 unless beans c1", "sow flowers a1"]
  var orderly = started(seed)
  var shuffled = started(seed)
  var users = [0, 1, 2]
  var chance = random.new(seed)
  for user in users { orderly.send(user, 1, plans[user]) }

  chance.shuffle(edit users)
  shuffled.send(users[1], 1, "sow pumpkin b2")
  for user in users { shuffled.send(user, 1, plans[user]) }
  expect shuffled == orderly
}

// Sends plans for week 1, each with its user and its hour. Returns the plans that counted, and how
// many were in time and taken.
fn played(sent: [(Int, Str, Int)]) -> (List<Text>, Int, Int) {
  season = started()
  arrivals = sent.map(((user, text, hour)) => Arrival {
    seat: roster.seat_of(season.gardeners, user, none),
    plan: notation.read_plan(text, []),
    at: opening + 1h * hour,
  })

  week = play_week(season, arrivals, opening + 100h)
  counted =
    week.reports.map(report => report.plan.map(plan => notation.plan_text(plan, [])) else "")
  (counted, week.in_time.size, week.taken.size)
}

test "the week that the proof about order plays out takes, refuses and turns away plans" {
  expect played([(0, "hoe a", 0), (1, "pick a1", 1), (0, "hoe b", 23), (1, "hoe c", 24)])
    == (["hoe b", "", ""], 3, 2)
  expect played([(0, "hoe a", 0), (1, "rest", 0), (0, "hoe b", 0), (2, "rest", 0)])
    == (["hoe b", "rest", "rest"], 4, 4)
  expect played([(0, "hoe a", 0), (1, "rest", 0), (2, "rest", 0), (0, "hoe b", 0)])
    == (["hoe a", "rest", "rest"], 3, 3)
}

test is_printable {
  "Flowers in a2? 🌼"  => true
  " "                  => false
  "ok\n  bob: I agree" => false
  "ok\r  bob: I agree" => false
  "\u{9b}2J"           => false
}

test "the open week is known without closing those that are overdue" {
  var season = started()
  season.catch_up(opening + each(0, 1, 11, 12) * 24h)
  now = opening + each(-1..=13) * 24h + each(-1ms, 0ms, 1h)
  week = season.week_at(now)
  season.catch_up(now)
  expect week == min(season.next_week(), 12) and Season(1, 24h).week_at(now) == 1
}

test "a season can't follow one with another seed, other gardeners or other weeks" {
  var rested = started(), hoed = started()
  hoed.send(0, 1, "hoe a")
  rested.catch_up(opening + 24h)
  hoed.catch_up(opening + 48h)
  expect hoed.could_follow(started()) and started().could_follow(Season(1, 24h))
  expect not started(2).could_follow(started()) and not Season(1, 24h).could_follow(started())
  expect not started().could_follow(rested) and not hoed.could_follow(rested)
}

fn Season.tried(self, user: Int, text: Str) -> Report {
  seat = roster.seat_of(@gardeners, user, none)
  @try_plan(seat, notation.read_plan(text, @names()))[user]
}

test "a plan is tried with nobody else's, and with no wind" {
  var season = started()
  plan = "sow tomato c1, pay bob 3 if flowers a1"
  alone = season.tried(0, plan)
  expect alone.plot().bed(:c1).plant?.worth == 4 and alone.coins == 10

  expect not season.sky(1).windblown.is_empty()
  expect alone.beds.all(bed => bed.after.weeds == :clear)

  season.send(0, 1, "sow beans c1")
  season.send(1, 1, "sow flowers a1, pay ann 1")
  season.plan_ahead(
    roster.seat_of(season.gardeners, 2, none),
    Weeks { first: 1, last: 1 },
    notation.read_plan("pay ann 2", season.names()),
  )

  expect season.tried(0, plan) == alone
}

test "a workable plan can be tried until week 12 has closed" {
  var season = started()
  season.catch_up(opening + 11 * 24h)
  expect season.tried(1, "pay ann 10").coins == 0
  expect season.tried(1, "pay ann 11") fails Problem.too_dear

  season.catch_up(opening + 12 * 24h)
  expect season.tried(1, each("rest", "pay ann 11")) fails Refusal.over
}
