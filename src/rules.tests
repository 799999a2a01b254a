// Copies of the game that write the same rules number have to play alike, or a week would depend on
// whose copy resolved it. So each number has a fingerprint of what its rules do.
//
// If this test fails, you've changed a rule. Raise the number in shed/format.stet, and add a row
// for it. Never change a row, since copies that play by it are still in use.
import bytes { Bytes }
import codec
import sha256
import server/scenarios { move_clock, read_file_bytes, run_command, write_file }
import ./ahead { Skip }
import ./garden { Bed, Crop, Plant, Plot, Reach, Weeds }
import ./growth { Conditions }
import ./harness { fence, fence_all, saved_season, with_game }
import ./plans { Plan }
import ./roster { Gardener }
import ./samples
import ./season { Notice, Round }
import ./show
import ./weather
import ./week { Report }

table Rules | skies: Str     | growth: Str    | seasons: Str   | show: Str      | ahead: Str {
  rules_1   | "1fbc49bf655e" | "4c748de5dd05" | "db5ba0c2714e" | "db89bd31aab2" | ""
  rules_2   | "1fbc49bf655e" | "4c748de5dd05" | "db5ba0c2714e" | "db89bd31aab2" | "b7db46d317d7"
}

fn fingerprint(record: [u8]) -> Text { codec.hex(sha256.sha256(record)[..6]) }

// The rules that a new season is marked with.
fn current_rules() -> Rules {
  var header = ""
  with_game(["new"], () => { header = saved_season().cut('\n').0.utf8_lossy() })

  number = header.trim_prefix("over the garden fence, rules ")
  Rules.from_name("rules_{number}") else panic("rules {number} have no fingerprint yet")
}

fn skies() -> Text {
  var record = ""
  for seed in List.filled_by(200, n => (n - 50) * 4_999) + [Int.min_value(), Int.max_value()] {
    for week in 1..=12 {
      sky = weather.sky_of(seed, week)
      record.add("{sky.weather.name} {sky.windblown.map(spot => spot.name).join("")}\n")
    }
  }

  fingerprint(record)
}

fn reach_of(bits: Int) -> Reach { Reach { own: bits % 2 == 1, neighbor: bits / 2 % 2 == 1 } }

// Every kind of bed in every kind of week, since random play seldom meets some of them.
fn growth_of_every_bed() -> Text {
  var plants: List<Plant?> = [none], record = List<u8>()
  for crop in Crop.all {
    for age in 0..12 { plants.push(Plant { crop, age, worth: 4 * age }) }
  }

  for bits in 0..256 {
    conditions = Conditions {
      shade: reach_of(bits),
      pollen: reach_of(bits / 4),
      weed_seed: reach_of(bits / 16),
      is_windblown: bits / 64 % 2 == 1,
      is_hot_and_dry: bits / 128 == 1,
    }

    for plant in plants {
      for weeds in Weeds.all {
        after = growth.grow(Bed { plant, weeds }, conditions).after
        record.push(u8(Int(after.weeds)))
        if after.plant is some(grown) { record.extend([u8(grown.age), u8(grown.worth)]) }
      }
    }
  }

  fingerprint(record)
}

// A finished season as rules 1 saved it, with every plan that was taken, every report and every
// week's closing time. A field that's added to Season leaves this fingerprint alone.
data Record {
  seed: Int,
  round: Round,
  gardeners: List<Gardener>,
  plots: List<Plot>,
  weeks: List<WeekRecord>,
  notices: List<Notice>,
  deadline: Moment?,
  filed: List<Plan?>,
}

data WeekRecord { closed: Moment, reports: List<Report> }

Record is Bytes

fn season_record(seed: Int) -> List<u8> {
  game = samples.played_season(seed, 2 + seed % 3)
  bytes.encode(Record {
    seed,
    round: game.round,
    gardeners: game.gardeners,
    plots: game.plots,
    weeks: game.weeks.map(past => WeekRecord { closed: past.closed, reports: past.reports }),
    notices: game.notices,
    deadline: game.deadline,
    filed: List.filled(game.plots.size, none),
  })
}

fn seasons() -> Text { fingerprint(List.filled_by(30, season_record).join([])) }

// Pumpkins of every weight, two to a weight, with other crops of every age beside them.
fn shows() -> Text {
  var record = ""
  for size in [2, 3, 130] {
    plots = List.filled_by(size, n => {
      var plot = Plot { coins: n % 7 }
      plot.beds[n % 9].plant = Plant { crop: :pumpkin, age: 12, worth: n / 2 }
      plot.beds[(n + 1) % 9].plant = Plant { crop: Crop.all[n % 5], age: n % 4, worth: n / 9 }
      plot
    })

    entries = show.judge(plots)
    for entry in entries {
      record.add("{entry.plot} {entry.score()} {entry.place(entries)}\n")
    }
  }

  fingerprint(record)
}

test "no rule of play changes while the rules number stays" with scenarios {
  found = [skies(), growth_of_every_bed(), seasons(), shows()]

  // This copy also plays the seasons of rules 1, in turn with copies that know no others.
  for rules in [current_rules(), :rules_1] {
    expect found == [rules.skies, rules.growth, rules.seasons, rules.show]
  }
}

data WeekAway { reports: List<Report>, skipped: List<List<Skip>?> }

WeekAway is Bytes

test "no rule of plans ahead changes while the rules number stays" with scenarios {
  weeks = List
    .filled_by(30, seed => samples.season_away(seed, 2 + seed % 3))
    .flat_map(game => game.weeks)
    .map(past => WeekAway { reports: past.reports, skipped: past.skipped })
  expect fingerprint(bytes.encode(weeks)) == current_rules().ahead

  // Every reason to skip has a part in it.
  skips = weeks.flat_map(past => past.skipped).flat_map(skipped => skipped else [])
  expect skips.any(skip => skip is :payment(_))
  expect ahead.Reason.all.all(reason => skips.any(skip => skip is :job(_, why) and why == reason))
}

// A copy that played by rules 1 saved this, after these commands.
const old_season: [u8] = embed "rules_1.season"

const old_commands: List<Text> = [
  "new --seed 1",
  "join ann",
  "join bob",
  "start",
  "--as ann plan 1 sow lettuce b1, pay bob 2",
  "--as bob plan 1 sow beans a1",
  "--as bob plan 2 hoe c",
  "--as bob say Hello",
]

// Lists what the gardeners are told as they play on from the season that `begin` leaves.
fn rest_of_season(begin: fn()) -> List<Text> {
  var told = List<Text>()
  with_game([], () => {
    begin()
    for command in [
      "account 1",
      "--as bob ahead 2-5 pick a1",
      "--as ann plan 2 sow tomato a2",
      "--as ann plan 3 pick b1",
    ] {
      told.append(fence(command).lines().map(line => Text(line.cut_text("(in ").0)))
    }

    move_clock(12 * 24h)
    for week in 1..=12 { told.push(run_command("account {week}").stdout) }
  })

  told
}

test "a season that was begun under rules 1 carries on, and takes plans ahead" with scenarios {
  expect rest_of_season(() => write_file("season", old_season))
    == rest_of_season(() => fence_all(old_commands))
}

test "a look leaves an old season as it is, and any change marks it with today's rules"
    with scenarios {
  with_game([], () => {
    write_file("season", old_season)
    expect run_command("").exit_code == 0 and saved_season() == old_season
    expect run_command("--as ann say Hello").exit_code == 0
    expect saved_season().starts_with("over the garden fence, rules 2\n")
  })
}

test "a season whose rules number was changed is refused" with scenarios {
  with_game(["new"], () => {
    var saved = each(saved_season(), copy old_season)
    at = saved.find_or_end('\n') - 1
    number: u8 = each('0', '1', '2', '3')
    is_same = saved[at] == number
    saved[at] = number
    write_file("season", saved)
    expect run_command("").exit_code == if is_same { 0 } else { 4 }
  })
}
