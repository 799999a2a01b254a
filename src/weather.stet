// Everything that's left to chance. It comes from the season's seed and the week alone, and is the
// same over every plot.
import random
import ./garden { Spot }

// The wind drops weed seed on one bed in `weed_odds`.
pub table Weather | weed_odds: Int {
  fair            | 8
  hot             | 16
  wet             | 3
}

pub data Sky { weather: Weather, windblown: List<Spot> = [] }

pub fn sky_of(seed: Int, week: Int) -> Sky {
  var chance = random.stream(seed, week)

  // The first week is for sowing, so it's always fair.
  weather: Weather = match chance.below(4) {
    0 if week > 1 => :hot
    1 if week > 1 => :wet
    else => :fair
  }

  var windblown = List<Spot>()
  for spot in Spot.all {
    if chance.below(weather.weed_odds) == 0 { windblown.push(spot) }
  }

  Sky { weather, windblown }
}

test "a season opens in fair weather" (seed: Int) { expect sky_of(seed, 1).weather == :fair }

test "every kind of weather comes, and weeds blow in most of all in wet weeks" {
  skies = List.filled_by(1000, seed => sky_of(seed, 2 + seed % 11))
  weeds_in_ten_weeks = Weather.all.map(weather => {
    weeks = skies.filter(sky => sky.weather == weather)
    expect weeks.size > 200
    10 * weeks.sum(sky => sky.windblown.size) / weeks.size
  })

  expect weeds_in_ten_weeks.find_max_by(weeds => weeds) == Int(Weather.wet)
}

test "every bit of a seed counts, or there would be fewer to try" (seed: Int) {
  other = seed ^ (1 << each(0..63))
  expect List.filled_by(12, at => sky_of(seed, at + 1))
    != List.filled_by(12, at => sky_of(other, at + 1))
}
