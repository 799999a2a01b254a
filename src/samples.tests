// Whole seasons of random play. The fingerprints in rules.tests are taken from these, so add a new
// kind of sample beside them, and leave these as they are.
import random
import ./calendar { Weeks }
import ./deals { Condition, Payment }
import ./garden { Crop, Spot }
import ./plans { Job, Plan }
import ./roster { Gardener }
import ./season { Season }

const names: List<Text> = ["ann", "bob", "cat", "dan"]

pub type RingSize = Size where 2 <= it <= 4

// It pays no heed to the plot, so the season often refuses it.
pub fn longer_plan(edit chance: random.Rng, plan: Plan, size: RingSize) -> Plan {
  spot = Spot.all[chance.below(9)]
  crop = Crop.all[chance.below(5)]
  job: Job = match chance.below(14) {
    0..=3 => :sow(crop, spot)
    4 => :sow(:flowers, spot)
    5..=8 => :pick(spot)
    9 => :pull(spot)
    10 => :water(spot.column)
    else => :hoe(spot.column)
  }

  var longer = Plan { ..plan, jobs: plan.jobs + [job] }
  if chance.below(4) == 0 {
    terms = Condition { crop, spot, is_wanted: chance.below(2) == 0 }
    condition = if chance.below(3) == 0 { none } else { some(terms) }
    longer.payments.push(Payment { to: chance.below(size), coins: chance.below(8), condition })
  }

  longer
}

// Each gardener keeps replacing their plan with a longer one. Some weeks close at the last plan,
// and others at the deadline.
pub fn played_season(seed: Int, size: RingSize) -> Season {
  var chance = random.new(seed), game = Season(seed, 24h), now = Moment.from_seconds(1_800_000_000)
  for user in 0..size { game.join(Gardener { name: names[user], user }) }
  game.start(now)

  while game.deadline is some(end) {
    week = game.next_week()
    for user in 0..size {
      if chance.below(6) == 0 { continue }
      seat = roster.seat_of(game.gardeners, user, none)
      for _ in 0..8 {
        now += 1m
        plan = longer_plan(edit chance, game.own_plan(seat, week) else Plan {}, size)
        game.file(seat, week, plan, now) catch plans.Problem(_) | season.Refusal.late {}
      }
    }

    if game.next_week() == week {
      now = end + 1h
      game.catch_up(now)
    }
  }

  game
}

// It may be empty, or as long as a plan ahead can be.
pub fn any_plan(edit chance: random.Rng, size: RingSize) -> Plan {
  var plan = Plan {}
  for _ in 0..chance.below(9) { plan = longer_plan(edit chance, plan, size) }
  plan
}

// Nobody files, and everyone leaves new plans ahead every third week.
pub fn season_away(seed: Int, size: RingSize) -> Season {
  var chance = random.new(seed), game = Season(seed, 24h), now = Moment.from_seconds(1_800_000_000)
  for user in 0..size { game.join(Gardener { name: names[user], user }) }
  game.start(now)

  for first in 1..=12 by 3 {
    for user in 0..size {
      weeks = Weeks { first, last: min(first + chance.below(5), 12) }
      game.plan_ahead(
        roster.seat_of(game.gardeners, user, none),
        weeks,
        any_plan(edit chance, size),
      )
    }

    now += 3 * 24h
    game.catch_up(now)
  }

  game
}
