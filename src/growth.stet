// A week in the life of one bed, once everyone's jobs are done.
import ./garden { Bed, Plant, Reach, Spot, Surroundings, Weeds }
import ./weather { Sky }

const weeks_in_bloom = 5

// The most that a pumpkin gains in a week without pollen from over the fence.
pub const most_pounds_alone = 3

// What a bed had to grow in.
pub data Conditions {
  shade: Reach,
  pollen: Reach,
  weed_seed: Reach,
  is_windblown: Bool,
  is_hot_and_dry: Bool,
}

pub fn conditions_at(around: Surroundings, spot: Spot, sky: Sky, is_watered: Bool) -> Conditions {
  Conditions {
    shade: around.reach(:shade, spot),
    pollen: around.reach(:pollen, spot),
    weed_seed: around.reach(:weed_seed, spot),
    is_windblown: sky.windblown.has(spot),
    is_hot_and_dry: sky.weather == :hot and not is_watered,
  }
}

// Pollen from another plot counts double, so the best harvests need a neighbor's help.
pub table pollen_bonus(own: Bool, neighbor: Bool) -> Size {
  false | false => 0
  true  | false => 1
  false | true  => 2
  true  | true  => 3
}

// Flowers bloom from the week after they first grow.
pub fn blooms_left(flowers: Plant) -> Int { weeks_in_bloom + 1 - max(flowers.age, 1) }

pub type Progress = bare | waiting | choked | parched | grew(gain: Size) | faded

fn progress_of(bed: Bed, conditions: Conditions) -> Progress {
  plant = bed.plant else return :bare
  if plant.is_ripe() { return :waiting }
  if bed.is_choked() { return :choked }

  is_shaded = conditions.shade.is_felt()
  if conditions.is_hot_and_dry and not is_shaded { return :parched }
  if plant.crop == :flowers and plant.age >= weeks_in_bloom { return :faded }

  // Bees keep to the sun.
  if is_shaded { return :grew(plant.crop.in_shade) }
  bonus = pollen_bonus(conditions.pollen.own, conditions.pollen.neighbor)
  :grew(plant.crop.in_sun + if plant.crop.needs_pollen { bonus } else { 0 })
}

table next_weeds(weeds: Weeds, is_seeded: Bool) -> Weeds {
  :clear               | false => :clear
  :clear               | true  => :sprouting
  :sprouting           | _     => :choking
  :choking or :seeding | _     => :seeding
}

// `before` is the bed as the jobs left it.
pub data BedWeek { before: Bed, conditions: Conditions, progress: Progress, after: Bed }

pub fn grow(bed: Bed, conditions: Conditions) -> BedWeek {
  claim if not conditions.pollen.neighbor {
    result.after.pumpkin_pounds() <= bed.pumpkin_pounds() + most_pounds_alone
  }

  progress = progress_of(bed, conditions)
  plant = match progress {
    :grew(gain) => bed.plant.map(was => Plant { ..was, age: was.age + 1, worth: was.worth + gain })
    :faded => none
    :bare | :waiting | :choked | :parched => bed.plant
  }

  weeds = next_weeds(bed.weeds, conditions.is_windblown or conditions.weed_seed.is_felt())
  BedWeek { before: bed, conditions, progress, after: Bed { plant, weeds } }
}
