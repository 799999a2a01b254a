// A gardener's plan for a week, and what its jobs do to their plot.
import ./deals { Payment }
import ./garden { Bed, Column, Crop, Plant, Plot, Spot }

pub const jobs_per_week = 4

pub type Job = sow(Crop, Spot) | pick(Spot) | pull(Spot) | hoe(Column) | water(Column)

// A payment takes no time, so it isn't one of the jobs.
pub data Plan { jobs: List<Job> = [], payments: List<Payment> = [] }

pub fn Plan.waters(self, spot: Spot) -> Bool { @jobs.has(:water(spot.column)) }

// Whether each payee is one of the first `plots` gardeners.
pub fn Plan.pays_within(self, plots: Size) -> Bool { @payments.all(payment => payment.to < plots) }

// What RULES.txt says that some jobs leave in one bed.
pub spec fn bed_after(jobs: [Job], plot: Plot, spot: Spot) -> Bed {
  claim result.pumpkin_pounds() <= plot.bed(spot).pumpkin_pounds()

  last = jobs.last() else return plot.bed(spot)
  bed = bed_after(jobs[..jobs.size - 1], plot, spot)
  match last {
    :sow(crop, at) if at == spot => Bed { ..bed, plant: Plant { crop } }
    :pick(at) if at == spot and bed.holds(:beans) => Bed {
      ..bed,
      plant: Plant { crop: :beans, age: 1 },
    }
    :pick(at) | :pull(at) if at == spot => Bed { ..bed, plant: none }
    :hoe(column) if column == spot.column => Bed { ..bed, weeds: :clear }
    else => bed
  }
}

// What some jobs bring to market.
pub spec fn harvest(jobs: [Job], plot: Plot) -> [Picking] {
  last = jobs.last() else return []
  earlier = jobs[..jobs.size - 1]
  if last is :pick(spot) and bed_after(earlier, plot, spot).plant is some(plant) {
    harvest(earlier, plot) + [Picking { spot, crop: plant.crop, coins: plant.worth }]
  } else {
    harvest(earlier, plot)
  }
}

// Each job finds its bed as it needs it, once those before it are done.
pub spec fn can_all_be_done(jobs: [Job], plot: Plot) -> Bool {
  every at, job in jobs {
    match job {
      :sow(_, spot) => bed_after(jobs[..at], plot, spot).plant is none
      :pick(spot) => bed_after(jobs[..at], plot, spot).plant is some(plant) and plant.is_ripe()
      :pull(spot) => bed_after(jobs[..at], plot, spot).plant is not none
      :hoe(_) | :water(_) => true
    }
  }
}

pub spec fn Plan.is_workable(self, plot: Plot) -> Bool {
  @jobs.size <= jobs_per_week
    and deals.total(@payments) <= plot.coins
    and can_all_be_done(@jobs, plot)
}

// Why a plan can't be carried out.
pub type Problem = too_many_jobs | too_dear | bed_in_use(Spot) | bed_empty(Spot) | not_ripe(Spot)

Problem is Shown {
  fn text(self) -> Text {
    match self {
      :too_many_jobs => "a week only has time for {jobs_per_week} jobs"
      :too_dear => "the payments come to more coins than you have at the start of the week"
      :bed_in_use(spot) => "something is growing in {spot.name}, so pick or pull it first"
      :bed_empty(spot) => "nothing is growing in {spot.name}"
      :not_ripe(spot) => "nothing in {spot.name} is ripe"
    }
  }
}

fn Job.problem(self, plot: Plot) -> Problem? {
  match self {
    :sow(_, spot) => if plot.bed(spot).plant is not none { :bed_in_use(spot) } else { none }
    :pick(spot) => {
      plant = plot.bed(spot).plant else return :bed_empty(spot)
      if plant.is_ripe() { none } else { :not_ripe(spot) }
    }
    :pull(spot) => if plot.bed(spot).plant is none { :bed_empty(spot) } else { none }
    :hoe(_) | :water(_) => none
  }
}

pub fn Plan.problem(self, plot: Plot) -> Problem? {
  claim (result is none) == @is_workable(plot)

  if @jobs.size > jobs_per_week { return :too_many_jobs }
  if not deals.can_afford(@payments, plot.coins) { return :too_dear }

  var spadework = Spadework { plot }
  for at, job in @jobs {
    invariant every spot: Spot {
      spadework.plot.bed(spot) == bed_after(@jobs[..at], plot, spot)
    }

    // Every job so far has found its bed as it needs it.
    invariant can_all_be_done(@jobs[..at], plot)

    if job.problem(spadework.plot) is some(problem) { return problem }
    spadework.do_job(job)
  }

  none
}

pub data Picking { spot: Spot, crop: Crop, coins: Size }

// A plot after its jobs, and the crops that were picked, which haven't been sold yet.
pub data Spadework { plot: Plot, pickings: List<Picking> = [] }

fn Spadework.do_job(edit self, job: Job) {
  proved require job.problem(@plot) is none

  match job {
    :sow(crop, spot) => @plot.beds[Int(spot)].plant = Plant { crop }
    :pick(spot) => if @plot.bed(spot).plant is some(plant) {
      @pickings.push(Picking { spot, crop: plant.crop, coins: plant.worth })

      // Beans stay on their poles, and crop again.
      @plot.beds[Int(spot)].plant = if plant.crop == :beans {
        Plant { crop: :beans, age: 1 }
      } else {
        none
      }
    }
    :pull(spot) => @plot.beds[Int(spot)].plant = none
    :hoe(column) => for spot in Spot.all {
      if spot.column == column { @plot.beds[Int(spot)].weeds = :clear }
    }
    :water(_) => {}  // This only matters as the plants grow.
  }
}

// Does the jobs in the order that they're written.
pub fn Plan.dig(self, plot: Plot) -> Spadework {
  proved require can_all_be_done(@jobs, plot)
  claim every spot: Spot { result.plot.bed(spot) == bed_after(@jobs, plot, spot) }
  claim result.pickings == harvest(@jobs, plot)

  var spadework = Spadework { plot }
  for at, job in @jobs {
    invariant every spot: Spot {
      spadework.plot.bed(spot) == bed_after(@jobs[..at], plot, spot)
    }

    // All that's been picked so far is on its way to market.
    invariant spadework.pickings == harvest(@jobs[..at], plot)

    spadework.do_job(job)
  }

  spadework
}
