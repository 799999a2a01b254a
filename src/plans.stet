// A gardener's plan for a week, and what its jobs do to their plot.
import ./deals { Payment }
import ./garden { Column, Crop, Plant, Plot, Spot }

pub const jobs_per_week = 4

pub type Job = sow(Crop, Spot) | pick(Spot) | pull(Spot) | hoe(Column) | water(Column)

// A payment takes no time, so it isn't one of the jobs.
pub data Plan { jobs: List<Job> = [], payments: List<Payment> = [] }

pub fn Plan.waters(self, spot: Spot) -> Bool { @jobs.has(:water(spot.column)) }

// Why a plan can't be carried out.
pub type Problem = too_many_jobs | too_dear | bed_in_use(Spot) | bed_empty(Spot) | not_ripe(Spot)

Problem is Shown {
  fn text(self) -> Text {
    match self {
      :too_many_jobs => "a week only has time for {jobs_per_week} jobs"
      :too_dear => "the payments come to more coins than you have at the start of the week"
      :bed_in_use(spot) => "something is growing in {spot.name}, so pick or pull it first"
      :bed_empty(spot) => "nothing is growing in {spot.name}"
      :not_ripe(spot) => "nothing in {spot.name} is ripe"
    }
  }
}

fn Job.problem(self, plot: Plot) -> Problem? {
  match self {
    :sow(_, spot) => if plot.bed(spot).plant is not none { :bed_in_use(spot) } else { none }
    :pick(spot) => {
      plant = plot.bed(spot).plant else return :bed_empty(spot)
      if plant.is_ripe() { none } else { :not_ripe(spot) }
    }
    :pull(spot) => if plot.bed(spot).plant is none { :bed_empty(spot) } else { none }
    :hoe(_) | :water(_) => none
  }
}

// Only a plot's own gardener changes what's planted in it before the jobs are done. So a plan that
// has no problem when it's filed has none when the week resolves, whatever the others plan.
pub fn Plan.problem(self, plot: Plot) -> Problem? {
  claim if result is none { deals.total(@payments) <= plot.coins }

  if @jobs.size > jobs_per_week { return :too_many_jobs }
  if not deals.can_afford(@payments, plot.coins) { return :too_dear }

  var spadework = Spadework { plot }
  for job in @jobs {
    if job.problem(spadework.plot) is some(problem) { return problem }
    spadework.do_job(job)
  }

  none
}

pub data Picking { spot: Spot, crop: Crop, coins: Size }

// A plot after its jobs, and the crops that were picked, which haven't been sold yet.
pub data Spadework { plot: Plot, pickings: List<Picking> = [] }

fn Spadework.do_job(edit self, job: Job) {
  match job {
    :sow(crop, spot) => @plot.beds[Int(spot)].plant = Plant { crop }
    :pick(spot) => if @plot.bed(spot).plant is some(plant) {
      @pickings.push(Picking { spot, crop: plant.crop, coins: plant.worth })

      // Beans stay on their poles, and crop again.
      @plot.beds[Int(spot)].plant = if plant.crop == :beans {
        Plant { crop: :beans, age: 1 }
      } else {
        none
      }
    }
    :pull(spot) => @plot.beds[Int(spot)].plant = none
    :hoe(column) => for spot in Spot.all {
      if spot.column == column { @plot.beds[Int(spot)].weeds = :clear }
    }
    :water(_) => {}  // This only matters as the plants grow.
  }
}

// Does the jobs in the order that they're written.
pub fn Plan.dig(self, plot: Plot) -> Spadework {
  var spadework = Spadework { plot }
  for job in @jobs { spadework.do_job(job) }
  spadework
}
