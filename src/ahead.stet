// Plans that are left for weeks away. Their gardener couldn't know what the plot would be like, so
// whatever doesn't suit it at the deadline is skipped.
import ./deals { Payment }
import ./garden { Column, Plot, Spot }
import ./plans { Job, Plan }
import ./weather { Weather }

// There's room for more than a week has time for, since some may be skipped.
pub const most_jobs = 8

pub table Reason | words: Str {
  no_time        | "no time"
  bed_in_use     | "bed in use"
  bed_empty      | "bed empty"
  not_ripe       | "not ripe"
  no_weeds       | "no weeds"
  not_hot        | "not hot"
}

// A payment is only ever skipped for want of coins.
pub type Skip = job(Job, Reason) | payment(Payment)

// What's left of a plan ahead, and what was skipped, in order, with the jobs first.
pub data Fitted { left: Plan = Plan {}, skipped: List<Skip> = [] }

// What RULES.txt says of a job that comes after those in `done`.
spec fn is_worth_doing(job: Job, done: [Job], plot: Plot, weather: Weather) -> Bool {
  done.size < 4 and plans.can_all_be_done(done + [job], plot) and match job {
    :hoe(column) => any spot in Spot.all {
      spot.column == column and plans.bed_after(done, plot, spot).weeds != :clear
    }
    :water(_) => weather == :hot
    else => true
  }
}

spec fn jobs_left(jobs: [Job], plot: Plot, weather: Weather) -> [Job] {
  last = jobs.last() else return []
  done = jobs_left(jobs[..jobs.size - 1], plot, weather)
  if is_worth_doing(last, done, plot, weather) { done + [last] } else { done }
}

spec fn payments_left(payments: [Payment], purse: Int) -> [Payment] {
  last = payments.last() else return []
  taken = payments_left(payments[..payments.size - 1], purse)
  if deals.total(taken) + last.coins <= purse { taken + [last] } else { taken }
}

pub spec fn is_left_of(left: Plan, plan: Plan, plot: Plot, weather: Weather) -> Bool {
  left.jobs == jobs_left(plan.jobs, plot, weather)
    and left.payments == payments_left(plan.payments, plot.coins)
}

fn has_weeds(plot: Plot, column: Column) -> Bool {
  Spot.all.any(spot => spot.column == column and plot.bed(spot).weeds != :clear)
}

// `done` has the earlier jobs that weren't skipped.
fn reason_to_skip(job: Job, done: List<Job>, plot: Plot, weather: Weather) -> Reason? {
  proved require plot.coins >= 0 and plans.can_all_be_done(done, plot)
  claim (result is none) == is_worth_doing(job, done, plot, weather)

  match (Plan { jobs: done + [job] }.problem(plot), job) {
    (some(:too_many_jobs), _) => :no_time
    (some(:bed_in_use(_)), _) => :bed_in_use
    (some(:bed_empty(_)), _) => :bed_empty
    (some(:not_ripe(_)), _) => :not_ripe
    (_, :hoe(column)) if not has_weeds(Plan { jobs: done }.dig(plot).plot, column) => :no_weeds
    (_, :water(_)) if weather != :hot => :not_hot
    else => none
  }
}

// Cuts a plan ahead down to one that its week can carry out whole.
pub fn fit(plan: Plan, plot: Plot, weather: Weather) -> Fitted {
  proved require plot.coins >= 0
  claim is_left_of(result.left, plan, plot, weather)

  // What's left could have been filed, and pays nobody whom its gardener didn't name.
  claim result.left.is_workable(plot)
  claim every payment in result.left.payments { plan.payments.has(payment) }

  // Nothing is dropped without a word.
  claim result.left.jobs.size + result.left.payments.size + result.skipped.size
    == plan.jobs.size + plan.payments.size

  var fitted = Fitted {}
  for at, job in plan.jobs {
    invariant fitted.left.jobs == jobs_left(plan.jobs[..at], plot, weather)

    if reason_to_skip(job, fitted.left.jobs, plot, weather) is some(reason) {
      fitted.skipped.push(:job(job, reason))
    } else {
      fitted.left.jobs.push(job)
    }
  }

  var purse = plot.coins
  for at, payment in plan.payments {
    invariant fitted.left.payments == payments_left(plan.payments[..at], plot.coins)
    invariant purse == plot.coins - deals.total(fitted.left.payments) and purse >= 0

    if payment.coins > purse {
      fitted.skipped.push(:payment(payment))
    } else {
      purse -= payment.coins
      fitted.left.payments.push(payment)
    }
  }

  fitted
}
