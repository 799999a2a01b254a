import random
import ./garden { Crop, Plant, Weeds }
import ./notation

// It has a ripe tomato in a1, ripe beans in a2, a pumpkin in b1, a weed in c3 and 10 coins.
fn sample_plot() -> Plot {
  var plot = Plot {}
  plot.beds[Int(Spot.a1)].plant = Plant { crop: :tomato, age: 3, worth: 12 }
  plot.beds[Int(Spot.a2)].plant = Plant { crop: :beans, age: 3, worth: 12 }
  plot.beds[Int(Spot.b1)].plant = Plant { crop: :pumpkin, age: 3, worth: 6 }
  plot.beds[Int(Spot.c3)].weeds = :sprouting
  plot
}

// What's left, and then each thing that was skipped.
fn fitted_text(text: Str, weather: Weather) -> Text {
  names: [Text] = ["ann", "bob"]
  fitted = fit(notation.read_plan(text, names), sample_plot(), weather)
  skipped = fitted.skipped.map(skip => "; " + notation.skip_text(skip, names))
  notation.plan_text(fitted.left, names) + skipped.join("")
}

test "each job is tried on the plot as the earlier ones left it" {
  expect fitted_text("sow lettuce a1, pick a1, sow lettuce a1, pick a1", :fair)
    == "pick a1, sow lettuce a1; sow lettuce a1: bed in use; pick a1: not ripe"
  expect fitted_text("pick a2, pick a2, pull a2, pull a2, pick a2", :fair)
    == "pick a2, pull a2; pick a2: not ripe; pull a2: bed empty; pick a2: bed empty"
  expect fitted_text("hoe a, hoe c, hoe c", :fair) == "hoe c; hoe a: no weeds; hoe c: no weeds"
}

test "any column is watered in a hot week, and none in another" {
  expect fitted_text("water c, water c", :hot) == "water c, water c"
  expect fitted_text("water b", each(:fair, :wet)) == "rest; water b: not hot"
}

test "a skipped job takes no time, and after four there's no other reason" {
  expect fitted_text("pick b1, hoe a, pick a1, pick a2, pull b1, hoe c, hoe c, pick c1", :fair)
    == "pick a1, pick a2, pull b1, hoe c; pick b1: not ripe; hoe a: no weeds; hoe c: no time; "
      + "pick c1: no time"
}

test "payments come from the purse that the week began with, whatever their terms" {
  expect fitted_text("pay bob 11, pick a1, hoe a", :fair)
    == "pick a1; hoe a: no weeds; pay bob 11: too few coins"
  expect fitted_text(
    "pay bob 6 if beans a1, pay bob 5 unless beans a1, pay ann 4, pay bob 0",
    :fair,
  ) == "pay bob 6 if beans a1, pay ann 4, pay bob 0; pay bob 5 unless beans a1: too few coins"
  expect fitted_text("pay bob {Size.largest()}, pay bob 10", :fair)
    == "pay bob 10; pay bob {Size.largest()}: too few coins"
}

// A model of RULES.txt, which only knows what each bed is fit for, and which columns have weeds.
type Ground = empty | growing | ripe | ripe_beans

fn model(plan: Plan, plot: Plot, weather: Weather) -> Fitted {
  var beds = plot.beds.map(bed => match (bed.plant?.crop, bed.plant?.age) {
    (none, _) => Ground.empty
    (some(:lettuce), some(2..)) | (some(:tomato), some(3..)) => :ripe
    (some(:beans), some(3..)) => :ripe_beans
    else => :growing
  })

  var weedy = [0, 1, 2].map(x => [0, 3, 6].any(y => plot.beds[x + y].weeds != :clear))
  var left = Plan {}, skipped = List<Skip>()
  for job in plan.jobs {
    reason: Reason? = match job {
      _ if left.jobs.size == 4 => :no_time
      :sow(_, spot) if beds[Int(spot)] != :empty => :bed_in_use
      :pick(spot) | :pull(spot) if beds[Int(spot)] == :empty => :bed_empty
      :pick(spot) if beds[Int(spot)] == :growing => :not_ripe
      :hoe(column) if not weedy[Int(column)] => :no_weeds
      :water(_) if weather is :fair | :wet => :not_hot
      else => none
    }

    if reason is some(why) {
      skipped.push(:job(job, why))
      continue
    }

    left.jobs.push(job)
    match job {
      :sow(_, spot) => beds[Int(spot)] = :growing
      :pick(spot) if beds[Int(spot)] == :ripe_beans => beds[Int(spot)] = :growing
      :pick(spot) | :pull(spot) => beds[Int(spot)] = :empty
      :hoe(column) => weedy[Int(column)] = false
      :water(_) => {}
    }
  }

  for payment in plan.payments {
    fits = left.payments.sum(taken => taken.coins) + payment.coins <= plot.coins
    if fits { left.payments.push(payment) } else { skipped.push(:payment(payment)) }
  }

  Fitted { left, skipped }
}

test "what's skipped agrees with the model" (seed: Int, jobs: List<Job>, weather: Weather) {
  var chance = random.new(seed), plot = Plot { coins: chance.below(15) }
  for edit bed in plot.beds {
    if chance.below(4) == 0 { bed.weeds = Weeds.all[chance.below(4)] }
    if chance.below(3) > 0 {
      bed.plant = Plant { crop: Crop.all[chance.below(5)], age: chance.below(5), worth: 5 }
    }
  }

  payments = List.filled_by(chance.below(5), to => Payment { to, coins: chance.below(8) })
  plan = Plan { jobs, payments }
  expect fit(plan, plot, weather) == model(plan, plot, weather)
}
