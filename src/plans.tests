fn plot_with(spot: Spot, plant: Plant) -> Plot {
  var plot = Plot {}
  plot.beds[Int(spot)].plant = plant
  plot
}

const ripe_tomato = Plant { crop: :tomato, age: 3, worth: 12 }

test "a bed can be picked and sown again in one week, in that order" {
  plot = plot_with(:a1, ripe_tomato)
  plan = Plan { jobs: [:pick(:a1), :sow(:lettuce, :a1)] }
  expect plan.problem(plot) is none
  expect plan.dig(plot).pickings == [Picking { spot: :a1, crop: :tomato, coins: 12 }]
  expect plan.dig(plot).plot == plot_with(:a1, Plant { crop: :lettuce })
  expect Plan { jobs: plan.jobs.reversed() }.problem(plot) == :bed_in_use(:a1)
}

test "picked beans stay tall, but can't be picked twice" {
  plot = plot_with(:b2, Plant { crop: :beans, age: 3, worth: 6 })
  expect Plan { jobs: [:pick(:b2)] }.dig(plot).plot
    == plot_with(:b2, Plant { crop: :beans, age: 1 })
  expect Plan { jobs: [:pick(:b2), :pick(:b2)] }.problem(plot) == :not_ripe(:b2)
}

test "a hoe clears one column, and leaves its plants" {
  var plot = plot_with(:c1, ripe_tomato)
  for edit bed in plot.beds { bed.weeds = :seeding }
  hoed = Plan { jobs: [:hoe(:c)] }.dig(plot).plot
  expect Spot.all.filter(spot => hoed.bed(spot).weeds == :clear) == [:c1, :c2, :c3]
  expect hoed.bed(:c1).plant == ripe_tomato
}

test "a plan that can't be carried out says why" {
  plot = plot_with(:a1, Plant { crop: :pumpkin, age: 11, worth: 50 })
  expect Plan { jobs: [:pick(:a1)] }.problem(plot) == :not_ripe(:a1)
  expect Plan { jobs: [:pick(:a2)] }.problem(plot) == :bed_empty(:a2)
  expect Plan { jobs: [:pull(:a1), :pull(:a1)] }.problem(plot) == :bed_empty(:a1)
  expect Plan { jobs: List.filled(4, Job.hoe(:a)) }.problem(plot) is none
  expect Plan { jobs: List.filled(5, Job.hoe(:a)) }.problem(plot) == :too_many_jobs
}

test "payments have to fit the purse together, whatever their conditions" {
  maybe = Payment {
    to: 1,
    coins: 6,
    condition: deals.Condition { crop: :beans, spot: :a1, is_wanted: true },
  }

  expect Plan { payments: [maybe, Payment { to: 1, coins: 4 }] }.problem(Plot {}) is none
  expect Plan { payments: [maybe, Payment { to: 1, coins: 5 }] }.problem(Plot {}) == :too_dear
  expect Plan { payments: List.filled(200, Payment { to: 1, coins: Size.largest() }) }.problem(
    Plot {}
  ) == :too_dear
}
