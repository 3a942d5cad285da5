import random
import ./bound
import ./flow
import ./samples { job_of, pile_with, plan_of, random_day, random_winter }
import ./yard { max_amount }

fn cost_and_hauling(winter: Winter, plans: [Plan]) -> (i128, Int) {
  (winter.cost(plans), plans.sum(plan => plan.hauled()))
}

test "one day costs and hauls the same as by the library's solver" (seed: u64) {
  day = random_day(seed, 30, 26, each(3, 1_000_000))
  plans = solve(day)
  expect day.is_valid(plans)
  expect cost_and_hauling(day, plans) == cost_and_hauling(day, flow.solve(day))
}

test "a long winter's plan is the cheapest, with prices of every size" (seed: u64) {
  winter = random_winter(seed, 200, 3, 3, each(3, 1_000_000))
  var rng = random.new(seed +% 1), jobs = copy winter.jobs
  for edit job in jobs { job.truck_price = rng.below(max_amount + 1) >> rng.below(30) }

  repriced = Winter { ..winter, jobs }
  plans = solve(repriced)
  expect repriced.is_valid(plans)
  expect repriced.cost(plans) == bound.least_cost(repriced, plans)
}

test "the largest amounts and prices, which differ only in their last bit" {
  most = max_amount
  winter = Winter {
    piles: [pile_with(most, 0), pile_with(most, 0)],
    thaws: [0, 1],
    jobs: [job_of([(most, [0, none])], most - 1), job_of([(most, [0, none])], most)],
  }

  expect solve(winter) == [plan_of([[1, 0, most - 1]]), plan_of([[most, 0, 0]])]
}
