import random
import ./bound
import ./flow
import ./plans { Job }
import ./samples { job_of, pile_with, plan_of, random_day, random_winter }
import ./yard { max_amount }

test "the truck takes today's snow to keep room for a dearer day, unless it would melt" {
  (thaw, piled) = each((0, 0), (1, 1), (9, 4))
  jobs: List<Job> = [job_of([(4, [2])], 10), job_of([(4, [1])], 50)]
  expect solve(Winter { piles: [pile_with(4, 0)], thaws: [0, thaw], jobs })
    == [plan_of([[piled, 4 - piled]]), plan_of([[4, 0]])]
}

// For each way that the piles can stand, the least cost of getting there, and then the least
// hauling.
type Outcomes = Map<List<Int>, (Int, Int)>

fn keep_best(edit outcomes: Outcomes, held: List<Int>, score: (Int, Int)) {
  outcomes[held] = min(outcomes.get(held) else score, score)
}

// Tries every destination for every unit, keeping count of the snow in each pile.
fn best_winter_by_trial(winter: Winter) -> (Int, Int)? {
  var outcomes: Outcomes = Map()
  outcomes[winter.piles.map(pile => Int(pile.holds))] = (0, 0)
  for fall, job in winter.jobs {
    for held, score in replace(edit outcomes, Map()) {
      keep_best(edit outcomes, held.map(units => max(units - winter.thaws[fall], 0)), score)
    }

    for distances in job.patches.flat_map(patch => List.filled(patch.snow, patch.distances)) {
      for held, (cost, hauled) in replace(edit outcomes, Map()) {
        keep_best(edit outcomes, held, (cost + job.truck_price, hauled + 1))
        for at, pile in winter.piles {
          if distances[at] is some(steps) and held[at] < pile.room + pile.holds {
            var fuller = copy held
            fuller[at] += 1
            keep_best(edit outcomes, fuller, (cost + steps, hauled))
          }
        }
      }
    }
  }

  outcomes.values().min()
}

test "no winter's plan is cheaper, or as cheap with less hauling" (seed: u64) {
  winter = random_winter(seed, 6, 4, 3, 3)
  plans = each(solve(winter), flow.solve(winter))  // They may differ if there's only one fall.
  expect winter.is_valid(plans) and not winter.wastes_the_truck(plans)
  expect best_winter_by_trial(winter) == (Int(winter.cost(plans)), plans.sum(plan => plan.hauled()))
}

fn cost_and_hauling(winter: Winter, plans: [Plan]) -> (i128, Int) {
  (winter.cost(plans), plans.sum(plan => plan.hauled()))
}

test "one day costs and hauls the same as by the day's solver" (seed: u64) {
  day = random_day(seed, 30, 26, each(3, 1_000_000))
  plans = solve(day)
  expect day.is_valid(plans)
  expect cost_and_hauling(day, plans) == cost_and_hauling(day, flow.solve(day))
}

test "a long winter's plan is the cheapest, with prices of every size" (seed: u64) {
  winter = random_winter(seed, 200, 3, 3, each(3, 1_000_000))
  var rng = random.new(seed +% 1), jobs = copy winter.jobs
  for edit job in jobs { job.truck_price = rng.below(max_amount + 1) >> rng.below(30) }

  repriced = Winter { ..winter, jobs }
  plans = solve(repriced)
  expect repriced.is_valid(plans)
  expect repriced.cost(plans) == bound.least_cost(repriced, plans)
}

test "the largest amounts and prices, which differ only in their last bit" {
  most = max_amount
  winter = Winter {
    piles: [pile_with(most, 0), pile_with(most, 0)],
    thaws: [0, 1],
    jobs: [job_of([(most, [0, none])], most - 1), job_of([(most, [0, none])], most)],
  }

  expect solve(winter) == [plan_of([[1, 0, most - 1]]), plan_of([[most, 0, 0]])]
}
