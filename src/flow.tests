import ./bound
import ./plans { Patch }
import ./samples { day_of, day_with, job_of, pile_with, plan_of, random_day, random_winter }

test "the handy pile is saved for the patch that has no other nearby" {
  day = day_of([(5, [1, 2]), (5, [1, 9])], [5, 5], 20)
  expect solve(day) == [plan_of([[0, 5, 0], [5, 0, 0]])]
}

test "when the piles fill up, the truck takes the farthest snow" {
  expect solve(day_of([(4, [9]), (4, [1])], [5], 20)) == [plan_of([[1, 3], [4, 0]])]
}

test "the truck loses a tie, but wins when it's cheaper" {
  expect solve(day_of([(4, [7])], [9], 7)) == [plan_of([[4, 0]])]
  expect solve(day_of([(4, [7])], [9], 6)) == [plan_of([[0, 4]])]
}

test "snow with no pile in reach is hauled" {
  expect solve(day_of([(4, [none])], [9], 7)) == [plan_of([[0, 4]])]
  expect solve(day_of([(4, [])], [], 7)) == [plan_of([[4]])]
}

test "the largest amounts and prices" {
  most = yard.max_amount
  day = day_of([(most, [most]), (most, [most - 1])] + List.filled(5, (most, [most])), [most], most)
  expect solve(day) == [plan_of([[0, most], [most, 0]] + List.filled(5, [0, most]))]
}

// Tries every destination for every unit, where `units` has each one's distances. Returns the least
// cost, and the least hauling at that cost.
fn best_by_trial(units: [List<Amount?>], edit room: List<Amount>, truck_price: Int) -> (Int, Int) {
  distances = units.first() else return (0, 0)
  after_hauling = best_by_trial(units[1..], edit room, truck_price)
  var best = (after_hauling.0 + truck_price, after_hauling.1 + 1)
  for pile, distance in distances {
    if distance is some(steps) and room[pile] > 0 {
      room[pile] -= 1
      (cost, hauled) = best_by_trial(units[1..], edit room, truck_price)
      room[pile] += 1
      best = min(best, (cost + steps, hauled))
    }
  }

  best
}

test "no plan is cheaper, or as cheap with less hauling" (seed: u64) {
  day = random_day(seed, 4, 3, 2)
  plans = solve(day)
  var room = day.piles.map(pile => pile.room)
  units = day.jobs[0].patches.flat_map(patch => List.filled(patch.snow, patch.distances))

  expect day.is_valid(plans)
  expect (Int(day.cost(plans)), plans[0].hauled())
    == best_by_trial(units, edit room, day.jobs[0].truck_price)
}

test "the truck takes today's snow to keep room for a dearer day, unless it would melt" {
  (thaw, piled) = each((0, 0), (1, 1), (9, 4))
  jobs: List<Job> = [job_of([(4, [2])], 10), job_of([(4, [1])], 50)]
  expect solve(Winter { piles: [pile_with(4, 0)], thaws: [0, thaw], jobs })
    == [plan_of([[piled, 4 - piled]]), plan_of([[4, 0]])]
}

// For each way that the piles can stand, the least cost of getting there, and then the least
// hauling.
type Outcomes = Map<List<Int>, (Int, Int)>

fn keep_best(edit outcomes: Outcomes, held: List<Int>, score: (Int, Int)) {
  outcomes[held] = min(outcomes.get(held) else score, score)
}

// Tries every destination for every unit, keeping count of the snow in each pile.
fn best_winter_by_trial(winter: Winter) -> (Int, Int)? {
  var outcomes: Outcomes = Map()
  outcomes[winter.piles.map(pile => Int(pile.holds))] = (0, 0)
  for fall, job in winter.jobs {
    for held, score in replace(edit outcomes, Map()) {
      keep_best(edit outcomes, held.map(units => max(units - winter.thaws[fall], 0)), score)
    }

    for distances in job.patches.flat_map(patch => List.filled(patch.snow, patch.distances)) {
      for held, (cost, hauled) in replace(edit outcomes, Map()) {
        keep_best(edit outcomes, held, (cost + job.truck_price, hauled + 1))
        for at, pile in winter.piles {
          if distances[at] is some(steps) and held[at] < pile.room + pile.holds {
            var fuller = copy held
            fuller[at] += 1
            keep_best(edit outcomes, fuller, (cost + steps, hauled))
          }
        }
      }
    }
  }

  outcomes.values().min()
}

test "no winter's plan is cheaper, or as cheap with less hauling" (seed: u64) {
  winter = random_winter(seed, 6, 4, 3, 3)
  plans = solve(winter)
  expect winter.is_valid(plans) and not winter.wastes_the_truck(plans)
  expect best_winter_by_trial(winter) == (Int(winter.cost(plans)), plans.sum(plan => plan.hauled()))
}

// At a thousand times the costs, an extra 1 for each hauled unit can only break ties, since there
// are fewer than a thousand units.
test "a larger job's plan also hauls the least among the cheapest" (seed: u64) {
  winter = each(random_day(seed, 60, 26, 9), random_winter(seed, 10, 10, 8, 9))
  plans = solve(winter)
  jobs = winter.jobs.map(job => Job {
    patches: job.patches.map(patch => Patch {
      snow: patch.snow,
      distances: patch.distances.map(distance => distance.map(steps => Amount(1000 * steps))),
    }),
    truck_price: 1000 * job.truck_price + 1,
  })

  tilted = Winter { ..winter, jobs }
  expect tilted.is_valid(plans)
  expect tilted.cost(plans) == bound.least_cost(tilted, plans)
}
