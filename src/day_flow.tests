// These go through flow.solve, which gives any single day to this solver.
import ./flow
import ./samples { day_of, plan_of, random_day }

test "the handy pile is saved for the patch that has no other nearby" {
  day = day_of([(5, [1, 2]), (5, [1, 9])], [5, 5], 20)
  expect flow.solve(day) == [plan_of([[0, 5, 0], [5, 0, 0]])]
}

test "when the piles fill up, the truck takes the farthest snow" {
  expect flow.solve(day_of([(4, [9]), (4, [1])], [5], 20)) == [plan_of([[1, 3], [4, 0]])]
}

test "the truck loses a tie, but wins when it's cheaper" {
  expect flow.solve(day_of([(4, [7])], [9], 7)) == [plan_of([[4, 0]])]
  expect flow.solve(day_of([(4, [7])], [9], 6)) == [plan_of([[0, 4]])]
}

test "snow with no pile in reach is hauled" {
  expect flow.solve(day_of([(4, [none])], [9], 7)) == [plan_of([[0, 4]])]
  expect flow.solve(day_of([(4, [])], [], 7)) == [plan_of([[4]])]
}

test "the largest amounts and prices" {
  most = yard.max_amount
  day = day_of([(most, [most]), (most, [most - 1])] + List.filled(5, (most, [most])), [most], most)
  expect flow.solve(day) == [plan_of([[0, most], [most, 0]] + List.filled(5, [0, most]))]
}

// Tries every destination for every unit, where `units` has each one's distances. Returns the least
// cost, and the least hauling at that cost.
fn best_by_trial(units: [List<Amount?>], edit room: List<Amount>, truck_price: Int) -> (Int, Int) {
  distances = units.first() else return (0, 0)
  after_hauling = best_by_trial(units[1..], edit room, truck_price)
  var best = (after_hauling.0 + truck_price, after_hauling.1 + 1)
  for pile, distance in distances {
    if distance is some(steps) and room[pile] > 0 {
      room[pile] -= 1
      (cost, hauled) = best_by_trial(units[1..], edit room, truck_price)
      room[pile] += 1
      best = min(best, (cost + steps, hauled))
    }
  }

  best
}

test "no plan is cheaper, or as cheap with less hauling" (seed: u64) {
  day = random_day(seed, 4, 3, 2)
  plans = flow.solve(day)
  var room = day.piles.map(pile => pile.room)
  units = day.jobs[0].patches.flat_map(patch => List.filled(patch.snow, patch.distances))

  expect day.is_valid(plans)
  expect (Int(day.cost(plans)), plans[0].hauled())
    == best_by_trial(units, edit room, day.jobs[0].truck_price)
}
