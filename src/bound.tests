import ./flow
import ./samples { day_of, day_with, job_of, pile_with, plan_of, random_day, random_winter }
import ./survey

test "a cheapest plan meets its bound" (seed: u64) {
  day = random_day(seed, 30, 8, 9)
  plans = flow.solve(day)
  expect least_cost(day, plans) == day.cost(plans)
}

test "a dearer plan doesn't" {
  day = day_of([(5, [1, 2]), (5, [1, 9])], [5, 5], 20)
  plan = plan_of([[5, 0, 0], [0, 5, 0]])
  expect least_cost(day, [plan]) < day.cost([plan])
}

// Patch n uses pile n, and can also reach pile n - 1. Only the last has snow hauled, so each round
// passes the truck's price back by just one pile.
test "tolls settle along a chain of all 26 piles" {
  patches = List.filled_by(26, at => Patch {
    snow: if at == 25 { 2 } else { 1 },
    distances: List.filled_by(26, pile => if at - pile is 0..=1 {
      Amount(1 + at - pile)
    } else {
      none
    }),
  })

  day = day_with(patches, room: List.filled(26, 1), truck_price: 100)
  plans = flow.solve(day)
  expect plans[0].splits[25].hauled == 1
  expect least_cost(day, plans) == day.cost(plans)
}

test "a cheapest winter meets its bound, and no hint lifts the bound above it" (seed: u64) {
  winter = random_winter(seed, 12, 8, 5, 9)
  plans = flow.solve(winter)
  expect least_cost(winter, plans) == winter.cost(plans)
  expect least_cost(winter, survey.nearest_plans(winter)) <= winter.cost(plans)
}

test "tolls settle when one fall in 201 gets all the room" {
  dear = each(0, 100, 200)
  jobs = List.filled_by(201, fall => job_of([(2, [1])], if fall == dear { 50 } else { 10 }))
  winter = Winter { piles: [pile_with(1, 5)], thaws: List.filled(201, 0), jobs }
  plans = flow.solve(winter)
  expect plans[dear].hauled() == 1
  expect least_cost(winter, plans) == winter.cost(plans)
}
