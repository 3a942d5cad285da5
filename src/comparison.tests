import sim
import tasks
import ./plans { Job }
import ./samples { day_of, job_of, pile_with, plan_of, random_day, random_winter }

test "every job passes the checks, and the new plan costs no more" (seed: u64) {
  day = random_day(seed, 60, 26, each(3, 1_000_000))
  both = Comparison(day)
  expect day.cost(both.new_plans) <= day.cost(both.old_plans)
}

test "nothing is hauled that a pile with room would take as cheaply" (seed: u64) {
  day = random_day(seed, 30, 8, 9)
  plan = Comparison(day).new_plans[0]
  for at, patch in day.jobs[0].patches {
    for pile, distance in patch.distances {
      if plan.splits[at].hauled > 0
          and distance is some(steps)
          and steps <= day.jobs[0].truck_price {
        expect plan.load(pile) == day.piles[pile].room
      }
    }
  }
}

test "a plan that overfills, loses snow or isn't the cheapest stops the program" {
  day = day_of([(5, [1])], [4], 9)
  best = plan_of([[4, 1]])
  (old_plan, new_plan) = each(
    (plan_of([[5, 0]]), best),
    (best, plan_of([[5, 0]])),
    (best, plan_of([[4, 0]])),
    (plan_of([[0, 5]]), plan_of([[3, 2]])),
    (best, plan_of([[3, 2]])),
  )

  sim.allow_panics(1)
  expect tasks.isolated(() => checked(day, [old_plan], [new_plan])) fails tasks.StopReport { .. }
}

test "a cheapest plan that gives a tie to the truck stops the program" {
  day = day_of([(5, [9])], [5], 9)
  piled = plan_of([[5, 0]])
  expect checked(day, [piled], [piled]).new_plans == [piled]

  sim.allow_panics(1)
  expect tasks.isolated(() => checked(day, [piled], [plan_of([[4, 1]])])) fails tasks.StopReport {
    ..,
  }
}

test "a valid old plan that isn't the nearest-pile rule's stops the program" {
  day = day_of([(5, [1, 300])], [4, 9], 999)
  best = plan_of([[4, 1, 0]])
  expect checked(day, [best], [best]).old_plans == [best]

  sim.allow_panics(1)
  old_plan = plan_of([each([4, 0, 1], [3, 2, 0])])
  expect tasks.isolated(() => checked(day, [old_plan], [best])) fails tasks.StopReport { .. }
}

test "every winter passes the checks, and the new plan costs no more" (seed: u64) {
  winter = random_winter(seed, 20, 10, 8, each(3, 1_000_000))
  both = Comparison(winter)
  expect winter.cost(both.new_plans) <= winter.cost(both.old_plans)
}

test "a winter passes the checks, however large its numbers" (winter: Winter) {
  both = Comparison(winter)
  expect winter.cost(both.new_plans) <= winter.cost(both.old_plans)
}

test "a plan that's only the cheapest a fall at a time, or overfills later, stops the program" {
  jobs: List<Job> = [job_of([(4, [2])], 10), job_of([(4, [1])], 50)]
  winter = Winter { piles: [pile_with(4, 0)], thaws: [0, 0], jobs }
  (piled, hauled) = (plan_of([[4, 0]]), plan_of([[0, 4]]))
  expect checked(winter, [piled, hauled], [hauled, piled]).new_plans == [hauled, piled]

  sim.allow_panics(1)
  greedy: List<Plan> = [piled, each(hauled, piled)]
  expect tasks.isolated(() => checked(winter, [piled, hauled], greedy)) fails tasks.StopReport {
    ..,
  }
}
