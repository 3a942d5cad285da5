import sim
import tasks
import ./samples { job_of, plan_of, random_job }

test "every job passes the checks, and the new plan costs no more" (seed: u64) {
  job = random_job(seed, 60, 26, each(3, 1_000_000))
  both = Comparison(job)
  expect both.new_plan.cost(job) <= both.old_plan.cost(job)
}

test "nothing is hauled that a pile with room would take as cheaply" (seed: u64) {
  job = random_job(seed, 30, 8, 9)
  plan = Comparison(job).new_plan
  for at, patch in job.patches {
    for pile, distance in patch.distances {
      if plan.splits[at].hauled > 0 and distance is some(steps) and steps <= job.truck_price {
        expect plan.load(pile) == job.room[pile]
      }
    }
  }
}

test "a plan that overfills, loses snow or isn't the cheapest stops the program" {
  job = job_of([(5, [1])], [4], 9)
  best = plan_of([[4, 1]])
  (old_plan, new_plan) = each(
    (plan_of([[5, 0]]), best),
    (best, plan_of([[5, 0]])),
    (best, plan_of([[4, 0]])),
    (plan_of([[0, 5]]), plan_of([[3, 2]])),
    (best, plan_of([[3, 2]])),
  )

  sim.allow_panics(1)
  expect tasks.isolated(() => checked(job, old_plan, new_plan)) fails tasks.StopReport { .. }
}

test "a cheapest plan that gives a tie to the truck stops the program" {
  job = job_of([(5, [9])], [5], 9)
  piled = plan_of([[5, 0]])
  expect checked(job, piled, piled).new_plan == piled

  sim.allow_panics(1)
  expect tasks.isolated(() => checked(job, piled, plan_of([[4, 1]]))) fails tasks.StopReport { .. }
}

test "a valid old plan that isn't the nearest-pile rule's stops the program" {
  job = job_of([(5, [1, 300])], [4, 9], 999)
  best = plan_of([[4, 1, 0]])
  expect checked(job, best, best).old_plan == best

  sim.allow_panics(1)
  old_plan = plan_of([each([4, 0, 1], [3, 2, 0])])
  expect tasks.isolated(() => checked(job, old_plan, best)) fails tasks.StopReport { .. }
}
