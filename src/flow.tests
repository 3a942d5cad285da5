// What holds for both solvers. Each has its own tests too.
import ./bound
import ./plans { Job, Patch }
import ./samples { random_day, random_winter }
import ./yard { Amount }

// At a thousand times the costs, an extra 1 for each hauled unit can only break ties, since there
// are fewer than a thousand units.
test "a larger job's plan also hauls the least among the cheapest" (seed: u64) {
  winter = each(random_day(seed, 60, 26, 9), random_winter(seed, 10, 10, 8, 9))
  plans = solve(winter)
  jobs = winter.jobs.map(job => Job {
    patches: job.patches.map(patch => Patch {
      snow: patch.snow,
      distances: patch.distances.map(distance => distance.map(steps => Amount(1000 * steps))),
    }),
    truck_price: 1000 * job.truck_price + 1,
  })

  tilted = Winter { ..winter, jobs }
  expect tilted.is_valid(plans)
  expect tilted.cost(plans) == bound.least_cost(tilted, plans)
}
