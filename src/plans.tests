import ./samples { job_of, plan_of }

fn two_patches() -> Job { job_of([(5, [1, 4]), (3, [2, none])], [6, 9], 10) }

test "the totals and cost of a valid plan" {
  plan = plan_of([[4, 1, 0], [2, 0, 1]])
  expect plan.is_valid(two_patches())
  expect plan.load(0) == 6 and plan.load(1) == 1 and plan.hauled() == 1
  expect plan.cost(two_patches()) == 4 * 1 + 1 * 4 + 2 * 2 + 10
}

test "a plan can't lose snow, invent it or swap it between patches" {
  expect not plan_of([[4, 1, 0], [2, 0, 0]]).is_valid(two_patches())
  expect not plan_of([[4, 2, 0], [2, 0, 1]]).is_valid(two_patches())
  expect not plan_of([[4, 2, 0], [2, 0, 0]]).is_valid(two_patches())
}

test "a plan can't overfill a pile" {
  expect not plan_of([[4, 1, 0], [3, 0, 0]]).is_valid(two_patches())
}

test "a plan can't use a pile that's out of reach" {
  expect not plan_of([[4, 1, 0], [2, 1, 0]]).is_valid(two_patches())
}

test "a plan can't skip a patch or make up a pile" {
  expect not plan_of([[4, 1, 0]]).is_valid(two_patches())
  expect not plan_of([[4, 0, 1, 0], [2, 0, 0, 1]]).is_valid(two_patches())
}

test "the truck is wasted only if a pile with room is in reach, and no dearer" {
  plan = plan_of([[0, 4, 1], [3, 0, 0]])
  expect plan.wastes_the_truck(job_of([(5, [7, 1]), (3, [1, 1])], [4, 4], each(7, 8)))
  expect not plan.wastes_the_truck(job_of([(5, [7, 1]), (3, [1, 1])], [4, 4], 6))
  expect not plan.wastes_the_truck(job_of([(5, [7, 1]), (3, [1, 1])], [3, 4], 7))
  expect not plan.wastes_the_truck(job_of([(5, [none, 1]), (3, [1, 1])], [4, 4], 7))
}

// Every way to send one patch's snow to two piles and the truck.
fn rows_for(snow: Amount) -> List<List<Amount>> {
  var rows = List<List<Amount>>()
  for first in 0..=snow {
    for second in 0..=snow - first { rows.push([first, second, snow - first - second]) }
  }

  rows
}

test "just one valid plan follows the nearest-pile rule" {
  (job, nearest) = each(
    (two_patches(), plan_of([[5, 0, 0], [1, 0, 2]])),
    // A tie goes to the earlier pile.
    (job_of([(3, [2, 2]), (3, [2, 2])], [4, 4], 9), plan_of([[3, 0, 0], [1, 2, 0]])),
    // An earlier patch takes the room, however near a later one is or however cheap the truck.
    (job_of([(3, [9, 8]), (3, [1, 1])], [2, 2], 0), plan_of([[1, 2, 0], [1, 0, 2]])),
  )

  plans = rows_for(job.patches[0].snow).flat_map(first => {
    rows_for(job.patches[1].snow).map(second => plan_of([first, second]))
  })

  expect plans.filter(plan => plan.is_valid(job) and plan.sends_to_nearest(job)) == [nearest]
}

test "a cost can pass 64 bits" {
  most = yard.max_amount
  job = job_of(List.filled(10, (most, [])), [], most)
  expect "{plan_of(List.filled(10, [most])).cost(job)}" == "10000000000000000000"
}
