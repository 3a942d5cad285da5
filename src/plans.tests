import ./samples { job_of, plan_of }

fn two_patches() -> Job { job_of([(5, [1, 4]), (3, [2, none])], [6, 9], 10) }

test "the totals and cost of a valid plan" {
  plan = plan_of([[4, 1, 0], [2, 0, 1]])
  expect plan.is_valid(two_patches())
  expect plan.load(0) == 6 and plan.load(1) == 1 and plan.hauled() == 1
  expect plan.cost(two_patches()) == 4 * 1 + 1 * 4 + 2 * 2 + 10
}

test "a plan can't lose snow, invent it or swap it between patches" {
  expect not plan_of([[4, 1, 0], [2, 0, 0]]).is_valid(two_patches())
  expect not plan_of([[4, 2, 0], [2, 0, 1]]).is_valid(two_patches())
  expect not plan_of([[4, 2, 0], [2, 0, 0]]).is_valid(two_patches())
}

test "a plan can't overfill a pile" {
  expect not plan_of([[4, 1, 0], [3, 0, 0]]).is_valid(two_patches())
}

test "a plan can't use a pile that's out of reach" {
  expect not plan_of([[4, 1, 0], [2, 1, 0]]).is_valid(two_patches())
}

test "a plan can't skip a patch or make up a pile" {
  expect not plan_of([[4, 1, 0]]).is_valid(two_patches())
  expect not plan_of([[4, 0, 1, 0], [2, 0, 0, 1]]).is_valid(two_patches())
}

test "the truck is wasted only if a pile with room is in reach, and no dearer" {
  plan = plan_of([[0, 4, 1], [3, 0, 0]])
  expect plan.wastes_the_truck(job_of([(5, [7, 1]), (3, [1, 1])], [4, 4], each(7, 8)))
  expect not plan.wastes_the_truck(job_of([(5, [7, 1]), (3, [1, 1])], [4, 4], 6))
  expect not plan.wastes_the_truck(job_of([(5, [7, 1]), (3, [1, 1])], [3, 4], 7))
  expect not plan.wastes_the_truck(job_of([(5, [none, 1]), (3, [1, 1])], [4, 4], 7))
}

test "a cost can pass 64 bits" {
  most = yard.max_amount
  job = job_of(List.filled(10, (most, [])), [], most)
  expect "{plan_of(List.filled(10, [most])).cost(job)}" == "10000000000000000000"
}
