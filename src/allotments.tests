import random
import ./samples { job_of, plan_of, random_day }

// Two piles, so the truck is place 2.
fn three_patches() -> Allotment {
  Allotment(job_of([(5, [1, 2]), (4, [3, 4]), (3, [1, none])], 10), 2)
}

test "snow starts on the truck, and repricing sends it where the cost and the toll are least" {
  var allotment = three_patches()
  expect allotment.plan() == plan_of([[0, 0, 5], [0, 0, 4], [0, 0, 3]])

  allotment.reprice(0, tolls: [0, 0, 0])
  expect allotment.plan() == plan_of([[5, 0, 0], [4, 0, 0], [3, 0, 0]])

  allotment.reprice(0, tolls: [99, 0, 0])
  expect allotment.plan() == plan_of([[0, 5, 0], [0, 4, 0], [0, 0, 3]])
}

test "snow stays where it is if rough costs hide the saving" {
  var allotment = three_patches()
  allotment.reprice(5, tolls: [0, 0, 0])
  expect allotment.load(2) == 12 and allotment.detour(2, 0) == 0
}

test "only the units with the least detour are diverted" {
  var allotment = three_patches()
  allotment.reprice(1, tolls: [0, 0, 0])
  expect allotment.detour(0, 2) == 7 and allotment.detour(2, 0) is none

  expect allotment.divert(0, 2, most: 3) == 3
  expect allotment.divert(0, 2, most: 3) == 1
  expect allotment.detour(0, 2) == 9 and allotment.detour(2, 0) == -7
  expect allotment.plan() == plan_of([[5, 0, 0], [0, 0, 4], [3, 0, 0]])
}

test "however its snow is moved, each patch keeps all of it" (seed: u64) {
  day = random_day(seed, 10, 4, 9)
  count = day.piles.size + 1
  var rng = random.new(seed +% 1), allotment = Allotment(day.jobs[0], day.piles.size)
  for _ in 0..10 {
    allotment.reprice(rng.below(4), List.filled_by(count, _ => Int(rng.below(9))))
    _ = allotment.divert(rng.below(count), rng.below(count), rng.below(20))
  }

  expect allotment.plan().splits.map(split => split.piled.sum() + split.hauled)
    == day.jobs[0].patches.map(patch => Int(patch.snow))
}
