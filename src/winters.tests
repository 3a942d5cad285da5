import ./samples { job_of, pile_with, plan_of }

// One pile with room for 4, and 4 units beside it today and again after the thaw.
fn two_falls(thaw: Amount, holds: Amount) -> Winter {
  Winter {
    piles: [pile_with(4, holds)],
    thaws: [0, thaw],
    jobs: [job_of([(4, [1])], 10), job_of([(4, [1])], 50)],
  }
}

// Piles this much of each fall, and hauls the rest.
fn piling(today: Amount, later: Amount) -> List<Plan> {
  [plan_of([[today, 4 - today]]), plan_of([[later, 4 - later]])]
}

test "falls share a pile's room, and what melts from it" {
  winter = two_falls(thaw: 1, holds: 0)
  expect winter.is_valid(each(piling(4, 1), piling(1, 4)))
  expect not winter.is_valid(each(piling(4, 2), piling(2, 4)))
}

test "a fall can't be skipped, or its snow left for the next" {
  winter = two_falls(thaw: 0, holds: 0)
  expect not winter.is_valid([plan_of([[4, 0]])])
  expect not winter.is_valid([plan_of([[0, 3]]), plan_of([[0, 5]])])
}

test "each fall is hauled at its own price" {
  expect two_falls(thaw: 0, holds: 0).cost(piling(1, 2)) == 1 + 3 * 10 + 2 + 2 * 50
}

test "the truck isn't wasted if the room is needed later" {
  expect not two_falls(thaw: 0, holds: 0).wastes_the_truck(piling(0, 4))
  expect two_falls(thaw: 0, holds: 0).wastes_the_truck(piling(0, 3))

  // One of today's units would melt in time, unless the thaw is spent on other snow.
  expect two_falls(thaw: 1, holds: each(0, 9)).wastes_the_truck(piling(0, 4))
  expect not two_falls(thaw: 1, holds: each(0, 9)).wastes_the_truck(piling(1, 4))
}

test "the nearest-pile rule keeps no room for later, and uses what a thaw frees" {
  winter = two_falls(thaw: 1, holds: 0)
  expect winter.sends_to_nearest(piling(4, 1))
  expect not winter.sends_to_nearest(each(piling(3, 2), piling(4, 0)))
}
