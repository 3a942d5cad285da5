import ./samples { day_of, plan_of }
import ./winters { Winter }

fn two_patches() -> Winter { day_of([(5, [1, 4]), (3, [2, none])], [6, 9], 10) }

test "the totals and cost of a valid plan" {
  plan = plan_of([[4, 1, 0], [2, 0, 1]])
  expect two_patches().is_valid([plan])
  expect plan.load(0) == 6 and plan.load(1) == 1 and plan.hauled() == 1
  expect two_patches().cost([plan]) == 4 * 1 + 1 * 4 + 2 * 2 + 10
}

test "a plan can't lose snow, invent it or swap it between patches" {
  expect not two_patches().is_valid([plan_of([[4, 1, 0], [2, 0, 0]])])
  expect not two_patches().is_valid([plan_of([[4, 2, 0], [2, 0, 1]])])
  expect not two_patches().is_valid([plan_of([[4, 2, 0], [2, 0, 0]])])
}

test "a plan can't overfill a pile" {
  expect not two_patches().is_valid([plan_of([[4, 1, 0], [3, 0, 0]])])
}

test "a plan can't use a pile that's out of reach" {
  expect not two_patches().is_valid([plan_of([[4, 1, 0], [2, 1, 0]])])
}

test "a plan can't skip a patch or make up a pile" {
  expect not two_patches().is_valid([plan_of([[4, 1, 0]])])
  expect not two_patches().is_valid([plan_of([[4, 0, 1, 0], [2, 0, 0, 1]])])
}

test "the truck is wasted only if a pile with room is in reach, and no dearer" {
  plan = plan_of([[0, 4, 1], [3, 0, 0]])
  expect day_of([(5, [7, 1]), (3, [1, 1])], [4, 4], each(7, 8)).wastes_the_truck([plan])
  expect not day_of([(5, [7, 1]), (3, [1, 1])], [4, 4], 6).wastes_the_truck([plan])
  expect not day_of([(5, [7, 1]), (3, [1, 1])], [3, 4], 7).wastes_the_truck([plan])
  expect not day_of([(5, [none, 1]), (3, [1, 1])], [4, 4], 7).wastes_the_truck([plan])
}

// Every way to send one patch's snow to two piles and the truck.
fn rows_for(snow: Amount) -> List<List<Amount>> {
  var rows = List<List<Amount>>()
  for first in 0..=snow {
    for second in 0..=snow - first { rows.push([first, second, snow - first - second]) }
  }

  rows
}

test "just one valid plan follows the nearest-pile rule" {
  (day, nearest) = each(
    (two_patches(), plan_of([[5, 0, 0], [1, 0, 2]])),
    // A tie goes to the earlier pile.
    (day_of([(3, [2, 2]), (3, [2, 2])], [4, 4], 9), plan_of([[3, 0, 0], [1, 2, 0]])),
    // An earlier patch takes the room, however near a later one is or however cheap the truck.
    (day_of([(3, [9, 8]), (3, [1, 1])], [2, 2], 0), plan_of([[1, 2, 0], [1, 0, 2]])),
  )

  plans = rows_for(day.jobs[0].patches[0].snow).flat_map(first => {
    rows_for(day.jobs[0].patches[1].snow).map(second => plan_of([first, second]))
  })

  expect plans.filter(plan => day.is_valid([plan]) and day.sends_to_nearest([plan])) == [nearest]
}

test "a cost can pass 64 bits" {
  most = yard.max_amount
  day = day_of(List.filled(10, (most, [])), [], most)
  expect "{day.cost([plan_of(List.filled(10, [most]))])}" == "10000000000000000000"
}
