// These tests call the real C code.

test "a push goes around an obstacle" {
  // .#.
  // .#.
  // ...
  expect OldModule.measure([0, 1, 0, 0, 1, 0, 0, 0, 0], 3, [0, 2, 7], [2, 6]) == [6, 2, 0, 4, 3, 1]
}

test "a push doesn't cut a corner, or wrap from the end of a row to the next" {
  expect OldModule.measure([1, 0, 0, 1], 2, [1, 2], [1, 2]) == [0, no_way, no_way, 0]
}

test "there's nothing to measure without snow or without piles" {
  expect OldModule.measure([0], 1, [], [0]).is_empty()
  expect OldModule.measure([0], 1, [0], []).is_empty()
}

// Grows the reached area a step at a time, until it takes in the goal.
fn plain_distance(open: [Int], width: Int, start: Int, goal: Int) -> Int {
  var reached: List<Int> = [start]
  for steps in 0..open.size {
    if reached.has(goal) { return steps }
    reached = open.filter(a => {
      reached.any(b => (a / width - b / width).abs() + (a % width - b % width).abs() <= 1)
    })
  }

  no_way
}

type Side = Int where 1 <= it <= 5

test "distances match a plain search" (width: Side, height: Side, obstacles: List<u8>) {
  var blocked = List.filled(width * height, u8(0))
  for square in obstacles { blocked[Int(square) % blocked.size] = 1 }
  open = List.filled_by(blocked.size, square => square).filter(square => blocked[square] == 0)

  expect OldModule.measure(blocked, width, open, open)
    == open.flat_map(patch => open.map(pile => plain_distance(open, width, patch, pile)))
}

test "a patch goes to the nearest pile, and what doesn't fit goes to the next" {
  expect OldModule.send_nearest([3, 1, 2], [5], [9, 2, 9]) == [0, 2, 3]
}

test "a tie goes to the earlier pile" {
  expect OldModule.send_nearest([2, 2], [5], [9, 9]) == [5, 0]
}

test "an earlier patch takes the room, even if a later one is nearer" {
  expect OldModule.send_nearest([9, 1], [4, 4], [5]) == [4, 1]
}

test "nothing goes to a pile that's full or out of reach" {
  expect OldModule.send_nearest([1, no_way], [5], [0, 9]) == [0, 0]
  expect OldModule.send_nearest([], [5], []).is_empty()
  expect OldModule.send_nearest([], [], [5]).is_empty()
}
