import ./samples { pile_with }

test "a thaw frees what it melts, whether the pile began with that snow or got it since" {
  expect rooms(pile_with(room: 0, holds: 5), [0, 3, 100], [0, 3, 5]) == [0, 3, 5]
  expect rooms(pile_with(room: 9, holds: 0), [0, 0, 3], [4, 5, 0]) == [9, 5, 3]
}

test "unused thaw isn't carried forward" {
  pile = pile_with(room: 2, holds: 1)
  expect fits(pile, [0, 100, 0], [0, 3, 0])
  expect not fits(pile, [0, 100, 0], [0, 4, 0])
  expect not fits(pile, [0, 100, 0], [0, 3, 1])
}

test "a later thaw doesn't excuse overfilling" {
  expect not fits(pile_with(room: 2, holds: 5), [0, 100], [3, 0])
}
