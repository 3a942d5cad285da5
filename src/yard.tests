// ..#
// =@.
fn small_yard() -> Yard {
  Yard.new(3, [:paving, :paving, :obstacle, :exit, :drain, :paving])
}

fn pile(letter: Char, square: Size) -> Pile { Pile { letter, square, room: 5 } }

test "a pile is refused on an exit, a drain or an obstacle" {
  var yard = small_yard()
  expect yard.add_pile(pile('A', 2)) fails :pile_on(:obstacle)
  expect yard.add_pile(pile('A', 3)) fails :pile_on(:exit)
  expect yard.add_pile(pile('A', 4)) fails :pile_on(:drain)
  expect yard.piles.is_empty()
}

test "piles have their own letters and squares, and are kept in letter order" {
  var yard = small_yard()
  yard.add_pile(pile('C', 0))
  yard.add_pile(pile('A', 1))
  expect yard.add_pile(pile('A', 5)) fails :letter_taken('A')
  expect yard.add_pile(pile('B', 0)) fails :square_taken('C')
  yard.add_pile(pile('B', 5))
  expect yard.piles == [pile('A', 1), pile('B', 5), pile('C', 0)]
}

test "snow adds up, anywhere but on an obstacle" {
  var yard = small_yard()
  for square in [0, 0, 3, 4] { yard.add_snow(square, 7) }
  expect yard.add_snow(2, 1) fails :snow_on_obstacle
  expect yard.add_snow(0, max_amount) fails :too_deep
  expect yard.snow == [14, 0, 0, 7, 7, 0]
  expect yard.patch_squares() == [0, 3, 4]
}

test "a fall covers exits and drains, but not obstacles or piles, and leaves no older snow" {
  var yard = small_yard()
  yard.add_pile(pile('A', 1))
  for square in [0, 1] { yard.add_snow(square, 7) }
  expect yard.with_fall(2).snow == [2, 0, 0, 2, 2, 2]
}

test "parking blocks a rectangle and keeps the fall off it, whichever opposite corners name it" {
  var yard = small_yard().with_fall(7)
  (corner, opposite) = each((1, 5), (5, 1), (2, 4), (4, 2))
  yard.park(corner, opposite)
  expect yard.ground == [:paving, :obstacle, :obstacle, :exit, :obstacle, :obstacle]
  expect yard.snow == [7, 0, 0, 7, 0, 0]
}

test "parking over piles is refused with the earliest letter, and changes nothing" {
  var yard = small_yard()
  for (letter, square) in [('C', 0), ('B', 5), ('A', 1)] { yard.add_pile(pile(letter, square)) }

  before = copy yard
  expect yard.park(0, 5) fails :square_taken('A')
  expect yard.park(2, 5) fails :square_taken('B')
  expect yard.park(3, 0) fails :square_taken('C')
  expect yard == before
}

test "parking over entered snow is refused with its first square, and changes nothing" {
  var yard = small_yard().with_fall(each(0, 7))
  for square in [3, 4, 5] { yard.add_snow(square, 1) }

  before = copy yard
  expect yard.park(5, 0) fails :snow_to_clear(2, 1)
  expect yard.park(2, 4) fails :snow_to_clear(2, 2)
  expect yard == before

  yard.add_snow(1, 1)
  expect yard.park(5, 0) fails :snow_to_clear(1, 2)
}

test "at the next fall, nothing is parked any more" {
  var yard = small_yard()
  yard.park(0, 5)
  expect yard.with_fall(2) == small_yard().with_fall(2)
}

test "rows and columns count from 1, and stay on the map" {
  yard = small_yard()
  expect yard.square_at(1, 1) == 0 and yard.square_at(2, 3) == 5
  expect yard.position_of(0) == (1, 1) and yard.position_of(5) == (2, 3)
  expect yard.square_at(each(0, 3), 1) is none
  expect yard.square_at(1, each(0, 4)) is none
}
