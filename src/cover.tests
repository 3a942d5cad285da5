import ./samples { pile_on, small_yard }
import ./yard_file

fn yard_with(piles: [(Char, Size)]) -> Yard {
  var courtyard = small_yard()
  for (letter, square) in piles {
    courtyard.add_pile(pile_on(letter, square), small_yard().map)
  }

  courtyard
}

test "snow adds up, anywhere but on an obstacle" {
  var cover = Cover(small_yard(), 0)
  for square in [0, 0, 3, 4] { cover.add_snow(square, 7) }
  expect cover.add_snow(2, 1) fails :snow_on_obstacle
  expect cover.add_snow(0, max_amount) fails :too_deep
  expect cover.snow == [14, 0, 0, 7, 7, 0]
  expect cover.patch_squares() == [0, 3, 4]
}

test "parking blocks a rectangle and keeps the fall off it, whichever opposite corners name it" {
  var cover = Cover(small_yard(), 7)
  (corner, opposite) = each((1, 5), (5, 1), (2, 4), (4, 2))
  cover.park(small_yard(), corner, opposite)
  expect cover.grid.ground == [:paving, :obstacle, :obstacle, :exit, :obstacle, :obstacle]
  expect cover.snow == [7, 0, 0, 7, 0, 0]
}

test "parking over piles is refused with the earliest letter, and changes nothing" {
  courtyard = yard_with([('C', 0), ('B', 5), ('A', 1)])
  var cover = Cover(courtyard, 0)

  before = copy cover
  expect cover.park(courtyard, 0, 5) fails :square_taken('A')
  expect cover.park(courtyard, 2, 5) fails :square_taken('B')
  expect cover.park(courtyard, 3, 0) fails :square_taken('C')
  expect cover == before
}

test "parking over entered snow is refused with its first square, and changes nothing" {
  courtyard = small_yard()
  var cover = Cover(courtyard, each(0, 7))
  for square in [3, 4, 5] { cover.add_snow(square, 1) }

  before = copy cover
  expect cover.park(courtyard, 5, 0) fails :snow_to_clear(2, 1)
  expect cover.park(courtyard, 2, 4) fails :snow_to_clear(2, 2)
  expect cover == before

  cover.add_snow(1, 1)
  expect cover.park(courtyard, 5, 0) fails :snow_to_clear(1, 2)
}

// A fall of 2 on the small yard, after these lines for today.
fn fall_after(today: Str) -> Cover {
  yard_file.parse("..#\n=@.\n{today}\ntruck 1\nfall 2").falls[1].cover
}

test "a fall covers exits and drains, but not obstacles or piles, and leaves no older snow" {
  expect fall_after("pile A at 1 2 room 5\nsnow 7 at 1 1\nsnow 7 at 1 2").snow == [2, 0, 0, 2, 2, 2]
}

test "at the next fall, nothing is parked any more" {
  expect fall_after("parked from 1 1 to 2 3") == Cover(small_yard(), 2)
}
