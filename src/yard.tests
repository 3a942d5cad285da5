import ./samples { pile_on, small_yard }

test "a pile is refused on an exit, a drain or an obstacle" {
  var yard = small_yard()
  today = small_yard().map
  expect yard.add_pile(pile_on('A', 2), today) fails :pile_on(:obstacle)
  expect yard.add_pile(pile_on('A', 3), today) fails :pile_on(:exit)
  expect yard.add_pile(pile_on('A', 4), today) fails :pile_on(:drain)
  expect yard.piles.is_empty()
}

test "piles have their own letters and squares, and are kept in letter order" {
  var yard = small_yard()
  today = small_yard().map
  yard.add_pile(pile_on('C', 0), today)
  yard.add_pile(pile_on('A', 1), today)
  expect yard.add_pile(pile_on('A', 5), today) fails :letter_taken('A')
  expect yard.add_pile(pile_on('B', 0), today) fails :square_taken('C')
  yard.add_pile(pile_on('B', 5), today)
  expect yard.piles == [pile_on('A', 1), pile_on('B', 5), pile_on('C', 0)]
}
