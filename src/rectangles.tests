test "a rectangle has, finds and fills the same squares, whichever opposite corners name it" {
  (corner, opposite) = each((5, 10), (10, 5), (6, 9), (9, 6))
  area = Rectangle(4, corner, opposite)
  var marks = List.filled(12, 0)
  area.fill(edit marks, 1)

  expect marks == [0, 0, 0, 0, 0, 1, 1, 0, 0, 1, 1, 0]
  expect List.filled_by(12, square => area.has(square)) == marks.map(mark => mark == 1)
  expect area.first_where(square => square > 6) == 9
  expect area.first_where(square => marks[square] == 0) is none
}
