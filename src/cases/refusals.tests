// Files that the command refuses. yard_file.tests has many more, without running the command.
import server/scenarios
import ../main { expect_refusal }

test "a map in pieces is refused at the first row after the gap" with scenarios {
  two_yards = """
    // front yard
    3333
    3333

    // back yard, behind the building
    1111
    111.
    pile A at 4 4 room 40
    truck 40

    """
  (input, line) = each(
    (two_yards, 6),
    (".33\npile A at 1 1 room 5\n  11.\ntruck 40\n", 3),
    ("truck 40\n.33\n// ###\n11.\npile A at 1 1 room 5\n", 4),
  )
  expect_refusal(input, "line {line}: the map's rows must follow one another, with no line between")
}

test "a slanted map is refused at the first row that's indented differently" with scenarios {
  (input, line) = each(
    ("9.#\n  ...\npile A at 2 3 room 20\ntruck 40\n", 2),
    (" 12.\n ...\n\t..3\n\n ..\npile A at 1 3 room 9\ntruck 40\n", 3),
  )
  message = "this row isn't indented like the first; draw ground outside the yard with #"
  expect_refusal(input, "line {line}: {message}")
}

test "a pile on a drain is refused, and no plan is printed" with scenarios {
  input = "1@\npile A at 1 2 room 5\ntruck 9" + each("", "\n")
  expect_refusal(input, "line 2: a pile can't sit on a drain")
}

test "a statement that isn't understood is refused with what was expected" with scenarios {
  (input, message) = each(
    (
      ".3\npile A at 1 1 room 5 has 2\ntruck 9\n",
      "line 2: expected pile LETTER at ROW COLUMN room UNITS, and perhaps holds UNITS",
    ),
    (
      ".3\npile A at 1 1 room 5\ntruck 9\nvan from 1 2 to 1 2\n",
      "line 4: expected truck, pile, snow, fall, parked or a row of the map",
    ),
  )
  expect_refusal(input, message)
}

test "a winter with a mistake is refused" with scenarios {
  (input, message) = each(
    (
      ".3.\npile A at 1 1 room 5\ntruck 9\nfall 1\npile B at 1 3 room 5\n",
      "line 5: piles come before the first fall",
    ),
    (
      ".3\npile A at 1 1 room 5\ntruck 9\nfall 1\ntruck 12\nsnow 2 at 1 2\ntruck 14\n",
      "line 7: the truck already has a price",
    ),
    (
      ".3\npile A at 1 1 room 5\ntruck 9\nfall 1 thaw 4\n",
      "line 4: expected fall DEPTH or fall DEPTH after thaw UNITS",
    ),
  )
  expect_refusal(input, message)
}

test "a mistake in parking is refused" with scenarios {
  (input, message) = each(
    (
      ".2.\n...\npile A at 2 3 room 9\ntruck 40\nfall 1\nparked from 2 2 to 2 3\n",
      "line 6: pile A is already on that square",
    ),
    (
      "...\n...\npile Q at 1 1 room 5\npile K at 2 3 room 5\ntruck 9\nparked from 1 1 to 2 3\n",
      "line 6: pile K is already on that square",
    ),
    (
      "...2\ntruck 40\nparked from 1 1 to 1 2\npile A at 1 2 room 9\n",
      "line 4: a pile can't sit on an obstacle",
    ),
    ("..2\n...\ntruck 40\nparked from 2 1 to 3 1\n", "line 4: row 3, column 1 is off the map"),
    ("..2\ntruck 40\nparked at 1 1\n", "line 3: expected parked from ROW COLUMN to ROW COLUMN"),
  )
  expect_refusal(input, message)
}

test "parking on snow that was entered is refused" with scenarios {
  (input, message) = each(
    (
      ".53\npile A at 1 1 room 20\ntruck 10\nparked from 1 3 to 1 3\n",
      "line 4: row 1, column 3 has snow to clear, so nothing can be parked there",
    ),
    (
      "3..\npile A at 1 3 room 9\ntruck 40\nsnow 500 at 1 2\nparked from 1 2 to 1 2\n",
      "line 5: row 1, column 2 has snow to clear, so nothing can be parked there",
    ),
    (
      "...\n.@.\npile A at 1 1 room 30\ntruck 10\nfall 2\nsnow 1 at 2 2\nparked from 2 3 to 2 2\n",
      "line 7: row 2, column 2 has snow to clear, so nothing can be parked there",
    ),
    (
      "parked from 2 2 to 2 3\ntruck 10\npile A at 1 1 room 30\n.2.\n..1\n",
      "line 1: row 2, column 3 has snow to clear, so nothing can be parked there",
    ),
    (
      "4..\npile A at 1 3 room 9\ntruck 40\nparked from 1 1 to 1 3\n",
      "line 4: pile A is already on that square",
    ),
    (
      "3..\npile A at 1 3 room 9\ntruck 40\nparked from 1 2 to 1 2\nsnow 500 at 1 2\n",
      "line 5: snow can't lie on an obstacle",
    ),
  )
  expect_refusal(input, message)
}
