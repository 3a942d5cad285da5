// Reports for a single day.
import server/scenarios
import ../main { expect_report, report_on }

// The old rule fills A from the first patch, so the second has a long push and needs the truck.
const passage = """
  ...4.6
  pile A at 1 5 room 4
  pile B at 1 1 room 5
  truck 20
  """

test "the whole report, from a file or standard input" with scenarios {
  stdout = """
       1       5
    1  B . . b A +

    A pile   a to pile A   ^ hauled   + split   # obstacle   = exit   @ drain

    Row 1, column 6: 4 to A, 1 to B, 1 hauled

    Units     Room  Old  New  Left
    Pile A       4    4    4     0
    Pile B       5    5    5     0
    Hauled            1    1
    All snow         10   10

    Cost     Old  New
    Pushing   29   21
    Hauling   20   20
    Total     49   41
    Saved           8

    """
  expect_report(passage, stdout)
}

test "a pile's leftover room is the new plan's" {
  expect report_on(passage.replace("truck 20", "truck 4"))
    .contains("Pile B       5    5    4     1\n")
}

// Many plans are equally good here. This is the one that was printed before there were winters.
test "without a fall, ties are settled as they always were" {
  text = """
    2.2.2
    22222
    2.2.2
    pile A at 1 2 room 4
    pile B at 1 4 room 5
    pile C at 3 2 room 3
    pile D at 3 4 room 6
    truck 3
    """
  expected = """
       1       5
    1  a A + B b
    2  ^ + d b ^
    3  c C d D d

    A pile   a to pile A   ^ hauled   + split   # obstacle   = exit   @ drain

    Row 1, column 3: 1 to A, 1 to B
    Row 2, column 2: 1 to A, 1 to C

    """
  expect report_on(text).cut_text("\nUnits").0 == expected
}

test "without a fall, what a pile holds doesn't show in the report" with scenarios {
  input = ".3\npile A at 1 1 room 2 holds 50\ntruck 7\n"
  stdout = """
       1
    1  A +

    A pile   a to pile A   ^ hauled   + split   # obstacle   = exit   @ drain

    Row 1, column 2: 2 to A, 1 hauled

    Units     Room  Old  New  Left
    Pile A       2    2    2     0
    Hauled            1    1
    All snow          3    3

    Cost     Old  New
    Pushing    2    2
    Hauling    7    7
    Total      9    9
    Saved           0

    """
  expect_report(input, stdout)
}

test "a slanted yard that's drawn with # keeps its snow from the pile" with scenarios {
  input = "9.###\n##...\npile A at 2 3 room 20\ntruck 40\n"
  stdout = """
       1       5
    1  ^ . # # #
    2  # # A . .

    A pile   a to pile A   ^ hauled   + split   # obstacle   = exit   @ drain

    Units     Room  Old  New  Left
    Pile A      20    0    0    20
    Hauled            9    9
    All snow          9    9

    Cost     Old  New
    Pushing    0    0
    Hauling  360  360
    Total    360  360
    Saved           0

    """
  expect_report(input, stdout)
}

test "an evenly indented map starts at column 1" with scenarios {
  input = "\u{feff}  5#.  // by the door\r\n  ...   \r\n"
    + "\r\n// the piles\r\n\tpile A at 1 3 room 3\r\n truck 10\r\n"
  stdout = """
       1
    1  + # A
    2  . . .

    A pile   a to pile A   ^ hauled   + split   # obstacle   = exit   @ drain

    Row 1, column 1: 3 to A, 2 hauled

    Units     Room  Old  New  Left
    Pile A       3    3    3     0
    Hauled            2    2
    All snow          5    5

    Cost     Old  New
    Pushing   12   12
    Hauling   20   20
    Total     32   32
    Saved           0

    """
  expect_report(input, stdout)
}

test "a ruled line that fits the map is a row of exits, and opens a way around the wall"
    with scenarios {
  input = """
    3#..
    .#..
    ====
    pile A at 1 4 room 9
    truck 40

    """
  stdout = """
       1
    1  a # . A
    2  . # . .
    3  = = = =

    A pile   a to pile A   ^ hauled   + split   # obstacle   = exit   @ drain

    Units     Room  Old  New  Left
    Pile A       9    3    3     6
    Hauled            0    0
    All snow          3    3

    Cost     Old  New
    Pushing   21   21
    Hauling    0    0
    Total     21   21
    Saved           0

    """
  expect_report(input, stdout)
}

test "a tall yard's rows line up, and snow on a pile, an exit or a drain is listed" with scenarios {
  input = """
    ..........
    .########.
    .########.
    .########.
    .########.
    .########.
    .########.
    .########.
    .########.
    =........@
    pile A at 1 1 room 9
    pile B at 1 10 room 2
    snow 1 at 1 1
    snow 4 at 10 1
    snow 5 at 10 10
    truck 9

    """
  stdout = """
        1       5        10
     1  A . . . . . . . . B
     2  . # # # # # # # # .
     3  . # # # # # # # # .
     4  . # # # # # # # # .
     5  . # # # # # # # # .
     6  . # # # # # # # # .
     7  . # # # # # # # # .
     8  . # # # # # # # # .
     9  . # # # # # # # # .
    10  = . . . . . . . . @

    A pile   a to pile A   ^ hauled   + split   # obstacle   = exit   @ drain

    Row 1, column 1: 1 to A
    Row 10, column 1: 4 to A
    Row 10, column 10: 2 to B, 3 hauled

    Units     Room  Old  New  Left
    Pile A       9    8    5     4
    Pile B       2    2    2     0
    Hauled            0    3
    All snow         10   10

    Cost     Old  New
    Pushing  108   54
    Hauling    0   27
    Total    108   81
    Saved          27

    """
  expect_report(input, stdout)
}
