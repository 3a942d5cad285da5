// Reports for yards in which something is parked.
import server/scenarios
import ../main { expect_report }

test "snow is pushed around what's parked" with scenarios {
  input = """
    3...
    ....
    ..@2
    pile A at 1 4 room 9
    truck 40
    parked from 1 2 to 2 3

    """
  stdout = """
       1
    1  a # # A
    2  . # # .
    3  . . @ a

    A pile   a to pile A   ^ hauled   + split   # obstacle   = exit   @ drain

    Units     Room  Old  New  Left
    Pile A       9    5    5     4
    Hauled            0    0
    All snow          5    5

    Cost     Old  New
    Pushing   25   25
    Hauling    0    0
    Total     25   25
    Saved           0

    """
  expect_report(input, stdout)
}

test "a digit 0 and an earlier snow 0 may be parked on" with scenarios {
  input = """
    .30.
    pile A at 1 1 room 9
    truck 10
    snow 0 at 1 4
    parked from 1 3 to 1 4

    """
  stdout = """
       1
    1  A a # #

    A pile   a to pile A   ^ hauled   + split   # obstacle   = exit   @ drain

    Units     Room  Old  New  Left
    Pile A       9    3    3     6
    Hauled            0    0
    All snow          3    3

    Cost     Old  New
    Pushing    3    3
    Hauling    0    0
    Total      3    3
    Saved           0

    """
  expect_report(input, stdout)
}

test "a fall's own depth and another fall's snow don't stop parking" with scenarios {
  input = """
    ..3.
    pile A at 1 1 room 30
    truck 10
    snow 5 at 1 4
    fall 2
    snow 1 at 1 2
    snow 0 at 1 3
    parked from 1 3 to 1 4
    parked from 1 4 to 1 4

    """
  stdout = """
    Today
       1
    1  A . a a

    A pile   a to pile A   ^ hauled   + split   # obstacle   = exit   @ drain

    Units     Room  New  Left
    Pile A      30    8    22
    Hauled            0
    All snow          8

    Cost     New
    Pushing   21
    Hauling    0
    Total     21

    Fall 1
       1
    1  A a # #

    A pile   a to pile A   ^ hauled   + split   # obstacle   = exit   @ drain

    Units     Room  New  Left
    Pile A      22    3    19
    Hauled            0
    All snow          3

    Cost     New
    Pushing    3
    Hauling    0
    Total      3

    Winter
    Units     Room  Old  New  Melted  Left
    Pile A      30   11   11       0    19
    Hauled            0    0
    All snow         11   11

    Cost     Old  New
    Pushing   24   24
    Hauling    0    0
    Total     24   24
    Saved           0

    """
  expect_report(input, stdout)
}

test "a drain that's parked on at one fall gets only its own snow at the next" with scenarios {
  input = """
    .2.
    .@.
    pile A at 1 1 room 30
    truck 4
    fall 1
    parked from 2 2 to 2 2
    fall 1

    """
  stdout = """
    Today
       1
    1  A a .
    2  . @ .

    A pile   a to pile A   ^ hauled   + split   # obstacle   = exit   @ drain

    Units     Room  New  Left
    Pile A      30    2    28
    Hauled            0
    All snow          2

    Cost     New
    Pushing    2
    Hauling    0
    Total      2

    Fall 1
       1
    1  A a a
    2  a # a

    A pile   a to pile A   ^ hauled   + split   # obstacle   = exit   @ drain

    Units     Room  New  Left
    Pile A      28    4    24
    Hauled            0
    All snow          4

    Cost     New
    Pushing    7
    Hauling    0
    Total      7

    Fall 2
       1
    1  A a a
    2  a @ a

    A pile   a to pile A   ^ hauled   + split   # obstacle   = exit   @ drain

    Row 2, column 2: 1 to A

    Units     Room  New  Left
    Pile A      24    5    19
    Hauled            0
    All snow          5

    Cost     New
    Pushing    9
    Hauling    0
    Total      9

    Winter
    Units     Room  Old  New  Melted  Left
    Pile A      30   11   11       0    19
    Hauled            0    0
    All snow         11   11

    Cost     Old  New
    Pushing   18   18
    Hauling    0    0
    Total     18   18
    Saved           0

    """
  expect_report(input, stdout)
}

test "parking may overlap and wall a pile off, for today alone" with scenarios {
  input = """
    ..2
    #@.
    ...
    parked from 2 2 to 1 2
    parked from 2 1 to 2 2
    pile A at 1 1 room 20
    truck 9
    fall 1

    """
  stdout = """
    Today
       1
    1  A # ^
    2  # # .
    3  . . .

    A pile   a to pile A   ^ hauled   + split   # obstacle   = exit   @ drain

    Units     Room  New  Left
    Pile A      20    0    20
    Hauled            2
    All snow          2

    Cost     New
    Pushing    0
    Hauling   18
    Total     18

    Fall 1
       1
    1  A a a
    2  # @ a
    3  a a a

    A pile   a to pile A   ^ hauled   + split   # obstacle   = exit   @ drain

    Row 2, column 2: 1 to A

    Units     Room  New  Left
    Pile A      20    7    13
    Hauled            0
    All snow          7

    Cost     New
    Pushing   19
    Hauling    0
    Total     19

    Winter
    Units     Room  Old  New  Melted  Left
    Pile A      20    7    7       0    13
    Hauled            2    2
    All snow          9    9

    Cost     Old  New
    Pushing   19   19
    Hauling   18   18
    Total     37   37
    Saved           0

    """
  expect_report(input, stdout)
}

test "today's snow goes to the pile that will be walled off" with scenarios {
  input = """
    .3....
    pile A at 1 1 room 4
    pile B at 1 6 room 4
    truck 20
    fall 2
    parked from 1 5 to 1 4

    """
  stdout = """
    Today
       1       5
    1  A b . . . B

    A pile   a to pile A   ^ hauled   + split   # obstacle   = exit   @ drain

    Units     Room  New  Left
    Pile A       4    0     4
    Pile B       4    3     1
    Hauled            0
    All snow          3

    Cost     New
    Pushing   12
    Hauling    0
    Total     12

    Fall 1
       1       5
    1  A a a # # B

    A pile   a to pile A   ^ hauled   + split   # obstacle   = exit   @ drain

    Units     Room  New  Left
    Pile A       4    4     0
    Pile B       1    0     1
    Hauled            0
    All snow          4

    Cost     New
    Pushing    6
    Hauling    0
    Total      6

    Winter
    Units     Room  Old  New  Melted  Left
    Pile A       4    4    4       0     0
    Pile B       4    0    3       0     1
    Hauled            3    0
    All snow          7    7

    Cost     Old  New
    Pushing    4   18
    Hauling   60    0
    Total     64   18
    Saved          46

    """
  expect_report(input, stdout)
}

test "a pile that's walled off still thaws" with scenarios {
  input = """
    ...
    pile A at 1 1 room 0 holds 5
    truck 9
    fall 1 after thaw 2
    parked from 1 2 to 1 2
    fall 1

    """
  stdout = """
    Today
       1
    1  A . .

    A pile   a to pile A   ^ hauled   + split   # obstacle   = exit   @ drain

    Units     Room  New  Left
    Pile A       0    0     0
    Hauled            0
    All snow          0

    Cost     New
    Pushing    0
    Hauling    0
    Total      0

    Fall 1
       1
    1  A # ^

    A pile   a to pile A   ^ hauled   + split   # obstacle   = exit   @ drain

    Units     Room  New  Left
    Pile A       2    0     2
    Hauled            1
    All snow          1

    Cost     New
    Pushing    0
    Hauling    9
    Total      9

    Fall 2
       1
    1  A a a

    A pile   a to pile A   ^ hauled   + split   # obstacle   = exit   @ drain

    Units     Room  New  Left
    Pile A       2    2     0
    Hauled            0
    All snow          2

    Cost     New
    Pushing    3
    Hauling    0
    Total      3

    Winter
    Units     Room  Old  New  Melted  Left
    Pile A       0    2    2       2     0
    Hauled            1    1
    All snow          3    3

    Cost     Old  New
    Pushing    3    3
    Hauling    9    9
    Total     12   12
    Saved           0

    """
  expect_report(input, stdout)
}
