// Reports for several falls, with thaws and changing prices.
import server/scenarios
import ../main { expect_report }

test "today's snow is hauled to keep the room for a dearer fall" with scenarios {
  input = """
    ..4
    pile A at 1 1 room 4
    truck 10
    fall 2
    truck 50

    """
  stdout = """
    Today
       1
    1  A . ^

    A pile   a to pile A   ^ hauled   + split   # obstacle   = exit   @ drain

    Units     Room  New  Left
    Pile A       4    0     4
    Hauled            4
    All snow          4

    Cost     New
    Pushing    0
    Hauling   40
    Total     40

    Fall 1
       1
    1  A a a

    A pile   a to pile A   ^ hauled   + split   # obstacle   = exit   @ drain

    Units     Room  New  Left
    Pile A       4    4     0
    Hauled            0
    All snow          4

    Cost     New
    Pushing    6
    Hauling    0
    Total      6

    Winter
    Units     Room  Old  New  Melted  Left
    Pile A       4    4    4       0     0
    Hauled            4    4
    All snow          8    8

    Cost     Old  New
    Pushing    8    6
    Hauling  200   40
    Total    208   46
    Saved         162

    """
  expect_report(input, stdout)
}

test "a later snow line adds to the fall above it" with scenarios {
  input = """
    ..3..=
    @####.
    pile A at 1 1 room 6
    pile B at 2 6 room 20
    truck 40

    fall 1  // Tuesday
    snow 2 at 2 1
    fall 0  // only drifts
    snow 1 at 1 1
    snow 1 at 1 2

    """
  stdout = """
    Today
       1       5
    1  A . b . . =
    2  @ # # # # B

    A pile   a to pile A   ^ hauled   + split   # obstacle   = exit   @ drain

    Units     Room  New  Left
    Pile A       6    0     6
    Pile B      20    3    17
    Hauled            0
    All snow          3

    Cost     New
    Pushing   12
    Hauling    0
    Total     12

    Fall 1
       1       5
    1  A a b b b =
    2  @ # # # # B

    A pile   a to pile A   ^ hauled   + split   # obstacle   = exit   @ drain

    Row 1, column 6: 1 to B
    Row 2, column 1: 3 to A

    Units     Room  New  Left
    Pile A       6    4     2
    Pile B      17    4    13
    Hauled            0
    All snow          8

    Cost     New
    Pushing   14
    Hauling    0
    Total     14

    Fall 2
       1       5
    1  A a . . . =
    2  @ # # # # B

    A pile   a to pile A   ^ hauled   + split   # obstacle   = exit   @ drain

    Row 1, column 1: 1 to A

    Units     Room  New  Left
    Pile A       2    2     0
    Pile B      13    0    13
    Hauled            0
    All snow          2

    Cost     New
    Pushing    1
    Hauling    0
    Total      1

    Winter
    Units     Room  Old  New  Melted  Left
    Pile A       6    6    6       0     0
    Pile B      20    7    7       0    13
    Hauled            0    0
    All snow         13   13

    Cost     Old  New
    Pushing   47   27
    Hauling    0    0
    Total     47   27
    Saved          20

    """
  expect_report(input, stdout)
}

test "a thaw frees no more room than a pile has snow" with scenarios {
  input = """
    .....
    pile A at 1 1 room 0 holds 5
    pile B at 1 5 room 2
    truck 9
    fall 2 after thaw 3
    truck 20
    fall 3 after thaw 100

    """
  stdout = """
    Today
       1       5
    1  A . . . B

    A pile   a to pile A   ^ hauled   + split   # obstacle   = exit   @ drain

    Units     Room  New  Left
    Pile A       0    0     0
    Pile B       2    0     2
    Hauled            0
    All snow          0

    Cost     New
    Pushing    0
    Hauling    0
    Total      0

    Fall 1
       1       5
    1  A a + b B

    A pile   a to pile A   ^ hauled   + split   # obstacle   = exit   @ drain

    Row 1, column 3: 1 to A, 1 hauled

    Units     Room  New  Left
    Pile A       3    3     0
    Pile B       2    2     0
    Hauled            1
    All snow          6

    Cost     New
    Pushing    6
    Hauling   20
    Total     26

    Fall 2
       1       5
    1  A a + + B

    A pile   a to pile A   ^ hauled   + split   # obstacle   = exit   @ drain

    Row 1, column 3: 2 to A, 1 hauled
    Row 1, column 4: 2 to B, 1 hauled

    Units     Room  New  Left
    Pile A       5    5     0
    Pile B       2    2     0
    Hauled            2
    All snow          9

    Cost     New
    Pushing    9
    Hauling   40
    Total     49

    Winter
    Units     Room  Old  New  Melted  Left
    Pile A       0    8    8       8     0
    Pile B       2    4    4       2     0
    Hauled            3    3
    All snow         15   15

    Cost     Old  New
    Pushing   17   15
    Hauling   60   60
    Total     77   75
    Saved           2

    """
  expect_report(input, stdout)
}

test "a fall is hauled wherever its own price is lower than the push" with scenarios {
  input = """
    ..2#1
    pile A at 1 1 room 9
    truck 2
    fall 1
    truck 1

    """
  stdout = """
    Today
       1       5
    1  A . a # ^

    A pile   a to pile A   ^ hauled   + split   # obstacle   = exit   @ drain

    Units     Room  New  Left
    Pile A       9    2     7
    Hauled            1
    All snow          3

    Cost     New
    Pushing    4
    Hauling    2
    Total      6

    Fall 1
       1       5
    1  A a ^ # ^

    A pile   a to pile A   ^ hauled   + split   # obstacle   = exit   @ drain

    Units     Room  New  Left
    Pile A       7    1     6
    Hauled            2
    All snow          3

    Cost     New
    Pushing    1
    Hauling    2
    Total      3

    Winter
    Units     Room  Old  New  Melted  Left
    Pile A       9    4    3       0     6
    Hauled            2    3
    All snow          6    6

    Cost     Old  New
    Pushing    7    5
    Hauling    3    4
    Total     10    9
    Saved           1

    """
  expect_report(input, stdout)
}

test "a winter's costs may pass 64 bits" with scenarios {
  input = """
    .....................
    pile A at 1 1 room 1000000000
    truck 5
    fall 1000000000
    truck 1000000000

    """
  stdout = """
    Today
       1       5        10        15        20
    1  A . . . . . . . . . . . . . . . . . . . .

    A pile   a to pile A   ^ hauled   + split   # obstacle   = exit   @ drain

    Units           Room  New        Left
    Pile A    1000000000    0  1000000000
    Hauled                  0
    All snow                0

    Cost     New
    Pushing    0
    Hauling    0
    Total      0

    Fall 1
       1       5        10        15        20
    1  A a ^ ^ ^ ^ ^ ^ ^ ^ ^ ^ ^ ^ ^ ^ ^ ^ ^ ^ ^

    A pile   a to pile A   ^ hauled   + split   # obstacle   = exit   @ drain

    Units           Room          New  Left
    Pile A    1000000000   1000000000     0
    Hauled                19000000000
    All snow              20000000000

    Cost                      New
    Pushing            1000000000
    Hauling  19000000000000000000
    Total    19000000001000000000

    Winter
    Units           Room          Old          New  Melted  Left
    Pile A    1000000000   1000000000   1000000000       0     0
    Hauled                19000000000  19000000000
    All snow              20000000000  20000000000

    Cost                      Old                   New
    Pushing            1000000000            1000000000
    Hauling  19000000000000000000  19000000000000000000
    Total    19000000001000000000  19000000001000000000
    Saved                                             0

    """
  expect_report(input, stdout)
}
