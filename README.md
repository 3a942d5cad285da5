# Where the Snow Goes

Plans which pile each patch of a courtyard's snow is pushed to, and what's left for the truck. The caretakers' old C module, in old/, measures the pushing distances and sends each patch to the nearest pile with room. This command keeps those distances, assigns all the patches together by minimum-cost flow, and shows what that saves.

## Running it
You need Stet and a C compiler. Keep the folder main.foreign beside the program.

    stet build
    tmp/main yards/february.txt

With no file, it reads standard input. That file is:

```text
// An office courtyard in February. The corners by the door are nearly full.
########==##########
#.3333222222333344.#
#333322222222333444#
#33####22@222####44#
#33####222222####44#
#222222222222222333#
#2222211############
#.222211111111122..#
###==###############

pile A at 2 2 room 25
pile B at 2 19 room 30
pile C at 8 2 room 60
pile D at 8 19 room 90
snow 2 at 4 10  // on the drain
truck 40
```

It prints:

```text
   1       5        10        15        20
1  # # # # # # # # = = # # # # # # # # # #
2  # A a a a a a a a a a a + d d b b b B #
3  # c c c c c c d d d d d d d d d b b b #
4  # c c # # # # d d @ d d d # # # # + b #
5  # c c # # # # d d d d d d # # # # ^ ^ #
6  # c c c c c c d d d d d d d d d d d ^ #
7  # c c c c c c d # # # # # # # # # # # #
8  # C c c c c c d d d d d d d d d d . D #
9  # # # = = # # # # # # # # # # # # # # #

A pile   a to pile A   ^ hauled   + split   # obstacle   = exit   @ drain

Row 2, column 13: 1 to A, 2 to D
Row 4, column 10: 2 to D
Row 4, column 18: 3 to B, 1 hauled

Units     Room  Old  New  Left
Pile A      25   25   25     0
Pile B      30   30   30     0
Pile C      60   60   60     0
Pile D      90   90   90     0
Hauled           12   12
All snow        217  217

Cost      Old   New
Pushing  2728  2017
Hauling   480   480
Total    3208  2497
Saved           711
```

The map shows the new plan, and Left is the room that a pile has after it. A patch is listed below the map if it's split, or if it lies on an exit, a drain or a pile's own square.

The exit code is 1 for a mistake in the yard file, 2 for a wrong option or a file that can't be read, and 3 if output was lost.

## The yard file
| Line | Meaning |
|-|-|
| A row of the map | `.` is bare paving, a digit is paving with that many units of snow, `#` is an obstacle, `=` an exit and `@` a drain. All rows are the same width. |
| `pile LETTER at ROW COLUMN room UNITS` | A pile, from A to Z, with its remaining capacity. |
| `snow UNITS at ROW COLUMN` | Adds snow to a square, for a deep drift, an exit or a drain. |
| `truck PRICE` | The cost of hauling one unit from anywhere. This line is required. |

Pushing one unit one square up, down, left or right costs 1. At a price no lower than the longest push, the truck only takes snow that has nowhere else to go. At a lower price, it also takes snow wherever that makes the plan cheaper.

Rows and columns count from 1, at the top left. Numbers are whole, from 0 to 1000000000. `//` begins a comment.

A yard of 200 by 200 squares with 26 piles takes about 2 seconds. One of 500 by 500 takes about 12 seconds and 750 MB.

## What's proved
- No pile sits on an exit, a drain or an obstacle.
- The planners are given the yard's full amount of snow, and each pile's remaining capacity.

## What's checked on every run
The C module and the flow solver aren't proved, so their plans are checked, and the program panics sooner than print one that fails. It's proved that plans which pass keep these rules, taking the measured distances as given:

- Every patch's snow is piled or hauled, in whole units, and the totals add up to all the snow.
- No pile gets more than it has room for, or any snow from a patch that can't reach it.
- The new plan costs no more than the old one, or than any other plan that keeps these rules.

## What's only tested
- That the plans pass those checks.
- The C module's distances around obstacles and its nearest-pile rule, each against a plain version.
- That nothing is hauled which a pile with room would take as cheaply.
- Reading the yard file, and printing the map and the tables.
