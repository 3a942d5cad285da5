# Where the Snow Goes

Plans which pile each patch of a courtyard's snow is pushed to, and what's left for the truck. The caretakers' old C module, in old/, measures the pushing distances and sends each patch to the nearest pile with room. This command keeps those distances, assigns all the patches together by minimum-cost flow, and shows what that saves. It can also plan a whole [winter](#winters) of falls and thaws.

## Running it
You need Stet and a C compiler. Keep the folder main.foreign beside the program.

    stet build
    tmp/main yards/february.txt

With no file, it reads standard input. That file is:

```text
// An office courtyard in February. The corners by the door are nearly full.
########==##########
#.3333222222333344.#
#333322222222333444#
#33####22@222####44#
#33####222222####44#
#222222222222222333#
#2222211############
#.222211111111122..#
###==###############

pile A at 2 2 room 25
pile B at 2 19 room 30
pile C at 8 2 room 60
pile D at 8 19 room 90
snow 2 at 4 10  // on the drain
truck 40
```

It prints:

```text
   1       5        10        15        20
1  # # # # # # # # = = # # # # # # # # # #
2  # A a a a a a a a a a a + d d b b b B #
3  # c c c c c c d d d d d d d d d b b b #
4  # c c # # # # d d @ d d d # # # # + b #
5  # c c # # # # d d d d d d # # # # ^ ^ #
6  # c c c c c c d d d d d d d d d d d ^ #
7  # c c c c c c d # # # # # # # # # # # #
8  # C c c c c c d d d d d d d d d d . D #
9  # # # = = # # # # # # # # # # # # # # #

A pile   a to pile A   ^ hauled   + split   # obstacle   = exit   @ drain

Row 2, column 13: 1 to A, 2 to D
Row 4, column 10: 2 to D
Row 4, column 18: 3 to B, 1 hauled

Units     Room  Old  New  Left
Pile A      25   25   25     0
Pile B      30   30   30     0
Pile C      60   60   60     0
Pile D      90   90   90     0
Hauled           12   12
All snow        217  217

Cost      Old   New
Pushing  2728  2017
Hauling   480   480
Total    3208  2497
Saved           711
```

No snow is lost. If a file is accepted, every unit that its digits and `snow` lines give is piled or hauled, and counted in All snow.

The map shows the new plan, and Left is the room that a pile has after it. A patch is listed below the map if it's split, or if it lies on an exit, a drain or a pile's own square.

The exit code is 1 for a mistake in the yard file, 2 for a wrong option, a file that can't be read or a missing main.foreign, 3 if output was lost, and 101 if one of the checks below fails or the C module runs out of memory.

## The yard file
| Line | Meaning |
|-|-|
| A row of the map | `.` is bare paving, a digit is paving with that many units of snow, `#` is an obstacle, `=` an exit and `@` a drain. All rows are the same width. |
| `pile LETTER at ROW COLUMN room UNITS` | A pile, from A to Z, with its remaining capacity. The line may end with `holds UNITS`, the snow that's already in it, which is otherwise 0. The two add up to at most 1000000000. |
| `snow UNITS at ROW COLUMN` | Adds snow to a square, for a deep drift, an exit or a drain. |
| `truck PRICE` | The cost of hauling one unit from anywhere. This line is required. |
| `fall DEPTH`, or `fall DEPTH after thaw UNITS` | Begins the next snowfall of a [winter](#winters). |
| `parked from ROW COLUMN to ROW COLUMN` | Blocks a rectangle for one fall, where a van or a skip is [parked](#parking). |

A map is read as it's drawn, so a file is refused at the first row that breaks one of these rules:

- The rows stand on consecutive lines. Blank lines, comments and statements may come before and after the map, but not between its rows.
- Every row has the same indentation as the first, character for character, so a tab never equals spaces. An indented map still starts at column 1, and a row may end in spaces or a comment. Draw ground outside the yard with `#`.

Beware that a ruled line such as `====`, or a date such as `8.1.2027`, is read as a row of the map if it touches the map and is just as wide, since nothing tells it from one. Put `//` before it.

Pushing one unit one square up, down, left or right costs 1. In a file with no `fall` line, at a price no lower than the longest push, the truck only takes snow that has nowhere else to go. At a lower price, it also takes snow wherever that makes the plan cheaper.

Rows and columns count from 1, at the top left. Numbers are whole, from 0 to 1000000000. `//` begins a comment. Lines end with LF or CR LF, and a file with any other line break inside a line is refused.

A yard of 200 by 200 squares with 26 piles takes about 2 seconds. One of 500 by 500 takes about 10 seconds and 900 MB if every square has snow, and one of 1000 by 1000 about 35 seconds and 3.5 GB.

## Winters
Planning one snowfall at a time fills the handy corners early. If the file gives the falls and thaws that you expect, they're all planned together with today's snow.

- `fall DEPTH` puts DEPTH units on every square, exits and drains included, except obstacles, what's parked at that fall and the piles' own squares. There may be up to 200 falls, and the piles come before the first.
- With `after thaw UNITS`, each pile first loses UNITS, or all that it holds if that's less, and gains that much room. Unused thaw isn't carried forward. The snow that a pile `holds` at the start can melt, but never moves, and isn't counted in All snow.
- The map's digits, wherever the map stands, and the `snow`, `parked` and `truck` lines before the first `fall`, are today's. Today's price is required.
- A later `snow` or `parked` line belongs to the fall above it. A later `truck` line, at most one for each fall, sets the price from that fall on.

Each fall is all piled or hauled before the next thaw or fall, and piled snow stays until it melts. The old plan applies the nearest-pile rule to each fall in turn, with its own piles and the same thaws. The new plan is the cheapest for the whole winter, and among those, one that hauls the least. The same file always gets the same plan. It may pass over a pile with room, even for the truck, to keep that room for later, so a single fall may cost more.

This is yards/winter.txt:

```text
// A passage with one small pile. The truck will be dearer at the next fall.
..4=
pile A at 1 1 room 5 holds 3
truck 10

fall 2 after thaw 2
truck 50
```

The new plan hauls 3 of today's units while the truck is cheap, and so has room for all of the next fall:

```text
Today
   1
1  A . + =

A pile   a to pile A   ^ hauled   + split   # obstacle   = exit   @ drain

Row 1, column 3: 1 to A, 3 hauled

Units     Room  New  Left
Pile A       5    1     4
Hauled            3
All snow          4

Cost     New
Pushing    2
Hauling   30
Total     32

Fall 1
   1
1  A a a =

A pile   a to pile A   ^ hauled   + split   # obstacle   = exit   @ drain

Row 1, column 4: 2 to A

Units     Room  New  Left
Pile A       6    6     0
Hauled            0
All snow          6

Cost     New
Pushing   12
Hauling    0
Total     12

Winter
Units     Room  Old  New  Melted  Left
Pile A       5    7    7       2     0
Hauled            3    3
All snow         10   10

Cost     Old  New
Pushing   12   14
Hauling  150   30
Total    162   44
Saved         118
```

In each fall's section, Room is what the pile has under the new plan, after the thaw. Winter sums the sections. Its Room is the pile line's, Melted is what the pile lost under the new plan, and Left is its room after the last fall.

These are the longest times that were measured, over plain winters and random ones with thaws, parking and changing prices:

| Yard | Piles | Falls | Seconds |
|-|-|-|-|
| 30 by 30 | 8 | 30 | 0.1 |
| 30 by 30 | 8 | 200 | 0.7 |
| 30 by 30 | 26 | 200 | 4.7 |
| 60 by 60 | 8 | 200 | 2.3 |

Memory grows with the snowy squares of all the falls together, by about 0.7 KB for each with 8 piles, and 2 KB with 26.

## Parking
A `parked` line names a rectangle by two opposite corners, in either order, with both included. It belongs to the fall above it, or to today if there's none. For that fall alone, its squares count as obstacles. They're drawn as `#`, both plans push around them, and the fall's own depth doesn't land on them. At the next fall they're as the map has them again, and get only that fall's snow, so repeat the line for a van that stays.

```text
3...
....
..@2
pile A at 1 4 room 9
truck 40
parked from 1 2 to 2 3
```

Here the 3 units at the top left go around by the bottom row, which is 7 steps where it would have been 3:

```text
   1
1  a # # A
2  . # # .
3  . . @ a
```

- A fall may have many such lines. They may overlap, and may cover obstacles, exits and drains. A pile that they wall off still thaws as usual.
- A rectangle over a pile is refused, and so is a pile on a square that an earlier line has parked on.
- A rectangle is also refused if a digit or an earlier `snow` line has given that same fall any snow under it, and the first such square in reading order is named. The digits are today's. A digit 0, a `snow 0` and another fall's snow don't count.
- A later `snow` line for one of its squares in the same fall is refused, even for 0 units, as on any obstacle.

## What's proved
These rules are proved:

- No pile sits on an exit, a drain or an obstacle, no two piles share a letter or a square, and no snow lies on an obstacle.
- Adding snow or a pile to a square puts it there, and changes nothing else. It's refused only if it breaks one of those rules or the limit on a square's snow.
- Once a digit or a `snow` line has put snow on a square, no statement takes any of it away.
- Parking on a rectangle turns just those squares into obstacles, so no way to a pile crosses them. It's refused exactly when a pile stands there, or there's snow there besides the fall's own depth.
- Each new fall starts with nothing parked and none of the earlier snow. It has its depth on every square but the map's obstacles and the piles' own.
- The checks below use each fall's own snow, obstacles, thaw and price, and each pile's own room and what it holds.
- The report is made from the same plans that passed those checks.

Two jobs are only tested, and no rule here or in the next section covers them:

- **Reading the file.** That includes which squares and numbers a line names, which fall it belongs to, which truck price applies to each fall, and what a refusal says.
- **Writing the report.** That includes drawing the maps, and working out the tables' figures, such as Melted, Left and Saved, from the plans.

## What's checked on every run
The C module and the flow solvers, one for a single day and one for winters, aren't proved, so their answers are checked, and the program panics sooner than print a report from one that fails. It's proved that answers which pass keep these rules, in which a fall's obstacles include what's parked then:

- Each patch has its own distance to each pile, which is the length of a shortest way around the obstacles. A pile counts as out of reach only if there's no way to it. Right distances always pass this check.
- In both plans, every patch of every fall is piled or hauled, in whole units, and each fall's totals add up to all its snow.
- In both plans, no pile ever gets more than it then has room for, and every push has a way around the obstacles, of the length that it's charged for.
- Only snow that's in a pile melts, and no more than the thaw. However warm it was earlier, a run of falls puts no more on a pile than it can hold, plus the thaws between them.
- The old plan follows the nearest-pile rule: at each fall, in reading order, no patch passes over a pile that has room, for a farther one or for the truck.
- Over the whole winter, the new plan costs no more than the old one, or than any other plan that keeps these rules.
- The new plan hauls nothing that a pile would take for the same cost or less, without overfilling then or later.

## What's only tested
- That the C module's and the solvers' answers pass those checks, so that there is a report. The distances are also compared with a plain search, on random yards of up to 30 by 30, and the old plan with a plain version of its rule.
- That the new plan hauls the least among equally cheap plans. Small winters are compared with trying every destination for every unit.
- That a winter of 200 falls on a yard of 30 by 30 takes under a minute, on two plain winters and six random ones, and that one of them gets the same report twice.
- That a file with no `fall` or `parked` line gets the report that it always did, on a few fixed yards, one of them full of ties.
- That in a file that's accepted, every unit of its digits and `snow` lines reaches the report, where it's piled or hauled and counted in All snow. Random files get `snow`, `parked` and `fall` lines in any order.
- That a map is read as it's drawn, or refused. Random files get uneven indentation and lines between their rows, and in any that's accepted, each square must be where an editor shows its symbol.
- Reading the yard file and printing the report. Comments, line endings, the whole map's indentation and blank lines around it are varied at random, to see that they change nothing. Random yards and winters, with parking and without, are written out as files, and their reports are read back to see that the map, the list, the totals and the costs all describe one valid plan for that file. On a yard of 200 by 200, the map and the list are added up and compared with the totals. On winters of 30 and 200 falls, each pile's room and melted snow are followed through the sections.
