# Where the Snow Goes

This command helps a courtyard's caretakers clear its snow as cheaply as they can. You draw the yard in a text file, with its snow and the piles that still have room. The command tells you which pile to push each square's snow to, and what to leave for the truck. It can also plan a whole [winter](#winters) of snowfalls and thaws.

The caretakers' old C module, in old/, goes through the yard in reading order and sends each square's snow to the nearest pile with room. That fills the handy piles early, and leaves long pushes for the rest. This command keeps the old module's pushing distances, but plans all the squares together, by minimum-cost flow, and shows what that saves.

## Planning a day
Snow is counted in whole *units*. A unit can be any amount that you like, such as a scoopful, so long as you use it for both the snow and the piles' room. Pushing one unit one square up, down, left or right costs 1. The truck hauls a unit away from anywhere, for a price that you give on the same scale.

A yard file has a map, in which a digit is a square of paving with that many units of snow, `.` is bare paving, `#` is an obstacle, `=` is an exit and `@` is a drain. Its other lines place the piles by row and column, add any snow that a digit can't show, and give the truck's price. This is yards/february.txt:

```text
// An office courtyard in February. The corners by the door are nearly full.
########==##########
#.3333222222333344.#
#333322222222333444#
#33####22@222####44#
#33####222222####44#
#222222222222222333#
#2222211############
#.222211111111122..#
###==###############

pile A at 2 2 room 25
pile B at 2 19 room 30
pile C at 8 2 room 60
pile D at 8 19 room 90
snow 2 at 4 10  // on the drain
truck 40
```

To plan it, you need Stet and a C compiler. Run these commands in the project's top folder:

    stet build
    tmp/main yards/february.txt

The report has three parts:

- The map shows the new plan. A capital letter is a pile, and a small letter is a *patch*, or square of snow, that goes to that pile. `^` is a patch that's hauled, and `+` is one that's split between several places. A patch is listed below the map if it's split, or if it lies on an exit, a drain or a pile's own square.
- The first table counts units. Room is what a pile can take, Old is what it gets by the old nearest-pile rule, and New is what it gets by the new plan. Left is the room that it has after the new plan. All snow counts every unit that the file gives, and each of them is either piled or hauled.
- The second table has the cost of each plan, and how much the new one saves.

```text
   1       5        10        15        20
1  # # # # # # # # = = # # # # # # # # # #
2  # A a a a a a a a a a a + d d b b b B #
3  # c c c c c c d d d d d d d d d b b b #
4  # c c # # # # d d @ d d d # # # # + b #
5  # c c # # # # d d d d d d # # # # ^ ^ #
6  # c c c c c c d d d d d d d d d d d ^ #
7  # c c c c c c d # # # # # # # # # # # #
8  # C c c c c c d d d d d d d d d d . D #
9  # # # = = # # # # # # # # # # # # # # #

A pile   a to pile A   ^ hauled   + split   # obstacle   = exit   @ drain

Row 2, column 13: 1 to A, 2 to D
Row 4, column 10: 2 to D
Row 4, column 18: 3 to B, 1 hauled

Units     Room  Old  New  Left
Pile A      25   25   25     0
Pile B      30   30   30     0
Pile C      60   60   60     0
Pile D      90   90   90     0
Hauled           12   12
All snow        217  217

Cost      Old   New
Pushing  2728  2017
Hauling   480   480
Total    3208  2497
Saved           711
```

Both plans fill every pile and haul 12 units, but the new one has shorter pushes, and so costs 711 less.

If you name no file, the command reads standard input. If you move the program, keep the folder main.foreign beside it.

## The yard file
A file is made of the lines below. Rows and columns count from 1, at the top left. Numbers are whole, from 0 to 1000000000, and `//` begins a comment. Lines end with LF or CR LF, and a file with any other line break inside a line is refused.

| Line | Meaning |
|-|-|
| A row of the map | `.` is bare paving, a digit is paving with that many units of snow, `#` is an obstacle, `=` an exit and `@` a drain. All rows are the same width. |
| `pile LETTER at ROW COLUMN room UNITS` | A pile, from A to Z, with its remaining capacity. It needs its own letter and its own square of paving. The line may end with `holds UNITS`, the snow that's already in it, which is otherwise 0. Its room and what it holds add up to at most 1000000000. |
| `snow UNITS at ROW COLUMN` | Adds snow to a square, for a deep drift, an exit or a drain. The square can't be an obstacle. |
| `truck PRICE` | The cost of hauling one unit from anywhere. This line is required. |
| `fall DEPTH`, or `fall DEPTH after thaw UNITS` | Begins the next snowfall of a [winter](#winters). |
| `parked from ROW COLUMN to ROW COLUMN` | Blocks a rectangle for one fall, where a van or a skip is [parked](#parking). |

A map is read as it's drawn, so a file is refused at the first row that breaks one of these rules:

- The rows stand on consecutive lines. Blank lines, comments and statements may come before and after the map, but not between its rows.
- Every row has the same indentation as the first, character for character, so a tab never equals spaces. An indented map still starts at column 1, and a row may end in spaces or a comment. Draw ground outside the yard with `#`.

Beware that a ruled line such as `====`, or a date such as `8.1.2027`, is read as a row of the map if it touches the map and is just as wide, since nothing tells it from one. Put `//` before it.

In a file with no `fall` line, if the truck's price is no lower than the longest push, the truck only takes snow that has nowhere else to go. At a lower price, it also takes snow wherever that makes the plan cheaper, even if a pile has room.

## Winters
Planning one snowfall at a time fills the handy corners early. If the file gives the falls and thaws that you expect, they're all planned together with today's snow.

- `fall DEPTH` puts DEPTH units on every square, exits and drains included, except obstacles, what's parked at that fall and the piles' own squares. There may be up to 200 falls, and the piles come before the first.
- With `after thaw UNITS`, each pile first loses UNITS, or all that it holds if that's less, and gains that much room. Unused thaw isn't carried forward. The snow that a pile `holds` at the start can melt, but never moves, and isn't counted in All snow.
- The map's digits, wherever the map stands, and the `snow`, `parked` and `truck` lines before the first `fall`, are today's. Today's price is required.
- A later `snow` or `parked` line belongs to the fall above it. A later `truck` line, at most one for each fall, sets the price from that fall on.

Each fall is all piled or hauled before the next thaw or fall, and piled snow stays until it melts. The old plan applies the nearest-pile rule to each fall in turn, with its own piles and the same thaws. The new plan is the cheapest for the whole winter, and among those, one that hauls the least. It may pass over a pile with room, even for the truck, to keep that room for later, so a single fall may cost more.

This is yards/winter.txt:

```text
// A passage with one small pile. The truck will be dearer at the next fall.
..4=
pile A at 1 1 room 5 holds 3
truck 10

fall 2 after thaw 2
truck 50
```

The new plan hauls 3 of today's units while the truck is cheap, and so has room for all of the next fall:

```text
Today
   1
1  A . + =

A pile   a to pile A   ^ hauled   + split   # obstacle   = exit   @ drain

Row 1, column 3: 1 to A, 3 hauled

Units     Room  New  Left
Pile A       5    1     4
Hauled            3
All snow          4

Cost     New
Pushing    2
Hauling   30
Total     32

Fall 1
   1
1  A a a =

A pile   a to pile A   ^ hauled   + split   # obstacle   = exit   @ drain

Row 1, column 4: 2 to A

Units     Room  New  Left
Pile A       6    6     0
Hauled            0
All snow          6

Cost     New
Pushing   12
Hauling    0
Total     12

Winter
Units     Room  Old  New  Melted  Left
Pile A       5    7    7       2     0
Hauled            3    3
All snow         10   10

Cost     Old  New
Pushing   12   14
Hauling  150   30
Total    162   44
Saved         118
```

In each fall's section, Room is what the pile has under the new plan, after the thaw. Winter sums the sections. Its Room is the pile line's, Melted is what the pile lost under the new plan, and Left is its room after the last fall.

## Parking
A `parked` line names a rectangle by two opposite corners, in either order, with both included. It belongs to the fall above it, or to today if there's none. For that fall alone, its squares count as obstacles. They're drawn as `#`, both plans push around them, and the fall's own depth doesn't land on them. At the next fall they're as the map has them again, and get only that fall's snow, so repeat the line for a van that stays.

```text
3...
....
..@2
pile A at 1 4 room 9
truck 40
parked from 1 2 to 2 3
```

Here the 3 units at the top left go around by the bottom row, which is 7 steps where it would have been 3. The report begins with this map:

```text
   1
1  a # # A
2  . # # .
3  . . @ a
```

- A fall may have many such lines. They may overlap, and may cover obstacles, exits and drains. A pile that they wall off still thaws as usual.
- A rectangle over a pile is refused, and so is a pile on a square that an earlier line has parked on.
- A rectangle is also refused if a digit or an earlier `snow` line has given that same fall any snow under it, and the first such square in reading order is named. The digits are today's. A digit 0, a `snow 0` and another fall's snow don't count.
- A later `snow` line for one of its squares in the same fall is refused, even for 0 units, as on any obstacle.

## Exit codes
| Code | Meaning |
|-|-|
| 0 | The report was printed. |
| 1 | The yard file has a mistake, which the message describes. |
| 2 | An option is wrong, the file can't be read, or main.foreign is missing. |
| 3 | Some of the output was lost. |
| 101 | One of the [checks](#whats-checked-on-every-run) failed, or the C module ran out of memory. |

## Time and memory
A single day on a yard of 200 by 200 squares with 26 piles takes about 2 seconds. One of 500 by 500 takes 10 to 20 seconds and 900 MB if every square has snow, and one of 1000 by 1000 about 35 seconds and 3.5 GB.

For winters, these are the longest times that were measured, over plain ones and random ones with thaws, parking and changing prices:

| Yard | Piles | Falls | Seconds |
|-|-|-|-|
| 30 by 30 | 8 | 30 | 0.1 |
| 30 by 30 | 8 | 200 | 0.7 |
| 30 by 30 | 26 | 200 | 4.7 |
| 60 by 60 | 8 | 200 | 2.3 |

A winter's memory grows with the snowy squares of all the falls together, by about 0.7 KB for each with 8 piles, and 2 KB with 26.

## What's proved
The compiler proves these rules for every input, before the program runs:

- No pile sits on an exit, a drain or an obstacle, no two piles share a letter or a square, and no snow lies on an obstacle.
- Adding snow or a pile to a square puts it there, and changes nothing else. It's refused only if it breaks one of those rules or the limit on a square's snow.
- Once a digit or a `snow` line has put snow on a square, no statement takes any of it away.
- Parking on a rectangle turns just those squares into obstacles, so no way to a pile crosses them. It's refused exactly when a pile stands there, or there's snow there besides the fall's own depth.
- Each new fall starts with nothing parked and none of the earlier snow. It has its depth on every square but the map's obstacles and the piles' own.
- The checks in the next section use each fall's own snow, obstacles, thaw and price, and each pile's own room and what it holds.
- The report is made from the same plans that passed those checks.

## What's checked on every run
The C module isn't proved, and nor are the two solvers that find the new plan, one for a single day and one for a winter. So the program checks their answers each time that it runs, and stops without a report if one is wrong. It's proved that answers which pass keep the rules below, in which a fall's obstacles include what's parked then.

- Each patch has its own distance to each pile, which is the length of a shortest way around the obstacles. A pile counts as out of reach only if there's no way to it. Right distances always pass this check.
- In both plans, every patch of every fall is piled or hauled, in whole units, and each fall's totals add up to all its snow.
- In both plans, no pile ever gets more than it then has room for, and every push has a way around the obstacles, of the length that it's charged for.
- Only snow that's in a pile melts, and no more than the thaw. However warm it was earlier, a run of falls puts no more on a pile than it can hold, plus the thaws between them.
- The old plan follows the nearest-pile rule: at each fall, in reading order, no patch passes over a pile that has room, for a farther one or for the truck.
- Over the whole winter, the new plan costs no more than the old one, or than any other plan that keeps these rules.
- The new plan hauls nothing that a pile would take for the same cost or less, without overfilling then or later.

## What's only tested
No proof or check above covers the following. It's tested on fixed examples, and most of it on random ones too.

- **The file is read correctly.** That includes which squares and numbers a line names, which fall it belongs to, which truck price applies, and what a refusal says. It also includes that a map is read as it's drawn or else refused, and that every unit which the file gives reaches the report.
- **The report is written correctly.** That includes drawing the maps, and working out the tables' figures, such as Melted, Left and Saved, from the plans.
- **A good file gets a report.** A wrong answer from the C module or a solver would be caught, but only tests show that their answers pass.
- **The new plan hauls the least** of all the plans that are equally cheap.
- **The same file always gets the same plan,** even where several are equally good.
- **A small yard's longest winter is planned in time,** by the limit in NOTES.md.

To run the proofs and then all the tests, use `stet prove --thorough` and `stet test --thorough --scripts`.
