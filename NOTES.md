# Notes

## Open questions
None.

## Rules that must always hold
1. Every unit of snow is either piled or hauled, before the next thaw or fall. None is lost, invented
   or cut into fractions. In a file that's accepted, every unit that a digit or a `snow` line gives
   is counted in All snow.
2. At no time does a pile get more snow than it then has room for.
3. No pile sits on an exit or a drain.
4. In neither plan is snow pushed through an obstacle. What's parked is an obstacle at its own fall,
   and at no other.
5. Over the whole winter, the new plan never costs more than the old one, or than any other plan that
   keeps these rules, though a single fall may. Among equally cheap plans it hauls the least, so we
   never pay for a truck when a pile would take the snow for the same cost or less, without
   overfilling then or later.
6. The old cost, and so the saving, is that of the nearest-pile rule in old/ on the same yard, applied
   to each fall in turn, with its own piles and the same thaws.
7. A map is read as it's drawn, or refused. Squares are neighbors only if their symbols stand side
   by side, or one directly above the other, in the file.
8. Only snow that's in a pile can melt, and unused thaw isn't carried forward. Piled snow never
   moves.
9. The same file always gets the same plan, even where several are equally good.

## Other rules
- The nearest-pile rule gives a tie to the earlier letter, and sends what doesn't fit on to the next
  nearest pile. It never looks at the truck's price.
- A pile may stand next to an exit or a drain, and a push may cross either, or a pile's square.
- Snow that's walled off from every pile is hauled at the usual price.
- A `snow` line may put snow on a pile's own square, in any fall.
- A square holds at most 1000000000 units in each fall.
- `fall 0` counts as a fall, and gets its section. Today isn't one of the 200.
- A yard of 30 by 30, with up to 26 piles and 200 falls, takes under a minute, also with thaws,
  parking and changing prices. Other yards may take the time that README.md gives, and a winter's
  memory has no limit.
- Only one mistake is reported, with its line's number if it has one. A forbidden line break comes
  first, then the map's earliest faulty row, then the statements. Within a row, the order is a wrong
  symbol, a wrong width, a gap before it, and its indentation. Within a statement, it's a pile after
  a fall, a wrong form, a second price or a 201st fall, and then its values. In a `parked` line,
  those are the first corner, the second, any pile under it, and then any snow that was entered
  there. A missing price for today is last.
- If a `parked` line covers several piles, the earliest letter is named. A pile on a square that an
  earlier line has parked on is refused as being on an obstacle, whatever is under it.
- A line that begins with a letter is a statement, so between two rows it's a gap, even if it was
  meant as a row.
- A byte order mark isn't indentation. A stray CR or form feed before a row is, and at the end of a
  line it's ignored.
