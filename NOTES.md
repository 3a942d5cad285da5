# Notes

## Open questions
None.

## Rules that must always hold
1. Every unit of snow is either piled or hauled, before the next thaw or fall. None is lost, invented
   or cut into fractions. In a file that's accepted, every unit that a digit or a `snow` line gives
   is counted in All snow.
2. At no time does a pile get more snow than it then has room for.
3. No pile sits on an exit or a drain.
4. In neither plan is snow pushed through an obstacle, or across a square while something is parked
   on it.
5. Over the whole winter, the new plan never costs more than the old one, or than any other plan that
   keeps these rules, and among equally cheap plans it hauls the least. A single fall may cost more.
6. We never pay for a truck when a pile would take the snow for the same cost or less, without
   overfilling then or later.
7. The old cost, and so the saving, is that of the nearest-pile rule on the same yard, applied to
   each fall in turn, with its own piles and the same thaws.
8. A map is read as it's drawn, or refused. Squares are neighbors only if their symbols stand side
   by side, or one directly above the other, in the file.
9. Only snow that's in a pile can melt, and unused thaw isn't carried forward. Piled snow never
   moves.
10. A file with no `fall` line that's accepted gets exactly the report that it always did, even where
    several plans are equally good. A winter may get any of its equally good plans, but the same file
    always gets the same one.
11. What's parked at one fall blocks no other fall.

## Other rules
- A file is refused, with the line's number, if it puts a pile on an exit, a drain, an obstacle or
  another pile, uses a letter twice, puts snow on an obstacle or prices the truck twice for one
  fall.
- A file is also refused if it parks over a pile, and the earliest such letter is named. A pile on a
  square that an earlier line has parked on is refused as being on an obstacle, whatever is under it.
- A pile may stand next to an exit or a drain.
- A square holds at most 1000000000 units in each fall, since the flow solver counts in 32 bits.
- Snow that's walled off from every pile is hauled at the usual price.
- A yard of 30 by 30, with up to 26 piles and 200 falls, takes under a minute, also with thaws,
  parking and changing prices.
- Only one mistake is reported. A forbidden line break comes first, then the map's earliest faulty
  row, then the statements. Within a row, the order is a wrong symbol, a wrong width, a gap before
  it, and its indentation. Within a statement, it's a pile after a fall, a wrong form, a second
  price or a 201st fall, and then its values. In a `parked` line, those are the first corner, the
  second, any pile under it, and then any snow that was entered there. A missing price for today is
  last.
- A `snow` line may put a fall's snow on a pile's own square, as it may today's.
- `fall 0` counts as a fall, and gets its section. Today isn't one of the 200.
- A line that begins with a letter is a statement, so between two rows it's a gap, even if it was
  meant as a row.
- A byte order mark isn't indentation. A stray CR or form feed before a row is, and at the end of a
  line it's ignored.

### Settled by the owner
- The truck is a last resort by its price. Where hauling is cheaper, the plan hauls, even if a pile
  has room.
- The old module, as written in old/, is the rule that the saving is measured against. It pushes in
  four directions, takes the patches in reading order, gives a tie to the earlier letter, and sends
  what doesn't fit on to the next nearest pile. It never looks at the truck's price.
- A ruled line or a date that touches the map, and is just as wide, is one of its rows.
- A push may cross a pile's square, an exit or a drain.
- The limits of 26 piles and 1000000000 units a square are enough, and so are the time and memory
  that README.md gives. A winter's memory needs no limit.
