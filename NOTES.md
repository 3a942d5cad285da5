# Notes

## Open questions
- **Is the truck a last resort by its price, or whatever its price?** By its price, which the yard
  file gives for each unit. If that's at least the longest push, snow is hauled only when every pile
  that it can reach is full. If it's lower, snow is also hauled where that makes the plan cheaper.
  So yards/february.txt at a price of 10 hauls 93 units where the old rule hauls 12, and leaves room
  for 81. Filling the piles first would haul less, at a higher cost.
- **Can snow be pushed past a pile?** Yes. Only obstacles block the way, so a push may cross a
  pile's square, an exit or a drain. A pile may stand next to an exit or a drain.
- **What does the old module do exactly?** None was supplied, so old/ was written from the spec. It
  pushes in four directions, takes the patches in reading order, gives a tie to the earlier letter,
  and sends what doesn't fit on to the next nearest pile. It never looks at the truck's price.

## Rules that must always hold
1. Every unit of snow is either piled or hauled. None is lost, invented or cut into fractions.
2. No pile gets more snow than it has room for.
3. No pile sits on an exit or a drain.
4. Snow is never pushed through an obstacle.
5. The new plan never costs more than the old one, or than any other plan that keeps these rules.
6. We never pay for a truck when a pile with room would take the snow for the same cost or less.
7. The old cost, and so the saving, is that of the nearest-pile rule on the same yard.
8. A map is read as it's drawn, or refused. Squares are neighbors only if their symbols stand side
   by side, or one directly above the other, in the file.

## Other rules
- A file is refused, with the line's number, if it puts a pile on an exit, a drain, an obstacle or
  another pile, uses a letter twice, puts snow on an obstacle or prices the truck twice.
- A square holds at most 1000000000 units in all, since the flow solver counts in 32 bits.
- Snow that's walled off from every pile is hauled at the usual price.
- Among equally cheap plans, the new plan is one that hauls the least.
