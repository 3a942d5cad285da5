# Reviews

## 2027-01-07, after parking (a4d986c)
No bug was found.

### What was tried
- 6,000 random files were held against a separate model, with its own search, nearest-pile rule and flow solver. They had yards of up to 8 by 12, with up to 7 piles and 8 falls, parking, thaws, changing prices, ties, statements in any order and numbers up to 1000000000. In all 5,221 reports, the maps, lists and tables gave one valid plan, with the least cost and then the least hauling, and the right old cost. The other 779 files were refused with the right line and message.
- 2,000 more files, with no parking, got the same output and exit code as from the build before parking. The 24 given cases pass.
- Odd `parked` lines: misshapen, with two mistakes, before the map, over the whole yard, and with tabs, a no-break space or control characters. Also an empty file, one given twice, one cut short, a link, a folder, a full disk, and the report piped back in.
- Winters of up to 60 by 60 with 200 falls, and 100 by 100 with 26 piles and 30 falls. Parking made little difference to the time, and memory matched the rates in README.md.

### For the owner to decide
1. **Should a drift under something parked be dropped without a word?** This is the open question in NOTES.md. The file below is accepted, with All snow 3, and nothing mentions the 500 units. With its last two lines swapped, it's refused with `snow can't lie on an obstacle`. The ticket says that there's nothing to clear there, but a mistyped corner could hide a drift that someone entered on purpose.

   ```text
   3..
   pile A at 1 3 room 9
   truck 40
   snow 500 at 1 2
   parked from 1 2 to 1 2
   ```

2. **Are minutes acceptable for a larger yard's winter?** README.md times winters only at 30 by 30, where 200 falls take "up to a minute". Those took 22 to 79 seconds here, with other runs beside them. The 60 by 60 yard below took 21 seconds with 50 falls, 87 with 100 and 342 with 200, so twice the falls take four times as long. A yard of 100 by 100 with 26 piles, 30 falls and changing prices took about 90 seconds. Every run ended with a report.

   ```sh
   awk -v falls=200 'BEGIN {
     for (r = 0; r < 60; r++) { for (c = 0; c < 60; c++) printf "2"; print "" }
     for (n = 0; n < 8; n++) printf "pile %c at %d %d room 60000\n", 65 + n, 1 + n % 2 * 59, 1 + n * 8
     print "truck 40"
     for (n = 1; n <= falls; n++)
       printf "fall %d after thaw %d\ntruck %d\n", 1 + n * 5 % 7, n * 137 % 1000, 40 + n
   }' | tmp/main
   ```

### What's called proved
In a scratch copy, all 81 claims were still proved with these slips put in together: `fall 0` began no fall, so its lines changed the fall before; today took the last fall's price; and Saved and Melted were worked out wrongly. The committed program gets all of these right, but README.md could be read as saying that they're proved. They're only tested.
