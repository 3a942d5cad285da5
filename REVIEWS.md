# Reviews

## 2027-01-07, after parking (a4d986c)
No bug was found.

### What was tried
- 6,000 random files were held against a separate model, with its own search, nearest-pile rule and flow solver. They had yards of up to 8 by 12, with up to 7 piles and 8 falls, parking, thaws, changing prices, ties, statements in any order and numbers up to 1000000000. In all 5,221 reports, the maps, lists and tables gave one valid plan, with the least cost and then the least hauling, and the right old cost. The other 779 files were refused with the right line and message.
- 2,000 more files, with no parking, got the same output and exit code as from the build before parking. The 24 given cases pass.
- Odd `parked` lines: misshapen, with two mistakes, before the map, over the whole yard, and with tabs, a no-break space or control characters. Also an empty file, one given twice, one cut short, a link, a folder, a full disk, and the report piped back in.
- Winters of up to 60 by 60 with 200 falls, and 100 by 100 with 26 piles and 30 falls. Parking made little difference to the time, and memory matched the rates in README.md.

### For the owner to decide
1. **Should a drift under something parked be dropped without a word?** This is the open question in NOTES.md. The file below is accepted, with All snow 3, and nothing mentions the 500 units. With its last two lines swapped, it's refused with `snow can't lie on an obstacle`. The ticket says that there's nothing to clear there, but a mistyped corner could hide a drift that someone entered on purpose.

   ```text
   3..
   pile A at 1 3 room 9
   truck 40
   snow 500 at 1 2
   parked from 1 2 to 1 2
   ```

2. **Are minutes acceptable for a larger yard's winter?** README.md times winters only at 30 by 30, where 200 falls take "up to a minute". Those took 22 to 79 seconds here, with other runs beside them. The 60 by 60 yard below took 21 seconds with 50 falls, 87 with 100 and 342 with 200, so twice the falls take four times as long. A yard of 100 by 100 with 26 piles, 30 falls and changing prices took about 90 seconds. Every run ended with a report.

   ```sh
   awk -v falls=200 'BEGIN {
     for (r = 0; r < 60; r++) { for (c = 0; c < 60; c++) printf "2"; print "" }
     for (n = 0; n < 8; n++) printf "pile %c at %d %d room 60000\n", 65 + n, 1 + n % 2 * 59, 1 + n * 8
     print "truck 40"
     for (n = 1; n <= falls; n++)
       printf "fall %d after thaw %d\ntruck %d\n", 1 + n * 5 % 7, n * 137 % 1000, 40 + n
   }' | tmp/main
   ```

### What's called proved
In a scratch copy, all 81 claims were still proved with these slips put in together: `fall 0` began no fall, so its lines changed the fall before; today took the last fall's price; and Saved and Melted were worked out wrongly. The committed program gets all of these right, but README.md could be read as saying that they're proved. They're only tested.

## 2027-01-08, a second look (c526384)
One bug was found, which is slowness. No plan or cost was wrong.

### Bug: a small yard's longest winter takes minutes
```sh
winter() {  # PILES SPACING ROOM FALLS DEPTH
  awk -v piles=$1 -v spacing=$2 -v room=$3 -v falls=$4 -v depth=$5 'BEGIN {
    for (r = 0; r < 30; r++) { for (c = 0; c < 30; c++) printf "."; print "" }
    for (n = 0; n < piles; n++)
      printf "pile %c at %d %d room %d\n", 65 + n, 1 + n % 2 * 29, 1 + n * spacing, room * (n + 1)
    print "truck 100"
    for (n = 0; n < falls; n++) print "fall", depth
  }' | tmp/main
}
```

| Input | Time, with nothing else running | New Total |
|-|-|-|
| `winter 8 4 20000 200 4` | 100 seconds | 8345600 |
| `winter 8 4 20000 1 800` | 0.02 seconds | 8345600 |
| `winter 26 1 2000 200 4` | 299 seconds | 7271200 |
| `winter 26 1 2000 50 16` | 11 seconds | 7271200 |
| `winter 26 1 2000 1 800` | 0.03 seconds | 7271200 |

**The right answer** for the first input is a report within a minute. README.md gives "up to a minute" for 30 by 30 with 8 piles and 200 falls, and NOTES.md accepts the times that README.md gives. Seconds would do for all of them: with no thaw, no parking and one price, 200 falls of 4 have the same least cost as one fall of 800.

**The program** took 100 seconds with 8 piles, and 5 minutes with 26. With thaws, 200 falls took 32 to 54 seconds with 8 piles and 131 to 263 with 26, at four runs at a time. This goes further than question 2 above, since it's the size that README.md times. It takes a very long winter: with 30 falls, which the winters' ticket wanted in seconds, every run took under 5.

### What else was tried
- 2,000 random files in shapes that the last review's model didn't get: small yards with up to 200 falls, single rows and columns, yards of 25 by 25 and 12 by 40, and up to 26 piles. In 93, the new cost passed 2^64. The old cost and All snow agreed with a separate model. Swapping rows with columns and reversing the letters never changed the new cost or its hauling, nor did splitting a thaw across a `fall 0`. One more unit of room never cost more.
- 18 single days of up to 500 by 500, among them a winding passage, a street of 10 by 2000 and all the piles along one wall. The slowest took 10 seconds, and the largest 865 MB, as README.md says.
- About 40 odd texts, such as UTF-16, Latin-1 comments, stray CRs, a second byte order mark, `1 000`, `40,5`, wide digits, a number past 2^64, and piles drawn on the map. They were read or refused as README.md says, but see question 3.
- Starting it by a link, by the PATH, with no environment, without main.foreign, with closed streams, and 40 times at once. Also a named pipe, a slow writer, a slow reader, and a file name that isn't UTF-8.
- Pausing a run, replacing its file, killing it or its C process, and giving the C process too little memory. Each gave either the whole right report, or a failure and no output.

### For the owner to decide
Questions 1 and 2 above are still open.

3. **Is it acceptable that a ruled line or a date can become a row of the map?** It does if it touches the map and is just as wide. That follows README.md, and the report's map shows the row, so it isn't counted as a bug. Here `====` is read as four exits, which open a way around the wall, and the total is 21 where it would be 120. Likewise, `8.1.2027` above a map of 8 columns adds 20 units of snow, and becomes row 1.

   ```text
   3#..
   .#..
   ====
   pile A at 1 4 room 9
   truck 40
   ```
