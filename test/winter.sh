#!/bin/sh
# Plans a yard of 30 by 30 with 8 piles and 30 falls, and a smaller one with all 200 falls. It follows
# each pile through the printed sections, to see that its room and its melted snow add up.
# The smaller one is planned again with parking, and each map must show just that fall's.
set -eu

check_winter() {
  awk -v side="$1" -v falls="$2" -v has_parking="${3:-}" 'BEGIN {
    area = side * side
    for (row = 1; row <= side; row++) {
      for (column = 1; column <= side; column++) {
        if (row % 6 == 0 && column % 5 != 0) printf "#"; else printf "%d", (row + column) % 4
      }
      print ""
    }
    for (n = 0; n < 8; n++) {
      printf "pile %c at %d %d room %d holds %d\n",
        65 + n, n * 4 % side + 1, n * 7 % side + 1, (n + 1) * area, n * side
    }
    print "truck 40"
    for (n = 1; n <= falls; n++) {
      printf "fall %d after thaw %d\ntruck %d\n", 1 + n * 5 % 7, n % 4 * area / 6, 15 + n * 37 % 90
      # Rows 2 and 4 have no piles or obstacles. At its longest, this cuts the yard in two.
      row = 2 + n % 2 * 2
      if (has_parking) printf "parked from %d 1 to %d %d\n", row, row, n % side + 1
    }
  }' > yard

  "$PROGRAM" yard > out

  awk -v falls="$2" '
    FILENAME == "yard" {
      if ($1 == "pile") { room[$2] = $7; held[$2] = $9 }
      if ($1 == "fall") thaws[++count] = $5
      if ($1 == "parked") parked[count] = $7
      obstacles += gsub(/#/, "#")
      next
    }
    $1 == "Fall" { thaw = thaws[$2]; sections++ }
    $1 ~ /^[0-9]+$/ { shown += gsub(/#/, "#") }
    $1 == "A" { wrong += shown != obstacles + parked[sections]; shown = 0 }  # the legend
    $1 == "Winter" { is_summary = 1 }
    !is_summary && $1 == "Pile" {
      lost = thaw < held[$2] ? thaw : held[$2]
      wrong += $3 != room[$2] + lost || $4 > $3
      melted[$2] += lost; held[$2] += $4 - lost; room[$2] = $3 - $4; piled[$2] += $4; cleared += $4
    }
    !is_summary && $1 == "Hauled" { cleared += $2 }
    !is_summary && $1 == "All" { wrong += cleared != $3; cleared = 0 }
    is_summary && $1 == "Pile" { piles++; wrong += $5 != piled[$2] || $6 != melted[$2] || $7 != room[$2] }
    $1 == "Saved" { saved = $2 }
    END { exit !(sections == falls && piles == 8 && !wrong && saved > 0) }
  ' yard out || { tail -n 18 out; exit 1; }
}

check_winter 30 30
check_winter 10 200
check_winter 10 200 parking
