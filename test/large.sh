#!/bin/sh
# Plans a yard of 200 by 200 squares with all 26 piles, and checks the rules on the printed totals,
# and that the map and its list add up to them.
set -eu

awk 'BEGIN {
  for (row = 1; row <= 200; row++) {
    for (column = 1; column <= 200; column++) {
      if (row % 10 == 0 && column % 25 != 0) { printf "#"; continue }
      units = (row * 7 + column * column) % 10
      printf "%d", units
      snow += units
    }
    print ""
  }
  for (n = 0; n < 26; n++) {
    printf "pile %c at %d %d room %d\n", 65 + n, n * 70 % 200 + 1, n * 37 % 200 + 1, n * 450
  }
  print "truck 1000"
  print snow > "snow"
}' > yard

"$PROGRAM" yard > out

awk -v snow="$(cat snow)" '
  $1 == "Pile" { piles++; room += $3; old += $4; new += $5; overfull += $4 > $3 || $5 > $3 }
  $1 == "Hauled" { old += $2; new += $3; hauled = $3 }
  $1 == "Total" { saved = $2 - $3 }
  END { exit !(piles == 26 && !overfull && old == snow && new == snow && hauled == snow - room && saved > 0) }
' out || { tail -n 36 out; exit 1; }

# A row of the map is its number and then 200 symbols. A note names a pile, or says "hauled".
awk '
  FILENAME == "yard" { rows[FNR] = $0; next }
  NF == 201 {
    for (column = 1; column <= 200; column++) {
      symbol = $(column + 1)
      units = substr(rows[$1], column, 1)
      if (symbol == "^") sent["hauled"] += units
      else if (index("abcdefghijklmnopqrstuvwxyz", symbol)) sent[toupper(symbol)] += units
    }
  }
  $1 == "Row" {
    split($0, halves, ": ")
    for (n = split(halves[2], shares, ", "); n > 0; n--) {
      last = split(shares[n], words, " ")
      sent[words[last]] += words[1]
    }
  }
  $1 == "Pile" { wrong += sent[$2] != $5 }
  $1 == "Hauled" { wrong += sent["hauled"] != $3 }
  END { exit wrong > 0 }
' yard out || { echo "the map and its list don't add up to the totals" >&2; exit 1; }
