#!/bin/sh
# A yard of 30 by 30 with up to 26 piles and 200 falls has to be planned within a minute.
set -eu

plan_in_time() {
  timeout 60 "$PROGRAM" yard > out || { echo "$1: no report within a minute (exit code $?)" >&2; exit 1; }
}

check_plain_winter() {
  awk -v piles="$1" -v spacing="$2" -v room="$3" 'BEGIN {
    for (row = 1; row <= 30; row++) print ".............................."
    for (n = 0; n < piles; n++) {
      printf "pile %c at %d %d room %d\n", 65 + n, 1 + n % 2 * 29, 1 + n * spacing, room * (n + 1)
    }
    print "truck 100"
    for (n = 1; n <= 200; n++) print "fall 4"
  }' > yard

  plan_in_time "$1 piles"
  grep '^Total' out | tail -n 1 | grep -q " $4\$" || { tail -n 5 out; exit 1; }
}

# Each seed draws a kind of winter: open or walled, shallow or deep, mild or cold, with little room or
# plenty, and with prices that are close together or far apart. Every fall has its own drift and
# parking. The program checks its own plan, so any report will do.
check_random_winter() {
  awk -v state="$1" '
    function below(limit) { state = state * 48271 % 2147483647; return state % limit }
    BEGIN {
      for (n = 0; n < 5; n++) below(2)
      has_walls = below(2); deepest = below(2) ? 9 : 100000; dearest = below(2) ? 200 : 1000000000
      share = deepest * 17; warmth = below(3); roominess = below(2) ? 5 : 300
      for (row = 1; row <= 30; row++) {
        for (column = 1; column <= 30; column++) {
          printf "%s", has_walls && row % 3 == 2 && column != 1 + row % 2 * 29 ? "#" : "."
        }
        print ""
      }
      for (n = 0; n < 26; n++) {
        printf "pile %c at %d %d room %d holds %d\n",
          65 + n, 1 + below(2) * 29, 1 + n, below(share * roominess), below(share)
      }
      print "truck 100"
      for (n = 1; n <= 200; n++) {
        printf "fall %d after thaw %d\n", 1 + below(deepest), below(share * warmth + 1)
        printf "truck %d\nsnow %d at 1 %d\n", below(dearest), below(share), 1 + below(30)
        row = 2 + below(27)
        printf "parked from %d %d to %d %d\n", row, 1 + below(30), row + 1, 1 + below(30)
      }
    }' > yard

  plan_in_time "seed $1"
}

for seed in 1 2 3 4 5 6; do check_random_winter $seed; done
check_plain_winter 26 1 2000 7271200
check_plain_winter 8 4 20000 8345600

# That winter has many equally good plans, and has to get the same one each time.
"$PROGRAM" yard | cmp - out
