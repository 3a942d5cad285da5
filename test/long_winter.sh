#!/bin/sh
# A yard of 30 by 30 with up to 26 piles and 200 falls has to be planned within a minute.
set -eu

plan_in_time() {
  timeout 60 "$PROGRAM" yard > out || { echo "$1: no report within a minute (exit code $?)" >&2; exit 1; }
}

check_plain_winter() {
  awk -v piles="$1" -v spacing="$2" -v room="$3" 'BEGIN {
    for (row = 1; row <= 30; row++) print ".............................."
    for (n = 0; n < piles; n++) {
      printf "pile %c at %d %d room %d\n", 65 + n, 1 + n % 2 * 29, 1 + n * spacing, room * (n + 1)
    }
    print "truck 100"
    for (n = 1; n <= 200; n++) print "fall 4"
  }' > yard

  plan_in_time "$1 piles"
  grep '^Total' out | tail -n 1 | grep -q " $4\$" || { tail -n 5 out; exit 1; }
}

check_plain_winter 26 1 2000 7271200
check_plain_winter 8 4 20000 8345600
