#!/bin/sh
# Tests the output and exit codes of the built program, $PROGRAM. It runs in an empty folder.
set -eu

expect_exit() {
  expected=$1
  shift
  code=0
  "$@" 2> err || code=$?
  [ "$code" = "$expected" ] || { echo "$*: exit code $code, not $expected: $(cat err)" >&2; exit 1; }
}

# The comment is in Latin-1.
printf '5#.  // pys\344k\366inti\n...\npile A at 1 3 room 3\ntruck 10\n' > yard
expect_exit 0 "$PROGRAM" yard > out
grep -qx 'Total  *32  *32' out

echo '?' | expect_exit 1 "$PROGRAM"
expect_exit 2 "$PROGRAM" missing
if [ -c /dev/full ]; then expect_exit 3 "$PROGRAM" yard > /dev/full; fi
