#!/bin/sh
# Writes a whole poem with the built program, $PROGRAM, and then gives it a very long line.
set -eu

"$PROGRAM" < "$(dirname "$0")/poem.txt" > out
test "$(grep -c 'rode 7 times' out)" = 6

{
  echo "spring light post ring fall bank"
  yes "the old gate and a fox" | head -n 10000 | tr '\n' ' '
  echo "in spring"
} | "$PROGRAM" > out
grep -q '^SPRING rode 1 time' out
