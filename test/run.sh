#!/bin/sh
# Writes a whole poem with the built program, $PROGRAM, and then gives it very long lines.
set -eu

"$PROGRAM" < "$(dirname "$0")/poem.txt" > out
test "$(grep -c 'rode 7 times' out)" = 6

{
  echo "spring light post ring fall bank"
  yes "the old gate and a fox" | head -n 10000 | tr '\n' ' '
  echo "in spring"
} | "$PROGRAM" > out
grep -q '^SPRING rode 1 time' out

# All of this is one name, which has to be borrowed without going over it again for each word.
{
  echo "spring light post ring fall bank"
  printf 'I met '
  yes "Robin Daisy-Ann" | head -n 50000 | tr '\n' ' '
  echo "in spring"
  echo "/again"
} | timeout 40 "$PROGRAM" > out
test "$(grep -c '^   2  .*Robin Daisy-Ann Robin' out)" = 2

# So is a run of owners, and what they own is one hyphenated word.
{
  echo "spring light post ring fall bank"
  printf 'I met '
  yes "Anna's James'" | head -n 25000 | tr '\n' ' '
  yes "great" | head -n 50000 | tr '\n' '-'
  echo "aunt in spring"
} > in
timeout 40 "$PROGRAM" < in > out
test "$(grep '^   2  ' out | grep -o "Anna's \|James' \|great-" | wc -l)" = 100000

# A line is compared with a corrected one. That takes seconds, or minutes if it's word by word.
long_line() { seq -f "$1%.0f" 200000 | tr '\n' ' '; echo spring; }
{
  echo "spring light post ring fall bank"
  long_line a
  echo "/meant coil"
  sed -n 3,12p "$(dirname "$0")/poem.txt"
  long_line b
} > in
timeout 40 "$PROGRAM" < in > out
grep -q '^SPRING rode 4 times' out
