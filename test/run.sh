#!/bin/sh
# Runs the built program, $PROGRAM, for every size of party and the extremes of the riddle number.
set -eu

for walkers in 4 5 6 7 8; do
  for number in 0 1 2 3 9223372036854775807 -9223372036854775808; do
    "$PROGRAM" --walkers $walkers --number=$number > printed
    "$PROGRAM" --walkers $walkers --number=$number --out saved
    cmp printed saved
    grep -q "Riddle $number for $walkers walkers" saved
    "$PROGRAM" --walkers $walkers --number=$number --text > text
    grep -q 'The answer: [0-9]* minutes' text
  done
done

# The longest list of names, in the widest letter.
names=$(printf '%sWWWWWWWWWWW\n' A B C D E F G H)
"$PROGRAM" --number 26 --names "$(echo "$names" | paste -s -d , -)" > named
for name in $names; do
  grep -q ">$name</text>" named
done

# The same, when they all share the widest initial.
names=$(printf 'WWWWWWWWWWW%s\n' A B C D E F G H | paste -s -d , -)
"$PROGRAM" --number 26 --names "$names" > named
for digit in 1 2 3 4 5 6 7 8; do
  grep -q ">W$digit</text>" named
done
"$PROGRAM" --number 26 --names "$names" --hint | sed -n 3p > times
grep -q '^WWWWWWWWWWWA can cross in .* and WWWWWWWWWWWH in [0-9]*\.$' times
