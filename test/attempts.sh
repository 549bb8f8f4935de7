#!/bin/sh
# Has the built program judge attempts, up to the longest that Linux allows in one argument.
set -eu

# Turns sentences such as "1. Milo, Tess and Amir cross in 20 minutes." into an attempt.
as_attempt() {
  sed -E 's/^[^ ]+ //; s/ (cross|crosses|go back|goes back) in .*//; s/,//g' | paste -s -d , -
}

# From the start, hint after hint spells out the sheet's answer.
for walkers in 4 5 6 7 8; do
  for number in 0 1 9223372036854775807 -9223372036854775808; do
    "$PROGRAM" --walkers $walkers --number=$number --text | sed '1,/^The answer/d' | grep '^[0-9]' > answer
    : > so-far
    while read -r place sentence; do
      "$PROGRAM" --walkers $walkers --number=$number --check "$(as_attempt < so-far)" --hint > report
      test "$(tail -n 1 report)" = "Hint: $sentence"
      echo "$place $sentence" >> so-far
    done < answer
    "$PROGRAM" --walkers $walkers --number=$number --check "$(as_attempt < so-far)" --hint > report
    test "$(tail -n 1 report)" = 'Nobody can do it quicker.'
  done
done

# Amir takes two minutes, and goes to and fro for 128 KB.
longest=$(yes A | head -n 65536 | paste -s -d , -)
"$PROGRAM" --walkers 8 --number 26 --check "$longest" --hint | tail -n 5 > ending
cmp ending - <<END
65536. Amir goes back in 2 minutes.

Not everyone is across yet, after 131072 minutes.
Time was first lost at crossing 1.
Hint: Amir and Hugo cross in 9 minutes.
END
