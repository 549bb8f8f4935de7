#!/bin/sh
# Checks that riddles 0 to 99 of each size still read as they did in the last release. That's enough
# to notice a change that only touches a few numbers, such as how a tie is broken.
#
# A deliberate rewording needs new checksums. Make it in a commit of its own, so that it can't hide
# a change to the riddles.
set -eu

expect_checksum() {
  if [ "$(cksum < "$1")" != "$2" ]; then
    echo "$1 has changed: its checksum is now $(cksum < "$1")" >&2
    exit 1
  fi
}

# The first checksum is of the whole text. The second leaves out how the sentence about the fastest
# walker ends, so it still holds if that's reworded.
check() {
  for number in $(seq 0 99); do
    "$PROGRAM" --walkers "$1" --number "$number" --text
  done > "riddles-for-$1"
  sed 's/^\(Always sending back [A-Za-z]*, the fastest walker,\) .*/\1/' "riddles-for-$1" > "rest-for-$1"
  expect_checksum "rest-for-$1" "$3"
  expect_checksum "riddles-for-$1" "$2"
}

check 4 '1803315485 130305' '3362358638 124046'
check 5 '4253052188 135107' '2226346141 131286'
check 6 '2284675812 144612' '2748737382 141100'
check 7 '2695025977 146869' '332489254 143338'
check 8 '3043179206 154213' '3013320760 151285'
