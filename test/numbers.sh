#!/bin/sh
# Checks that riddles 0 to 99 of each size still read as they did in the last release. That's enough
# to notice a change that only touches a few numbers, such as how a tie is broken.
#
# A deliberate rewording needs new checksums. Make it in a commit of its own, so that it can't hide
# a change to the riddles.
set -eu

# Takes the party's size, and the checksum of its riddles' whole text.
check() {
  for number in $(seq 0 99); do
    "$PROGRAM" --walkers "$1" --number "$number" --text
  done > riddles
  if [ "$(cksum < riddles)" != "$2" ]; then
    echo "the riddles for $1 walkers have changed: their checksum is now $(cksum < riddles)" >&2
    exit 1
  fi
}

check 4 '1803315485 130305'
check 5 '4253052188 135107'
check 6 '2284675812 144612'
check 7 '2695025977 146869'
check 8 '3043179206 154213'
