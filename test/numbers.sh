#!/bin/sh
# Checks that riddles 0 to 99 of each size still read as they did in the first release. That's enough
# to notice a change that only touches a few numbers, such as how a tie is broken.
#
# A deliberate rewording needs new checksums. Make it in a commit of its own, so that it can't hide
# a change to the riddles.
set -eu

check() {
  for number in $(seq 0 99); do
    "$PROGRAM" --walkers "$1" --number "$number" --text
  done > riddles
  if [ "$(cksum < riddles)" != "$2" ]; then
    echo "the riddles for $1 walkers have changed: their checksum is now $(cksum < riddles)" >&2
    exit 1
  fi
}

check 4 '3543426288 126686'
check 5 '1028649997 133932'
check 6 '3461906863 143747'
check 7 '2277936232 145976'
check 8 '3491756283 153931'
