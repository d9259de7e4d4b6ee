#!/bin/sh
# A level whose scarce dyes can't be played in any order is called unsolvable, at the usual limits.
set -eu
. "$(dirname "$0")/helpers.sh"

# One corridor needs x y x y, and the other y x y x. Either dye would last if the other were free.
noise 1 18 18 6 0 | awk '{ print $0 (NR == 1 ? "yxyx" : NR == 18 ? "xyxy" : "....") }' |
  with_supplies x=2 y=2 > level
expect_exit 1 "$PROGRAM" level
expect_line '^par: +none '
