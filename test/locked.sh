#!/bin/sh
# A level whose scarce dyes can't be played in any order is called unsolvable, at the usual limits.
set -eu

# One corridor needs x y x y, and the other y x y x. Either dye would last if the other were free.
{
  printf 'dye x 2\ndye y 2\n'
  sh "$(dirname "$0")/../levels/noise.sh" 1 18 18 6 0 |
    awk '{ print $0 (NR == 1 ? "yxyx" : NR == 18 ? "xyxy" : "....") }'
} > level

code=0
"$PROGRAM" level > out || code=$?
[ "$code" = 1 ] && grep -qE '^par: +none ' out || { cat out; exit 1; }
