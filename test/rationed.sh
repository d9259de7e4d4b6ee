#!/bin/sh
# A level that can be solved on a dozen scarce uses gets a par, though few orders of them work.
set -eu

printf 'dye %s 3\n' a b c d > level
sh "$(dirname "$0")/../levels/noise.sh" 17 30 30 8 0 >> level
"$PROGRAM" level --states 5000000 --time 10m > out || { cat out; exit 1; }
grep -qE '^solution: ' out
