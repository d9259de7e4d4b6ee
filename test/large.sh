#!/bin/sh
# Runs the built program on a search of millions of states, and on the widest masks.
set -eu
. "$(dirname "$0")/helpers.sh"

"$PROGRAM" "$levels/noise.txt" --time 10m > out
expect_line '^par: +34 \(proved shortest\)$'

# This map takes millions of states, and uses the widest masks that endgames are studied in.
sh "$levels/pack.sh" pack 48
"$PROGRAM" pack/plain1 --states 3000000 --time 10m > out
expect_line '^search: +3,000,000 states sifted'

# A 140 by 140 map of noise has about 14,000 regions, and its par is far too hard to prove.
awk 'BEGIN {
  seed = 1
  for (row = 0; row < 140; row++) {
    for (column = 0; column < 140; column++) {
      seed = seed * 16807 % 2147483647
      printf "%s", substr("abcdefAbcdef", seed % 12 + 1, 1)
    }
    print ""
  }
}' > wide
"$PROGRAM" wide --states 2000 --time 10m > out
expect_line '^par: +[0-9]+ \(best found; '
expect_line '^greedy: .* over par '

# A limit on states gives the same answer every time.
"$PROGRAM" wide --states 2000 --time 10m | cmp - out

# A limit on time stops a search that wouldn't end by itself.
"$PROGRAM" wide --time 1s > out
expect_line '^par: +[0-9]+ \(best found; '

longest_corridor | "$PROGRAM" > out
expect_line '^par: +16383 \(proved shortest\)$'
