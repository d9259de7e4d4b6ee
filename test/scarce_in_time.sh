#!/bin/sh
# Large maps with at most a dozen scarce uses get a par or "none" within ten seconds.
set -eu
. "$(dirname "$0")/helpers.sh"

# Lays a region of z along the map, and puts one more at the far end.
beside_z() {
  awk '{ print $0 (NR == 1 ? "z" : "."); row = $0 } END { gsub(/./, "z", row); print row "." }'
}

# Takes the exit code, and reads the level from standard input.
expect_soon() { expect_exit "$1" "$PROGRAM" --time 10s; }

noise 1 80 80 6 0 | with_supplies a=4 b=4 c=4 | expect_soon 1
noise 2 80 80 6 0 | with_supplies a=4 b=4 c=4 | expect_soon 1
noise 672 120 120 8 10 | with_supplies c=2 d=3 f=2 | expect_soon 1
noise 341 10 1000 12 10 | with_supplies e=3 f=2 h=2 | expect_soon 1
noise 228 10 1000 12 10 | with_supplies g=3 j=2 l=2 | expect_soon 0
noise 608 10 1000 8 10 | with_supplies a=5 d=2 | expect_soon 0
noise 1 2 3000 6 0 | beside_z | with_supplies z=1 | expect_soon 0

# A single row leaves no choice, so its first solution ends the search, long before the limit.
noise 1 1 6000 24 0 | beside_z | with_supplies z=1 | "$PROGRAM" --states 100 --time 10m > out
expect_line '\(proved shortest\)$'
! grep -q ' 100 states' out || complain "the search went on to its limit"
