#!/bin/sh
# Large maps with at most a dozen scarce uses get a par or "none" within ten seconds.
set -eu

noise() { sh "$(dirname "$0")/../levels/noise.sh" "$@"; }

# Takes a list of supplies such as "a=6 b=6", and reads the map from standard input.
with_supplies() {
  for supply in $1; do echo "dye ${supply%=*} ${supply#*=}"; done
  cat
}

# Lays a region of z along the map, and puts one more at the far end.
beside_z() {
  awk '{ print $0 (NR == 1 ? "z" : "."); row = $0 } END { gsub(/./, "z", row); print row "." }'
}

# Takes the exit code, and reads the level from standard input.
expect_exit() {
  code=0
  "$PROGRAM" --time 10s > out || code=$?
  [ "$code" = "$1" ] || { echo "expected exit code $1, but got: $(head -n 2 out)"; exit 1; }
}

noise 1 80 80 6 0 | with_supplies "a=4 b=4 c=4" | expect_exit 1
noise 2 80 80 6 0 | with_supplies "a=4 b=4 c=4" | expect_exit 1
noise 672 120 120 8 10 | with_supplies "c=2 d=3 f=2" | expect_exit 1
noise 341 10 1000 12 10 | with_supplies "e=3 f=2 h=2" | expect_exit 1
noise 228 10 1000 12 10 | with_supplies "g=3 j=2 l=2" | expect_exit 0
noise 608 10 1000 8 10 | with_supplies "a=5 d=2" | expect_exit 0
noise 1 2 3000 6 0 | beside_z | with_supplies "z=1" | expect_exit 0

# A single row leaves no choice, so its first solution ends the search, long before the limit.
noise 1 1 6000 24 0 | beside_z | with_supplies "z=1" | "$PROGRAM" --states 100 --time 10m > out
grep -q '(proved shortest)$' out && ! grep -q ' 100 states' out || { cut -c 1-100 out; exit 1; }
