#!/bin/sh
# Every level with a dozen scarce uses gets a par or "none", whatever its shape and however they're
# shared among the dyes. A limit on states stands in for the clock, so that a slow machine gives the
# same answers. Each is what takes a second or less on that shape.
set -eu
. "$(dirname "$0")/helpers.sh"

seed=0

# Takes the limit on states, and the rows, columns, colors and percentage for noise.sh.
check_shape() {
  states=$1
  shift
  for supplies in "a=6 b=6" "a=4 b=4 c=4" "a=5 b=4 c=3" "a=3 b=3 c=3 d=3" "a=3 b=3 c=2 d=2 e=2" \
    "a=2 b=2 c=2 d=2 e=2 f=2"; do
    seed=$((seed + 1))
    noise "$seed" "$@" | with_supplies $supplies > level
    code=0
    "$PROGRAM" level --states "$states" --time 10m > out || code=$?
    [ "$code" -le 1 ] || complain "$supplies, noise $seed $*"
  done
}

check_shape 200000 30 30 10 0
check_shape 20000 80 80 7 0
check_shape 1000 60 60 12 30
check_shape 20 125 125 14 0
check_shape 10 10 1000 20 10
check_shape 2 6 2500 26 0
