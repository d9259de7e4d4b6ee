#!/bin/sh
# Every level with a dozen scarce uses gets a par or "none", whatever its shape and however they're
# shared among the dyes. A limit on states stands in for the clock, so that a slow machine gives the
# same answers. Each is what takes a second or less on that shape.
set -eu

seed=0

# Takes the limit on states, and the rows, columns, colors and percentage for noise.sh.
check_shape() {
  states=$1
  shift
  for uses in "6 6" "4 4 4" "5 4 3" "3 3 3 3" "3 3 2 2 2" "2 2 2 2 2 2"; do
    seed=$((seed + 1))
    {
      echo "$uses" | awk '{ for (i = 1; i <= NF; i++) printf "dye %c %d\n", 96 + i, $i }'
      sh "$(dirname "$0")/../levels/noise.sh" "$seed" "$@"
    } > level

    code=0
    "$PROGRAM" level --states "$states" --time 10m > out || code=$?
    [ "$code" -le 1 ] || { echo "uses $uses, noise $seed $*: $(grep par: out)"; exit 1; }
  done
}

check_shape 200000 30 30 10 0
check_shape 20000 80 80 7 0
check_shape 1000 60 60 12 30
check_shape 20 125 125 14 0
check_shape 10 10 1000 20 10
check_shape 2 6 2500 26 0
