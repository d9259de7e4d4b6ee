#!/bin/sh
# Measures the peak memory on levels of every shape, with GNU time. It takes several minutes.
# usage: slow/memory.sh PROGRAM [--supplies]
set -eu
. "$(dirname "$0")/../test/helpers.sh"

program=$1
option=${2:-}
folder=$(mktemp -d)
trap 'rm -r "$folder"' EXIT

# Lays one region down the side and along every nth row, so that states differ all over the map.
with_roads() { awk -v gap="$1" 'NR % gap == 1 { gsub(/./, "z") } { print "z" $0 }'; }

# Puts a scarce dye between the start and the rest of the map.
behind_wall() { awk '{ print (NR == 1 ? "ba" : "..") $0 }' | with_supplies a=60; }

# Fills the level up to a megabyte with two interlocking combs, whose every cell is on a border.
with_combs() {
  awk '{ print; row = $0 } END {
    gsub(/./, "z", row); print row
    gsub(/zz/, "zy", row)
    for (line = NR + 3; line * (length(row) + 1) <= 1048576; line++) print row
    gsub(/./, "y", row); print row
  }'
}

# Takes a name and the limits to try, and reads the level from standard input.
check() {
  name=$1
  shift
  cat > "$folder/level"
  for limit in "$@"; do
    for cores in 1 4 64; do
      STET_CORES=$cores /usr/bin/time -q -f %M -o "$folder/peak" \
        "$program" "$folder/level" --memory "$limit" --time 15s $option > "$folder/out" ||
        [ $? = 4 ]
      peak=$(cat "$folder/peak")
      echo "$name, $cores cores: $((peak / 1024)) of $limit MB, $(tail -n 1 "$folder/out")"
      [ "$peak" -le $((limit * 1024)) ] || { echo "that's over the limit"; exit 1; }
      grep -qF '(stopped by --memory)' "$folder/out" || continue
      [ "$peak" -ge $((limit * 512)) ] || { echo "that's too early to stop"; exit 1; }
    done
  done
}

# The usual search fills the memory, and each of the table's then needs most of it to be free.
if [ -n "$option" ]; then
  noise 5 150 150 6 0 |
    STET_CORES=4 "$program" --supplies --memory 100 --states 2400000 --time 10m > "$folder/out"
  grep -q '^search: .*(stopped by --memory)$' "$folder/out" &&
    grep -q '^table: *not all proved$' "$folder/out" ||
    { echo "memory should stop only the usual search"; exit 1; }
fi

noise 1 20 20 26 0 | check "many colors" 1000 100 237
noise 2 60 60 6 0 | check "six colors" 100 400
noise 3 50 50 6 10 | check "wide endgames" 100 170
noise 4 10 200 26 0 | check "long endgames" 100
noise 5 150 150 6 0 | check "the widest mask" 100 160
noise 6 128 128 26 0 | check "the widest mask in many colors" 100
noise 7 4 4000 6 0 | check "a long map" 100
{ echo "start 85 85"; noise 8 170 170 4 0; } | check "a wide front" 100
noise 9 20 20 26 0 | with_supplies a=4 b=4 c=4 d=4 e=4 f=4 g=4 h=4 i=4 j=4 k=4 l=4 m=4 |
  check "scarce dyes" 100 300
noise 10 140 145 25 0 | with_roads 5 | check "roads" 100 150
noise 11 146 146 9 0 | with_roads 21 | check "roads in few colors" 100 150
noise 12 146 146 24 0 | with_roads 5 | with_combs | check "a megabyte" 100 150
noise 13 170 170 4 0 | behind_wall | check "behind a wall" 100 150
