#!/bin/sh
# The table of supplies is what reruns give, and shares its limits among the dyes.
set -eu
. "$(dirname "$0")/helpers.sh"

# Each end of each row has the par of a rerun with that supply.
noise 2 20 20 6 10 | with_supplies a=3 b=5 > level
"$PROGRAM" level --supplies --time 10m > out
[ "$(grep -c ' <- this level$' out)" = 6 ] || complain "each dye should have a marked row"
sed '1,/^uses:/d; s/ <- this level//; s/ or more:/ to 1000:/' out |
  awk '/^dye / { dye = substr($2, 1, 1) } { print dye ":" substr($0, 11) }' > rows
while IFS=: read -r dye range words; do
  for supply in "${range% to *}" "${range#* to }"; do
    par=$(grep -v "^dye $dye" level | with_supplies "$dye=$supply" | "$PROGRAM" | grep '^par:')
    [ "$par" = "par:     $words" ] || complain "dye $dye $supply has $par"
  done
done < rows

# One corridor needs a b a b, and the other b a b a. More of either lets the player through to a map
# that's too hard to prove. More of another dye doesn't help, which takes a short search to show.
{
  echo "start 1 7"
  noise 2 60 60 6 0 | tr ab gh | awk '{ print (NR == 1 ? "ababcdedcabab" : ".............") $0 }'
} | with_supplies a=2 b=2 > level

for limits in "--time 3s" "--states 100000 --time 10m"; do
  expect_exit 1 timeout 20 "$PROGRAM" level --supplies $limits
  [ "$(grep -c '^dye [c-h]: *0 or more: none ' out)" = 6 ] || complain "$limits: a dye went untried"
  [ "$(grep -c 'or more: [0-9]* (best found; ' out)" = 2 ] || complain "$limits: a and b need a par"
  [ "$(tail -n 1 out)" = 'table:    not all proved' ] || complain "$limits: the last line is wrong"
done

# A limit on states gives the same table every time, on any number of cores.
STET_CORES=1 "$PROGRAM" level --supplies --states 100000 --time 10m | cmp - out
