#!/bin/sh
# A level that can be solved on a dozen scarce uses gets a par, though few orders of them work.
set -eu

printf 'dye %s 3\n' a b c d > level
sh "$(dirname "$0")/../levels/noise.sh" 17 30 30 8 0 >> level
"$PROGRAM" level --states 5000000 --time 10m > out || { cat out; exit 1; }
grep -qE '^solution: ' out

# A longer solution of my own doesn't cost me that one.
par() { awk '/^par:/ { print $2 }' out; }
without=$(par)
moves=afgbedghefefefgfeghfegfeghfgfefegehfgecefegefeghefhgbefgfeghefgfhefgefefgh
moves=${moves}efeghfgefghgcefegefgfegheghefgefeghefghaefgefegfegfhegehegdefgfefghbefhahcd
"$PROGRAM" level --known "$moves" --states 5000000 --time 10m > out
[ "$(par)" -le "$without" ] || { echo "the par is $(par), but $without without --known"; exit 1; }
