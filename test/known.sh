#!/bin/sh
# A solution that's handed back by --known is kept by a short run, even on the widest masks, and
# doesn't get in the way of the check on scarce dyes.
set -eu
. "$(dirname "$0")/helpers.sh"

noise 2 60 60 6 0 > level
"$PROGRAM" level --states 500000 --time 10m > out
best=$(entry solution)
for limit in "--states 0" "--time 0s" "--states 1000"; do
  "$PROGRAM" level --known "$best" $limit > out
  [ "$(entry solution)" = "$best" ] || complain "$limit: the solution was lost"
done

# No solution is longer than this one.
longest_corridor > level
moves=$(cut -c 2- level | sed 's/./& /g')
"$PROGRAM" level --known "$moves" > out
expect_line '^par: +16383 \(proved shortest\)$'

expect_exit 2 "$PROGRAM" level --known "$moves a"
expect_line '--known: move 16384 ' err
[ ! -s out ] || complain "a mistake should get no report"

# A longer solution of my own doesn't cost me the one that's found without it.
noise 17 30 30 8 0 | with_supplies a=3 b=3 c=3 d=3 > level
"$PROGRAM" level --states 5000000 --time 10m > out
without=$(entry par)
moves=afgbedghefefefgfeghfegfeghfgfefegehfgecefegefeghefhgbefgfeghefgfhefgefefgh
moves=${moves}efeghfgefghgcefegefgfegheghefgefeghefghaefgefegfegfhegehegdefgfefghbefhahcd
"$PROGRAM" level --known "$moves" --states 5000000 --time 10m > out
with=$(entry par)
[ "${with%% *}" -le "${without%% *}" ] || complain "without --known, the par is $without"
