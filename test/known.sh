#!/bin/sh
# A solution that's handed back is kept by a short run, even on the widest masks.
set -eu

noise() { sh "$(dirname "$0")/../levels/noise.sh" "$@"; }
complain() { echo "$1"; cut -c 1-100 out; exit 1; }
solution() { sed -n 's/^solution: //p' out; }

noise 2 60 60 6 0 > level
"$PROGRAM" level --states 500000 --time 10m > out
best=$(solution)
for limit in "--states 0" "--time 0s" "--states 1000"; do
  "$PROGRAM" level --known "$best" $limit > out
  [ "$(solution)" = "$best" ] || complain "$limit: the solution was lost"
done

# This corridor fills the widest mask, so no level takes more moves.
awk 'BEGIN { for (i = 0; i < 8192; i++) printf "ab" }' > level
moves=$(cut -c 2- level | sed 's/./& /g')
"$PROGRAM" level --known "$moves" > out
grep -qE '^par: +16383 \(proved shortest\)$' out || complain "the corridor's par is wrong"

code=0
"$PROGRAM" level --known "$moves a" > out 2> err || code=$?
[ "$code" = 2 ] && [ ! -s out ] && grep -q -- '--known: move 16384 ' err || complain "$(cat err)"
