#!/bin/sh
# Proves the par of each level in the pack that the program is tuned on.
set -eu
. "$(dirname "$0")/helpers.sh"

sh "$levels/pack.sh" pack
for pair in dips1=33 dips2=30 dips3=30 dips4=29 \
  plain1=35 plain2=34 plain3=34 plain4=33 \
  scarce1=29 scarce2=30 scarce3=29 scarce4=27; do
  "$PROGRAM" "pack/${pair%=*}" --time 10m > out
  [ "$(entry par)" = "${pair#*=} (proved shortest)" ] || complain "expected $pair"
done

# The answer doesn't depend on how many cores share the work.
STET_CORES=1 "$PROGRAM" pack/plain2 --time 10m > out
"$PROGRAM" pack/plain2 --time 10m | cmp - out
