#!/bin/sh
# A level that's too large is refused at once, even if greedy play would take minutes over it.
set -eu

# Greedy play can never take the z cells, so it looks at all that it has passed on every move.
awk 'BEGIN {
  print "dye z 0"
  for (i = 0; i < 300000; i++) printf "ab"
  print ""
  for (i = 0; i < 300000; i++) printf "z."
}' > level

code=0
timeout 20 "$PROGRAM" level 2> err || code=$?
[ "$code" = 2 ] && grep -q 'a mask holds' err || { echo "exit code $code: $(cat err)"; exit 1; }
