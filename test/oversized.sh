#!/bin/sh
# A level that's too large is refused at once, even if greedy play would take minutes over it.
set -eu
. "$(dirname "$0")/helpers.sh"

# Greedy play can never take the z cells, so it looks at all that it has passed on every move.
awk 'BEGIN {
  for (i = 0; i < 300000; i++) printf "ab"
  print ""
  for (i = 0; i < 300000; i++) printf "z."
}' | with_supplies z=0 > level

expect_exit 2 timeout 20 "$PROGRAM" level
expect_line 'a mask holds' err
