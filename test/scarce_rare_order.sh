#!/bin/sh
# A level that can be solved on a dozen scarce uses gets a par, though few orders of them work.
set -eu
. "$(dirname "$0")/helpers.sh"

noise 17 30 30 8 0 | with_supplies a=3 b=3 c=3 d=3 > level
expect_exit 0 "$PROGRAM" level --states 5000000 --time 10m
expect_line '^solution: '
