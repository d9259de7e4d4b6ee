#!/bin/sh
# A search that would take gigabytes is stopped by its memory, and still gives its best solution.
set -eu
. "$(dirname "$0")/helpers.sh"

noise 1 20 20 26 0 > level
"$PROGRAM" level --time 10m > out
expect_line '^par: +[0-9]+ \(best found; '
expect_line '^greedy: .* over par '
expect_line '^search: .* \(stopped by --memory\)$'
