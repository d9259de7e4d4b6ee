#!/bin/sh
# A search that would take gigabytes is stopped by its memory, and still gives its best solution.
set -eu

expect_line() {
  grep -qE -- "$1" out || { echo "expected '$1', but got: $(cut -c 1-100 out)"; exit 1; }
}

sh "$(dirname "$0")/../levels/noise.sh" 1 20 20 26 0 > level
"$PROGRAM" level --time 10m > out
expect_line '^par: +[0-9]+ \(best found; '
expect_line '^greedy: .* over par '
expect_line '^search: .* \(stopped by --memory\)$'
