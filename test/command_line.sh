#!/bin/sh
# The built program reads a file, reports a missing one and prints its help.
set -eu
. "$(dirname "$0")/helpers.sh"

printf 'ab\nb.\n' > level
expect_exit 0 "$PROGRAM" level
expect_line '1 \(proved shortest\)'

expect_exit 2 "$PROGRAM" missing
expect_line 'no such file or folder' err

expect_exit 0 "$PROGRAM" --help
expect_line usage
