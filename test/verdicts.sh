#!/bin/sh
# Checks the verdicts on large maps against those of commit a6ffa81, whose search took one state at
# a time and learned no hurdles.
set -eu
. "$(dirname "$0")/helpers.sh"

# Takes a list of supplies such as "a=6 b=6", and then the arguments of noise.sh.
write_level() {
  level=$*
  supplies=$1
  shift
  noise "$@" | with_supplies $supplies > level
}

# Takes the par, and then the level.
expect_par() {
  par=$1
  shift
  write_level "$@"
  "$PROGRAM" level --time 10m > out
  grep -qE "^par: +$par \(proved shortest\)$" out || complain "$level: the par should be $par"

  # The later stops come after the first dive, once the search has been studying.
  total=$(sed -n 's/^search: *\([0-9,]*\) .*/\1/p' out | tr -d ,)
  for percent in 1 30 60 90; do
    "$PROGRAM" level --time 10m --states $((total * percent / 100)) > out || [ $? = 4 ]
    grep -qE "^par: +$par \(proved shortest\)$" out && continue
    at_least=$(sed -n 's/^par: .* at least \([0-9]*\))$/\1/p' out)
    [ -n "$at_least" ] && [ "$at_least" -le "$par" ] || complain "$level: the par is $par"
  done
}

expect_unsolvable() {
  write_level "$@"
  expect_exit 1 "$PROGRAM" level --time 10m
  expect_line '^par: +none '
}

# These have from 513 to 1,024 dips, which is the tutor's medium course.
expect_par 34 "" 2 32 32 5 0
expect_par 35 "" 1 32 32 5 0
expect_par 36 "a=6 b=6" 4 30 30 5 10

# These take its wide course.
expect_par 39 "" 5 48 48 4 0
expect_par 44 "" 1 56 56 4 0
expect_par 40 "" 7 40 40 4 10
expect_par 118 "" 9 10 180 5 5

# No dye is too scarce by itself, so these have to be searched to the end.
expect_unsolvable "a=3 b=3 c=3 d=3" 10 18 18 6 10
expect_unsolvable "a=5 b=5 c=5 d=5 e=5 f=5" 11 18 18 6 10
