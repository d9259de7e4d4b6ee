#!/bin/sh
# Writes a designer's pack of twelve levels of six-color noise into a folder.
# usage: pack.sh FOLDER [PLAIN_SIDE TWO_DIP_SIDE SUPPLY]
set -eu

# Takes a seed, the side of the map and the percentage of cells that need two dips.
noise() { sh "$(dirname "$0")/noise.sh" "$1" "$2" "$2" 6 "$3"; }

mkdir -p "$1"
for number in 1 2 3 4; do
  noise "1$number" "${2:-26}" 0 > "$1/plain$number"
  noise "2$number" "${3:-18}" 10 > "$1/dips$number"
  { printf 'dye %s\n' "a ${4:-5}" "b ${4:-5}"; noise "3$number" "${3:-18}" 10; } > "$1/scarce$number"
done
