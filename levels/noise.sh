#!/bin/sh
# Prints a map of random noise, where a percentage of the cells need two dips.
# usage: noise.sh SEED ROWS COLUMNS COLORS PERCENT
set -eu

awk -v seed="$1" -v rows="$2" -v columns="$3" -v colors="$4" -v percent="$5" '
  function below(limit) {
    seed = seed * 16807 % 2147483647
    return int(seed / 1024) % limit
  }
  BEGIN {
    for (row = 0; row < rows; row++) {
      for (column = 0; column < columns; column++) {
        printf "%c", (below(100) < percent ? 65 : 97) + below(colors)
      }
      print ""
    }
  }'
