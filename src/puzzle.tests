fn regions_of(text: Str) -> List<Region> { Puzzle.collapse(Level.parse(text)).regions }

test "cells of one color that share an edge are one region" {
  regions = regions_of("aab\nabb\nccb")
  expect regions.map(region => (region.paint.dye, region.cell_count)) == [(0, 3), (1, 4), (2, 2)]
  expect regions.map(region => region.neighbors) == [[1, 2], [0, 2], [0, 1]]
}

test "regions don't join at a corner, or around the edge of the map" {
  expect regions_of("ab\nba").map(region => region.neighbors) == [[1, 2], [0, 3], [0, 3], [1, 2]]
}

test "a two-dip region is apart from a plain one of its color" {
  expect regions_of("abBBb").map(region => region.paint.dips) == [1, 1, 2, 1]
}

test "regions are numbered outward from the start" {
  expect regions_of("abcde\nstart 1 3").map(region => region.paint.dye) == [2, 1, 3, 0, 4]
}

test "a cell that holes cut off is an error" {
  expect regions_of("ab.\n..a") fails CutOff { row: 2, column: 3 }
}
