fn regions_of(text: Str) -> List<Region> { Puzzle.collapse(Level.parse(text)).regions }

test "cells of one color that share an edge are one region" {
  regions = regions_of("aab\nabb\nccb")
  expect regions.map(region => (region.paint.dye, region.cell_count)) == [(0, 3), (1, 4), (2, 2)]
  expect regions.map(region => region.neighbors) == [[1, 2], [0, 2], [0, 1]]
}

test "regions don't join at a corner, or around the edge of the map" {
  expect regions_of("ab\nba").map(region => region.neighbors) == [[1, 2], [0, 3], [0, 3], [1, 2]]
}

test "a two-dip region is apart from a plain one of its color" {
  expect regions_of("abBBb").map(region => region.paint.dips) == [1, 1, 2, 1]
}

test "regions are numbered outward from the start" {
  expect regions_of("abcde\nstart 1 3").map(region => region.paint.dye) == [2, 1, 3, 0, 4]
}

test "a cell that holes cut off is an error" {
  expect regions_of("ab.\n..a") fails CutOff { row: 2, column: 3 }
}

// The claim on collapse leaves out when it fails.
test "a map is refused exactly when holes cut a cell off, and the first such cell is named" {
  pattern = each(0..2048)
  is_painted = List.filled_by(12, cell => (((2 * pattern + 1) >> cell) & 1) == 1)
  var is_joined = List.filled_by(12, cell => cell == 0), text = ""
  for _ in 0..12 {
    for cell in 0..12 {
      for other in 0..12 {
        distance = (cell / 4 - other / 4).abs() + (cell % 4 - other % 4).abs()
        if distance == 1 and is_joined[other] and is_painted[cell] { is_joined[cell] = true }
      }
    }
  }

  for cell in 0..12 {
    text.push(if is_painted[cell] { "aab"[cell % 3] } else { '.' })
    if cell % 4 == 3 { text.push('\n') }
  }

  if List.filled_by(12, cell => is_painted[cell] and not is_joined[cell]).find(true) is some(cell) {
    expect regions_of(text) fails CutOff { row: cell / 4 + 1, column: cell % 4 + 1 }
  } else {
    expect regions_of(text).sum(region => region.cell_count) == is_painted.count(flag => flag)
  }
}
