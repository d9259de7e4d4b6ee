// What makes a chart true to its level.
part of puzzle

spec fn Chart.region(self, cell: Int) -> Size? { try @regions.get(cell) }
spec fn Chart.step(self, cell: Int) -> Int { @steps.get(cell) else 0 }

// Each cell has its region's paint, and each region has a cell.
spec fn has_paints(level: Level, chart: Chart, regions: [Region]) -> Bool {
  (every cell, paint in level.cells {
    if chart.region(cell) is some(number) {
      number < regions.size and paint == regions[number].paint
    }
  })
    and every number in 0..regions.size {
      any cell in 0..level.cells.size { chart.region(cell) is some(found) and found == number }
    }
}

// A region has only one cell with no steps, and each of the others is beside one that has fewer.
spec fn is_joined(level: Level, chart: Chart) -> Bool {
  (every cell in 0..level.cells.size {
    chart.region(cell) is none or chart.step(cell) == 0 or any other in 0..level.cells.size {
      share_edge(level, other, cell)
        and chart.region(other) == chart.region(cell)
        and 0 <= chart.step(other) < chart.step(cell)
    }
  })
    and every cell in 0..level.cells.size {
      every other in 0..level.cells.size {
        if chart.region(cell) is not none
            and chart.region(other) == chart.region(cell)
            and chart.step(cell) == 0
            and chart.step(other) == 0 {
          other == cell
        }
      }
    }
}

// Cells of one paint that share an edge are in the same region.
spec fn has_whole_areas(level: Level, chart: Chart) -> Bool {
  every cell in 0..level.cells.size {
    every other in 0..level.cells.size {
      if share_edge(level, cell, other) and level.cells[cell] == level.cells[other] {
        chart.region(cell) == chart.region(other)
      }
    }
  }
}

// The neighbors are those that the first `count` cells have.
spec fn has_neighbors(level: Level, chart: Chart, regions: [Region], count: Int) -> Bool {
  every number, region in regions {
    every neighbor: Size {
      region.neighbors.has(neighbor)
        == (neighbor != number and any cell in 0..count {
          chart.region(cell) is some(found)
            and found == number
            and any other in 0..level.cells.size {
              share_edge(level, cell, other) and chart.region(other) == neighbor
            }
        })
    }
  }
}

// All that has changed is that some cells of this paint have been given this number.
spec fn is_filling(level: Level, before: Chart, chart: Chart, number: Size, paint: Paint) -> Bool {
  every cell, its_paint in level.cells {
    if chart.region(cell) == number {
      before.region(cell) is none and its_paint == paint
    } else {
      chart.region(cell) == before.region(cell) and chart.step(cell) == before.step(cell)
    }
  }
}

spec fn is_spread(level: Level, chart: Chart, cell: Int) -> Bool {
  every other, paint in level.cells {
    if share_edge(level, cell, other) and paint == level.cells[cell] {
      chart.region(other) is not none
    }
  }
}
