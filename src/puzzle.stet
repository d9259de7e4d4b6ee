// A level with its cells collapsed into regions.
part proofs/puzzle

import ./level { Level, Paint, Supplies }

// A connected area of cells with the same paint. Its neighbors are the regions that share an edge
// with it, in order.
pub data Region { paint: Paint, cell_count: Size, neighbors: List<Size> } where cell_count > 0

// The patch starts as region 0, and the others are numbered outward from it.
pub data Puzzle { regions: List<Region>, supplies: Supplies }

// A colored cell that holes cut off from the start. The row and the column are counted from 1.
pub data CutOff { row: Int, column: Int }

// Each cell has the number of its region, or none if it's a hole. Steps are counted from the cell
// that its region was filled from.
pub spec data Chart { regions: List<Size?>, steps: List<Int> }

// The regions are the level's connected areas of one paint, and their neighbors are those that they
// share an edge with.
pub spec fn Puzzle.is_map_of(self, level: Level, chart: Chart) -> Bool {
  chart.region(level.start) == 0
    and @supplies == level.supplies
    and (every cell in 0..level.cells.size {
      (chart.region(cell) is none) == (level.cells[cell] is none)
    })
    and has_paints(level, chart, @regions)
    and is_joined(level, chart)
    and has_whole_areas(level, chart)
    and has_neighbors(level, chart, @regions, level.cells.size)
}

pub fn Puzzle.collapse(level: Level) -> Puzzle {
  claim if succeeds {
    any chart: Chart { result.is_map_of(level, chart) }
  }

  var regions = List<Region>(), region_of: List<Size?> = List.filled(level.cells.size, none)
  var borders = Deque<Size>(), steps: ProofOnly<List<Int>> = proof_only(level.cells.map(_ => 0))
  borders.push_back(level.start)
  while borders.pop_front() is some(seed) {
    spec chart = Chart { regions: region_of, steps }

    invariant has_paints(level, chart, regions),
      is_joined(level, chart),
      has_whole_areas(level, chart)
    invariant if regions.is_empty() {
      borders.items() == [level.start]
    } else {
      chart.region(level.start) == 0
    }

    if region_of[seed] is not none { continue }
    regions.push(fill_region(level, seed, regions.size, edit region_of, edit borders, edit steps))
  }

  link_regions(level, region_of, proof_only(steps), edit regions)
  puzzle = Puzzle { regions, supplies: level.supplies }

  // This is the chart that the claim speaks of.
  prove puzzle.is_map_of(level, Chart { regions: region_of, steps })
  puzzle
}

fn link_regions(
  level: Level,
  region_of: [Size?],
  steps: ProofOnly<List<Int>>,
  edit regions: [Region],
) {
  spec chart = Chart { regions: region_of, steps }
  proved require region_of.size == level.cells.size,
    has_paints(level, chart, regions),
    every region in regions { region.neighbors.is_empty() }
  claim if succeeds {
    every cell in 0..level.cells.size {
      (chart.region(cell) is none) == (level.cells[cell] is none)
    }
  }

  claim if succeeds {
    has_paints(level, chart, regions) and has_neighbors(level, chart, regions, level.cells.size)
  }

  for cell, paint in level.cells {
    invariant has_paints(level, chart, regions), has_neighbors(level, chart, regions, cell)

    if paint is none { continue }
    region = region_of[cell]
      else fail CutOff { row: cell / level.width + 1, column: cell % level.width + 1 }
    add_neighbors(level, region_of, cell, region, edit regions[region].neighbors)
  }

  spec linked = copy regions
  for edit region in regions {
    invariant every number, each in regions {
      each.paint == linked[number].paint and every other: Size {
        each.neighbors.has(other) == linked[number].neighbors.has(other)
      }
    }

    region.neighbors.sort()
    region.neighbors.dedup()
  }
}

inline fn add_neighbors(
  level: Level,
  region_of: [Size?],
  cell: Size,
  region: Size,
  edit neighbors: List<Size>,
) {
  proved require cell < level.cells.size, region_of.size == level.cells.size
  claim every other: Size {
    neighbors.has(other)
      == ((old neighbors).has(other)
        or (other != region and any next in 0..level.cells.size {
          share_edge(level, cell, next) and region_of[next] == other
        }))
  }

  for side in cells_around(level, cell) {
    if side is some(next) and region_of[next] is some(other) and other != region {
      neighbors.push(other)
    }
  }
}

pub fn Puzzle.cell_count(self) -> Int { @regions.sum(region => region.cell_count) }

// Gives the number to each cell of the seed's region, and adds the cells around it to the borders.
fn fill_region(
  level: Level,
  seed: Size,
  number: Size,
  edit region_of: [Size?],
  edit borders: Deque<Size>,
  edit steps: ProofOnly<List<Int>>,
) -> Region {
  spec before = Chart { regions: old region_of, steps: old steps }
  proved require region_of.size == level.cells.size,
    steps.size == level.cells.size,
    before.region(seed) is none
  proved require is_joined(level, before),
    has_whole_areas(level, before),
    every found in region_of {
      if found is some(each) { each < number }
    }

  claim steps.size == level.cells.size, result.neighbors.is_empty(), region_of[seed] == number
  claim is_filling(level, before, Chart { regions: region_of, steps }, number, result.paint)
  claim is_joined(level, Chart { regions: region_of, steps }),
    has_whole_areas(level, Chart { regions: region_of, steps })

  paint = level.cells[seed] else panic("a hole is never a seed")
  var pending: List<Size> = [seed], cell_count: Size = 0
  region_of[seed] = number
  steps = proof_only(steps.with_item_at(seed, 0))
  while pending.pop() is some(cell) {
    spec chart = Chart { regions: region_of, steps }

    invariant steps.size == level.cells.size, chart.region(seed) == number, steps[seed] == 0
    invariant every each in pending { chart.region(each) == number }
    invariant every each in 0..level.cells.size {
      if chart.region(each) == number {
        0 <= steps[each] <= cell_count and (pending.has(each) or is_spread(level, chart, each))
      }
    }

    cell_count += 1
    sides = cells_around(level, cell)
    for at, side in sides {
      spec now = Chart { regions: region_of, steps }

      invariant steps.size == level.cells.size,
        now.region(seed) == number,
        steps[seed] == 0,
        now.region(cell) == number,
        steps[cell] < cell_count
      invariant is_filling(level, before, now, number, paint), is_joined(level, now)
      invariant every each in 0..level.cells.size {
        if now.region(each) == number {
          0 <= steps[each] <= cell_count
            and (each == cell or pending.has(each) or is_spread(level, now, each))
        }
      }

      invariant every done in sides[..at] {
        if done is some(next) and level.cells[next] == paint { now.region(next) is not none }
      }

      neighbor = side else continue
      if region_of[neighbor] is not none { continue }
      if level.cells[neighbor] == paint {
        region_of[neighbor] = number
        steps = proof_only(steps.with_item_at(neighbor, cell_count))
        pending.push(neighbor)
      } else if level.cells[neighbor] is not none {
        borders.push_back(neighbor)
      }
    }
  }

  Region { paint, cell_count, neighbors: [] }
}

// The cells are next to each other in a row or a column.
pub spec fn share_edge(level: Level, a: Int, b: Int) -> Bool {
  opaque

  claim if result {
    0 <= a < level.cells.size and 0 <= b < level.cells.size and a != b
  }

  (first, second) = (min(a, b), max(a, b))
  level.width > 0
    and 0 <= first
    and second < level.cells.size
    and (second == first + level.width or (second == first + 1 and second % level.width != 0))
}

inline fn cells_around(level: Level, cell: Size) -> [Size?; 4] {
  proved require cell < level.cells.size
  claim every other: Int {
    share_edge(level, cell, other) == any side in result { side is some(next) and next == other }
  }

  has_left = cell % level.width > 0
  has_right = (cell + 1) % level.width > 0 and cell + 1 < level.cells.size
  [
    Size.of(cell - level.width),
    if has_left { cell - 1 } else { none },
    if has_right { cell + 1 } else { none },
    if cell + level.width < level.cells.size { cell + level.width } else { none },
  ]
}
