// A level with its cells collapsed into regions.
import ./level { Level, Paint, Supplies }

// A connected area of cells with the same paint. Its neighbors are the regions that share an edge
// with it, in order.
pub data Region { paint: Paint, cell_count: Size, neighbors: List<Size> } where cell_count > 0

// The patch starts as region 0, and the others are numbered outward from it.
pub data Puzzle { regions: List<Region>, supplies: Supplies }

// A colored cell that holes cut off from the start. The row and the column are counted from 1.
pub data CutOff { row: Int, column: Int }

pub fn Puzzle.collapse(level: Level) -> Puzzle {
  var regions = List<Region>(), region_of: List<Size?> = List.filled(level.cells.size, none)
  var borders = Deque<Size>()
  borders.push_back(level.start)
  while borders.pop_front() is some(seed) {
    if region_of[seed] is not none { continue }
    regions.push(fill_region(level, seed, regions.size, edit region_of, edit borders))
  }

  for cell, paint in level.cells {
    if paint is none { continue }
    region = region_of[cell]
      else fail CutOff { row: cell / level.width + 1, column: cell % level.width + 1 }
    each_neighbor(level, cell, neighbor => {
      if region_of[neighbor] is some(other) and other != region {
        regions[region].neighbors.push(other)
      }
    })
  }

  for edit region in regions {
    region.neighbors.sort()
    region.neighbors.dedup()
  }

  Puzzle { regions, supplies: level.supplies }
}

pub fn Puzzle.cell_count(self) -> Int { @regions.sum(region => region.cell_count) }

// Gives the number to each cell of the seed's region, and adds the cells around it to the borders.
fn fill_region(
  level: Level,
  seed: Size,
  number: Size,
  edit region_of: [Size?],
  edit borders: Deque<Size>,
) -> Region {
  paint = level.cells[seed] else panic("a hole is never a seed")
  var pending: List<Size> = [seed], cell_count: Size = 0
  region_of[seed] = number
  while pending.pop() is some(cell) {
    cell_count += 1
    each_neighbor(level, cell, neighbor => {
      if region_of[neighbor] is not none { return }
      if level.cells[neighbor] == paint {
        region_of[neighbor] = number
        pending.push(neighbor)
      } else if level.cells[neighbor] is not none {
        borders.push_back(neighbor)
      }
    })
  }

  Region { paint, cell_count, neighbors: [] }
}

fn each_neighbor(level: Level, cell: Size, visit: fn(Size)) {
  column = cell % level.width
  if cell >= level.width { visit(cell - level.width) }
  if column > 0 { visit(cell - 1) }
  if column + 1 < level.width { visit(cell + 1) }
  if cell + level.width < level.cells.size { visit(cell + level.width) }
}
