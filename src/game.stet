// The rules of the game, a region at a time. This is the referee, and it shares nothing with the
// bitmasks that the search uses.
import ./level { Dye, Supplies, dye_count }
import ./puzzle { Puzzle }

pub type Game {
  puzzle: read Puzzle,
  dips_left: List<Int>,    // A region is part of the patch when it has none left.
  is_reached: List<Bool>,  // This is true of the patch, and of the regions that touch it.
  border: List<Size>,      // These are the regions that touch it.
}

// What a move would do, in cells.
pub data Gain { absorbed: Int = 0, dipped: Int = 0 }

pub fn Game.new(puzzle: Puzzle) -> Game {
  var game = Game {
    puzzle,
    dips_left: puzzle.regions.map(region => region.paint.dips),
    is_reached: List.filled(puzzle.regions.size, false),
    border: [],
  }

  game.dips_left[0] = 0
  game.is_reached[0] = true
  game.reach_neighbors(0)
  game
}

// Dips each region of the dye's color that touches the patch as the move begins.
pub fn Game.play(edit self, dye: Dye) {
  for region in replace(edit @border, []) {
    if @puzzle.regions[region].paint.dye == dye { @dips_left[region] -= 1 }
    if @dips_left[region] == 0 { @reach_neighbors(region) } else { @border.push(region) }
  }
}

// Returns what each dye would do if it were played next.
pub fn Game.gains(self) -> [Gain; dye_count] {
  var gains = [Gain {}; dye_count]
  for number in @border {
    region = @puzzle.regions[number]
    edit gain = gains[region.paint.dye]
    gain.dipped += region.cell_count
    if @dips_left[number] == 1 { gain.absorbed += region.cell_count }
  }

  gains
}

pub fn Game.cells_left(self) -> Int {
  var cells = 0
  for number, region in @puzzle.regions {
    if @dips_left[number] > 0 { cells += region.cell_count }
  }

  cells
}

fn Game.reach_neighbors(edit self, region: Size) {
  for neighbor in @puzzle.regions[region].neighbors {
    if not replace(edit @is_reached[neighbor], true) { @border.push(neighbor) }
  }
}

// Returns whether the moves dye the whole map, on the dye that the level provides.
pub fn is_solution(puzzle: Puzzle, moves: [Dye]) -> Bool {
  claim if result { is_within(puzzle.supplies, moves) }

  for dye in 0..dye_count {
    if puzzle.supplies[dye] is some(supply) and times_played(dye, moves) > supply { return false }
  }

  var game = Game.new(puzzle)
  for dye in moves { game.play(dye) }
  game.cells_left() == 0
}

pub fn times_played(dye: Dye, moves: [Dye]) -> Size { moves.count(move => move == dye) }

// No dye is played more often than the level allows.
pub spec fn is_within(supplies: Supplies, moves: [Dye]) -> Bool {
  every dye in 0..dye_count {
    if supplies[dye] is some(supply) { moves.count(move => move == dye) <= supply }
  }
}
