// The game, a region at a time. This is the referee. It's proved to follow rules.stet, and shares
// nothing with the bitmasks that the search uses.
import ./level { Dye, Supplies, dye_count }
import ./puzzle { Puzzle }
import ./rules { dips_needed, dyes_all, is_beside, is_within, solves, touches_patch }

pub type Game {
  pub readonly puzzle: read Puzzle,
  pub readonly moves: ProofOnly<List<Dye>>,
  dips_left: List<Int>,    // A region is part of the patch when it has none left.
  is_reached: List<Bool>,  // This is true of the patch, and of the regions that touch it.
  border: List<Size>,      // These are the regions that touch it.
}
  claim @dips_left.size == @puzzle.regions.size, @is_reached.size == @puzzle.regions.size
  claim every region, left in @dips_left { left == dips_needed(@puzzle, @moves, region) }
  claim every region, is_reached in @is_reached {
    is_reached == (region == 0 or touches_patch(@puzzle, @moves, region))
  }

  claim every region, left in @dips_left {
    if left == 0 { @is_reached[region] }
  }
  claim lists_border(@border, @is_reached, @dips_left)

// The list has each region that's reached and not absorbed, once.
spec fn lists_border(border: [Size], is_reached: [Bool], dips_left: [Int]) -> Bool {
  require is_reached.size == dips_left.size

  (every region in border { region < dips_left.size }) and every region in 0..dips_left.size {
    border.count(each => each == region) == Int(is_reached[region] and dips_left[region] > 0)
  }
}

// What a move would do, in cells.
pub data Gain { absorbed: Int = 0, dipped: Int = 0 }

pub fn Game.new(puzzle: Puzzle) -> Game {
  claim result.puzzle == puzzle, result.moves == []

  var dips_left: List<Int> = puzzle.regions.map(region => region.paint.dips)
  var is_reached = List.filled(puzzle.regions.size, false), border = List<Size>()
  dips_left[0] = 0
  is_reached[0] = true
  reach_neighbors(puzzle, 0, edit is_reached, edit border)
  Game { puzzle, moves: proof_only([]), dips_left, is_reached, border }
}

// Dips each region of the dye's color that touches the patch as the move begins.
pub fn Game.play(edit self, dye: Dye) {
  claim @puzzle == old @puzzle, @moves == old @moves + [dye]

  spec before = @dips_left
  spec was_reached = @is_reached
  spec earlier = @moves
  touching = @border.take()
  for at, region in touching {
    invariant @dips_left.size == before.size, @is_reached.size == before.size
    invariant every other in 0..before.size {
      @dips_left[other]
        == before[other] - Int(
          touching[..at].count(each => each == other) > 0
            and @puzzle.regions[other].paint.dye == dye
        )
    }

    invariant every other in 0..before.size {
      @is_reached[other]
        == (other == 0 or any inner in 0..before.size {
          @dips_left[inner] == 0 and is_beside(@puzzle, inner, other)
        })
    }

    invariant every other in 0..before.size {
      if was_reached[other] { @is_reached[other] }
    }

    invariant every other in @border { other < before.size }
    invariant every other in 0..before.size {
      @border.count(each => each == other) + touching[at..].count(each => each == other)
        == Int(@is_reached[other] and @dips_left[other] > 0)
    }

    prove @dips_left[region] == before[region] > 0
    if @puzzle.regions[region].paint.dye == dye { @dips_left[region] -= 1 }
    if @dips_left[region] == 0 {
      reach_neighbors(@puzzle, region, edit @is_reached, edit @border)
    } else {
      @border.push(region)
    }
  }

  @moves = proof_only(@moves + [dye])
  prove @moves[..@moves.size - 1] == earlier
  prove every other in 0..before.size { @dips_left[other] == dips_needed(@puzzle, @moves, other) }
}

// Returns what each dye would do if it were played next.
pub fn Game.gains(self) -> [Gain; dye_count] {
  claim every dye in 0..dye_count {
    (result[dye].dipped != 0) == any region in 0..@puzzle.regions.size {
      @puzzle.regions[region].paint.dye == dye
        and dips_needed(@puzzle, @moves, region) > 0
        and touches_patch(@puzzle, @moves, region)
    }
  }

  var gains = [Gain {}; dye_count]
  for at, number in @border {
    invariant every dye in 0..dye_count {
      gains[dye].dipped >= 0
        and (gains[dye].dipped != 0)
          == any done in @border[..at] { @puzzle.regions[done].paint.dye == dye }
    }

    region = @puzzle.regions[number]
    edit gain = gains[region.paint.dye]
    gain.dipped += region.cell_count
    if @dips_left[number] == 1 { gain.absorbed += region.cell_count }
  }

  gains
}

pub fn Game.cells_left(self) -> Int {
  claim result >= 0, (result == 0) == dyes_all(@puzzle, @moves)

  var cells = 0
  for number, region in @puzzle.regions {
    if @dips_left[number] > 0 { cells += region.cell_count }
  }

  cells
}

fn reach_neighbors(puzzle: Puzzle, region: Size, edit is_reached: [Bool], edit border: List<Size>) {
  proved require region < puzzle.regions.size
  proved require every each in border { each < is_reached.size }
  claim every each in border { each < is_reached.size }
  claim every other in 0..is_reached.size {
    is_reached[other] == ((old is_reached)[other] or is_beside(puzzle, region, other))
  }

  claim every other in 0..is_reached.size {
    border.count(each => each == other) - (old border).count(each => each == other)
      == Int(is_reached[other] and not (old is_reached)[other])
  }

  neighbors = puzzle.regions[region].neighbors
  for neighbor in neighbors {
    if not replace(edit is_reached[neighbor], true) { border.push(neighbor) }
  }
}

// Returns whether the moves dye the whole map, on the dye that the level provides.
pub fn is_solution(puzzle: Puzzle, moves: [Dye]) -> Bool {
  claim result == solves(puzzle, moves)

  if not can_afford(puzzle.supplies, moves) { return false }

  var game = Game.new(puzzle)
  for at, dye in moves {
    invariant game.puzzle == puzzle, game.moves == moves[..at]

    game.play(dye)
  }

  game.cells_left() == 0
}

pub fn can_afford(supplies: Supplies, moves: [Dye]) -> Bool {
  claim result == is_within(supplies, moves)

  for dye in 0..dye_count {
    if supplies[dye] is some(supply) and moves.count(move => move == dye) > supply { return false }
  }

  true
}
