// A solution by the rules is one on the circuit too. So what's impossible there is impossible.
part of circuit

// The standing is at least as good as the moves have made the puzzle.
spec fn keeps_up(circuit: Circuit, puzzle: Puzzle, standing: Standing, moves: [Dye]) -> Bool {
  require circuit.is_wiring_of(puzzle)

  (every region in 1..puzzle.regions.size {
    is_begun = dips_needed(puzzle, moves, region) < puzzle.regions[region].paint.dips
    (if is_begun or touches_patch(puzzle, moves, region) {
      standing.reaches(first_dip(puzzle, region))
    }) and if is_begun { standing.reaches(first_dip(puzzle, region + 1) - 1) }
  })
    and (every color in 0..circuit.colors.size {
      if standing.lacks(color) {
        any region in 1..puzzle.regions.size {
          puzzle.regions[region].paint.dye == circuit.colors[color].dye
            and dips_needed(puzzle, moves, region) > 0
        }
      }
    })
    and every number, color in circuit.colors {
      if color.tokens is some(tokens) {
        standing.uses_of(number)
          >= tokens.high - tokens.low - moves.count(move => move == color.dye)
      }
    }
}

proof fn move_keeps_up(
  circuit: Circuit,
  puzzle: Puzzle,
  standing: Standing,
  moves: [Dye],
  color: Int,
) {
  require circuit.is_wiring_of(puzzle), moves.size > 0
  require keeps_up(circuit, puzzle, standing, moves[..moves.size - 1])
  require 0 <= color < circuit.colors.size, circuit.colors[color].dye == moves[moves.size - 1]
  claim keeps_up(circuit, puzzle, standing.after(circuit, color), moves)

  (earlier, next, count) =
    (moves[..moves.size - 1], standing.after(circuit, color), puzzle.regions.size)
  prove every region in 1..count {
    if dips_needed(puzzle, moves, region) < puzzle.regions[region].paint.dips {
      next.reaches(first_dip(puzzle, region)) and next.reaches(first_dip(puzzle, region + 1) - 1)
    }
  } by {
    prove lists_gates(puzzle, circuit.colors, circuit.gates, region),
      lists_opened(puzzle, circuit.opens, region)
    prove puzzle.regions[region].paint.dips == 1
      or circuit.opens_dip(first_dip(puzzle, region), first_dip(puzzle, region) + 1)
  }

  prove every other in 0..count {
    every region in 1..count {
      if dips_needed(puzzle, moves, other) == 0 and is_beside(puzzle, other, region) {
        next.reaches(first_dip(puzzle, region))
      }
    }
  } by {
    beside_is_opened(circuit, puzzle, other)
    prove other == 0 or lists_gates(puzzle, circuit.colors, circuit.gates, other)
  }

  prove every dip in 0..circuit.gates.size {
    if circuit.has_color(dip, color) and not standing.reaches(dip) {
      any region in 1..count {
        puzzle.regions[region].paint.dye == circuit.colors[color].dye
          and dips_needed(puzzle, moves, region) > 0
      }
    }
  } by {
    region = region_of(puzzle, dip, count)
    prove region > 0 and lists_gates(puzzle, circuit.colors, circuit.gates, region)
    prove dips_needed(puzzle, moves, region) > 0
  }

  prove every region in 1..count {
    puzzle.regions[region].paint.dye == circuit.colors[color].dye
      or dips_needed(puzzle, moves, region) == dips_needed(puzzle, earlier, region)
  }

  prove moves == earlier + [moves[moves.size - 1]]
}

proof fn beside_is_opened(circuit: Circuit, puzzle: Puzzle, region: Int) {
  require circuit.is_wiring_of(puzzle), 0 <= region < puzzle.regions.size
  claim every other in 0..puzzle.regions.size {
    if is_beside(puzzle, region, other) {
      circuit.opens_dip(first_dip(puzzle, region + 1) - 1, first_dip(puzzle, other))
    }
  }
}

proof fn rest_wins(circuit: Circuit, puzzle: Puzzle, standing: Standing, moves: [Dye], done: Int) {
  require circuit.is_wiring_of(puzzle), solves_loosely(puzzle, moves), 0 <= done <= moves.size
  require keeps_up(circuit, puzzle, standing, moves[..done])
  decreases moves.size - done
  claim standing.wins_in(circuit, moves.size - done)

  if done == moves.size {
    prove moves[..done] == moves
    prove every dip in 1..circuit.gates.size { standing.reaches(dip) } by {
      prove dips_needed(puzzle, moves, region_of(puzzle, dip, puzzle.regions.size)) == 0
    }
  } else {
    so_far = moves[..done + 1]
    if circuit.colors.find_where(each => each.dye == moves[done]) is some(color) {
      move_keeps_up(circuit, puzzle, standing, so_far, color)
      rest_wins(circuit, puzzle, standing.after(circuit, color), moves, done + 1)
    } else {
      // The dye isn't on the map.
      prove every region in 0..puzzle.regions.size {
        dips_needed(puzzle, so_far, region) == dips_needed(puzzle, moves[..done], region)
      }

      rest_wins(circuit, puzzle, standing, moves, done + 1)
      covering_wins(circuit, standing, standing, moves.size - done - 1, moves.size - done)
    }
  }
}

pub proof fn solution_wins(circuit: Circuit, puzzle: Puzzle, moves: [Dye]) {
  require circuit.is_wiring_of(puzzle), solves_loosely(puzzle, moves)
  claim State.start(circuit).standing(circuit).wins_in(circuit, moves.size)

  start = State.start(circuit)
  standing = start.standing(circuit)
  beside_is_opened(circuit, puzzle, 0)
  prove is_in(start.made, 0)
  prove every region in 1..puzzle.regions.size {
    if touches_patch(puzzle, moves[..0], region) { standing.reaches(first_dip(puzzle, region)) }
  }

  prove every dip in 1..circuit.gates.size {
    any region in 1..puzzle.regions.size {
      puzzle.regions[region].paint.dye == circuit.colors[circuit.gates[dip].color].dye
        and dips_needed(puzzle, moves[..0], region) > 0
    }
  } by {
    region = region_of(puzzle, dip, puzzle.regions.size)
    prove region > 0 and lists_gates(puzzle, circuit.colors, circuit.gates, region)
    prove dips_needed(puzzle, moves[..0], region) > 0
  }

  rest_wins(circuit, puzzle, standing, moves, 0)
}
