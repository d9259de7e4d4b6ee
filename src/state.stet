// A state of the search, as claims state it. None of this is built into the program.
import ./circuit { Circuit }
import ./lanes { Lanes }
import ./standing {
  Area, Standing, covering_wins, is_in, is_patch, meets, patch_enters, patch_grows, wins_by_move,
  wins_when_done,
}

pub spec fn is_set(columns: [Lanes], number: Int, lane: Int) -> Bool {
  0 <= number < columns.size and columns[number].contains(lane)
}

// Returns the set of the columns that have a lane.
pub spec fn in_lane(columns: [Lanes], lane: Int) -> [Bool] {
  opaque

  claim result.size == columns.size,
    every number: Int { is_in(result, number) == is_set(columns, number, lane) }

  columns.map(column => column.contains(lane))
}

// Each of these takes the set of the dips that have been made.
pub spec fn is_opened(circuit: Circuit, made: [Bool], dip: Int) -> Bool {
  any opener in 0..circuit.gates.size { circuit.opens_dip(opener, dip) and is_in(made, opener) }
}

pub spec fn is_reached(circuit: Circuit, made: [Bool], dip: Int) -> Bool {
  is_in(made, dip) or is_opened(circuit, made, dip)
}

pub spec fn is_unfinished(circuit: Circuit, made: [Bool], color: Int) -> Bool {
  any dip in 0..circuit.gates.size { circuit.has_color(dip, color) and not is_in(made, dip) }
}

pub spec fn has_work(circuit: Circuit, made: [Bool]) -> Bool {
  any color in 0..circuit.colors.size { is_unfinished(circuit, made, color) }
}

pub spec fn can_dip(circuit: Circuit, made: [Bool], color: Int) -> Bool {
  any dip in 0..circuit.gates.size {
    circuit.has_color(dip, color) and is_opened(circuit, made, dip) and not is_in(made, dip)
  }
}

// Returns what's made after some colors are all played at once.
pub spec fn dipped(circuit: Circuit, made: [Bool], colors: [Bool]) -> [Bool] {
  opaque

  claim result.size == circuit.gates.size
  claim every dip, gate in circuit.gates {
    is_in(result, dip)
      == (is_in(made, dip)
        or (dip > 0 and is_in(colors, gate.color) and is_opened(circuit, made, dip)))
  }

  range_list(0, circuit.gates.size).map(dip => {
    is_in(made, dip)
      or (dip > 0 and is_in(colors, circuit.gates[dip].color) and is_opened(circuit, made, dip))
  })
}

pub spec fn just(circuit: Circuit, color: Int) -> [Bool] {
  opaque

  claim every each in 0..circuit.colors.size { is_in(result, each) == (each == color) }

  range_list(0, circuit.colors.size).map(each => each == color)
}

// How many of the bits from `low` up to `high` are set, counting down to the first that isn't.
pub spec fn top_run(bits: [Bool], low: Int, high: Int) -> Int {
  opaque

  decreases high - low
  claim 0 <= result <= max(high - low, 0), every bit in high - result..high { is_in(bits, bit) }
  claim if result < high - low { not is_in(bits, high - result - 1) }

  if low < high and is_in(bits, high - 1) { top_run(bits, low, high - 1) + 1 } else { 0 }
}

// The dips that have been made, and the uses that are left of each color.
pub spec data State { made: List<Bool>, uses: List<Int> }

pub spec fn State.uses_of(self, color: Int) -> Int { @uses.get(color) else 0 }

// The state that a mask's bits stand for.
pub spec fn State.of(circuit: Circuit, bits: [Bool]) -> State {
  opaque

  claim result.made == bits
  claim every number, color in circuit.colors {
    if color.tokens is some(tokens) {
      result.uses_of(number) == top_run(bits, tokens.low, tokens.high)
    }
  }

  uses = circuit.colors.map(color => if color.tokens is some(tokens) {
    top_run(bits, tokens.low, tokens.high)
  } else {
    0
  })

  State { made: bits, uses }
}

pub spec fn State.start(circuit: Circuit) -> State {
  opaque

  claim every dip in 0..circuit.gates.size { is_in(result.made, dip) == (dip == 0) }
  claim every number, color in circuit.colors {
    if color.tokens is some(tokens) { result.uses_of(number) == tokens.high - tokens.low }
  }

  State {
    made: [true],
    uses: circuit.colors.map(color => if color.tokens is some(tokens) {
      tokens.high - tokens.low
    } else {
      0
    }),
  }
}

pub spec fn State.after(self, circuit: Circuit, played: Int) -> State {
  opaque

  claim result.made == dipped(circuit, @made, just(circuit, played))
  claim every color in 0..circuit.colors.size {
    result.uses_of(color) == @uses_of(color) - Int(color == played)
  }

  State {
    made: dipped(circuit, @made, just(circuit, played)),
    uses: range_list(0, circuit.colors.size).map(color => @uses_of(color) - Int(color == played)),
  }
}

pub spec fn State.standing(self, circuit: Circuit) -> Standing {
  opaque

  claim every dip in 0..circuit.gates.size {
    result.reaches(dip) == is_reached(circuit, @made, dip)
  }

  claim every color in 0..circuit.colors.size {
    result.lacks(color) == is_unfinished(circuit, @made, color)
  }

  claim result.uses == @uses, result.reach.size == circuit.gates.size

  Standing {
    reach: range_list(0, circuit.gates.size).map(dip => is_reached(circuit, @made, dip)),
    unfinished: range_list(0, circuit.colors.size)
      .map(color => is_unfinished(circuit, @made, color)),
    uses: @uses,
  }
}

pub spec fn State.wins_in(self, circuit: Circuit, moves: Int) -> Bool {
  @standing(circuit).wins_in(circuit, moves)
}

// It has at least the other's progress and supplies.
pub spec fn State.covers(self, circuit: Circuit, other: State) -> Bool {
  (every dip in 0..circuit.gates.size {
    if is_in(other.made, dip) { is_in(@made, dip) }
  })
    and every color in 0..circuit.colors.size {
      circuit.colors[color].tokens is none or @uses_of(color) >= other.uses_of(color)
    }
}

pub proof fn covering_state_wins(
  circuit: Circuit,
  ahead: State,
  behind: State,
  moves: Int,
  more: Int,
) {
  require ahead.covers(circuit, behind), behind.wins_in(circuit, moves), moves <= more
  claim ahead.wins_in(circuit, more)

  covering_wins(circuit, ahead.standing(circuit), behind.standing(circuit), moves, more)
}

pub proof fn child_covers(circuit: Circuit, state: State, color: Int) {
  require 0 <= color < circuit.colors.size
  claim state.after(circuit, color)
    .standing(circuit)
    .covers(circuit, state.standing(circuit).after(circuit, color))
}

// A move that dips nothing is wasted, so some first move of a solution dips something.
pub spec fn State.useful_move(self, circuit: Circuit, moves: Int) -> Int {
  opaque

  decreases moves + 1
  claim if @wins_in(circuit, moves) and has_work(circuit, @made) {
    @standing(circuit).can_use(circuit, result, 1)
      and can_dip(circuit, @made, result)
      and @after(circuit, result).wins_in(circuit, moves - 1)
  }

  standing = @standing(circuit)
  if not standing.wins_in(circuit, moves) or standing.is_done(circuit) { return 0 }
  color = standing.winning_move(circuit, moves)
  if can_dip(circuit, @made, color) {
    proof child_covers(circuit, self, color)
    proof covering_wins(
      circuit,
      @after(circuit, color).standing(circuit),
      standing.after(circuit, color),
      moves - 1,
      moves - 1,
    )
    return color
  }

  proof covering_wins(circuit, standing, standing.after(circuit, color), moves - 1, moves - 1)
  sooner = @useful_move(circuit, moves - 1)
  next = @after(circuit, sooner)
  proof if next.wins_in(circuit, moves - 2) {
    covering_state_wins(circuit, next, next, moves - 2, moves - 1)
  }

  sooner
}

pub proof fn patch_is_opened(circuit: Circuit, made: [Bool]) {
  require is_patch(circuit, made)
  claim every dip in 1..circuit.gates.size {
    if is_in(made, dip) { is_opened(circuit, made, dip) }
  }

  prove every dip in 1..circuit.gates.size {
    if is_in(made, dip) { is_opened(circuit, made, dip) }
  } by {
    area = Area { dips: range_list(0, circuit.gates.size).map(each => each == dip) }
    prove is_in(area.dips, dip)
    patch_enters(circuit, made, area)
  }
}

pub proof fn finished_state_wins(circuit: Circuit, state: State, moves: Int) {
  require not has_work(circuit, state.made), moves >= 0
  claim state.wins_in(circuit, moves)

  prove every dip in 1..circuit.gates.size { is_in(state.made, dip) } by {
    prove circuit.has_color(dip, circuit.gates[dip].color)
  }
}

// A useful move makes a dip, so no solution needs more moves than there are dips left.
pub proof fn dips_are_enough(circuit: Circuit, state: State, moves: Int) {
  require is_patch(circuit, state.made), state.wins_in(circuit, moves)
  decreases moves
  claim state.wins_in(circuit, unmade_below(state.made, circuit.gates.size))

  left = unmade_below(state.made, circuit.gates.size)
  if has_work(circuit, state.made) {
    color = state.useful_move(circuit, moves)
    child = state.after(circuit, color)
    patch_grows(circuit, state.made, child.made)
    dips_are_enough(circuit, child, moves - 1)
    prove every count in 1..circuit.gates.size + 1 {
      unmade_below(child.made, count)
          + Int(any dip in 1..count { is_in(child.made, dip) and not is_in(state.made, dip) })
        <= unmade_below(state.made, count)
    }

    standing = state.standing(circuit)
    covering_wins(
      circuit,
      standing.after(circuit, color),
      child.standing(circuit),
      unmade_below(child.made, circuit.gates.size),
      left - 1,
    )
  } else {
    finished_state_wins(circuit, state, left)
  }
}

// The start isn't counted.
pub spec fn unmade_below(made: [Bool], count: Int) -> Int {
  claim 0 <= result < max(count, 1)

  if count <= 1 {
    0
  } else {
    unmade_below(made, count - 1) + Int(not is_in(made, count - 1))
  }
}

// One mask has each of the other's dips and tokens.
pub proof fn more_bits_cover(circuit: Circuit, bits: [Bool], other: [Bool]) {
  require every bit in 0..circuit.state_bits {
    if is_in(other, bit) { is_in(bits, bit) }
  }

  claim State.of(circuit, bits).covers(circuit, State.of(circuit, other))
}

pub proof fn covering_child_covers(circuit: Circuit, ahead: State, behind: State, color: Int) {
  require ahead.covers(circuit, behind)
  claim ahead.after(circuit, color).covers(circuit, behind.after(circuit, color))
}
