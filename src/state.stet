// A state of the search, as claims state it. None of this is built into the program.
import ./circuit { Circuit }
import ./standing { Standing, is_in }

// The dips that have been made, and the uses that are left of each color.
pub spec data State { made: List<Bool>, uses: List<Int> }

pub spec fn State.has_made(self, dip: Int) -> Bool { is_in(@made, dip) }
pub spec fn State.uses_of(self, color: Int) -> Int { @uses.get(color) else 0 }

pub spec fn State.has_opened(self, circuit: Circuit, dip: Int) -> Bool {
  any opener in 0..circuit.gates.size { circuit.opens_dip(opener, dip) and @has_made(opener) }
}

pub spec fn State.lacks(self, circuit: Circuit, color: Int) -> Bool {
  any dip in 0..circuit.gates.size { circuit.has_color(dip, color) and not @has_made(dip) }
}

pub spec fn State.start(circuit: Circuit) -> State {
  opaque

  claim every dip in 0..circuit.gates.size { result.has_made(dip) == (dip == 0) }
  claim every number, color in circuit.colors {
    if color.tokens is some(tokens) { result.uses_of(number) == tokens.high - tokens.low }
  }

  State {
    made: [true],
    uses: circuit.colors.map(color => if color.tokens is some(tokens) {
      tokens.high - tokens.low
    } else {
      0
    }),
  }
}

pub spec fn State.standing(self, circuit: Circuit) -> Standing {
  opaque

  claim every dip in 0..circuit.gates.size {
    result.reaches(dip) == (@has_made(dip) or @has_opened(circuit, dip))
  }

  claim every color in 0..circuit.colors.size { result.lacks(color) == @lacks(circuit, color) }
  claim result.uses == @uses

  Standing {
    reach: range_list(0, circuit.gates.size)
      .map(dip => @has_made(dip) or @has_opened(circuit, dip)),
    unfinished: range_list(0, circuit.colors.size).map(color => @lacks(circuit, color)),
    uses: @uses,
  }
}
