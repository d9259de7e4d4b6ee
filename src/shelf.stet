// A list of states that can quickly find one that covers a given state.
//
// Each full block of 512 states is also stored on its side, as a column of 512 lanes for each bit.
// ANDing the columns for a state's bits tests the whole block at once, and a few columns usually
// rule out every lane. Most blocks aren't even read, since some bit is in none of their states.
// That works best when similar states are added together.
import parallel
import ./bits { Bits }

const column_words = 8
const block_size = 64 * column_words

type Column = [u64; column_words]

// The bits that any of a block's states has, and those that all of them have.
type Summary<n> { in_any: Bits<n>, in_all: Bits<n> }

pub type Shelf<n> {
  pub readonly states: List<Bits<n>>,
  summaries: List<Summary<n>>,
  blocks: List<List<Column>>,
}

pub fn Shelf.new<n>() -> Shelf<n> { Shelf { states: [], summaries: [], blocks: [] } }

pub fn Shelf.append<n>(edit self, take states: List<Bits<n>>) {
  @states.append(states)
  done = @blocks.size
  added = parallel.filled_by(@states.size / block_size - done, i => {
    turn_on_side(@states[(done + i) * block_size..][..block_size])
  })

  for (summary, columns) in take added {
    @summaries.push(summary)
    @blocks.push(columns)
  }
}

fn turn_on_side<n>(states: [Bits<n>]) -> (Summary<n>, List<Column>) {
  var summary = Summary { in_any: states[0], in_all: states[0] }
  for state in states {
    summary.in_any = summary.in_any.union(state)
    summary.in_all = summary.in_all.intersection(state)
  }

  // A bit that's in all of the states is never looked up, so its column is left empty.
  var columns = List.filled(64 * n, [u64(0); column_words])
  for lane, state in states {
    state.without(summary.in_all).each(bit => { columns[bit][lane >> 6] |= u64(1) << (lane & 63) })
  }

  (summary, columns)
}

// Returns the position of a state that covers this one, among the first `count` on the shelf.
pub simd fn Shelf.find_cover<n>(self, state: Bits<n>, count: Size) -> Size? {
  require count <= @states.size

  full_blocks = count / block_size
  for at in reverse full_blocks * block_size..count {
    if @states[at].covers(state) { return at }
  }

  for block in reverse 0..full_blocks {
    if not @summaries[block].in_any.covers(state) { continue }
    if find_lane(@blocks[block], state.without(@summaries[block].in_all)) is some(lane) {
      return block * block_size + lane
    }
  }

  none
}

// Returns a lane that's set in the column of each of these bits. The highest bits go first, because
// they're the farthest from the start, and so the rarest.
inline fn find_lane<n>(columns: [Column], bits: Bits<n>) -> Size? {
  var lanes = [u64.max_value(); column_words]
  for index in reverse 0..n {
    var word = bits.words[index]
    while word != 0 {
      top = 63 - word.leading_zeros()
      word ^= u64(1) << top
      column = columns[64 * index + top]
      var remaining: u64 = 0
      for k in 0..column_words { lanes[k] &= column[k] }
      for k in 0..column_words { remaining |= lanes[k] }
      if remaining == 0 { return none }
    }
  }

  Bits { words: lanes }.lowest()
}
