// A compact list of states, which can quickly find one that covers a given state.
//
// Each 512 states are packed into a block, on their side: a bit has a column, and a state has a
// lane in each column. ANDing the columns for a state's bits tests the whole block at once, and a
// few columns usually rule out every lane. Most blocks aren't even read, since some bit is in none
// of their states. Only the bits that vary within a block get a column, so the shelf is both
// smaller and faster when similar states are added together.
import parallel
import ./bits { Bits }

const column_words = 8
const block_size = 64 * column_words

// A bit is rare in a block if no more than this many of its states have it.
const rare_count = block_size / 2

type Lanes = Bits<column_words>

type Block<n> {
  in_all: Bits<n>,
  varying: Bits<n>,
  rare: Bits<n>,
  columns: List<Lanes>,    // There's one for each varying bit, in order.
  first_column: [u16; n],  // This is where each word's columns begin.
}

// in_any[i] has each bit that's in some state of block i. It's kept apart, to be scanned quickly.
// The loose states come after the blocks, and are too few to make another.
pub type Shelf<n> { in_any: List<Bits<n>>, blocks: List<Block<n>>, loose: List<Bits<n>> }

pub fn Shelf.new<n>() -> Shelf<n> { Shelf { in_any: [], blocks: [], loose: [] } }

pub fn Shelf.size<n>(self) -> Size { @blocks.size * block_size + @loose.size }

pub fn Shelf.append<n>(edit self, take states: List<Bits<n>>) {
  all = replace(edit @loose, []) + states
  count = all.size / block_size
  for block in take parallel.filled_by(count, i => pack(all[i * block_size..][..block_size])) {
    @in_any.push(block.in_all.union(block.varying))
    @blocks.push(block)
  }

  @loose = copy all[count * block_size..]
}

simd fn pack<n>(states: [Bits<n>]) -> Block<n> {
  var in_any = states[0], in_all = states[0]
  for state in states {
    in_any = in_any.union(state)
    in_all = in_all.intersection(state)
  }

  varying = in_any.without(in_all)
  var first_column = [u16(0); n]
  for k in 1..n {
    first_column[k] = first_column[k - 1] + u16(varying.words[k - 1].count_ones())
  }

  columns = List.filled(varying.count(), Bits.empty<column_words>())
  var block = Block { in_all, varying, rare: Bits.empty<n>(), columns, first_column }
  for lane, state in states {
    state.without(in_all).each(bit => block.columns[block.column_of(bit)].add(lane))
  }

  varying.each(bit => {
    if block.columns[block.column_of(bit)].count() <= rare_count { block.rare.add(bit) }
  })

  block
}

inline fn Block.column_of<n>(self, bit: Size) -> Int {
  @column_in_word(bit >> 6, (u64(1) << (bit & 63)) - 1)
}

// Returns the column of a bit in word k. `below` is a mask of all the bits below it.
inline fn Block.column_in_word<n>(self, k: Size, below: u64) -> Int {
  Int(@first_column[k]) + (@varying.words[k] & below).count_ones()
}

pub inline fn Shelf.state_at<n>(self, at: Size) -> Bits<n> {
  block = @blocks.get(at / block_size) else return @loose[at - @blocks.size * block_size]
  lane = at % block_size
  var state = block.in_all, column = 0
  for k in 0..n {
    var word = block.varying.words[k], found: u64 = 0
    while word != 0 {
      found |= ((block.columns[column].words[lane >> 6] >> (lane & 63)) & 1)
        << word.trailing_zeros()
      word &= word - 1
      column += 1
    }

    state.words[k] |= found
  }

  state
}

// Returns the position of a state that covers this one, among the first `count` on the shelf.
pub simd fn Shelf.find_cover<n>(self, state: Bits<n>, count: Size) -> Size? {
  require count <= @size()

  packed = @blocks.size * block_size
  for at in reverse packed..count {
    if @loose[at - packed].covers(state) { return at }
  }

  for index in reverse 0..min(count, packed).ceil_div(block_size) {
    if not @in_any[index].covers(state) { continue }
    lane = @blocks[index].first_cover(state) else continue
    if index * block_size + lane < count { return index * block_size + lane }
  }

  none
}

// Returns the first lane that has all of the state's varying bits. The rare ones go first, since
// they rule out the most.
inline fn Block.first_cover<n>(self, state: Bits<n>) -> Size? {
  var lanes = Bits { words: [u64.max_value(); column_words] }
  lanes = try @narrow(lanes, state.intersection(@rare))
  lanes = try @narrow(lanes, state.intersection(@varying).without(@rare))
  lanes.lowest()
}

// Returns the lanes that have all of these bits, or none as soon as it sees that there aren't any.
inline fn Block.narrow<n>(self, start: Lanes, bits: Bits<n>) -> Lanes? {
  var lanes = start
  for k in reverse 0..n {
    var word = bits.words[k]
    if word == 0 { continue }
    while word != 0 {
      lanes = lanes.intersection(@columns[@column_in_word(k, (word - 1) & ~word)])
      word &= word - 1
    }

    if lanes.is_empty() { return none }
  }

  lanes
}
