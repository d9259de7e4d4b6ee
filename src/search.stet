// A best-first search, which works on a batch of states at a time, on all cores.
//
// A state's bound is its depth plus its estimate. Whatever order the batches are taken in, if some
// solution is shorter than the best so far, a waiting state leads to one that's as short. That's
// because a forced move is never a loss, and a state that surpasses another can do all that it can.
// So the lowest bound that's waiting is a lower bound for the level.
import parallel
import ./dominance { Widths, sift }
import ./expand { Expander }
import ./family { Family, Rank, children_of }
import ./flood { Target }
import ./hurdles { Hurdles }
import ./lanes { lane_count }
import ./level { Dye }
import ./packing { Block, Rows }
import ./puzzle { Puzzle }
import ./tutor { Samples, Tutor, min_work }
import ./waiting { Waiting }

// There's a layer for each depth. The tutor isn't set up until it has earned some work.
pub type Search {
  expander: Expander,
  layers: List<Waiting>,
  hurdles: Hurdles = Hurdles.new(),
  tutor: Tutor? = none,
  study_work: Size = 0,
  is_studying: Bool = false,
  pub readonly best: List<Dye>?,
  pub readonly sifted: Int = 0,
  pub readonly dropped: Int = 0,
}
  claim every method { is_no_longer(@best, old @best) }

// A solution is only ever replaced by one that's at least as short.
pub spec fn is_no_longer(new: List<Dye>?, earlier: List<Dye>?) -> Bool {
  if earlier is some(moves) { new is some(shorter) and shorter.size <= moves.size }
}

// `known` is a solution to beat, if there is one.
pub fn Search.new(puzzle: Puzzle, take known: List<Dye>?) -> Search {
  claim is_no_longer(result.best, known)

  var search = Search { expander: Expander.new(puzzle), layers: [Waiting.new()], best: known }
  if puzzle.regions.size == 1 {
    search.best = List<Dye>()
  } else if not search.expander.is_walled_in() {
    start = search.expander.start()
    search.expand(0, 1, _ => start)
  }

  search
}

// The lowest bound of any waiting state, and the first depth that has it.
pub data Front { bound: Size, depth: Size }

pub fn Front.rank(self) -> Rank { Rank { estimate: @bound - @depth } }

// Some state in the queue has this bound.
pub spec fn Search.is_waiting(self, bound: Int) -> Bool {
  any depth in 0..@layers.size { @layers[depth].has(bound - depth) }
}

// Returns none when the search is over, and nothing can beat the best solution.
pub fn Search.front(self) -> Front? {
  claim if result is some(lowest) { @is_waiting(lowest.bound) }
  claim every bound: Size {
    if @is_waiting(bound) { result is some(lowest) and lowest.bound <= bound }
  }

  var front: Front? = none
  for depth, layer in @layers {
    estimate = layer.lowest_estimate() else continue
    if front is some(lowest) and lowest.bound <= depth + estimate { continue }
    front = Front { bound: depth + estimate, depth }
  }

  front
}

// Expanding a state floods every dip, once for each color.
pub fn Search.work_per_state(self) -> Size {
  @expander.circuit.dip_count() * @expander.circuit.colors.size
}

pub fn Search.depth_count(self) -> Size { @layers.size }

// Returns a rank that about `count` of the states at a depth are no worse than.
pub fn Search.cutoff(self, depth: Size, count: Size) -> Rank { @layers[depth].cutoff(count) }

// Takes up to `count` of the states at a depth that rank no worse than the limit, drops those that
// have been surpassed, and queues the children of the rest. Returns how many it took.
pub fn Search.advance(edit self, depth: Size, limit: Rank, count: Size) -> ignorable Size {
  families = @layers[depth].take_up_to(limit, count)
  if families.is_empty() { return 0 }

  rows = @rows_of(depth, families)
  survivors = @survivors_of(rows, rows.all())
  @expand_rows(depth, rows, survivors)
  rows.size()
}

fn Search.rows_of(self, depth: Size, families: [Family]) -> Rows {
  children_of(@expander.circuit, families, depth - 1)
}

fn Search.widths_of(self, rows: Rows) -> Widths {
  Widths {
    dips: rows.layout.columns_below(@expander.circuit.dip_count()),
    state: rows.layout.columns_below(@expander.circuit.state_bits),
  }
}

fn Search.survivors_of(edit self, rows: Rows, take picks: List<u32>) -> List<u32> {
  survivors = sift(rows, @widths_of(rows), edit picks)
  @sifted += picks.size
  @dropped += picks.size - survivors.size
  survivors
}

fn Search.expand_rows(edit self, depth: Size, rows: Rows, picks: [u32]) {
  @study(depth, rows, picks)
  @expand(depth, picks.size.ceil_div(lane_count), number => {
    rows.block(picks.chunk_up_to(number, lane_count))
  })
}

// Until a dive has found a good solution to beat, every endgame is easy, and studying is a waste.
pub fn Search.begin_studying(edit self) { @is_studying = true }

// A state earns study for each move that it's short of the last few, up to this many.
const max_earning_moves = 32

// Gives the tutor its share of the work, once there's a solution to beat.
fn Search.study(edit self, depth: Size, rows: Rows, picks: [u32]) {
  if not @is_studying { return }
  moves = (@best?.size else return) - 1 - depth

  // Ruling out a state is worth more if it's farther from the end.
  earning_moves = (moves - @expander.circuit.colors.size - 2).clamp(0, max_earning_moves)
  @study_work += picks.size * earning_moves / 2
  if @study_work < min_work { return }

  var tutor = @tutor.take() else Tutor.new(@expander.circuit)
  tutor.study(Samples { rows, picks, moves }, replace(edit @study_work, 0), edit @hurdles)
  @tutor = tutor
}

// Queues the children of some blocks of states, unless they can't beat the best solution.
fn Search.expand(edit self, depth: Size, count: Size, block_at: pure fn(Int) -> Block) {
  // Every move makes a dip, so no solution has as many moves as there are dips.
  to_beat = @best?.size else @expander.circuit.dip_count()
  limit = Size.of(to_beat - depth - 2) else return
  families = parallel.filled_by(count, number => {
    @expander.expand(block_at(number), Target { moves: limit, hurdles: @hurdles })
  })

  if @layers.size == depth + 1 { @layers.push(Waiting.new()) }
  for found in take families {
    family = take found else continue

    // Only a finished map has an estimate of 0, and nothing else at its depth can beat it.
    if family.moves.first_where(moves => moves.estimate == 0) is some(last) {
      lane = last.children[0].lane()
      circuit = @expander.circuit
      parent = family.parents.block.with_block(circuit, depth, block => block.mask_at(lane))
      @best = circuit.moves_in(parent, depth) + [circuit.colors[last.color].dye]
      for at, edit layer in @layers { layer.forget_from(depth + 1 - at) }
      return
    }

    @layers[depth + 1].add(family)
  }
}
