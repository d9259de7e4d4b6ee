// A best-first search, which works on a batch of states at a time, on all cores.
//
// A state's bound is its depth plus its estimate. Whatever order the batches are taken in, if some
// solution is shorter than the best so far, a waiting state leads to one that's as short. That's
// because a forced move is never a loss, and a state that surpasses another can do all that it can.
// So the lowest bound that's waiting is a lower bound for the level.
part proofs/search

import parallel
import ./circuit { Circuit, solution_wins, solves_loosely }
import ./dominance { Widths, has_all_of, sift }
import ./expand { Expander, can_win, is_in_play }
import ./family { Family, Rank, Selection, children_of, has_finisher, is_row_of, listed }
import ./flood { Target }
import ./footprint { Columns, batch_need }
import ./hurdles { Hurdles }
import ./lanes { lane_count }
import ./level { Dye }
import ./memory { Need }
import ./packing { Rows }
import ./puzzle { Puzzle }
import ./scarce_orders { find_solution }
import ./replay { is_played, played_is_patch, same_bits_are_played }
import ./standing { is_in, patch_grows, start_is_patch }
import ./state {
  State, covering_state_wins, dips_are_enough, has_work, more_bits_cover, unmade_below,
}
import ./tutor { Samples, Tutor, min_work }
import ./waiting {
  Waiting, are_sound, count_all, counted_is_listed, counted_is_there, leader, leads_on,
  listed_is_sound, state_has_estimate,
}

// There's a layer for each depth. The tutor isn't set up until it has earned some work.
pub type Search {
  pub readonly expander: Expander,
  layers: List<Waiting>,
  hurdles: Hurdles = Hurdles.new(),
  tutor: Tutor? = none,
  study_work: Size = 0,
  is_studying: Bool = false,
  is_best_rough: Bool = false,  // It came from the check on scarce dyes, and not from a dive.
  pub readonly best: List<Dye>?,
  pub readonly sifted: Int = 0,
  pub readonly dropped: Int = 0,
}
  claim @hurdles.are_true(@expander.circuit),
    if @tutor is some(tutor) { tutor.is_for(@expander.circuit) }
  claim are_layers(@expander.circuit, @layers, to_beat(@expander.circuit, @best))
  claim every method {
    @expander == old @expander
      and is_kept_or_beaten(@best, old @best)
      and @to_beat() <= (old self).to_beat()
  }
  claim every pub method { @follows(old self) }

// Every move makes a dip, so no solution has as many moves as there are dips.
fn to_beat(circuit: Circuit, best: List<Dye>?) -> Size { best?.size else circuit.dip_count() }

// If some solution is shorter than the best so far, a waiting state leads to one that's as short.
pub spec fn Search.is_complete(self) -> Bool {
  opaque

  circuit = @expander.circuit
  every total in 0..@to_beat() {
    if State.start(circuit).wins_in(circuit, total) { keep(circuit, @layers, total) }
  }
}

// It's the same search, and has lost nothing since.
pub spec fn Search.follows(self, earlier: Search) -> Bool {
  @expander == earlier.expander
    and is_kept_or_beaten(@best, earlier.best)
    and if earlier.is_complete() { @is_complete() }
}

// A solution is only ever replaced by a shorter one.
pub spec fn is_kept_or_beaten(new: List<Dye>?, earlier: List<Dye>?) -> Bool {
  if earlier is some(moves) {
    new is some(best) and (best == moves or best.size < moves.size)
  }
}

// `rival` is a solution to beat, if there is one.
pub fn Search.new(puzzle: Puzzle, take rival: List<Dye>?) -> Search {
  claim is_kept_or_beaten(result.best, rival),
    result.expander.circuit.is_wiring_of(puzzle),
    result.is_complete()

  var search = Search { expander: Expander.new(puzzle), layers: [Waiting.new()], best: rival }
  if puzzle.regions.size == 1 {
    search.best = List<Dye>()
  } else if not search.expander.is_walled_in() {
    start = search.expander.start()
    spec circuit = search.expander.circuit
    prove circuit.has_color(1, circuit.gates[1].color) and not is_in(start.bits(0), 1)
    search.expand_rows(0, start, [0])
    prove every total: Int {
      if State.start(circuit).wins_in(circuit, total) {
        State.of(circuit, start.bits(0)).wins_in(circuit, total)
      }
    } by {
      covering_state_wins(
        circuit,
        State.of(circuit, start.bits(0)),
        State.start(circuit),
        total,
        total,
      )
    }
  }

  search
}

// The lowest bound of any waiting state, and the first depth that has it.
pub data Front { bound: Size, depth: Size }

pub fn Front.rank(self) -> Rank { Rank { estimate: @bound - @depth } }

// Some state in the queue has this bound.
pub spec fn Search.is_waiting(self, bound: Int) -> Bool {
  any depth in 0..@layers.size { @layers[depth].has(bound - depth) }
}

// Returns none when the search is over, and nothing can beat the best solution.
pub fn Search.front(self) -> Front? {
  claim if result is some(lowest) { @is_waiting(lowest.bound) }
  claim every bound: Size {
    if @is_waiting(bound) { result is some(lowest) and lowest.bound <= bound }
  }

  var front: Front? = none
  for depth, layer in @layers {
    estimate = layer.lowest_estimate() else continue
    if front is some(lowest) and lowest.bound <= depth + estimate { continue }
    front = Front { bound: depth + estimate, depth }
  }

  front
}

// Expanding a state floods every dip, once for each color.
pub fn Search.work_per_state(self) -> Size {
  @expander.circuit.dip_count() * @expander.circuit.colors.size
}

pub fn Search.depth_count(self) -> Size { @layers.size }

// Returns a rank that about `count` of the states at a depth are no worse than.
pub fn Search.cutoff(self, depth: Size, count: Size) -> Rank { @layers[depth].cutoff(count) }

// Returns the memory that `advance` could take, or none if it has no state to take. A `close`
// figure is lower, but looks at every family at the depth.
pub fn Search.advance_need(self, depth: Size, limit: Rank, count: Size, is_close: Bool) -> Need? {
  circuit = @expander.circuit
  candidates = @layers[depth].size_up_to(limit.estimate)
  if candidates == 0 { return none }

  columns = if is_close {
    Columns.of_layout(circuit, @layers[depth].layout(circuit, depth - 1))
  } else {
    Columns.at_most(circuit, depth)
  }

  batch_need(circuit, depth, min(count, candidates), candidates, columns)
}

// Takes up to `count` of the states at a depth that rank no worse than the limit, drops those that
// have been surpassed, and queues the children of the rest. Returns how many it took.
pub fn Search.advance(edit self, depth: Size, limit: Rank, count: Size) -> ignorable Size {
  families = @layers[depth].take_up_to(limit, count)
  if families.is_empty() { return 0 }

  spec (circuit, left_behind) = (@expander.circuit, @layers)
  rows = @rows_of(depth, families)
  picks = rows.all()
  prove picks.size == listed(families).size
  proof rows_are_in_play(circuit, families, rows, picks, depth)
  survivors = @survivors_of(rows, picks)
  @expand_rows(depth, rows, survivors)
  prove every total in 0..@to_beat() {
    if keep(circuit, old @layers, total) { keep(circuit, @layers, total) }
  } by {
    survivor_leads_on(circuit, old @layers, left_behind, families, rows, survivors, depth, total)
  }

  rows.size()
}

fn Search.rows_of(self, depth: Size, families: [Family]) -> Rows {
  proved require are_sound(@expander.circuit, families, depth - 1)
  claim depth > 0,
    result.words.size == listed(families).size * result.width,
    are_rows_of(@expander.circuit, result, families, depth)

  rows = children_of(@expander.circuit, families, depth - 1)
  prove every child in listed(families) { child.has_parent() } by {
    listed_is_sound(@expander.circuit, families, depth - 1, child)
  }

  rows
}

fn Search.widths_of(self, rows: Rows) -> Widths {
  Widths {
    dips: rows.layout.columns_below(@expander.circuit.dip_count()),
    state: rows.layout.columns_below(@expander.circuit.state_bits),
  }
}

fn Search.survivors_of(edit self, rows: Rows, take picks: List<u32>) -> List<u32> {
  claim @layers == old @layers,
    @best == old @best,
    every survivor in result { (old picks).has(survivor) }

  // A state is dropped only when another has at least its progress and supplies. That has made as
  // many moves, since the rows are all from one depth.
  claim every row in old picks {
    any survivor in result { surpasses(@expander.circuit, rows, survivor, row) }
  }

  survivors = sift(rows, @widths_of(rows), edit picks)
  prove every row in old picks {
    every survivor in survivors {
      if has_all_of(rows, rows.layout.column_of(@expander.circuit.state_bits), survivor, row) {
        surpasses(@expander.circuit, rows, survivor, row)
      }
    }
  } by {
    more_bits_cover(@expander.circuit, rows.bits(survivor), rows.bits(row))
  }

  @sifted += picks.size
  @dropped += picks.size - survivors.size
  survivors
}

// Queues the children of the picked rows, unless they can't beat the best solution.
fn Search.expand_rows(edit self, depth: Size, rows: Rows, picks: [u32]) {
  spec circuit = old @expander.circuit
  proved require are_in_play(@expander.circuit, rows, picks, depth)
  claim every total in 0..@to_beat() {
    if keep(circuit, old @layers, total) or has_winner(circuit, rows, picks, total - depth) {
      keep(circuit, @layers, total)
    }
  }

  @study(depth, rows, picks)
  prove every row in picks { not State.of(circuit, rows.bits(row)).wins_in(circuit, 0) }

  limit = Size.of(to_beat(@expander.circuit, @best) - depth - 2) else return
  families = parallel.filled_by(picks.size.ceil_div(lane_count), number => {
    @family_of(
      depth,
      rows,
      picks[number * lane_count..min((number + 1) * lane_count, picks.size)],
      limit,
    )
  })

  prove every at, row in picks {
    every left in 0..limit + 1 {
      if State.of(circuit, rows.bits(row)).wins_in(circuit, left + 1) {
        any_leads_on(circuit, families, left)
      }
    }
  } by {
    number = at / lane_count
    prove families[number] is some(family) and family.leads_on(circuit, left)
  }

  @queue(depth, families)
}

fn Search.family_of(self, depth: Size, rows: Rows, picks: [u32], limit: Size) -> Family? {
  spec circuit = @expander.circuit
  proved require are_in_play(circuit, rows, picks, depth)
  claim if result is some(family) { is_fit_to_queue(circuit, family, depth, limit) }
  claim every left in 0..limit + 1 {
    if has_winner(circuit, rows, picks, left + 1) {
      result is some(family) and family.leads_on(circuit, left)
    }
  }

  block = rows.block(picks)
  prove every lane, row in picks {
    is_played(circuit, block.bits(lane), depth) and is_in_play(circuit, block.bits(lane))
  } by {
    same_bits_are_played(circuit, block.bits(lane), rows.bits(row), depth)
    played_is_patch(circuit, block.bits(lane), depth)
  }

  prove every lane, row in picks {
    every moves: Int {
      if State.of(circuit, rows.bits(row)).wins_in(circuit, moves) {
        can_win(circuit, State.of(circuit, block.bits(lane)), moves)
      }
    }
  } by {
    covering_state_wins(
      circuit,
      State.of(circuit, block.bits(lane)),
      State.of(circuit, rows.bits(row)),
      moves,
      moves,
    )
  }

  @expander.expand(block, Target { moves: limit, hurdles: @hurdles })
}

// Spends up to this much work on the check on scarce dyes, and returns the solution if it finds
// one. If it shows that there's none, the search is over.
pub fn Search.check_scarce_dyes(edit self, work: Size) -> List<Dye>? {
  found = find_solution(@expander.circuit, work) catch _ { return none }
  if found is none { forget_from(proof_only(@expander.circuit), 0, edit @layers) }
  found
}

// Takes a solution from that check, if it's shorter than the best so far.
pub fn Search.offer_rough(edit self, take moves: List<Dye>) {
  claim @best is some(best) and best.size <= (old moves).size

  if moves.size >= @expander.circuit.dip_count() { panic("every move makes a dip") }
  if @best is some(best) and best.size <= moves.size { return }
  forget_from(proof_only(@expander.circuit), moves.size, edit @layers)
  @best = moves
  @is_best_rough = true
}

// Until a dive has found a good solution to beat, every endgame is easy, and studying is a waste.
pub fn Search.begin_studying(edit self) { @is_studying = true }

// A state earns study for each move that it's short of the last few, up to this many.
const max_earning_moves = 32

// Gives the tutor its share of the work, once there's a solution to beat.
fn Search.study(edit self, depth: Size, rows: Rows, picks: [u32]) {
  claim @layers == old @layers, @best == old @best

  if not @is_studying or @is_best_rough { return }
  moves = (@best?.size else return) - 1 - depth

  // Ruling out a state is worth more if it's farther from the end.
  earning_moves = (moves - @expander.circuit.colors.size - 2).clamp(0, max_earning_moves)
  @study_work += picks.size * earning_moves / 2
  if @study_work < min_work { return }

  var tutor = @tutor.take() else Tutor.new(@expander.circuit)
  tutor.study(Samples { rows, picks, moves }, replace(edit @study_work, 0), edit @hurdles)
  @tutor = tutor
}

// `depth` is that of the families' parents.
fn Search.queue(edit self, depth: Size, take families: List<Family?>) {
  spec circuit = old @expander.circuit
  proved require every found in families {
    if found is some(family) {
      is_fit_to_queue(@expander.circuit, family, depth, @to_beat() - depth - 2)
    }
  }

  claim every total in 0..@to_beat() {
    if keep(circuit, old @layers, total) or any_leads_on(circuit, old families, total - depth - 1) {
      keep(circuit, @layers, total)
    }
  }

  if @layers.size == depth + 1 { @layers.push(Waiting.new()) }
  for found in take families {
    invariant @best == old @best, are_layers(circuit, @layers, to_beat(circuit, @best))

    family = take found else continue

    // Only a finished map has an estimate of 0, and nothing else at its depth can beat it.
    if family.moves.first_where(moves => moves.estimate == 0) is some(last) {
      lane = last.children[0].lane()
      parent =
        family.parents.block.with_block(@expander.circuit, depth, block => block.mask_at(lane))
      @best = @expander.circuit.moves_in(parent, depth) + [@expander.circuit.colors[last.color].dye]
      @is_best_rough = false
      forget_from(proof_only(circuit), depth + 1, edit @layers)
      return
    }

    add_to(
      proof_only(circuit),
      proof_only(to_beat(circuit, @best)),
      depth + 1,
      family,
      edit @layers,
    )
  }
}

inline fn add_to(
  circuit: ProofOnly<Circuit>,
  limit: ProofOnly<Int>,
  depth: Size,
  take family: Family,
  edit layers: [Waiting],
) {
  proved require are_layers(circuit, layers, limit),
    is_fit_to_queue(circuit, family, depth - 1, limit - depth - 1),
    not has_finisher(family.moves)
  claim are_layers(circuit, layers, limit)
  claim every total: Size {
    if keep(circuit, old layers, total) or family.leads_on(circuit, total - depth) {
      keep(circuit, layers, total)
    }
  }

  spec added = family
  layers[depth].add(family)
  prove every estimate: Int {
    if added.count(Selection { estimate }) > 0 { 0 < estimate < limit - depth }
  }

  prove every total: Size {
    if added.leads_on(circuit, total - depth) { keep(circuit, layers, total) }
  } by {
    prove layers[depth].count(leader(circuit, added, total - depth)) > 0
  }
}

// Frees the states whose bound is at least this.
inline fn forget_from(circuit: ProofOnly<Circuit>, bound: Size, edit layers: [Waiting]) {
  claim every limit: Int {
    if are_layers(circuit, old layers, limit) { are_layers(circuit, layers, bound) }
  }

  claim every total in 0..bound {
    if keep(circuit, old layers, total) { keep(circuit, layers, total) }
  }

  for depth, edit layer in layers { layer.forget_from(bound - depth) }
}
