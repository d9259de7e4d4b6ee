// Plays out an endgame, to find either that it can be won in so many moves, or a cut that says why
// it can't. Each position that fails leaves a cut of its own, which spares most of the others.
import ./circuit { Circuit }
import ./cut { Board, Cut, Move, Position, blocking_cut_is_true, only, wider_cut_blocks }
import ./level { dye_count }
import ./library { Library }

pub type OutOfWork {}

// `learned[m]` has cuts for m moves, and so does `found[m]`, which has those that are new. There
// has to be one of each for every number of moves that's asked about.
pub type Analyst<n> {
  pub readonly board: read Board<n>,
  learned: [Library<n>],
  pub readonly found: List<List<Cut<n>>>,
  pub work_left: Int,
  trail: List<(Position<n>, Move)>,
}
  claim every moves, library in @learned { library.is_sound(@board.circuit, moves) }
  claim are_sound(@board.circuit, @found)
  claim every method { @board == old @board }

// Each list has cuts for as many moves as its index.
pub spec fn are_sound<n>(circuit: Circuit, found: [List<Cut<n>>]) -> Bool {
  every moves, cuts in found {
    every cut in cuts { cut.is_sound(circuit, moves) }
  }
}

// The cut says why the position can't be finished in this many moves.
pub spec fn Analyst.explains<n>(self, cut: Cut<n>, position: Position<n>, moves: Int) -> Bool {
  cut.is_ahead_of(position) and cut.is_sound(@board.circuit, moves)
}

pub fn Analyst.new<n>(board: Board<n>, learned: [Library<n>], work: Int) -> Analyst<n> {
  proved require every moves, library in learned { library.is_sound(board.circuit, moves) }
  claim result.board == board

  Analyst {
    board,
    learned,
    found: List.filled(learned.size, List<Cut<n>>()),
    work_left: work,
    trail: [],
  }
}

// Returns a cut for this many moves that holds the position back, or none if they're enough to
// finish it. If the work runs out, a second try starts from the cuts that the first has found.
pub simd fn Analyst.judge<n>(edit self, position: Position<n>, moves: Size) -> Cut<n>? {
  proved require position.is_sound(@board.circuit)
  claim if succeeds and result is some(cut) { @explains(cut, position, moves) }

  var cut = Cut.empty<n>()
  candidates = @learned[moves].holding_back(position)
  if @look_up(candidates, position, moves, Cut.empty<n>(), edit cut) {
    cut
  } else {
    @refute(position, moves)
  }
}

// Does the same by trying each move.
simd fn Analyst.refute<n>(edit self, position: Position<n>, moves: Size) -> Cut<n>?
    fails OutOfWork {
  proved require position.is_sound(@board.circuit)
  claim if succeeds and result is some(cut) { @explains(cut, position, moves) }

  if position.unfinished == 0 { return none }
  if moves == 0 { return @board.own_moves_cut(position) }
  if @work_left <= 0 { fail OutOfWork {} }

  // The position that has opened all but the cut's dips is the best that it holds back. As long as
  // the cut keeps this color unfinished, it's forced there too.
  var whole = Cut.empty<n>(), colors = position.unfinished
  move = @board.easy_move(position)
  if move is :color(forced) { (colors, whole.colors) = (only(forced), only(forced)) }

  // A cut that holds a child back holds this position back too.
  libraries = @learned
  candidates = libraries[moves - 1].holding_back(position)
  @work_left -= 4 + libraries[moves - 1].page_count()

  var hopeful = [Hope { distance: 0, color: 0 }; dye_count], count = 0, cut = Cut.empty<n>()
  while colors != 0 {
    invariant @board == old @board, @is_building(whole, position, move), 0 <= count <= dye_count
    invariant every each in 0..@board.circuit.colors.size {
      not position.must_try(move, each)
        or has_bit32(colors, each)
        or whole.blocks(@board.circuit, each, moves - 1)
        or any hope in hopeful[..count] { hope.color == each }
    }

    color = colors.trailing_zeros()
    colors &= colors - 1
    child = @board.play(position, :color(color))
    if not @look_up(candidates, child, moves - 1, whole, edit cut)
        and @flood(child, moves - 1, edit cut) is some(distance) {
      hopeful[count] = Hope { distance: u32(distance), color: u8(color) }
      count += 1
    } else {
      @block(edit whole, edit cut, position, color, proof_only(moves - 1))
    }
  }

  hopeful[..count].sort_by(hope => hope.distance)
  for at, hope in hopeful[..count] {
    invariant @board == old @board, @is_building(whole, position, move)
    invariant every each in 0..@board.circuit.colors.size {
      not position.must_try(move, each)
        or whole.blocks(@board.circuit, each, moves - 1)
        or any later in hopeful[at..count] { later.color == each }
    }

    child = @board.play(position, :color(hope.color))
    if at == 0 or not @look_up(candidates, child, moves - 1, whole, edit cut) {
      cut = try @refute(child, moves - 1)
    }

    @block(edit whole, edit cut, position, hope.color, proof_only(moves - 1))
  }

  proof blocking_cut_is_true(@board.circuit, whole, position, move, moves - 1)
  @found[moves].push(whole)
  whole
}

spec fn Analyst.is_building<n>(self, whole: Cut<n>, position: Position<n>, move: Move) -> Bool {
  whole.has_openers(@board.circuit)
    and whole.is_ahead_of(position)
    and if move is :color(forced) { has_bit32(whole.colors, forced) }
}

// Adds to `whole` what it takes to block one color, given a cut that holds that child back.
inline fn Analyst.block<n>(
  self,
  edit whole: Cut<n>,
  edit cut: Cut<n>,
  position: Position<n>,
  color: Size,
  moves: ProofOnly<Int>,
) {
  proved require cut.is_sound(@board.circuit, moves),
    cut.survives(@board.circuit, position, :color(color))
  proved require whole.has_openers(@board.circuit), whole.is_ahead_of(position)
  claim whole.has_openers(@board.circuit), whole.is_ahead_of(position), whole.includes(old whole)
  claim every each in 0..@board.circuit.colors.size {
    if each == color or (old whole).blocks(@board.circuit, each, moves) {
      whole.blocks(@board.circuit, each, moves)
    }
  }

  @board.step_back(edit cut, position, :color(color))
  whole.add_all(cut)
  proof wider_cut_blocks(@board.circuit, whole, cut, moves)
  proof wider_cut_blocks(@board.circuit, whole, old whole, moves)
}

// A move that the easier game doesn't rule out. The nearer it is to the end, the sooner it's tried.
type Hope { distance: u32, color: u8 }

// Returns whether a cut holds the position back. It chooses the one that adds least to `whole`,
// since a smaller cut holds more positions back.
simd fn Analyst.look_up<n>(
  edit self,
  candidates: [read Cut<n>],
  position: Position<n>,
  moves: Size,
  whole: Cut<n>,
  edit best: Cut<n>,
) -> Bool {
  proved require every cut in candidates { cut.is_sound(@board.circuit, moves) }
  claim if result { @explains(best, position, moves) }

  var fewest = Int.max_value()
  for cut in candidates {
    invariant fewest == Int.max_value() or @explains(best, position, moves)

    if cut.holds_back(position) { keep_smaller(cut, whole, edit best, edit fewest) }
  }

  for cut in @found[moves] {
    if cut.holds_back(position) { keep_smaller(cut, whole, edit best, edit fewest) }
  }

  @work_left -= 1 + (candidates.size + @found[moves].size) / 32
  fewest < Int.max_value()
}

inline fn keep_smaller<n>(cut: Cut<n>, whole: Cut<n>, edit best: Cut<n>, edit fewest: Int) {
  added = cut.dips.without(whole.dips).count()
  if added < fewest { (best, fewest) = (cut, added) }
}

// Plays the easier game. If that finishes in time, it returns the dips that were out of reach,
// added up over the moves. Otherwise it sets a cut.
simd fn Analyst.flood<n>(edit self, start: Position<n>, moves: Size, edit cut: Cut<n>) -> Int? {
  proved require start.is_sound(@board.circuit)
  claim if result is none { @explains(cut, start, moves) }

  var position = start, distance = 0
  @trail.clear()
  while @trail.size + @board.own_moves(position) <= moves {
    invariant position.is_sound(@board.circuit),
      @trail.size <= moves,
      is_trail(@board.circuit, start, @trail, position)

    out_of_reach = @board.all_dips.without(position.reach).count()
    if out_of_reach == 0 { return distance }

    // So a move is still needed, and the trail can't outgrow the moves.
    prove position.unfinished != 0
    move = @board.easy_move(position)
    @trail.push((position, move))
    position = @board.play(position, move)
    distance += out_of_reach
    @work_left -= 1
  }

  cut = @board.own_moves_cut(position)
  for at, (earlier, move) in reverse @trail {
    invariant @explains(cut, stop_on(@trail, position, at), moves - at)

    @board.step_back(edit cut, earlier, move)
    spec stepped = cut
    if move is :color(forced) { cut.colors |= only(forced) }
    proof wider_cut_blocks(@board.circuit, cut, stepped, moves - at - 1)
    proof blocking_cut_is_true(@board.circuit, cut, earlier, move, moves - at - 1)
  }

  @work_left -= @trail.size
  none
}

// Each move of the easier game leads to the next position, from the start to the end.
spec fn is_trail<n>(
  circuit: Circuit,
  start: Position<n>,
  trail: [(Position<n>, Move)],
  end: Position<n>,
) -> Bool {
  stop_on(trail, end, 0) == start and every at, (position, move) in trail {
    position.is_sound(circuit)
      and position.unfinished != 0
      and position.leads_to(circuit, move, stop_on(trail, end, at + 1))
      and if move is :color(forced) { position.forces(circuit, forced) }
  }
}

spec fn stop_on<n>(trail: [(Position<n>, Move)], end: Position<n>, at: Int) -> Position<n> {
  if 0 <= at < trail.size { trail[at].0 } else { end }
}
