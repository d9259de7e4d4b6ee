// Plays out an endgame, to find either that it can be won in so many moves, or a cut that says why
// it can't. Each position that fails leaves a cut of its own, which spares most of the others.
import ./cut { Board, Cut, Move, Position, only }
import ./level { dye_count }
import ./library { Library }

pub type OutOfWork {}

// `known[m]` has cuts for m moves, and so does `found[m]`, which has those that are new. There has
// to be one of each for every number of moves that's asked about.
pub type Analyst<n> {
  board: read Board<n>,
  known: [Library<n>],
  pub found: List<List<Cut<n>>>,
  pub work_left: Int,
  trail: List<(Position<n>, Move)>,
}

pub fn Analyst.new<n>(board: Board<n>, known: [Library<n>], work: Int) -> Analyst<n> {
  Analyst {
    board,
    known,
    found: List.filled(known.size, List<Cut<n>>()),
    work_left: work,
    trail: [],
  }
}

// Returns a cut for this many moves that holds the position back, or none if they're enough to
// finish it. If the work runs out, a second try starts from the cuts that the first has found.
pub simd fn Analyst.judge<n>(edit self, position: Position<n>, moves: Size) -> Cut<n>? {
  var cut = Cut.empty<n>()
  known = @known[moves].holding_back(position)
  if @look_up(known, position, moves, Cut.empty<n>(), edit cut) {
    cut
  } else {
    @refute(position, moves)
  }
}

// Does the same by trying each move.
simd fn Analyst.refute<n>(edit self, position: Position<n>, moves: Size) -> Cut<n>?
    fails OutOfWork {
  if position.unfinished == 0 { return none }
  if moves == 0 { return @board.own_moves_cut(position) }
  if @work_left <= 0 { fail OutOfWork {} }

  // The position that has opened all but the cut's dips is the best that it holds back. As long as
  // the cut keeps this color unfinished, it's forced there too.
  var whole = Cut.empty<n>(), colors = position.unfinished
  if @board.easy_move(position) is :color(forced) {
    (colors, whole.colors) = (only(forced), only(forced))
  }

  // A cut that holds a child back holds this position back too.
  libraries = @known
  known = libraries[moves - 1].holding_back(position)
  @work_left -= 4 + libraries[moves - 1].page_count()

  var hopeful = [Hope { distance: 0, color: 0 }; dye_count], count = 0, cut = Cut.empty<n>()
  while colors != 0 {
    color = colors.trailing_zeros()
    colors &= colors - 1
    child = @board.play(position, :color(color))
    if not @look_up(known, child, moves - 1, whole, edit cut)
        and @flood(child, moves - 1, edit cut) is some(distance) {
      hopeful[count] = Hope { distance: u32(distance), color: u8(color) }
      count += 1
    } else {
      @board.step_back(edit cut, position, :color(color))
      whole.add_all(cut)
    }
  }

  hopeful[..count].sort_by(hope => hope.distance)
  for at, hope in hopeful[..count] {
    child = @board.play(position, :color(hope.color))
    if at == 0 or not @look_up(known, child, moves - 1, whole, edit cut) {
      cut = try @refute(child, moves - 1)
    }

    @board.step_back(edit cut, position, :color(hope.color))
    whole.add_all(cut)
  }

  @found[moves].push(whole)
  whole
}

// A move that the easier game doesn't rule out. The nearer it is to the end, the sooner it's tried.
type Hope { distance: u32, color: u8 }

// Returns whether a cut holds the position back. It chooses the one that adds least to `whole`,
// since a smaller cut holds more positions back.
simd fn Analyst.look_up<n>(
  edit self,
  known: [read Cut<n>],
  position: Position<n>,
  moves: Size,
  whole: Cut<n>,
  edit best: Cut<n>,
) -> Bool {
  var fewest = Int.max_value()
  for cut in known {
    if cut.holds_back(position) { keep_smaller(cut, whole, edit best, edit fewest) }
  }

  for cut in @found[moves] {
    if cut.holds_back(position) { keep_smaller(cut, whole, edit best, edit fewest) }
  }

  @work_left -= 1 + (known.size + @found[moves].size) / 32
  fewest < Int.max_value()
}

inline fn keep_smaller<n>(cut: Cut<n>, whole: Cut<n>, edit best: Cut<n>, edit fewest: Int) {
  added = cut.dips.without(whole.dips).count()
  if added < fewest { (best, fewest) = (cut, added) }
}

// Plays the easier game. If that finishes in time, it returns the dips that were out of reach,
// added up over the moves. Otherwise it sets a cut.
simd fn Analyst.flood<n>(edit self, start: Position<n>, moves: Size, edit cut: Cut<n>) -> Int? {
  var position = start, distance = 0
  @trail.clear()
  while @trail.size + @board.own_moves(position) <= moves {
    out_of_reach = @board.all_dips.without(position.reach).count()
    if out_of_reach == 0 { return distance }
    move = @board.easy_move(position)
    @trail.push((position, move))
    position = @board.play(position, move)
    distance += out_of_reach
    @work_left -= 1
  }

  cut = @board.own_moves_cut(position)
  for (earlier, move) in reverse @trail {
    @board.step_back(edit cut, earlier, move)
    if move is :color(forced) { cut.colors |= only(forced) }
  }

  @work_left -= @trail.size
  none
}
