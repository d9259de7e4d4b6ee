// Sharpens the search's bound as it runs, by studying a sample of its states.
//
// The easier game is least like the real one near its end, where the far corners of the map compete
// for the last moves. But by then, millions of states have come to much the same few endgames. So a
// sample is played on in the easier game until only a few moves are left, and the rest is played
// out in full. If that fails, its cut becomes a hurdle, which every later flood has to clear.
import parallel
import random
import ./circuit { Circuit }
import ./cut { Board, Cut, Position }
import ./endgame { Analyst, are_sound }
import ./hurdles { Hurdle, Hurdles }
import ./library { Library }
import ./packing { Rows }

// Work is shared out in the same way on any number of cores, so that the answer is the same.
const desk_count = 4

// Work is counted in moves played, and drawing a sample takes about as long as this many.
const draw_work = 10

// The desks share what they've found after each shift.
const min_shift = 1000
const max_shift = 8000
pub const min_work = desk_count * min_shift

// A sample's first endgame has a move for each color, and at least this many more. Each one that's
// won is followed by a longer one, since the shortest that fails has the smallest cut.
const first_extra = 4
const length_step = 3

// An endgame is given up when it has taken this much work, plus a share of all the work so far.
const base_patience = 4000
const patience_share = 32

// An endgame starts at least this many moves after its sample, or it would be too like it.
const min_lead = 1

// The states of a batch, each of which has `moves` left to beat the best solution.
pub data Samples { rows: read Rows, picks: [u32], moves: Size }

// A sample with `moves` left, of which the last `length` are being played out. That has taken
// `work` so far.
type Lesson<n> { position: Position<n>, moves: Size, length: Size, work: Size = 0 }

// `lesson` is the one that the last shift didn't finish, and `work` is all that's been done.
type Desk<n> { rng: random.Rng, lesson: Lesson<n>?, work: Size = 0 }

spec fn Desk.is_sound<n>(self, circuit: Circuit) -> Bool {
  if @lesson is some(lesson) { lesson.position.is_sound(circuit) }
}

// What a desk has to show for one shift.
type Report<n> { desk: Desk<n>, cuts: List<List<Cut<n>>>, hurdles: List<(Size, Hurdle)> }

spec fn Report.is_sound<n>(self, circuit: Circuit) -> Bool {
  @desk.is_sound(circuit)
    and are_sound(circuit, @cuts)
    and every (moves, hurdle) in @hurdles { hurdle.is_true(circuit, moves) }
}

// There's a library for each length of endgame.
pub type Course<n> { board: Board<n>, libraries: List<Library<n>>, desks: List<Desk<n>> }
  claim every moves, library in @libraries { library.is_sound(@board.circuit, moves) }
  claim every desk in @desks { desk.is_sound(@board.circuit) }

// A larger map than these masks hold is far too hard to prove, even with hurdles.
pub type Tutor = narrow(Course<8>) | medium(Course<16>) | wide(Course<32>) | absent

pub spec fn Tutor.is_for(self, circuit: Circuit) -> Bool {
  match self {
    :narrow(course) => course.board.circuit == circuit
    :medium(course) => course.board.circuit == circuit
    :wide(course) => course.board.circuit == circuit
    :absent => true
  }
}

pub fn Tutor.new(circuit: Circuit) -> Tutor {
  claim result.is_for(circuit)

  match circuit.dip_count() {
    0..=512 => :narrow(Course.new<8>(circuit))
    513..=1024 => :medium(Course.new<16>(circuit))
    1025..=2048 => :wide(Course.new<32>(circuit))
    else => :absent
  }
}

pub fn Tutor.study(edit self, samples: Samples, work: Size, edit hurdles: Hurdles) {
  claim every circuit: Circuit {
    if (old self).is_for(circuit) and (old hurdles).are_true(circuit) {
      @is_for(circuit) and hurdles.are_true(circuit)
    }
  }

  match edit self {
    :narrow(course) => course.study(samples, work, edit hurdles)
    :medium(course) => course.study(samples, work, edit hurdles)
    :wide(course) => course.study(samples, work, edit hurdles)
    :absent => {}
  }
}

fn Course.new<n>(circuit: Circuit) -> Course<n> {
  desks: List<Desk<n>> =
    List.filled_by(desk_count, seed => Desk { rng: random.new(seed), lesson: none })
  Course { board: Board.new<n>(circuit), libraries: [], desks }
}

fn Course.study<n>(edit self, samples: Samples, work: Size, edit hurdles: Hurdles) {
  claim @board == old @board,
    if (old hurdles).are_true(@board.circuit) { hurdles.are_true(@board.circuit) }

  @libraries.grow_to(samples.moves + 1, Library.new<n>())
  shifts = work.ceil_div(desk_count * max_shift)
  for _ in 0..shifts {
    reports = parallel.map(@desks, desk => @shift(desk, samples, work / (desk_count * shifts)))
    @desks.clear()
    for report in take reports { @file(report, edit hurdles) }
  }
}

fn Course.file<n>(edit self, take report: Report<n>, edit hurdles: Hurdles) {
  proved require report.is_sound(@board.circuit)
  claim @board == old @board,
    if (old hurdles).are_true(@board.circuit) { hurdles.are_true(@board.circuit) }

  for moves, cuts in report.cuts {
    for cut in cuts { @libraries[moves].add(cut) }
  }

  for (moves, hurdle) in report.hurdles { hurdles.add(moves, hurdle) }
  @desks.push(report.desk)
}

simd fn Course.shift<n>(self, take desk: Desk<n>, samples: Samples, work: Size) -> Report<n> {
  proved require desk.is_sound(@board.circuit)
  claim result.is_sound(@board.circuit)

  var analyst = Analyst.new(@board, @libraries, work), hurdles = List<(Size, Hurdle)>()
  while analyst.work_left > 0 {
    invariant analyst.board == @board, desk.is_sound(@board.circuit)

    before = analyst.work_left
    if desk.lesson is none { analyst.work_left -= draw_work }
    lesson = desk.lesson.take() else @draw_lesson(samples, edit desk.rng)
    var position = lesson.position
    for _ in lesson.length..lesson.moves {
      position = @board.play(position, @board.easy_move(position))
    }

    analyst.work_left -= lesson.moves - lesson.length
    outcome = analyst.judge(position, lesson.length) catch _ {
      spent = lesson.work + before - analyst.work_left
      if spent < base_patience + desk.work / patience_share {
        desk.lesson = Lesson { ..lesson, work: spent }
      }

      break
    }

    if outcome is some(cut) {
      hurdles.push((lesson.length, Hurdle.of(@board, cut)))
    } else if lesson.length < lesson.moves - min_lead {
      desk.lesson = Lesson {
        ..lesson,
        length: min(lesson.length + length_step, lesson.moves - min_lead),
      }
    }
  }

  desk.work += work
  Report { desk, cuts: analyst.found, hurdles }
}

inline fn Course.draw_lesson<n>(self, samples: Samples, edit rng: random.Rng) -> Lesson<n> {
  state = samples.rows.mask_at(samples.picks[rng.below(samples.picks.size)])
  usual = @board.color_count() + first_extra + rng.below(length_step)
  length = (samples.moves - min_lead).clamp(0, usual)
  Lesson { position: @board.position(state), moves: samples.moves, length }
}
