// Sharpens the search's bound as it runs, by studying a sample of its states.
//
// The easier game is least like the real one near its end, where the far corners of the map compete
// for the last moves. But by then, millions of states have come to much the same few endgames. So a
// sample is played on in the easier game until only a few moves are left, and the rest is played
// out in full. If that fails, its cut becomes a hurdle, which every later flood has to clear.
import parallel
import random
import ./circuit { Circuit }
import ./cut { Board, Cut, Position }
import ./endgame { Analyst }
import ./hurdles { Hurdle, Hurdles }
import ./library { Library }
import ./packing { Rows }

// Work is shared out in the same way on any number of cores, so that the answer is the same.
const desk_count = 4

// The desks share what they've found after each shift.
const min_shift = 1000
const max_shift = 4000
pub const min_work = desk_count * min_shift

// The first endgames have a move for each color, and this many more.
const first_extra = 6

// Endgames get a move longer after this many are won, and a move shorter when one is given up.
const wins_per_move = 4

// An endgame is given up when it has taken this much work, plus a share of all the work so far.
const base_patience = 2000
const patience_share = 64

// An endgame starts at least this many moves after its sample, or it would be too like it.
const min_lead = 2

// The states of a batch, each of which has `moves` left to beat the best solution.
pub data Samples { rows: read Rows, picks: [u32], moves: Size }

// `hurdle` is for the endgame that was one move longer, if that's been refuted.
type Lesson<n> { position: Position<n>, moves: Size, hurdle: Hurdle? = none, work: Size = 0 }

// `horizon` is how long an endgame is, counted in wins. `lesson` is the one that the last shift
// didn't finish.
type Desk<n> { rng: random.Rng, horizon: Size, lesson: Lesson<n>?, work: Size = 0 }

// What a desk has to show for one shift.
type Report<n> { desk: Desk<n>, cuts: List<List<Cut<n>>>, hurdles: List<(Size, Hurdle)> }

// There's a library for each length of endgame.
pub type Course<n> { board: Board<n>, libraries: List<Library<n>>, desks: List<Desk<n>> }

// On a larger map than these masks hold, the endgame is too small a part of the par to matter.
pub type Tutor = narrow(Course<8>) | medium(Course<16>) | wide(Course<32>) | absent

pub fn Tutor.new(circuit: Circuit) -> Tutor {
  match circuit.dip_count() {
    0..=512 => :narrow(Course.new<8>(circuit))
    513..=1024 => :medium(Course.new<16>(circuit))
    1025..=2048 => :wide(Course.new<32>(circuit))
    else => :absent
  }
}

pub fn Tutor.study(edit self, samples: Samples, work: Size, edit hurdles: Hurdles) {
  match edit self {
    :narrow(course) => course.study(samples, work, edit hurdles)
    :medium(course) => course.study(samples, work, edit hurdles)
    :wide(course) => course.study(samples, work, edit hurdles)
    :absent => {}
  }
}

fn Course.new<n>(circuit: Circuit) -> Course<n> {
  horizon = wins_per_move * (circuit.colors.size + first_extra)
  desks: List<Desk<n>> =
    List.filled_by(desk_count, seed => Desk { rng: random.new(seed), horizon, lesson: none })
  Course { board: Board.new<n>(circuit), libraries: [], desks }
}

fn Course.study<n>(edit self, samples: Samples, work: Size, edit hurdles: Hurdles) {
  @libraries.grow_to(samples.moves + 1, Library.new<n>())
  shifts = work.ceil_div(desk_count * max_shift)
  for _ in 0..shifts {
    reports = parallel.map(@desks, desk => @shift(desk, samples, work / (desk_count * shifts)))
    @desks.clear()
    for report in take reports {
      for moves, cuts in report.cuts {
        for cut in cuts { @libraries[moves].add(cut) }
      }

      for (moves, hurdle) in report.hurdles { hurdles.add(moves, hurdle) }
      @desks.push(report.desk)
    }
  }
}

// After a refutation, it tries the endgame that starts a move later, since that has a smaller cut.
simd fn Course.shift<n>(self, take desk: Desk<n>, samples: Samples, work: Size) -> Report<n> {
  var analyst = Analyst.new(@board, @libraries, work), hurdles = List<(Size, Hurdle)>()
  while analyst.work_left > 0 {
    before = analyst.work_left
    if desk.lesson is none { analyst.work_left -= samples.moves + 10 }
    lesson = desk.lesson.take() else @draw_lesson(samples, edit desk)
    outcome = analyst.judge(lesson.position, lesson.moves) catch _ {
      spent = lesson.work + before - analyst.work_left
      if spent < base_patience + desk.work / patience_share {
        desk.lesson = Lesson { ..lesson, work: spent }
      } else {
        desk.horizon = max(0, desk.horizon - wins_per_move)
        if lesson.hurdle is some(hurdle) { hurdles.push((lesson.moves + 1, hurdle)) }
      }

      break
    }

    if outcome is some(cut) and lesson.moves > 0 {
      desk.lesson = Lesson {
        position: @board.play(lesson.position, @board.easy_move(lesson.position)),
        moves: lesson.moves - 1,
        hurdle: Hurdle { dips: @board.entrances(cut), colors: cut.colors },
      }
    } else if lesson.hurdle is some(hurdle) {
      hurdles.push((lesson.moves + 1, hurdle))
    } else if lesson.moves == desk.horizon / wins_per_move {
      desk.horizon += 1
    }
  }

  desk.work += work
  Report { desk, cuts: analyst.found, hurdles }
}

inline fn Course.draw_lesson<n>(self, samples: Samples, edit desk: Desk<n>) -> Lesson<n> {
  var position =
    @board.position(samples.rows.mask_at(samples.picks[desk.rng.below(samples.picks.size)]))
  moves = (samples.moves - min_lead).clamp(0, desk.horizon / wins_per_move)
  for _ in moves..samples.moves { position = @board.play(position, @board.easy_move(position)) }
  Lesson { position, moves, hurdle: none }
}
