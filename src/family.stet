// A block of states, with the moves from them that are worth searching. A child takes four bytes
// here, and gets a mask of its own when its turn comes.
part children, proofs/children

import parallel
import ./circuit { Circuit }
import ./lanes {
  Lanes, all_lanes, constant_lanes, is_in_word, lane_count, no_lanes, transpose, word_in,
}
import ./mask { Mask }
import ./packing { Block, Layout, Rows, columns_rise, columns_skip }
import ./replay {
  Stored, are_alike, colors_of_move, have_same_dips, holds_games, is_played, made_by,
  same_moves_make_alike, spells,
}
import ./standing { is_in }
import ./state { State, dipped, has_work, in_lane, is_opened, just, top_run }

// A parent's lane, under a distance that ranks the children with one estimate. Nearer is better.
pub type Child { bits: u32 }

// Children that are farther than this from the end all rank alike.
pub const max_distance = (1 << 23) - 1

pub inline fn Child.new(lane: Size, distance: Size) -> Child {
  claim if lane < lane_count { result.lane() == lane }

  Child { bits: u32(min(distance, max_distance) * lane_count + lane) }
}

pub inline fn Child.lane(self) -> Size { @bits % lane_count }
pub inline fn Child.distance(self) -> Size { @bits / lane_count }

// The children that come from playing one color, and have one estimate. None is nearer than
// `nearest`.
pub data Moves { color: Size, estimate: Size, children: List<Child>, nearest: Size = 0 }

// One of the children comes from this lane and color, and has at most this estimate.
pub spec fn has_child(all_moves: [Moves], color: Int, lane: Int, estimate: Int) -> Bool {
  any moves in all_moves {
    moves.color == color
      and moves.estimate <= estimate
      and any child in moves.children { child.lane() == lane }
  }
}

// States are ranked by their estimates, and then by their distances.
pub data Rank { estimate: Int, distance: Size = max_distance }

// `reach` has each dip that's been opened in any of the parents.
pub data Parents { block: Stored, reach: Mask }

pub spec fn Parents.are_sound(self, circuit: Circuit, depth: Int) -> Bool {
  @block.is_sound(circuit, depth) and @block.block().layout.opens_within(circuit, @reach)
}

pub data Family { parents: Frozen<Parents>, moves: List<Moves> }

pub spec fn Family.is_sound(self, circuit: Circuit, depth: Int) -> Bool {
  @parents.are_sound(circuit, depth) and every moves in @moves {
    every child in moves.children { child.lane() < @parents.block.block().size }
  }
}

pub spec fn has_finisher(all_moves: [Moves]) -> Bool {
  any moves in all_moves { moves.estimate == 0 }
}

pub spec fn Family.has_work(self, circuit: Circuit) -> Bool {
  every moves in @moves {
    every child in moves.children {
      has_work(
        circuit,
        ChildOf { parents: @parents, color: moves.color, child }.state(circuit).made,
      )
    }
  }
}

// One of the children can be finished in this many moves, and its estimate is no more than that.
pub spec fn Family.leads_on(self, circuit: Circuit, moves_left: Int) -> Bool {
  any moves in @moves {
    moves.estimate <= moves_left and any child in moves.children {
      ChildOf { parents: @parents, color: moves.color, child }.state(circuit)
        .wins_in(circuit, moves_left)
    }
  }
}

pub inline fn Family.size(self) -> Size { @moves.sum(moves => moves.children.size) }

// The children that have an estimate, or only those of them that are one particular state.
pub data Selection { estimate: Int, state: ChildOf? = none }
pub data ChildOf { parents: Frozen<Parents>, color: Size, child: Child }

pub spec fn ChildOf.has_parent(self) -> Bool { @child.lane() < @parents.block.block().size }

pub spec fn ChildOf.parent_bits(self) -> [Bool] { @parents.block.block().bits(@child.lane()) }

pub spec fn ChildOf.state(self, circuit: Circuit) -> State {
  State.of(circuit, @parent_bits()).after(circuit, @color)
}

pub spec fn Family.count(self, selection: Selection) -> Int {
  claim result >= 0

  count_in(@parents, @moves, selection)
}

pub spec fn count_in(parents: Frozen<Parents>, all_moves: [Moves], selection: Selection) -> Int {
  all_moves.sum(moves => moves.count(parents, selection))
}

pub spec fn Moves.count(self, parents: Frozen<Parents>, selection: Selection) -> Int {
  claim 0 <= result <= @children.size

  if @estimate != selection.estimate { return 0 }
  state = selection.state else return @children.size
  if state.parents == parents and state.color == @color {
    @children.count_of(state.child)
  } else {
    0
  }
}

// Removes up to `count` of the children that rank no worse than the limit, if there are any.
pub fn Family.take_up_to(edit self, limit: Rank, count: Size) -> Family? {
  claim @parents == old @parents, if result is some(part) { part.parents == @parents }

  claim every selection: Selection {
    @count(selection) + (if result is some(part) { part.count(selection) } else { 0 })
      == (old self).count(selection)
  }

  var taken = List<Moves>(), left = count
  for edit moves in @moves {
    invariant every selection: Selection {
      @count(selection) + count_in(@parents, taken, selection) == (old self).count(selection)
    }

    farthest = if moves.estimate < limit.estimate { max_distance } else { limit.distance }
    if moves.estimate > limit.estimate or moves.nearest > farthest or left == 0 { continue }
    children = moves.take_within(farthest, left)
    left -= children.size
    if not children.is_empty() {
      taken.push(Moves { color: moves.color, estimate: moves.estimate, children })
    }
  }

  if taken.is_empty() { return none }
  @moves.retain(moves => not moves.children.is_empty())
  Family { parents: @parents, moves: taken }
}

fn Moves.take_within(edit self, farthest: Size, count: Size) -> List<Child> {
  claim @color == old @color, @estimate == old @estimate
  claim @children.size + result.size == old @children.size
  claim every child: Child {
    @children.count_of(child) + result.count_of(child) == (old @children).count_of(child)
  }

  if farthest == max_distance and @children.size <= count { return @children.take() }

  var near = copy @children, size = 0
  for at in 0..@children.size {
    invariant every later in at..@children.size { @children[later] == (old @children)[later] }
    invariant every each: Child {
      @children[..at - size].count_of(each) + near[..size].count_of(each)
        == (old @children)[..at].count_of(each)
    }

    child = @children[at]
    near[size] = child
    @children[at - size] = child
    size += Int((child.distance() <= farthest) & (size < count))
  }

  if size < count { @nearest = farthest + 1 }
  @children.truncate(@children.size - size)
  near.truncate(size)
  near
}
