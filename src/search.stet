// A best-first search, which works on a batch of states at a time, on all cores.
//
// A state's bound is its depth plus its estimate. Whatever order the batches are taken in, if some
// solution is shorter than the best so far, a waiting state leads to one that's as short. That's
// because a forced move is never a loss, and a state that surpasses another can do all that it can.
// So the lowest bound that's waiting is a lower bound for the level.
import parallel
import ./bits { Bits }
import ./board { Board, Position }
import ./estimate { fewest_moves, has_enough }
import ./level { Dye }
import ./shelf { Shelf }
import ./sift { Candidate, sift }
import ./waiting { Link, Waiting }

// The states at one depth. links[i] says how the state at position i on the shelf was reached.
type Layer<n> { kept: Shelf<n>, links: List<Link>, waiting: Waiting }

type Child { link: Link, estimate: Size }

pub type Search<n> {
  board: Board<n>,
  layers: List<Layer<n>>,
  pub readonly best: List<Dye>?,
  pub readonly sifted: Int = 0,
  pub readonly dropped: Int = 0,
}

// `known` is a solution to beat, if there is one.
pub fn Search.new<n>(take board: Board<n>, take known: List<Dye>?) -> Search<n> {
  start = board.position(board.start)
  var search = Search { board, layers: [Layer.new<n>()], best: known }
  if search.board.is_finished(start) {
    search.best = List<Dye>()
  } else if search.board.colors.all(color => has_enough(search.board, start, color)) {
    // The start has no parent, and its link is never followed.
    link = Link { parent: 0, color: 0, progress: 0 }
    search.keep_and_expand(0, [Candidate { state: start.state, link }])
  }

  search
}

fn Layer.new<n>() -> Layer<n> {
  Layer { kept: Shelf.new<n>(), links: [], waiting: Waiting.new() }
}

// The lowest bound of any waiting state, and the first depth that has it.
pub data Front { bound: Size, depth: Size }

// Returns none when the search is over, and nothing can beat the best solution. Taking the
// shallowest states first means that whatever could surpass a state has been found before its turn.
pub fn Search.front<n>(self) -> Front? {
  var front: Front? = none
  for depth, layer in @layers {
    estimate = layer.waiting.lowest_estimate() else continue
    if front is some(lowest) and lowest.bound <= depth + estimate { continue }
    front = Front { bound: depth + estimate, depth }
  }

  front
}

pub fn Search.color_count<n>(self) -> Size { @board.colors.size }

pub fn Search.depth_count<n>(self) -> Size { @layers.size }

pub fn Search.is_waiting_at<n>(self, depth: Size) -> Bool {
  @layers[depth].waiting.lowest_estimate() is not none
}

// Takes up to `count` of the best states that are waiting at a depth, drops those that have been
// surpassed, and queues the children of the rest.
pub fn Search.advance<n>(edit self, depth: Size, count: Size) {
  links = @layers[depth].waiting.take_best(count)
  candidates = parallel.map(links, link => {
    Candidate { state: follow(@board, @layers[depth - 1].kept, link), link }
  })

  survivors = sift(candidates, @layers[depth].kept)
  @sifted += links.size
  @dropped += links.size - survivors.size
  @keep_and_expand(depth, survivors)
}

simd fn follow<n>(board: Board<n>, parents: Shelf<n>, link: Link) -> Bits<n> {
  parent = parents.state_at(link.parent)
  child = board.play(board.position(parent), board.colors[link.color])
    else panic("a link holds a move that can be made")
  child.state
}

fn Search.keep_and_expand<n>(edit self, depth: Size, survivors: [Candidate<n>]) {
  first = @layers[depth].links.size
  @layers[depth].kept.append(survivors.map(survivor => survivor.state))
  @layers[depth].links.append(survivors.map(survivor => survivor.link))
  if @layers.size == depth + 1 { @layers.push(Layer.new<n>()) }

  // A thread takes fewer states at a time if they're wide, since each is more work.
  chunk_size = max(1, 64 / n)
  chunks = parallel.filled_by(survivors.size.ceil_div(chunk_size), chunk => {
    from = chunk * chunk_size
    children_of(@board, survivors[from..].first_items(chunk_size), first + from)
  })

  for children in chunks {
    for child in children { @add_child(depth + 1, child) }
  }
}

// `first` is the position of the first of the parents on their shelf.
simd fn children_of<n>(board: Board<n>, parents: [Candidate<n>], first: Size) -> List<Child> {
  var children = List<Child>()
  for offset, parent in parents {
    position = board.position(parent.state)
    forced = board.colors.find_where(color => position.forces(color))
    for index, color in board.colors {
      if forced is some(only) and index != only { continue }
      next = board.play(position, color) else continue
      if not has_enough(board, next, color) { continue }
      estimate = fewest_moves(board, next) else continue
      link = Link {
        parent: u32(first + offset),
        color: u8(index),
        progress: u16(next.state.count()),
      }

      children.push(Child { link, estimate })
    }
  }

  children
}

fn Search.add_child<n>(edit self, depth: Size, child: Child) {
  if @best is some(best) and depth + child.estimate >= best.size { return }

  // Only a finished map has an estimate of 0.
  if child.estimate > 0 {
    @layers[depth].waiting.add(child.estimate, child.link)
  } else {
    @best = @moves_to(depth, child.link)
    for at, edit layer in @layers { layer.waiting.forget_from(depth - at) }
  }
}

fn Search.moves_to<n>(self, depth: Size, last: Link) -> List<Dye> {
  var moves = List<Dye>(), link = last
  for layer in reverse @layers[..depth] {
    moves.push(@board.colors[link.color].dye)
    link = layer.links[link.parent]
  }

  moves.reversed()
}
