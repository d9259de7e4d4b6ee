// The states that are waiting to be searched at one depth.
part proofs/waiting

import ./circuit { Circuit }
import ./state { has_work }
import ./family {
  ChildOf, Moves, Parents, has_finisher, listed, listed_in, Family, Rank, Selection, count_in,
  layout_for,
}
import ./packing { Layout }

// How many states have an estimate.
type Bucket { estimate: Size, size: Size }

// The buckets are in order of their estimates, and none is empty. Neighboring families hold similar
// states, so they're taken together.
pub type Waiting { families: List<Family> = [], buckets: List<Bucket> = [] }
  claim is_in_order(@buckets), every bucket in @buckets { bucket.size > 0 }
  claim every estimate: Int {
    tally(@buckets, estimate) == count_all(@families, Selection { estimate })
  }

spec fn is_in_order(buckets: [Bucket]) -> Bool {
  every later in 0..buckets.size {
    every at in 0..later { buckets[at].estimate < buckets[later].estimate }
  }
}

spec fn tally(buckets: [Bucket], estimate: Int) -> Int {
  buckets.sum(bucket => if bucket.estimate == estimate { bucket.size } else { 0 })
}

pub spec fn count_all(families: [Family], selection: Selection) -> Int {
  claim result >= 0

  families.sum(family => family.count(selection))
}

pub spec fn Waiting.count(self, selection: Selection) -> Int { count_all(@families, selection) }

pub spec fn Waiting.has(self, estimate: Int) -> Bool { @count(Selection { estimate }) > 0 }

// Each child comes from a state that this many moves have led to, and isn't finished.
pub spec fn are_sound(circuit: Circuit, families: [Family], depth: Int) -> Bool {
  (every family in families { family.parents.are_sound(circuit, depth) })
    and every selection: Selection {
      if count_all(families, selection) > 0 and selection.state is some(child) {
        is_open_ended(circuit, child)
      }
    }
}

pub spec fn is_open_ended(circuit: Circuit, child: ChildOf) -> Bool {
  child.has_parent() and has_work(circuit, child.state(circuit).made)
}

pub spec fn Waiting.is_sound(self, circuit: Circuit, depth: Int) -> Bool {
  are_sound(circuit, @families, depth)
}

// The selection is one state, which can be finished in this many moves and has no higher estimate.
pub spec fn leads_on(circuit: Circuit, selection: Selection, moves: Int) -> Bool {
  selection.estimate <= moves
    and selection.state is some(child)
    and child.state(circuit).wins_in(circuit, moves)
}

spec fn have_parents(families: [Family], parents: Frozen<Parents>) -> Bool {
  any family in families { family.parents == parents }
}

pub fn Waiting.new() -> Waiting {
  claim every selection: Selection { result.count(selection) == 0 }
  claim every circuit: Circuit {
    every depth: Int { result.is_sound(circuit, depth) }
  }

  Waiting {}
}

pub fn Waiting.lowest_estimate(self) -> Size? {
  claim if result is some(lowest) { @has(lowest) }
  claim every estimate: Int {
    if @has(estimate) { result is some(lowest) and lowest <= estimate }
  }

  @buckets.first()?.estimate
}

// Returns how many states have no higher estimate than this.
pub fn Waiting.size_up_to(self, estimate: Int) -> Size {
  @buckets[..bucket_for(@buckets, estimate + 1)].sum(bucket => bucket.size)
}

// Returns a layout that would do for any batch. Some state has to be waiting.
pub fn Waiting.layout(self, circuit: Circuit, parents_depth: Size) -> Layout {
  proved require @is_sound(circuit, parents_depth)

  layout_for(circuit, @families, parents_depth)
}

// Returns a rank that about `count` states are no worse than, or all of them if there are fewer.
pub fn Waiting.cutoff(self, count: Size) -> Rank {
  var wanted = count
  for bucket in @buckets {
    if bucket.size > wanted { return @cutoff_within(bucket.estimate, wanted) }
    wanted -= bucket.size
  }

  Rank { estimate: @buckets.last()?.estimate else 0 }
}

const max_sample = 4096

// It goes by a sample, which has about 32 of the states that are wanted.
fn Waiting.cutoff_within(self, estimate: Size, count: Size) -> Rank {
  if count == 0 { return Rank { estimate: estimate - 1 } }

  stride = count.ceil_div(32)
  place = (count - 1) / stride
  var distances = List<Size>(), at = 0
  for family in @families {
    // If few of many states are wanted, the whole sample would take more memory than they all do.
    if distances.size > max_sample {
      distances.sort()
      distances.truncate(place + 1)
    }

    for moves in family.moves {
      if moves.estimate != estimate { continue }
      while at < moves.children.size {
        distances.push(moves.children[at].distance())
        at += stride
      }

      at -= moves.children.size
    }
  }

  distances.sort()
  Rank { estimate, distance: distances[place] }
}

pub fn Waiting.add(edit self, take family: Family) {
  claim every circuit: Circuit {
    every depth: Int {
      if (old self).is_sound(circuit, depth)
          and family.is_sound(circuit, depth)
          and family.has_work(circuit) {
        @is_sound(circuit, depth)
      }
    }
  }

  claim every selection: Selection {
    @count(selection) == (old self).count(selection) + family.count(selection)
  }

  for at, moves in family.moves {
    invariant every estimate: Int {
      tally(@buckets, estimate)
        == tally(old @buckets, estimate)
          + count_in(family.parents, family.moves[..at], Selection { estimate })
    }

    if not moves.children.is_empty() {
      count_up(edit @buckets, moves.estimate, moves.children.size)
    }
  }

  prove every circuit: Circuit {
    every depth: Int {
      every selection: Selection {
        if family.is_sound(circuit, depth)
            and family.has_work(circuit)
            and family.count(selection) > 0
            and selection.state is some(child) {
          is_open_ended(circuit, child)
        }
      }
    }
  } by {
    counted_is_there(family.parents, family.moves, selection)
  }

  if not family.moves.is_empty() { @families.push(family) }
}

fn count_up(edit buckets: List<Bucket>, estimate: Size, count: Size) {
  proved require count > 0, is_in_order(buckets), every bucket in buckets { bucket.size > 0 }
  claim is_in_order(buckets), every bucket in buckets { bucket.size > 0 }
  claim every each: Int {
    tally(buckets, each) == tally(old buckets, each) + if each == estimate { count } else { 0 }
  }

  at = bucket_for(buckets, estimate)
  if buckets.get(at)?.estimate == estimate {
    buckets[at].size += count
  } else {
    buckets.insert(at, Bucket { estimate, size: count })
  }
}

// Removes up to `count` of the newest states that rank no worse than the limit.
pub fn Waiting.take_up_to(edit self, limit: Rank, count: Size) -> List<Family> {
  claim every circuit: Circuit {
    every depth: Int {
      if (old self).is_sound(circuit, depth) {
        @is_sound(circuit, depth) and are_sound(circuit, result, depth)
      }
    }
  }

  claim every selection: Selection {
    @count(selection) + count_all(result, selection) == (old self).count(selection)
  }

  wanted = min(count, @size_up_to(limit.estimate))
  var taken = List<Family>(), left = wanted, first = @families.size
  while left > 0 and first > 0 {
    invariant every family in @families + taken { have_parents(old @families, family.parents) }
    invariant is_in_order(@buckets)
    invariant every estimate: Int {
      tally(@buckets, estimate) == count_all(@families, Selection { estimate })
    }

    invariant every selection: Selection {
      count_all(@families, selection) + count_all(taken, selection) == (old self).count(selection)
    }

    first -= 1
    part = @families[first].take_up_to(limit, left) else continue
    count_down(edit @buckets, part)
    left -= part.size()
    taken.push(part)
  }

  spec all = @families
  rest = @families.split_off(first).into_filtered(family => not family.moves.is_empty())
  @families.append(rest)
  prove every family in @families { all.has(family) }
  prove every family in @families + taken { have_parents(old @families, family.parents) }
  prove every selection: Selection { count_all(@families, selection) == count_all(all, selection) }
  @buckets.retain(bucket => bucket.size > 0)
  taken
}

fn count_down(edit buckets: [Bucket], part: Family) {
  proved require is_in_order(buckets)
  claim is_in_order(buckets)
  claim every estimate: Int {
    tally(buckets, estimate) == tally(old buckets, estimate) - part.count(Selection { estimate })
  }

  for moves in part.moves {
    invariant is_in_order(buckets)

    edit bucket = buckets[bucket_for(buckets, moves.estimate)]
    if bucket.estimate != moves.estimate { panic("each waiting state is in a bucket") }
    bucket.size -= moves.children.size
  }
}

// Frees the states whose estimate is at least this, once they can no longer improve the par.
pub fn Waiting.forget_from(edit self, estimate: Int) {
  claim every circuit: Circuit {
    every depth: Int {
      if (old self).is_sound(circuit, depth) { @is_sound(circuit, depth) }
    }
  }

  claim every selection: Selection {
    @count(selection) == if selection.estimate < estimate { (old self).count(selection) } else { 0 }
  }

  @buckets.retain(bucket => bucket.estimate < estimate)
  for at, edit family in @families {
    invariant every selection: Selection {
      count_all(@families[..at], selection)
        == if selection.estimate < estimate {
          count_all((old @families)[..at], selection)
        } else {
          0
        }
    }

    family.moves.retain(moves => moves.estimate < estimate)
  }

  @families.retain(family => not family.moves.is_empty())
}

fn bucket_for(buckets: [Bucket], estimate: Int) -> Size {
  buckets.partition_point(bucket => bucket.estimate < estimate)
}
