// The states that are waiting to be searched at one depth.
import ./family { Family, Rank }

// How many states have an estimate.
type Bucket { estimate: Size, size: Size }

// The buckets are in order of their estimates, and none is empty. Neighboring families hold similar
// states, so they're taken together.
pub type Waiting { families: List<Family> = [], buckets: List<Bucket> = [] }

pub fn Waiting.new() -> Waiting { Waiting {} }

pub fn Waiting.lowest_estimate(self) -> Size? { @buckets.first()?.estimate }

// Returns a rank that about `count` states are no worse than, or all of them if there are fewer.
pub fn Waiting.cutoff(self, count: Size) -> Rank {
  var wanted = count
  for bucket in @buckets {
    if bucket.size > wanted { return @cutoff_within(bucket.estimate, wanted) }
    wanted -= bucket.size
  }

  Rank { estimate: @buckets.last()?.estimate else 0 }
}

// It goes by a sample, which has about 32 of the states that are wanted.
fn Waiting.cutoff_within(self, estimate: Size, count: Size) -> Rank {
  if count == 0 { return Rank { estimate: estimate - 1 } }

  stride = count.ceil_div(32)
  var distances = List<Size>(), at = 0
  for family in @families {
    for moves in family.moves {
      if moves.estimate != estimate { continue }
      while at < moves.children.size {
        distances.push(moves.children[at].distance())
        at += stride
      }

      at -= moves.children.size
    }
  }

  distances.sort()
  Rank { estimate, distance: distances[(count - 1) / stride] }
}

pub fn Waiting.add(edit self, take family: Family) {
  for moves in family.moves {
    at = @bucket_for(moves.estimate)
    if @buckets.get(at)?.estimate != moves.estimate {
      @buckets.insert(at, Bucket { estimate: moves.estimate, size: 0 })
    }

    @buckets[at].size += moves.children.size
  }

  if not family.moves.is_empty() { @families.push(family) }
}

// Removes up to `count` of the newest states that rank no worse than the limit.
pub fn Waiting.take_up_to(edit self, limit: Rank, count: Size) -> List<Family> {
  wanted = min(count, @buckets[..@bucket_for(limit.estimate + 1)].sum(bucket => bucket.size))
  var taken = List<Family>(), left = wanted, first = @families.size
  while left > 0 and first > 0 {
    first -= 1
    part = @families[first].take_up_to(limit, left) else continue
    for moves in part.moves {
      @buckets[@bucket_for(moves.estimate)].size -= moves.children.size
    }

    left -= part.size()
    taken.push(part)
  }

  rest = @families.split_off(first).into_filtered(family => not family.moves.is_empty())
  @families.append(rest)
  @buckets.retain(bucket => bucket.size > 0)
  taken
}

// Frees the states whose estimate is at least this, once they can no longer improve the par.
pub fn Waiting.forget_from(edit self, estimate: Int) {
  @buckets.retain(bucket => bucket.estimate < estimate)
  for edit family in @families { family.moves.retain(moves => moves.estimate < estimate) }
  @families.retain(family => not family.moves.is_empty())
}

fn Waiting.bucket_for(self, estimate: Int) -> Size {
  @buckets.partition_point(bucket => bucket.estimate < estimate)
}
