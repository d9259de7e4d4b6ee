// The states that are waiting to be searched at one depth.
import ./family { Family }

// How many states have an estimate.
type Bucket { estimate: Size, size: Size }

// The buckets are in order of their estimates, and none is empty. Neighboring families hold similar
// states, so they're taken together.
pub type Waiting { families: List<Family> = [], buckets: List<Bucket> = [] }

pub fn Waiting.new() -> Waiting { Waiting {} }

pub fn Waiting.lowest_estimate(self) -> Size? { @buckets.first()?.estimate }

// Returns the highest estimate among the best `count` states.
pub fn Waiting.cutoff(self, count: Size) -> Size {
  require @lowest_estimate() is not none

  var total = 0
  for bucket in @buckets {
    total += bucket.size
    if total >= count { return bucket.estimate }
  }

  @buckets[@buckets.size - 1].estimate
}

pub simd fn Waiting.add(edit self, take family: Family) {
  for moves in family.moves {
    at = @bucket_for(moves.estimate)
    if @buckets.get(at)?.estimate != moves.estimate {
      @buckets.insert(at, Bucket { estimate: moves.estimate, size: 0 })
    }

    @buckets[at].size += moves.lanes.count()
  }

  if not family.moves.is_empty() { @families.push(family) }
}

// Removes up to `count` of the newest states whose estimate is at most `limit`.
pub simd fn Waiting.take_up_to(edit self, limit: Int, count: Size) -> List<Family> {
  wanted = min(count, @buckets[..@bucket_for(limit + 1)].sum(bucket => bucket.size))
  var taken = List<Family>(), left = wanted, first = @families.size
  while left > 0 {
    first -= 1
    part = @families[first].take_up_to(limit, left) else continue
    for moves in part.moves {
      @buckets[@bucket_for(moves.estimate)].size -= moves.lanes.count()
    }

    left -= part.size()
    taken.push(part)
  }

  rest = @families.split_off(first).into_filtered(family => not family.moves.is_empty())
  @families.append(rest)
  @buckets.retain(bucket => bucket.size > 0)
  taken
}

// Frees the states whose estimate is at least this, once they can no longer improve the par.
pub fn Waiting.forget_from(edit self, estimate: Int) {
  @buckets.retain(bucket => bucket.estimate < estimate)
  for edit family in @families { family.moves.retain(moves => moves.estimate < estimate) }
  @families.retain(family => not family.moves.is_empty())
}

fn Waiting.bucket_for(self, estimate: Int) -> Size {
  @buckets.partition_point(bucket => bucket.estimate < estimate)
}
