// The states that are waiting to be searched at one depth, with the most promising first.

// A state in eight bytes: the position of its parent on the shelf above, and the color that was
// played there. Its progress is the number of bits that it has.
pub data Link { parent: u32, color: u8, progress: u16 }

// The links that have one estimate. When they're sorted, those with the most progress are last.
type Bucket { estimate: Size, links: List<Link>, is_sorted: Bool }

// The buckets are in order of their estimates, and none is empty.
pub type Waiting { buckets: List<Bucket> = [] }

pub fn Waiting.new() -> Waiting { Waiting {} }

pub fn Waiting.lowest_estimate(self) -> Size? { @buckets.first()?.estimate }

pub fn Waiting.add(edit self, estimate: Size, link: Link) {
  at = @buckets.partition_point(bucket => bucket.estimate < estimate)
  if @buckets.get(at)?.estimate != estimate {
    @buckets.insert(at, Bucket { estimate, links: [], is_sorted: false })
  }

  @buckets[at].links.push(link)
  @buckets[at].is_sorted = false
}

// Removes up to `count` of the links with the lowest estimate. Those with the most progress go
// first, so that a state is never searched before one in its bucket that surpasses it.
pub fn Waiting.take_best(edit self, count: Size) -> List<Link> {
  require @lowest_estimate() is not none

  if @buckets[0].links.size <= count { return @buckets.remove(0).links }

  edit bucket = @buckets[0]
  if not replace(edit bucket.is_sorted, true) { bucket.links.sort_by_int(link => link.progress) }
  bucket.links.split_off(bucket.links.size - count)
}

// Frees the links whose estimate is at least this, once they can no longer improve the par.
pub fn Waiting.forget_from(edit self, estimate: Int) {
  @buckets.retain(bucket => bucket.estimate < estimate)
}
