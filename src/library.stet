// The cuts that have been found for one number of moves, with an index to search them by.
import ./circuit { Circuit }
import ./cut { Cut, Position }
import ./lanes { Lanes, first_lanes, lane_count, no_lanes, transpose }

// Up to 512 cuts. A dip's column has the lanes of the cuts that include it, but cuts only get into
// the columns 64 at a time.
type Page<n> { cuts: List<Cut<n>>, columns: List<Lanes> }

pub type Library<n> { pages: List<Page<n>> }

// Old cuts are forgotten, since it's quicker to find one again than to keep searching them all.
const max_pages = 5

// A search reads no more pages once it has found this many cuts.
const enough_cuts = 64

pub spec fn Library.is_sound<n>(self, circuit: Circuit, moves: Int) -> Bool {
  every cut: Cut<n> {
    if @has(cut) { cut.is_sound(circuit, moves) }
  }
}

pub spec fn Library.has<n>(self, cut: Cut<n>) -> Bool {
  any page in @pages { page.cuts.has(cut) }
}

pub fn Library.new<n>() -> Library<n> {
  claim every cut: Cut<n> { not result.has(cut) }

  Library { pages: [] }
}

pub fn Library.page_count<n>(self) -> Size { @pages.size }

pub fn Library.add<n>(edit self, cut: Cut<n>) {
  claim every each: Cut<n> {
    if @has(each) { each == cut or (old self).has(each) }
  }

  if (@pages.last()?.cuts.size else lane_count) == lane_count {
    if @pages.size == max_pages { @pages.remove(0) }
    @pages.push(Page { cuts: [], columns: [] })
  }

  edit page = @pages[@pages.size - 1]
  page.cuts.push(cut)
  if page.cuts.size % 64 == 0 { page.index_newest() }
}

simd fn Page.index_newest<n>(edit self) {
  first = @cuts.size - 64
  var tiles = List.filled(8 * n, no_lanes)
  for at, cut in @cuts[first..] {
    for k in 0..n { tiles[k / 8 * 64 + at].words[k % 8] = cut.dips.words[k] }
  }

  transpose(edit tiles)
  @columns.grow_to(64 * n, no_lanes)
  for dip, edit column in @columns {
    column.words[first / 64] = tiles[dip / 512 * 64 + dip % 64].words[dip / 64 % 8]
  }
}

// Returns cuts that hold the position back, from the newest pages.
pub simd fn Library.holding_back<n>(self, position: Position<n>) -> List<read Cut<n>> {
  claim every cut in result { @has(cut) }

  // Nearly every cut that the position has got into includes a dip at its edge.
  var found = List<read Cut<n>>(), edge = List<u16>()
  for page in reverse @pages {
    indexed = page.cuts.size.round_down(64)
    var lanes = first_lanes(page.cuts.size)
    if indexed > 0 {
      if edge.is_empty() { edge = position.reach.without(position.made).members() }
      for dip in edge { lanes = lanes.without(page.columns[dip]) }
    }

    lanes.each(lane => {
      if page.cuts[lane].holds_back(position) { found.push(page.cuts[lane]) }
    })

    if found.size >= enough_cuts { break }
  }

  found
}
