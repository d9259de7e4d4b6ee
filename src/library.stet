// The cuts that have been found for one number of moves, with an index to search them by.
import ./cut { Cut, Position }
import ./lanes { Lanes, all_lanes, lane_count, no_lanes, transpose }

// Each 512 cuts have a page, where a dip's column has the lanes of the cuts that include it. Cuts
// are indexed 64 at a time, and a lane that's not in use yet includes every dip.
pub type Library<n> { pub readonly cuts: List<Cut<n>>, pages: List<List<Lanes>> }

pub fn Library.new<n>() -> Library<n> { Library { cuts: [], pages: [] } }

pub simd fn Library.add<n>(edit self, cut: Cut<n>) {
  @cuts.push(cut)
  if @cuts.size % 64 > 0 { return }

  first = @cuts.size - 64
  if first % lane_count == 0 { @pages.push(List.filled(64 * n, all_lanes)) }
  var tiles = List.filled(8 * n, no_lanes)
  for at, each in @cuts[first..] {
    for k in 0..n { tiles[k / 8 * 64 + at].words[k % 8] = each.dips.words[k] }
  }

  transpose(edit tiles)
  for dip, edit column in @pages[first / lane_count] {
    column.words[first / 64 % 8] = tiles[dip / 512 * 64 + dip % 64].words[dip / 64 % 8]
  }
}

// Visits the number of each cut that holds the position back.
pub inline fn Library.each_holding_back<n>(self, position: Position<n>, visit: fn(Size)) {
  // Nearly every cut that the position has got into includes a dip at its edge.
  edge = position.reach.without(position.made)
  indexed = @cuts.size.round_down(64)
  for number, page in @pages {
    var entered = no_lanes
    edge.each(dip => { entered = entered.union(page[dip]) })
    if entered == all_lanes { continue }
    all_lanes.without(entered).each(lane => {
      at = number * lane_count + lane
      if at < indexed and @cuts[at].holds_back(position) { visit(at) }
    })
  }

  for at in indexed..@cuts.size {
    if @cuts[at].holds_back(position) { visit(at) }
  }
}
