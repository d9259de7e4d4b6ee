type Small = Int where 0 <= it < 4
type Call = add(Small, Small) | take_best(Small) | forget_from(Small)

test "it agrees with a sorted list" (calls: List<Call>) {
  var waiting = Waiting.new(), model = List<(Int, Int)>()
  for call in calls {
    match call {
      :add(estimate, progress) => {
        waiting.add(estimate, Link { parent: 0, color: 0, progress: u16(progress) })
        model.push((estimate, progress))
        model.sort_by(entry => (entry.0, -entry.1))
      }
      :take_best(count) => if model.first() is some((lowest, _)) {
        size = min(count, model.count(entry => entry.0 == lowest))
        expect waiting.take_best(count).map(link => Int(link.progress)).sorted()
          == model[..size].map(entry => entry.1).sorted()
        model.remove_range(0, size)
      }
      :forget_from(estimate) => {
        waiting.forget_from(estimate)
        model.retain(entry => entry.0 < estimate)
      }
    }

    expect waiting.lowest_estimate().map(estimate => Int(estimate)) == model.first()?.0
  }
}
