import ./family { Moves, Parents }
import ./lanes { first_lanes }
import ./mask { Mask }
import ./packing { Block }

type Small = Int where 0 <= it < 4
type Call = add(Small, Small, Small) | take_up_to(Small, Small) | forget_from(Small)

// A state is known by its estimate, its color and its lane.
fn states_in(family: Family) -> List<(Int, Int, Int)> {
  var states = List<(Int, Int, Int)>()
  for moves in family.moves {
    moves.lanes.each(lane => states.push((moves.estimate, moves.color, lane)))
  }

  states
}

test "it agrees with a sorted list" (calls: List<Call>) {
  parents = Frozen.of(Parents { block: Block.of_one(Mask.empty(1)), reach: Mask.empty(1) })
  var waiting = Waiting.new(), model = List<(Int, Int, Int)>()
  for number, call in calls {
    match call {
      :add(first, second, extra) => {
        lanes = first_lanes(1 + extra)
        moves: List<Moves> = [
          Moves { color: 2 * number, estimate: first, lanes },
          Moves { color: 2 * number + 1, estimate: second, lanes },
        ]
        model = (model + states_in(Family { parents, moves })).sorted()
        waiting.add(Family { parents, moves })
      }
      :take_up_to(limit, count) => {
        taken = waiting.take_up_to(limit, 3 * count).flat_map(family => states_in(family))
        expect taken.size == min(3 * count, model.count(state => state.0 <= limit))
        for state in taken {
          expect state.0 <= limit and model.has(state)
          model.retain(other => other != state)
        }
      }
      :forget_from(estimate) => {
        waiting.forget_from(estimate)
        model.retain(state => state.0 < estimate)
      }
    }

    expect waiting.families.flat_map(family => states_in(family)).sorted() == model
    expect waiting.lowest_estimate().map(estimate => Int(estimate)) == model.first()?.0
    for at, state in model { expect waiting.cutoff(at + 1) == state.0 }
  }
}
