import ./family { Child, Moves, Parents }
import ./helpers { block_of }
import ./mask { Mask }

type Small = Int where 0 <= it < 4
type Call = add(Small, Small, List<Small>) | take_up_to(Small, Small?, Small) | forget_from(Small)

// A state's estimate and distance, and then its color and lane, which tell it from the others.
type State = ((Int, Int), Int, Int)

fn states_in(family: Family) -> List<State> {
  var states = List<State>()
  for moves in family.moves {
    for child in moves.children {
      states.push(((moves.estimate, child.distance()), moves.color, child.lane()))
    }
  }

  states
}

fn is_within(state: State, rank: Rank) -> Bool { state.0 <= (rank.estimate, Int(rank.distance)) }

test "the queue agrees with a sorted list" (calls: List<Call>) {
  parents = Frozen.of(Parents { block: :whole(block_of([Mask.empty(1)])), reach: Mask.empty(1) })
  var waiting = Waiting.new(), model = List<State>()
  for number, call in calls {
    match call {
      :add(first, second, distances) => {
        var children: List<Child> = [Child.new(511, 2)]
        for lane, distance in distances.first_items(9) { children.push(Child.new(lane, distance)) }
        moves: List<Moves> = [
          Moves { color: 2 * number, estimate: first, children },
          Moves { color: 2 * number + 1, estimate: second, children },
        ]
        model = (model + states_in(Family { parents, moves })).sorted()
        waiting.add(Family { parents, moves })
      }
      :take_up_to(estimate, farthest, count) => {
        limit = if farthest is some(distance) {
          Rank { estimate, distance }
        } else {
          Rank { estimate }
        }

        taken = waiting.take_up_to(limit, 5 * count).flat_map(family => states_in(family))
        expect taken.size == min(5 * count, model.count(state => is_within(state, limit)))
        for state in taken {
          expect is_within(state, limit) and model.has(state)
          model.retain(other => other != state)
        }
      }
      :forget_from(estimate) => {
        waiting.forget_from(estimate)
        model.retain(state => state.0.0 < estimate)
      }
    }

    expect waiting.families.flat_map(family => states_in(family)).sorted() == model
    expect waiting.lowest_estimate().map(estimate => Int(estimate)) == model.first()?.0.0
    for at, state in model.first_items(32) {
      cutoff = waiting.cutoff(at + 1)
      expect model.all(other => is_within(other, cutoff) == (other.0 <= state.0))
    }
  }
}

test "the cutoff for a few states is exact, even among more than a sample holds" {
  parents = Frozen.of(Parents { block: :whole(block_of([Mask.empty(1)])), reach: Mask.empty(1) })
  var waiting = Waiting.new()
  for family in 0..32 {
    // This shuffles the distances from 0 to 16,383.
    children = List.filled_by(512, lane => Child.new(lane, (512 * family + lane) * 7919 % 16_384))
    waiting.add(Family { parents, moves: [Moves { color: 0, estimate: 1, children }] })
  }

  for count in 1..=32 {
    expect waiting.cutoff(count) == Rank { estimate: 1, distance: count - 1 }
  }
}
