// A child is counted exactly when it's in one of the families.
part of waiting

spec fn is_among(parents: Frozen<Parents>, moves: Moves, selection: Selection) -> Bool {
  moves.estimate == selection.estimate and any child in moves.children {
    if selection.state is some(state) { state == ChildOf { parents, color: moves.color, child } }
  }
}

pub proof fn counted_is_there(parents: Frozen<Parents>, all_moves: [Moves], selection: Selection) {
  claim (count_in(parents, all_moves, selection) > 0)
    == any moves in all_moves { is_among(parents, moves, selection) }
}

// Returns the state that a family leads on by.
pub spec fn leader(circuit: Circuit, family: Family, left: Int) -> Selection {
  opaque

  claim if family.leads_on(circuit, left) {
    family.count(result) > 0 and leads_on(circuit, result, left)
  }

  parents = family.parents
  for moves in family.moves {
    child = moves.children.first_where(
      each => ChildOf { parents, color: moves.color, child: each }.state(circuit)
        .wins_in(circuit, left)
    ) else continue
    selection = Selection {
      estimate: moves.estimate,
      state: ChildOf { parents, color: moves.color, child },
    }

    proof counted_is_there(parents, family.moves, selection)
    if moves.estimate <= left { return selection }
  }

  Selection { estimate: 0 }
}

pub proof fn state_has_estimate(waiting: Waiting, selection: Selection) {
  require waiting.count(selection) > 0
  claim waiting.has(selection.estimate)
}

proof fn listed_in_is_there(parents: Frozen<Parents>, all_moves: [Moves], state: ChildOf) {
  claim listed_in(parents, all_moves).has(state) == any moves in all_moves {
    any child in moves.children { state == ChildOf { parents, color: moves.color, child } }
  }
}

proof fn listed_is_there(families: [Family], state: ChildOf) {
  claim listed(families).has(state)
    == any family in families { listed_in(family.parents, family.moves).has(state) }
}

pub proof fn counted_is_listed(families: [Family], selection: Selection, state: ChildOf) {
  require count_all(families, selection) > 0, selection.state == state
  claim listed(families).has(state)

  prove every family in families {
    if family.count(selection) > 0 { listed_in(family.parents, family.moves).has(state) }
  } by {
    listed_in_is_there(family.parents, family.moves, state)
  }
}

pub proof fn listed_is_sound(circuit: Circuit, families: [Family], depth: Int, state: ChildOf) {
  require are_sound(circuit, families, depth), listed(families).has(state)
  claim is_open_ended(circuit, state)

  listed_is_there(families, state)
  prove every family in families {
    if listed_in(family.parents, family.moves).has(state) { is_open_ended(circuit, state) }
  } by {
    listed_in_is_there(family.parents, family.moves, state)
    prove every moves in family.moves {
      if any child in moves.children {
        state == ChildOf { parents: family.parents, color: moves.color, child }
      } {
        is_open_ended(circuit, state)
      }
    } by {
      selection = Selection { estimate: moves.estimate, state }
      counted_is_there(family.parents, family.moves, selection)
    }
  }
}
