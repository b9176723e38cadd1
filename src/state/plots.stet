// Today's map: who may change it, and who owns what.
part of state

fn plot_rules(before: State, after: State, edit tx: saved_state.Tx) {
  is_same_map = after.plots.all_changes(before.plots, (_, _, _) => false)
  kept_planners_only =
    tx.keeps_rule("only a planner changes the map", is_planner(tx) or is_same_map)
  proved require kept_planners_only

  is_for_others =
    after.plots.all_new_values(before.plots, plot => plot.owner_id, id => id != tx.user_id)
  kept_for_others = tx.keeps_rule("nobody gives a square to themselves", is_for_others)
  proved require kept_for_others
}

// ## Lookups

pub fn State.plot(self, square: Square) -> Plot { @plots.get(square) else Plot {} }

pub fn State.map(self) -> Plots {
  claim every square: Square { result[square] == @plot(square) }

  grid.squares().map(square => @plot(square))
}

pub fn State.squares_of(self, owner_id: Str) -> List<Square> {
  claim every square: Square {
    result.has(square) == (@plots.row(square)?.owner_id == owner_id)
  }

  claim result.strictly_sorted((a, b) => a < b)

  grid.squares().filter(square => @plot(square).owner_id == owner_id)
}

pub fn State.owns_all(self, user_id: Str, squares: [Square]) -> Bool {
  claim result == every square in squares { @plots.row(square)?.owner_id == user_id }

  squares.all(square => @plots.get(square)?.owner_id == user_id)
}
