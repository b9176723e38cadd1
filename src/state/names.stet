// People's names.
part of state

fn name_rules(before: State, after: State, edit tx: saved_state.Tx) {
  is_own_name = after.names.all_changes(before.names, (member_id, _, _) => member_id == tx.user_id)
  kept_who_sets =
    tx.keeps_rule("only a planner can set someone else's name", is_own_name or is_planner(tx))
  proved require kept_who_sets

  // A name is all that the map says of who an owner is.
  owners_keep_names = after.names.all_changes(before.names, (member_id, old_name, new_name) => {
    old_name is none or new_name == old_name or before.squares_of(member_id).is_empty()
  })

  kept_owners_names = tx.keeps_rule("whoever has land keeps their name", owners_keep_names)
  proved require kept_owners_names
}
