// Who may see and do what. Queries and mutations get their rows from these functions, and don't
// test the user themselves. A `Staff` is a planner or an admin, and only the server can make one.

import calls
import server/backend { Staff, Tx }
import ../share/grid
import ../share/land { Plots }
import ./state { State }

// ## The map

pub fn all_plots(db: State, _planner: Staff) -> Plots {
  grid.squares().map(square => db.plot(square))
}

// A planner who could take a square for themselves could then open it against its owner's will.
pub fn check_new_owner(tx: Tx, owner_id: Str) {
  if owner_id == tx.user_id {
    fail calls.forbidden("You can't give land to yourself. Ask another planner to.")
  }

  member = tx.members.get(owner_id) else fail calls.invalid("That person has no account any more.")
  if member.disabled { fail calls.invalid("That person's account is disabled.") }
}
