// Who may see and do what. Queries and mutations get their rows from these functions, and don't
// test the user themselves. A `Staff` is a planner or an admin, and only the server can make one.

import server/backend { Staff }
import ../share/grid
import ../share/land { Plots }
import ./state { State }

// ## The map

pub fn all_plots(db: State, _planner: Staff) -> Plots {
  grid.squares().map(square => db.plot(square))
}
