// The planners' map of who owns what.
import server/backend { Staff }
import ../share/land { Plots }
import ./access
import ./account
import ./state { State }

// `hue` is the owner's color on the map, in degrees.
pub data Owner { key id: Text, name: Text, hue: Int, square_count: Int }

// `owners` has everyone who has land, by name.
pub data Estates { plots: Plots, owners: List<Owner> }

// Stepping by this angle keeps any number of hues well apart.
const golden_angle = 137

pub fn all(db: State, planner: Staff) -> Estates {
  plots = access.all_plots(db, planner)
  var owners = List<Owner>()
  for index, id in db.names.all().keys() {
    square_count = plots.count(plot => plot.owner_id == id)
    if square_count == 0 { continue }
    hue = index % 360 * golden_angle % 360
    owners.push(Owner { id, name: account.name_of(db, id), hue, square_count })
  }

  owners.sort_by(owner => owner.name)
  Estates { plots, owners }
}

export query map(planner: Staff, db: State) -> Estates { all(db, planner) }
