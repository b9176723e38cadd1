// The planners' map of who owns what.
import calls { Seen }
import time { Date }
import server/backend { Now, Staff, Tx }
import ../share/grid { Square, Squares }
import ../share/land { Land, Plot, Plots, Terrain }
import ./access
import ./account
import ./calendar
import ./handovers { Closure }
import ./permissions { says }
import ./state { State }

// `hue` is the owner's color on the map, in degrees.
pub data Owner { key id: Text, name: Text, hue: Int, square_count: Int }

// `owners` has everyone who has land, by name.
pub data Estates { plots: Plots, owners: List<Owner> }

// A square, and whose it was when the planner chose to change it.
pub data Holding { square: Square, owner_id: Text? }

// Steps of the golden ratio keep any number of hues well apart. The blues from 190 to 290 are left
// for lakes.
fn hue_for(index: Size) -> Int { (290 + index % 260 * 99 % 260) % 360 }

pub fn all(db: State, planner: Staff) -> Estates {
  claim every square: Square {
    if db.plots.row(square)?.owner_id is some(id) {
      any owner in result.owners { owner.id == id }
    }
  }

  claim every owner in result.owners { owner.name == (db.names.row(owner.id) else "") }

  plots = access.all_plots(db, planner)

  // A hue goes by a person's place among the names. An owner is listed even if they've lost theirs.
  ids = Set.of(db.names.all().keys() + plots.filter_map(plot => plot.owner_id)).keys()
  var owners = List<Owner>()
  prove every square: Square {
    if plots[square].owner_id is some(id) { ids.has(id) }
  }

  for index, id in ids {
    invariant every square: Square {
      if plots[square].owner_id is some(seen) and ids[..index].has(seen) {
        any owner in owners { owner.id == seen }
      }
    }

    square_count = plots.count(plot => plot.owner_id == id)
    if square_count == 0 { continue }
    owners.push(Owner { id, name: account.name_of(db, id), hue: hue_for(index), square_count })
  }

  owners.sort_by(owner => owner.name)
  Estates { plots, owners }
}

export query map(planner: Staff, db: State) -> Estates { all(db, planner) }

// A form that has no date yet passes none, and gets none.
export query land_on(planner: Staff, db: State, day: Date?) -> Land? {
  access.all_land(db, planner, try day)
}

// What a planner has to confirm before giving these squares to this owner, or else to nobody or a
// lake. An answer can only lose days, so a mutation only needs their ids to know what was shown.
export query closures_at_stake(
  planner: Staff,
  db: State,
  now: Now,
  squares: Squares,
  owner_id: Text?,
) -> List<Closure> {
  access.closures_at_stake(db, planner, squares, owner_id, calendar.today(now))
}

// Lakes are passed over, so that a planner can sweep across a shore.
export mutation assign(
  planner: Staff,
  edit db: State,
  edit tx: Tx,
  seen: Seen<List<Holding>>,
  owner_id: Text?,
  confirmed_ids: List<Text> = [],
) {
  // The chosen squares change hands, and no others do.
  claim if succeeds {
    every square: Square {
      was = (old db).plot(square)
      is_given = was.terrain != :lake and any holding in seen.value { holding.square == square }
      db.plot(square).terrain == was.terrain
        and db.plot(square).owner_id == if is_given { owner_id } else { was.owner_id }
    }
  }

  claim if succeeds {
    stops_only(confirmed_ids, old db, db, calendar.today(tx.now))
  }

  claim if succeeds and owner_id is some(id) { (old tx).members.get(id)?.disabled == false }

  if owner_id is some(id) { access.check_new_owner(tx, id) }
  dry_land = unchanged_squares(db, seen).filter(square => db.plot(square).terrain != :lake)
  if dry_land.is_empty() {
    fail calls.invalid("A lake has no owner. Pick some forest or field.")
  }

  at_stake = access.closures_at_stake(db, planner, dry_land, owner_id, calendar.today(tx.now))
  check_confirmed(at_stake, confirmed_ids)

  prove every square: Square {
    dry_land.has(square)
      == (db.plot(square).terrain != :lake
        and any holding in seen.value { holding.square == square })
  }

  for done, square in dry_land {
    invariant every other: Square {
      was = (old db).plot(other)
      db.plot(other).terrain == was.terrain
        and db.plot(other).owner_id
          == if dry_land[..done].has(other) { owner_id } else { was.owner_id }
    }

    terrain = db.plot(square).terrain
    db.plots.put(square, Plot { terrain, owner_id })
  }
}

export mutation set_terrain(
  planner: Staff,
  edit db: State,
  edit tx: Tx,
  seen: Seen<List<Holding>>,
  terrain: Terrain,
  confirmed_ids: List<Text> = [],
) {
  claim if succeeds {
    stops_only(confirmed_ids, old db, db, calendar.today(tx.now))
  }

  squares = unchanged_squares(db, seen)
  if terrain is :lake {
    at_stake = access.closures_at_stake(db, planner, squares, none, calendar.today(tx.now))
    check_confirmed(at_stake, confirmed_ids)
  }

  for square in squares {
    owner_id = if terrain is :lake { none } else { db.plot(square).owner_id }
    db.plots.put(square, Plot { terrain, owner_id })
  }
}

fn unchanged_squares(db: State, seen: Seen<List<Holding>>) -> List<Square> {
  squares = seen.value.map(holding => holding.square)
  seen.check_unchanged(
    squares.map(square => Holding { square, owner_id: db.plot(square).owner_id }),
    message: "Another planner has just changed who owns those squares. Look again first.",
  )
  squares
}

fn check_confirmed(at_stake: [Closure], confirmed_ids: [Text]) {
  confirmed = Set.of(confirmed_ids)
  if not at_stake.all(closure => confirmed.has(closure.id)) {
    fail calls.invalid("That land has a closure that you haven't been shown. Try again to see it.")
  }
}

// Every other closure that counted for today or a later day still does.
spec fn stops_only(closure_ids: [Text], was: State, db: State, today: Date) -> Bool {
  every square: Square {
    every id: Text {
      every day: Date {
        if day >= today and says(was, id, square, day, false) and not closure_ids.has(id) {
          says(db, id, square, day, false)
        }
      }
    }
  }
}
