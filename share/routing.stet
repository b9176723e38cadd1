// Finds a shortest route between two squares. A wave spreads out from the goal, one step at a time,
// and the route then follows it back.
import ./grid { Square, columns, square_count }

// Whether runners may cross each square.
pub type Passable = List<Bool> where it.size == square_count

// How many steps each square is from the goal, or none if the wave hasn't reached it.
type Distances = List<Int?> where it.size == square_count

pub spec fn shares_side(a: Int, b: Int) -> Bool {
  (a / columns == b / columns and (a - b).abs() == 1) or (a - b).abs() == columns
}

pub spec fn is_route(passable: Passable, route: [Square], from: Square, to: Square) -> Bool {
  route.size > 0
    and route[0] == from
    and route[route.size - 1] == to
    and (every i in 0..route.size { passable[route[i]] })
    and every i in 1..route.size { shares_side(route[i - 1], route[i]) }
}

pub fn shortest_route(passable: Passable, from: Square, to: Square) -> List<Square>? {
  claim if result is some(route) { is_route(passable, route, from, to) }

  // If there's any route at all, one is found, and it's no longer.
  claim every other: List<Square> {
    if is_route(passable, other, from, to) { result is some(route) and route.size <= other.size }
  }

  distances = distances_to(passable, to)
  prove every other: List<Square> {
    if is_route(passable, other, from, to) { distances[from] is some(steps) and steps < other.size }
  } by {
    if is_route(passable, other, from, to) {
      no_route_is_shorter(passable, distances, other, from, to, 0)
    }
  }

  if distances[from] is none { return none }
  follow_back(passable, distances, from, to)
}

fn distances_to(passable: Passable, goal: Square) -> Distances {
  claim lead_to(passable, result, goal) and are_complete(passable, result)

  var distances: Distances = List.filled(square_count, none), front = 0
  if passable[goal] { distances[goal] = 0 }
  while distances.has(some(front)) {
    // Every square within `front` steps of the goal has its true distance, and no other has one.
    invariant front >= 0
      and lead_to(passable, distances, goal)
      and have_reached(passable, distances, front)

    distances = spread(passable, distances, goal, front)
    front += 1
  }

  distances
}

// Adds the squares that are one step beyond the wave's front.
fn spread(passable: Passable, distances: Distances, goal: Square, front: Int) -> Distances {
  proved require front >= 0
    and lead_to(passable, distances, goal)
    and have_reached(passable, distances, front)
  claim lead_to(passable, result, goal) and have_reached(passable, result, front + 1)

  grid.squares().map(square => {
    is_next = distances[square] is none
      and passable[square]
      and neighbor_at(distances, square, front) is not none
    if is_next { some(front + 1) } else { distances[square] }
  })
}

fn follow_back(
  passable: Passable,
  distances: Distances,
  from: Square,
  goal: Square,
) -> List<Square> {
  proved require lead_to(passable, distances, goal) and distances[from] is not none
  claim is_route(passable, result, from, goal) and distances[from] == some(result.size - 1)

  var route: List<Square> = [from], here = from
  while distances[here] is some(left) and left > 0 {
    invariant is_route(passable, route, from, here)
    invariant distances[here] is some(rest) and distances[from] == some(route.size - 1 + rest)

    here = neighbor_at(distances, here, left - 1) else panic("the wave came from a neighbor")
    route.push(here)
  }

  route
}

// Finds a square beside this one that's at the given distance.
fn neighbor_at(distances: Distances, square: Square, distance: Int) -> Square? {
  claim match result {
    some(found) => shares_side(square, found) and distances[found] == distance
    none => every other: Square {
      if shares_side(square, other) { distances[other] != distance }
    }
  }

  if grid.column(square) > 0 and distances[square - 1] == distance { return square - 1 }
  if grid.column(square) < columns - 1 and distances[square + 1] == distance { return square + 1 }
  if grid.row(square) > 0 and distances[square - columns] == distance { return square - columns }
  if grid.row(square) < grid.rows - 1 and distances[square + columns] == distance {
    return square + columns
  }

  none
}

// ## Why the route is a shortest one

// From each square that has a distance, there's a step to a nearer one, until the goal.
spec fn lead_to(passable: Passable, distances: Distances, goal: Square) -> Bool {
  (if passable[goal] { distances[goal] == 0 }) and every square: Square {
    if distances[square] is some(steps) {
      passable[square]
        and steps >= 0
        and if steps == 0 {
          square == goal
        } else {
          neighbor_at(distances, square, steps - 1) is not none
        }
    }
  }
}

// The wave has gone no further than `front`, and has skipped no square behind that.
spec fn have_reached(passable: Passable, distances: Distances, front: Int) -> Bool {
  (every square: Square {
    if distances[square] is some(steps) { steps <= front }
  })
    and every a: Square {
      every b: Square {
        distances[b] == front or has_crossed(passable, distances, a, b)
      }
    }
}

spec fn are_complete(passable: Passable, distances: Distances) -> Bool {
  every a: Square {
    every b: Square { has_crossed(passable, distances, a, b) }
  }
}

// If a runner can step from `a` to `b`, then `a` is at most one step further from the goal.
spec fn has_crossed(passable: Passable, distances: Distances, a: Square, b: Square) -> Bool {
  if passable[a] and shares_side(a, b) and distances[b] is some(from_b) {
    distances[a] is some(from_a) and from_a <= from_b + 1
  }
}

// This goes by induction, from the route's last square back to the one at `index`.
proof fn no_route_is_shorter(
  passable: Passable,
  distances: Distances,
  route: [Square],
  from: Square,
  goal: Square,
  index: Int,
) {
  require lead_to(passable, distances, goal) and are_complete(passable, distances)
  require is_route(passable, route, from, goal) and 0 <= index < route.size
  claim distances[route[index]] is some(steps) and steps < route.size - index
  decreases route.size - index

  if index + 1 < route.size {
    no_route_is_shorter(passable, distances, route, from, goal, index + 1)
  }
}
