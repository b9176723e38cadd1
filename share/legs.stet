// Which legs of a course can be run on a day, and whose answers the others are waiting for.
import ./grid { Square }
import ./land { Land }
import ./routing { Passable, is_route, shortest_route }

// Only a leg or a course that's `cleared` may be run. One that's `waiting` would be cleared if the
// owners who haven't answered said yes, and one that's `blocked` wouldn't be even then.
pub table Verdict | label: Str {
  cleared         | "Cleared"
  waiting         | "Waiting"
  blocked         | "Blocked"
}

// A waiting leg's `route` is the one that it would have if its `awaited_owners` said yes. A blocked
// leg's is empty.
pub data Leg {
  from: Square,
  to: Square,
  verdict: Verdict,
  route: List<Square> = [],
  awaited_owners: List<Text> = [],
}

pub fn Leg.steps(self) -> Int { max(@route.size - 1, 0) }

pub fn Leg.touches(self, square: Square) -> Bool {
  square == @from or square == @to or @route.has(square)
}

pub fn open_squares(land: Land) -> Passable {
  claim every square: Square { result[square] == (land[square].status == :open) }

  land.map(patch => patch.status == :open)
}

// A leg is cleared just if there's an open route, and then it has a shortest one.
pub spec fn is_right(land: Land, leg: Leg) -> Bool {
  (if leg.verdict == :cleared { is_route(open_squares(land), leg.route, leg.from, leg.to) })
    and every other: List<Square> {
      if is_route(open_squares(land), other, leg.from, leg.to) {
        leg.verdict == :cleared and leg.route.size <= other.size
      }
    }
}

pub fn plan(land: Land, checkpoints: [Square]) -> List<Leg> {
  claim result.size == max(checkpoints.size - 1, 0)
  claim every i in 0..result.size {
    result[i].from == checkpoints[i]
      and result[i].to == checkpoints[i + 1]
      and is_right(land, result[i])
  }

  List.filled_by(
    max(checkpoints.size - 1, 0),
    i => plan_leg(land, checkpoints[i], checkpoints[i + 1]),
  )
}

fn plan_leg(land: Land, from: Square, to: Square) -> Leg {
  claim result.from == from and result.to == to and is_right(land, result)

  if shortest_route(open_squares(land), from, to) is some(route) {
    return Leg { from, to, verdict: :cleared, route }
  }

  (route, awaited_owners) = hoped_route(land, from, to)
    else return Leg { from, to, verdict: :blocked }
  Leg { from, to, verdict: :waiting, route, awaited_owners }
}

// Finds a route that more answers could open, and the owners who would have to give them. It goes
// round each owner that it can do without, so that the planner chases nobody needlessly.
fn hoped_route(land: Land, from: Square, to: Square) -> (List<Square>, List<Text>)? {
  var route = try shortest_route(land.map(patch => patch.status is :open | :unanswered), from, to)
  for owner_id in silent_owners(land, route) {
    others = silent_owners(land, route).filter(id => id != owner_id)
    if shortest_route(open_if_agreed(land, others), from, to) is some(detour) { route = detour }
  }

  owner_ids = silent_owners(land, route)
  (route, owner_ids)
}

fn open_if_agreed(land: Land, owner_ids: [Text]) -> Passable {
  land.map(patch => match patch.status {
    :open => true
    :unanswered => patch.owner_id is some(id) and owner_ids.has(id)
    :closed | :unowned => false
  })
}

// The owners who haven't answered for one of these squares.
fn silent_owners(land: Land, squares: [Square]) -> List<Text> {
  unanswered = squares.filter(square => land[square].status == :unanswered)
  without_repeats(unanswered.filter_map(square => land[square].owner_id))
}

pub fn awaited_owners(legs: [Leg]) -> List<Text> {
  without_repeats(legs.flat_map(leg => leg.awaited_owners))
}

fn without_repeats(ids: [Text]) -> List<Text> { Set.of(ids).keys() }

pub fn verdict(legs: [Leg]) -> Verdict {
  claim (result == :cleared) == every leg in legs { leg.verdict == :cleared }

  if legs.any(leg => leg.verdict == :blocked) { return :blocked }
  if legs.any(leg => leg.verdict == :waiting) { :waiting } else { :cleared }
}
