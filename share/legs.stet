// Which legs of a course can be run on a day, and whose answers the others are waiting for.
import ./grid { Square }
import ./land { Land }
import ./routing { Passable, is_route, shortest_route }

// Only a leg or a course that's `cleared` may be run. One that's `waiting` would be cleared if the
// owners who haven't answered said yes, and one that's `blocked` wouldn't be even then.
pub table Verdict | label: Str {
  cleared         | "Cleared"
  waiting         | "Waiting"
  blocked         | "Blocked"
}

// A waiting leg's `route` is the one that it would have if its `awaited_owners` said yes. A blocked
// leg's is empty.
pub data Leg {
  from: Square,
  to: Square,
  verdict: Verdict,
  route: List<Square> = [],
  awaited_owners: List<Text> = [],
}

pub fn Leg.steps(self) -> Int { max(@route.size - 1, 0) }

pub fn Leg.touches(self, square: Square) -> Bool {
  square == @from or square == @to or @route.has(square)
}

pub fn open_squares(land: Land) -> Passable {
  claim every square: Square { result[square] == (land[square].status == :open) }

  land.map(patch => patch.status == :open)
}

// The squares that would be open if every owner who hasn't answered said yes.
pub fn hopeful_squares(land: Land) -> Passable {
  claim every square: Square {
    result[square] == (land[square].status == :open or land[square].status == :unanswered)
  }

  land.map(patch => patch.status is :open | :unanswered)
}

// A leg is cleared just if there's an open route, and then it has a shortest one.
pub spec fn is_right(land: Land, leg: Leg) -> Bool {
  (if leg.verdict == :cleared { is_route(open_squares(land), leg.route, leg.from, leg.to) })
    and every other: List<Square> {
      if is_route(open_squares(land), other, leg.from, leg.to) {
        leg.verdict == :cleared and leg.route.size <= other.size
      }
    }
}

// A leg is blocked just if no answers could open it. Any other waits for the owners who haven't
// answered for its route, and could do without none of them.
pub spec fn waits_rightly(land: Land, leg: Leg) -> Bool {
  opaque

  if leg.verdict == :blocked {
    leg.route.is_empty()
      and leg.awaited_owners.is_empty()
      and every other: List<Square> { not is_route(hopeful_squares(land), other, leg.from, leg.to) }
  } else {
    is_route(hopeful_squares(land), leg.route, leg.from, leg.to)
      and (every id: Text { leg.awaited_owners.has(id) == waits_for(land, leg.route, id) })
      and every id: Text { not could_spare(land, leg.route, leg.from, leg.to, id) }
  }
}

pub spec fn waits_for(land: Land, route: [Square], owner_id: Str) -> Bool {
  any square in route {
    land[square].status == :unanswered and land[square].owner_id == owner_id
  }
}

// Whether some other route does without this owner's yes, and needs nobody new.
spec fn could_spare(land: Land, route: [Square], from: Square, to: Square, owner_id: Str) -> Bool {
  waits_for(land, route, owner_id) and any other: List<Square> {
    is_route(hopeful_squares(land), other, from, to)
      and needs_nobody_new(land, other, route)
      and not waits_for(land, other, owner_id)
  }
}

spec fn needs_nobody_new(land: Land, other: [Square], route: [Square]) -> Bool {
  every id: Text {
    if waits_for(land, other, id) { waits_for(land, route, id) }
  }
}

pub fn plan(land: Land, checkpoints: [Square]) -> List<Leg> {
  claim result.size == max(checkpoints.size - 1, 0)
  claim every i in 0..result.size {
    result[i].from == checkpoints[i]
      and result[i].to == checkpoints[i + 1]
      and is_right(land, result[i])
      and waits_rightly(land, result[i])
  }

  List.filled_by(
    max(checkpoints.size - 1, 0),
    i => plan_leg(land, checkpoints[i], checkpoints[i + 1]),
  )
}

fn plan_leg(land: Land, from: Square, to: Square) -> Leg {
  claim result.from == from and result.to == to and is_right(land, result)
  claim waits_rightly(land, result)

  if shortest_route(open_squares(land), from, to) is some(route) {
    return Leg { from, to, verdict: :cleared, route }
  }

  route = hoped_route(land, from, to) else return Leg { from, to, verdict: :blocked }
  Leg { from, to, verdict: :waiting, awaited_owners: silent_owners(land, route), route }
}

// Finds a route that more answers could open. It goes round each owner that it can do without, so
// that the planner chases nobody needlessly.
fn hoped_route(land: Land, from: Square, to: Square) -> List<Square>? {
  claim match result {
    some(found) => is_route(hopeful_squares(land), found, from, to)
      and every id: Text { not could_spare(land, found, from, to, id) }
    none => every other: List<Square> { not is_route(hopeful_squares(land), other, from, to) }
  }

  var route = try shortest_route(hopeful_squares(land), from, to)
  owner_ids = silent_owners(land, route)
  for done, owner_id in owner_ids {
    invariant every id: Text {
      if waits_for(land, route, id) { owner_ids.has(id) }
    }

    // A detour needs nobody new, so an owner who couldn't be spared still can't.
    invariant every i in 0..done { not could_spare(land, route, from, to, owner_ids[i]) }

    if way_round(land, route, from, to, owner_id) is some(detour) { route = detour }
  }

  route
}

fn way_round(
  land: Land,
  route: [Square],
  from: Square,
  to: Square,
  owner_id: Str,
) -> List<Square>? {
  claim match result {
    some(detour) => is_route(hopeful_squares(land), detour, from, to)
      and needs_nobody_new(land, detour, route)
      and not waits_for(land, detour, owner_id)
    none => not could_spare(land, route, from, to, owner_id)
  }

  others = silent_owners(land, route).filter(id => id != owner_id)
  prove every id: Text {
    others.has(id) == (waits_for(land, route, id) and id != owner_id)
  }

  shortest_route(open_if_agreed(land, others), from, to)
}

fn open_if_agreed(land: Land, owner_ids: [Text]) -> Passable {
  claim every square: Square {
    result[square]
      == (land[square].status == :open
        or (land[square].status == :unanswered
          and land[square].owner_id is some(id)
          and owner_ids.has(id)))
  }

  land.map(patch => match patch.status {
    :open => true
    :unanswered => patch.owner_id is some(id) and owner_ids.has(id)
    :closed | :unowned => false
  })
}

// The owners who haven't answered for one of these squares.
fn silent_owners(land: Land, squares: [Square]) -> List<Text> {
  claim every id: Text { result.has(id) == waits_for(land, squares, id) }

  unanswered = squares.filter(square => land[square].status == :unanswered)
  without_repeats(unanswered.filter_map(square => land[square].owner_id))
}

pub fn awaited_owners(legs: [Leg]) -> List<Text> {
  claim every id: Text {
    result.has(id) == any leg in legs { leg.awaited_owners.has(id) }
  }

  without_repeats(legs.flat_map(leg => leg.awaited_owners))
}

// Picks owners whose yes together would open every waiting leg. It starts with all whom the legs
// wait for, and drops each one that the rest can do without.
pub fn needed_owners(land: Land, legs: [Leg]) -> List<Text> {
  proved require every leg in legs { waits_rightly(land, leg) }
  claim would_open_all(land, legs, result)
  claim every id in result { cannot_spare(land, legs, result, id) }
  claim every id in result {
    any leg in legs { leg.awaited_owners.has(id) }
  }

  awaited = awaited_owners(legs)
  var needed = copy awaited
  for done, owner_id in awaited {
    // Those who are left are always enough.
    invariant would_open_all(land, legs, needed)
    invariant every id in needed { awaited.has(id) }

    // An owner who couldn't be spared still can't once others have been.
    invariant every i in 0..done {
      cannot_spare(land, legs, needed, awaited[i]) or not needed.has(awaited[i])
    }

    if without(land, legs, needed, owner_id) is some(others) { needed = others }
  }

  needed
}

// The other owners, if they would open every waiting leg without this one.
fn without(land: Land, legs: [Leg], owner_ids: [Text], owner_id: Str) -> List<Text>? {
  proved require every leg in legs { waits_rightly(land, leg) }
  claim match result {
    some(others) => would_open_all(land, legs, others)
      and every id: Text { others.has(id) == (owner_ids.has(id) and id != owner_id) }
    none => cannot_spare(land, legs, owner_ids, owner_id)
  }

  others = owner_ids.filter(id => id != owner_id)
  for leg in legs {
    if leg.verdict == :waiting and not opens(land, leg, others) { return none }
  }

  others
}

// There's no need to search if they would open the route that the leg has.
fn opens(land: Land, leg: Leg, owner_ids: [Text]) -> Bool {
  proved require waits_rightly(land, leg) and leg.verdict == :waiting
  claim result == would_open(land, leg, owner_ids)

  leg.awaited_owners.all(id => owner_ids.has(id))
    or shortest_route(open_if_agreed(land, owner_ids), leg.from, leg.to) is not none
}

// Whether a yes from each of these owners would give the leg a permitted route.
pub spec fn would_open(land: Land, leg: Leg, owner_ids: [Text]) -> Bool {
  any route: List<Square> {
    is_route(hopeful_squares(land), route, leg.from, leg.to) and every id: Text {
      if waits_for(land, route, id) { owner_ids.has(id) }
    }
  }
}

pub spec fn would_open_all(land: Land, legs: [Leg], owner_ids: [Text]) -> Bool {
  every leg in legs {
    if leg.verdict == :waiting { would_open(land, leg, owner_ids) }
  }
}

pub spec fn cannot_spare(land: Land, legs: [Leg], owner_ids: [Text], owner_id: Str) -> Bool {
  every fewer: List<Text> {
    if leaves_out(fewer, owner_ids, owner_id) { not would_open_all(land, legs, fewer) }
  }
}

pub spec fn leaves_out(fewer: [Text], owner_ids: [Text], owner_id: Str) -> Bool {
  every id in fewer { owner_ids.has(id) and id != owner_id }
}

fn without_repeats(ids: [Text]) -> List<Text> { Set.of(ids).keys() }

// A course is as bad as its worst leg, and an event as its worst course.
pub fn worst(verdicts: [Verdict]) -> Verdict {
  claim (result == :cleared) == every it in verdicts { it == :cleared }
  claim (result == :blocked) == any it in verdicts { it == :blocked }

  if verdicts.has(:blocked) { return :blocked }
  if verdicts.has(:waiting) { :waiting } else { :cleared }
}

pub fn verdict(legs: [Leg]) -> Verdict {
  claim (result == :cleared) == every leg in legs { leg.verdict == :cleared }
  claim (result == :blocked) == any leg in legs { leg.verdict == :blocked }

  worst(legs.map(leg => leg.verdict))
}

// The verdict that `plan` leads to, without the work of finding whom each leg waits for.
pub fn verdict_on(land: Land, checkpoints: [Square]) -> Verdict {
  claim (result == :cleared) == are_connected(open_squares(land), checkpoints)
  claim if result != :cleared {
    (result == :waiting) == are_connected(hopeful_squares(land), checkpoints)
  }

  if connects_all(open_squares(land), checkpoints) { return :cleared }
  if connects_all(hopeful_squares(land), checkpoints) { :waiting } else { :blocked }
}

pub spec fn is_connected(passable: Passable, from: Square, to: Square) -> Bool {
  opaque

  any route: List<Square> { is_route(passable, route, from, to) }
}

spec fn are_connected(passable: Passable, checkpoints: [Square]) -> Bool {
  every i in 0..checkpoints.size - 1 { is_connected(passable, checkpoints[i], checkpoints[i + 1]) }
}

fn connects_all(passable: Passable, checkpoints: [Square]) -> Bool {
  claim result == are_connected(passable, checkpoints)

  for i in 0..checkpoints.size - 1 {
    if shortest_route(passable, checkpoints[i], checkpoints[i + 1]) is none { return false }
  }

  true
}
