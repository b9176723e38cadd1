// Whether a course or an event may be run. This is never saved, so it can't fall behind the map or
// the answers.
import time { Date }
import ../share/course { Checkpoints }
import ../share/grid { Square }
import ../share/land { Land }
import ../share/legs { Leg, Verdict }
import ../share/routing { is_route, shares_side }
import ./permissions { is_open, is_unanswered }
import ./state { State }

pub data Clearance { verdict: Verdict, legs: List<Leg> }

pub fn judge(db: State, checkpoints: Checkpoints, day: Date) -> Clearance {
  claim is_clearance(db, checkpoints, day, result)

  claim every leg in result.legs { legs.waits_rightly(permissions.land_on(db, day), leg) }

  // A cleared course never sends runners across a square that its owner hasn't opened for that day.
  claim if result.verdict == :cleared {
    every i, leg in result.legs {
      connects(db, day, leg.route, checkpoints[i], checkpoints[i + 1])
    }
  }

  land = permissions.land_on(db, day)
  planned = legs.plan(land, checkpoints)
  prove every i, leg in planned {
    is_leg_verdict(db, day, checkpoints[i], checkpoints[i + 1], leg.verdict)
      and is_drawn_rightly(db, day, leg)
  } by {
    follows_from_the_answers(db, day, land, leg)
  }

  Clearance { verdict: legs.verdict(planned), legs: planned }
}

pub data JudgedCourse { key id: Text, name: Text, clearance: Clearance }

// A yes from all of `needed_ids` would open every waiting leg, and none of them can be spared.
pub data EventClearance { verdict: Verdict, courses: List<JudgedCourse>, needed_ids: List<Text> }

pub fn judge_event(db: State, event_id: Str, day: Date) -> EventClearance {
  claim is_event_clearance(db, event_id, day, result)

  courses = db.courses_in(event_id).map(((id, course)) => {
    JudgedCourse { id, name: course.name, clearance: judge(db, course.checkpoints, day) }
  })

  EventClearance {
    verdict: legs.worst(courses.map(course => course.clearance.verdict)),
    needed_ids: needed_for(db, event_id, day, courses),
    courses,
  }
}

fn needed_for(db: State, event_id: Str, day: Date, courses: [JudgedCourse]) -> List<Text> {
  proved require are_its_courses(db, event_id, day, courses)
  proved require every course in courses {
    every leg in course.clearance.legs { legs.waits_rightly(permissions.land_on(db, day), leg) }
  }

  claim are_needed(db, event_id, day, result)

  land = permissions.land_on(db, day)
  all_legs = courses.flat_map(course => course.clearance.legs)
  needed = legs.needed_owners(land, all_legs)
  prove every ids: List<Text> {
    legs.would_open_all(land, all_legs, ids) == would_open_event(db, event_id, day, ids)
  } by {
    opens_the_same_event(db, event_id, day, land, courses, all_legs, ids)
  }

  needed
}

// Just the verdict, which is much quicker to find.
pub fn event_verdict(db: State, event_id: Str, day: Date) -> Verdict {
  claim is_event_verdict(db, event_id, day, result)

  land = permissions.land_on(db, day)
  legs.worst(
    db.courses_in(event_id).map(((_, course)) => verdict_on(db, day, land, course.checkpoints))
  )
}

fn verdict_on(db: State, day: Date, land: Land, checkpoints: Checkpoints) -> Verdict {
  proved require every square: Square { permissions.is_patch_of(db, square, day, land[square]) }
  claim is_verdict(db, checkpoints, day, result)

  prove every i in 0..checkpoints.size - 1 {
    legs.is_connected(legs.open_squares(land), checkpoints[i], checkpoints[i + 1])
        == has_route(db, day, checkpoints[i], checkpoints[i + 1])
      and legs.is_connected(legs.hopeful_squares(land), checkpoints[i], checkpoints[i + 1])
        == could_have_route(db, day, checkpoints[i], checkpoints[i + 1])
      and if has_route(db, day, checkpoints[i], checkpoints[i + 1]) {
        could_have_route(db, day, checkpoints[i], checkpoints[i + 1])
      }
  } by {
    connects_the_same(db, day, land, checkpoints[i], checkpoints[i + 1])
  }

  legs.verdict_on(land, checkpoints)
}

// ## What a planner should be told, in terms of the saved map and answers

pub spec fn is_clearance(db: State, checkpoints: [Square], day: Date, told: Clearance) -> Bool {
  is_verdict(db, checkpoints, day, told.verdict)
    and told.legs.size == checkpoints.size - 1
    and every i, leg in told.legs {
      leg.from == checkpoints[i]
        and leg.to == checkpoints[i + 1]
        and is_leg_verdict(db, day, leg.from, leg.to, leg.verdict)
        and is_drawn_rightly(db, day, leg)
    }
}

pub spec fn is_verdict(db: State, checkpoints: [Square], day: Date, verdict: Verdict) -> Bool {
  opaque

  (verdict == :cleared) == (every i in 0..checkpoints.size - 1 {
    has_route(db, day, checkpoints[i], checkpoints[i + 1])
  })
    and (verdict == :blocked) == any i in 0..checkpoints.size - 1 {
      not could_have_route(db, day, checkpoints[i], checkpoints[i + 1])
    }
}

pub spec fn is_leg_verdict(
  db: State,
  day: Date,
  from: Square,
  to: Square,
  verdict: Verdict,
) -> Bool {
  (verdict == :cleared) == has_route(db, day, from, to)
    and (verdict != :blocked) == could_have_route(db, day, from, to)
}

// A cleared leg has a shortest permitted route. A waiting one has a route that more answers would
// open, and waits for just the owners who would have to give them.
spec fn is_drawn_rightly(db: State, day: Date, leg: Leg) -> Bool {
  opaque

  has_right_route = match leg.verdict {
    :cleared => connects(db, day, leg.route, leg.from, leg.to) and every other: List<Square> {
      if connects(db, day, other, leg.from, leg.to) { leg.route.size <= other.size }
    }
    :waiting => could_connect(db, day, leg.route, leg.from, leg.to)
    :blocked => leg.route.is_empty()
  }

  has_right_route and every id: Text {
    leg.awaited_owners.has(id) == any square in leg.route {
      is_unanswered(db, square, day) and db.plots.row(square)?.owner_id == id
    }
  }
}

spec fn has_route(db: State, day: Date, from: Square, to: Square) -> Bool {
  opaque

  any route: List<Square> { connects(db, day, route, from, to) }
}

spec fn could_have_route(db: State, day: Date, from: Square, to: Square) -> Bool {
  opaque

  any route: List<Square> { could_connect(db, day, route, from, to) }
}

pub spec fn connects(db: State, day: Date, route: [Square], from: Square, to: Square) -> Bool {
  leads(route, from, to) and every i in 0..route.size { is_open(db, route[i], day) }
}

// Whether it would connect if every owner who hasn't answered said yes.
spec fn could_connect(db: State, day: Date, route: [Square], from: Square, to: Square) -> Bool {
  leads(route, from, to) and every i in 0..route.size {
    is_open(db, route[i], day) or is_unanswered(db, route[i], day)
  }
}

spec fn leads(route: [Square], from: Square, to: Square) -> Bool {
  route.size > 0
    and route[0] == from
    and route[route.size - 1] == to
    and every i in 1..route.size { shares_side(route[i - 1], route[i]) }
}

// ## The same for an event

pub spec fn is_event_clearance(db: State, event_id: Str, day: Date, told: EventClearance) -> Bool {
  is_event_verdict(db, event_id, day, told.verdict)
    and are_its_courses(db, event_id, day, told.courses)
    and are_needed(db, event_id, day, told.needed_ids)
}

// It's cleared just if all its courses are, and blocked just if one of them is.
pub spec fn is_event_verdict(db: State, event_id: Str, day: Date, verdict: Verdict) -> Bool {
  opaque

  (verdict == :cleared) == (every id: Text {
    if db.courses.row(id) is some(course) and course.event_id == event_id {
      is_verdict(db, course.checkpoints, day, :cleared)
    }
  })
    and (verdict == :blocked) == any id: Text {
      db.courses.row(id) is some(course)
        and course.event_id == event_id
        and is_verdict(db, course.checkpoints, day, :blocked)
    }
}

spec fn are_its_courses(db: State, event_id: Str, day: Date, told: [JudgedCourse]) -> Bool {
  opaque

  (every judged in told {
    db.courses.row(judged.id) is some(course)
      and course.event_id == event_id
      and judged.name == course.name
      and is_clearance(db, course.checkpoints, day, judged.clearance)
  })
    and every id: Text {
      if db.courses.row(id)?.event_id == event_id {
        any judged in told { judged.id == id }
      }
    }
}

// A yes from all of them would open every waiting leg, and no yes from only some of them would.
pub spec fn are_needed(db: State, event_id: Str, day: Date, owner_ids: [Text]) -> Bool {
  opaque

  would_open_event(db, event_id, day, owner_ids) and every id in owner_ids {
    every fewer: List<Text> {
      if legs.leaves_out(fewer, owner_ids, id) { not would_open_event(db, event_id, day, fewer) }
    }
  }
}

spec fn would_open_event(db: State, event_id: Str, day: Date, owner_ids: [Text]) -> Bool {
  opaque

  every id: Text {
    if db.courses.row(id) is some(course) and course.event_id == event_id {
      every i in 0..course.checkpoints.size - 1 {
        (from, to) = (course.checkpoints[i], course.checkpoints[i + 1])
        if is_leg_verdict(db, day, from, to, :waiting) {
          would_have_route(db, day, from, to, owner_ids)
        }
      }
    }
  }
}

// Whether the leg would have a permitted route if just these owners said yes.
spec fn would_have_route(
  db: State,
  day: Date,
  from: Square,
  to: Square,
  owner_ids: [Text],
) -> Bool {
  opaque

  any route: List<Square> {
    could_connect(db, day, route, from, to) and every square in route {
      if is_unanswered(db, square, day) {
        db.plots.row(square)?.owner_id is some(id) and owner_ids.has(id)
      }
    }
  }
}

// ## From one day's Land to what's saved

proof fn connects_the_same(db: State, day: Date, land: Land, from: Square, to: Square) {
  require every square: Square { permissions.is_patch_of(db, square, day, land[square]) }
  claim legs.is_connected(legs.open_squares(land), from, to) == has_route(db, day, from, to)
  claim legs.is_connected(legs.hopeful_squares(land), from, to)
    == could_have_route(db, day, from, to)
  claim if has_route(db, day, from, to) { could_have_route(db, day, from, to) }

  prove every route: List<Square> {
    connects(db, day, route, from, to) == is_route(legs.open_squares(land), route, from, to)
  }

  prove every route: List<Square> {
    could_connect(db, day, route, from, to) == is_route(legs.hopeful_squares(land), route, from, to)
  }
}

proof fn opens_the_same_leg(db: State, day: Date, land: Land, leg: Leg, owner_ids: [Text]) {
  require every square: Square { permissions.is_patch_of(db, square, day, land[square]) }
  claim legs.would_open(land, leg, owner_ids)
    == would_have_route(db, day, leg.from, leg.to, owner_ids)

  prove every route: List<Square> {
    could_connect(db, day, route, leg.from, leg.to)
      == is_route(legs.hopeful_squares(land), route, leg.from, leg.to)
  }
}

proof fn opens_the_same_event(
  db: State,
  event_id: Str,
  day: Date,
  land: Land,
  courses: [JudgedCourse],
  all_legs: [Leg],
  owner_ids: [Text],
) {
  require every square: Square { permissions.is_patch_of(db, square, day, land[square]) }
  require are_its_courses(db, event_id, day, courses)
  require all_legs == courses.flat_map(course => course.clearance.legs)
  claim legs.would_open_all(land, all_legs, owner_ids)
    == would_open_event(db, event_id, day, owner_ids)

  prove every leg in all_legs {
    legs.would_open(land, leg, owner_ids) == would_have_route(db, day, leg.from, leg.to, owner_ids)
  } by {
    opens_the_same_leg(db, day, land, leg, owner_ids)
  }
}

// share/legs.stet speaks of one day's Land. This carries its claims over to what's saved.
proof fn follows_from_the_answers(db: State, day: Date, land: Land, leg: Leg) {
  require every square: Square { permissions.is_patch_of(db, square, day, land[square]) }
  require legs.is_right(land, leg) and legs.waits_rightly(land, leg)
  claim is_leg_verdict(db, day, leg.from, leg.to, leg.verdict)
  claim is_drawn_rightly(db, day, leg)

  prove every route: List<Square> {
    connects(db, day, route, leg.from, leg.to)
      == is_route(legs.open_squares(land), route, leg.from, leg.to)
  }

  prove every route: List<Square> {
    could_connect(db, day, route, leg.from, leg.to)
      == is_route(legs.hopeful_squares(land), route, leg.from, leg.to)
  }
}
