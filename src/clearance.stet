// Whether a course or an event may be run. This is never saved, so it can't fall behind the map or
// the answers.
import time { Date }
import ../share/course { Checkpoints }
import ../share/grid { Square }
import ../share/land { Land }
import ../share/legs { Leg, Verdict }
import ../share/routing { is_route, shares_side }
import ./permissions { is_open, is_unanswered }
import ./state { State }

pub data Clearance { verdict: Verdict, legs: List<Leg> }

pub fn judge(db: State, checkpoints: Checkpoints, day: Date) -> Clearance {
  claim is_clearance(db, checkpoints, day, result)

  // A cleared course never sends runners across a square that its owner hasn't opened for that day.
  claim if result.verdict == :cleared {
    every i, leg in result.legs {
      connects(db, day, leg.route, checkpoints[i], checkpoints[i + 1])
    }
  }

  land = permissions.land_on(db, day)
  planned = legs.plan(land, checkpoints)
  prove every i, leg in planned {
    is_leg_verdict(db, day, checkpoints[i], checkpoints[i + 1], leg.verdict)
      and is_drawn_rightly(db, day, leg)
  } by {
    follows_from_the_answers(db, day, land, leg)
  }

  Clearance { verdict: legs.verdict(planned), legs: planned }
}

pub data JudgedCourse { key id: Text, name: Text, clearance: Clearance }

// A yes from all of `needed_ids` would open every waiting leg, and none of them can be spared.
pub data EventClearance { verdict: Verdict, courses: List<JudgedCourse>, needed_ids: List<Text> }

pub fn judge_event(db: State, event_id: Str, day: Date) -> EventClearance {
  courses = db.courses_in(event_id).map(((id, course)) => {
    JudgedCourse { id, name: course.name, clearance: judge(db, course.checkpoints, day) }
  })

  all_legs = courses.flat_map(course => course.clearance.legs)
  EventClearance {
    verdict: legs.worst(courses.map(course => course.clearance.verdict)),
    courses,
    needed_ids: legs.needed_owners(permissions.land_on(db, day), all_legs),
  }
}

// Just the verdict, which is much quicker to find.
pub fn event_verdict(db: State, event_id: Str, day: Date) -> Verdict {
  land = permissions.land_on(db, day)
  legs.worst(db.courses_in(event_id).map(((_, course)) => legs.verdict_on(land, course.checkpoints)))
}

// ## What a planner should be told, in terms of the saved map and answers

pub spec fn is_clearance(db: State, checkpoints: [Square], day: Date, told: Clearance) -> Bool {
  is_verdict(db, checkpoints, day, told.verdict)
    and told.legs.size == checkpoints.size - 1
    and every i, leg in told.legs {
      leg.from == checkpoints[i]
        and leg.to == checkpoints[i + 1]
        and is_leg_verdict(db, day, leg.from, leg.to, leg.verdict)
        and is_drawn_rightly(db, day, leg)
    }
}

pub spec fn is_verdict(db: State, checkpoints: [Square], day: Date, verdict: Verdict) -> Bool {
  opaque

  (verdict == :cleared) == (every i in 0..checkpoints.size - 1 {
    has_route(db, day, checkpoints[i], checkpoints[i + 1])
  })
    and (verdict == :blocked) == any i in 0..checkpoints.size - 1 {
      not could_have_route(db, day, checkpoints[i], checkpoints[i + 1])
    }
}

pub spec fn is_leg_verdict(
  db: State,
  day: Date,
  from: Square,
  to: Square,
  verdict: Verdict,
) -> Bool {
  (verdict == :cleared) == has_route(db, day, from, to)
    and (verdict != :blocked) == could_have_route(db, day, from, to)
}

// A cleared leg has a shortest permitted route. A waiting one has a route that more answers would
// open, and waits for just the owners who would have to give them.
spec fn is_drawn_rightly(db: State, day: Date, leg: Leg) -> Bool {
  opaque

  has_right_route = match leg.verdict {
    :cleared => connects(db, day, leg.route, leg.from, leg.to) and every other: List<Square> {
      if connects(db, day, other, leg.from, leg.to) { leg.route.size <= other.size }
    }
    :waiting => could_connect(db, day, leg.route, leg.from, leg.to)
    :blocked => leg.route.is_empty()
  }

  has_right_route and every id: Text {
    leg.awaited_owners.has(id) == any square in leg.route {
      is_unanswered(db, square, day) and db.plots.row(square)?.owner_id == id
    }
  }
}

spec fn has_route(db: State, day: Date, from: Square, to: Square) -> Bool {
  opaque

  any route: List<Square> { connects(db, day, route, from, to) }
}

spec fn could_have_route(db: State, day: Date, from: Square, to: Square) -> Bool {
  opaque

  any route: List<Square> { could_connect(db, day, route, from, to) }
}

pub spec fn connects(db: State, day: Date, route: [Square], from: Square, to: Square) -> Bool {
  leads(route, from, to) and every i in 0..route.size { is_open(db, route[i], day) }
}

// Whether it would connect if every owner who hasn't answered said yes.
spec fn could_connect(db: State, day: Date, route: [Square], from: Square, to: Square) -> Bool {
  leads(route, from, to) and every i in 0..route.size {
    is_open(db, route[i], day) or is_unanswered(db, route[i], day)
  }
}

spec fn leads(route: [Square], from: Square, to: Square) -> Bool {
  route.size > 0
    and route[0] == from
    and route[route.size - 1] == to
    and every i in 1..route.size { shares_side(route[i - 1], route[i]) }
}

// share/legs.stet speaks of one day's Land. This carries its claims over to what's saved.
proof fn follows_from_the_answers(db: State, day: Date, land: Land, leg: Leg) {
  require every square: Square { permissions.is_patch_of(db, square, day, land[square]) }
  require legs.is_right(land, leg) and legs.waits_rightly(land, leg)
  claim is_leg_verdict(db, day, leg.from, leg.to, leg.verdict)
  claim is_drawn_rightly(db, day, leg)

  prove every route: List<Square> {
    connects(db, day, route, leg.from, leg.to)
      == is_route(legs.open_squares(land), route, leg.from, leg.to)
  }

  prove every route: List<Square> {
    could_connect(db, day, route, leg.from, leg.to)
      == is_route(legs.hopeful_squares(land), route, leg.from, leg.to)
  }
}
