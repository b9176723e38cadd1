// Whether a course may be run. This is never saved, so it can't fall behind the map or the answers.
import time { Date }
import ../share/course { Checkpoints }
import ../share/grid { Square }
import ../share/legs { Leg, Verdict }
import ../share/routing { shares_side }
import ./permissions
import ./state { State }

pub data Clearance { verdict: Verdict, legs: List<Leg> }

spec fn connects(db: State, day: Date, route: [Square], from: Square, to: Square) -> Bool {
  route.size > 0
    and route[0] == from
    and route[route.size - 1] == to
    and (every i in 0..route.size { permissions.is_open(db, route[i], day) })
    and every i in 1..route.size { shares_side(route[i - 1], route[i]) }
}

pub fn judge(db: State, checkpoints: Checkpoints, day: Date) -> Clearance {
  claim result.legs.size == checkpoints.size - 1

  // A cleared course never sends runners across a square that its owner hasn't opened for that day.
  claim if result.verdict == :cleared {
    every i, leg in result.legs {
      connects(db, day, leg.route, checkpoints[i], checkpoints[i + 1])
    }
  }

  // A course isn't held up unless one of its legs has no permitted route.
  claim if result.verdict != :cleared {
    any i in 0..result.legs.size {
      every route: List<Square> {
        not connects(db, day, route, checkpoints[i], checkpoints[i + 1])
      }
    }
  }

  // Each leg that has a permitted route is cleared, and gets one that's no longer. No other leg is.
  claim every i, leg in result.legs {
    (if leg.verdict == :cleared {
      connects(db, day, leg.route, checkpoints[i], checkpoints[i + 1])
    })
      and every other: List<Square> {
        if connects(db, day, other, checkpoints[i], checkpoints[i + 1]) {
          leg.verdict == :cleared and leg.route.size <= other.size
        }
      }
  }

  planned = legs.plan(permissions.land_on(db, day), checkpoints)
  Clearance { verdict: legs.verdict(planned), legs: planned }
}
