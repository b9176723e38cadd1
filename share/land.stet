// What's known about each square of the map.
import json { Json }
import ./grid { square_count }

// Terrain helps people to find their way around the map. It makes no difference to a route.
pub table Terrain | label: Str {
  forest          | "Forest"
  field           | "Field"
  lake            | "Lake"
}

pub data Plot { terrain: Terrain = :forest, owner_id: Text? = none }
  where terrain != :lake or owner_id is none

pub Plot is Json

// One for each square, in order.
pub type Plots = List<Plot> where it.size == square_count

// Runners may cross a square only if it's `open`. The other cases say why they may not.
pub table Status | label: Str {
  open           | "open"
  closed         | "closed"
  unanswered     | "no answer"
  unowned        | "no owner"
}

// One square on one day.
pub data Patch { owner_id: Text?, status: Status } where (status == :unowned) == (owner_id is none)

// One for each square, in order.
pub type Land = List<Patch> where it.size == square_count
