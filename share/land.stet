// What's known about each square of the map.
import json { Json }
import ./grid { square_count }

// Terrain helps people to find their way around the map. It makes no difference to a route.
pub table Terrain | label: Str {
  forest          | "Forest"
  field           | "Field"
  lake            | "Lake"
}

pub data Plot { terrain: Terrain = :forest, owner_id: Text? = none }
  where terrain != :lake or owner_id is none

pub Plot is Json

// One for each square, in order.
pub type Plots = List<Plot> where it.size == square_count
