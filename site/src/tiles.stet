// How each square of a map looks, and what it's called.
import ../../share/grid { Square }
import ../../share/land { Land, Status, Terrain }
import ../../src/estates { Estates, Owner }

// A boundary is drawn wherever two squares' owners differ. `details` are read out after the
// square's name and terrain.
pub data Tile { terrain: Terrain, owner: Owner?, tone: Literal, details: Text }

// Colors each square by its owner.
pub fn by_owner(estates: Estates) -> List<Tile> {
  estates.plots.map(plot => {
    owner = estates.owners.first_where(it => it.id == plot.owner_id)
    Tile {
      terrain: plot.terrain,
      owner,
      tone: if owner is none { "unowned" } else { "owned" },
      details: owner?.name else "no owner",
    }
  })
}

// Colors each square by whether it's open.
pub fn by_status(estates: Estates, land: Land) -> List<Tile> {
  grid.squares().map(square => {
    status = land[square].status
    owner = estates.owners.first_where(it => it.id == land[square].owner_id)
    Tile {
      terrain: estates.plots[square].terrain,
      owner,
      tone: status.name,
      details: if owner is some(it) { "{it.name}, {status.label}" } else { status.label },
    }
  })
}

// A landowner isn't sent any Owners, but a map only outlines and labels the squares that have one.
// So this stands in for them, and has their land labeled "Yours". Its id and its count mean
// nothing, and its hue isn't drawn, since these squares are colored by status.
const viewer = Owner { id: "", name: "Yours", hue: 0, square_count: 0 }

// Colors an owner's squares by their status, and fades the rest, which have none.
pub fn own_land(terrain: [Terrain], statuses: [Status?]) -> List<Tile> {
  grid.squares().map(square => match statuses.get(square) {
    some(some(status)) => Tile {
      terrain: terrain[square],
      owner: viewer,
      tone: status.name,
      details: status.label,
    }
    else => Tile { terrain: terrain[square], owner: none, tone: "foreign", details: "not yours" }
  })
}

pub fn Tile.description(self, square: Square) -> Text {
  "{grid.name(square)}, {@terrain.name}, {@details}"
}

// Whether the square in that direction has another owner. The map's own edge doesn't count.
pub fn has_boundary(tiles: [Tile], square: Square, right: Int, down: Int) -> Bool {
  grid.offset(square, right, down) is some(other) and tiles[other].owner != tiles[square].owner
}

// An estate is labeled in each of its top left corners, or as near as the checkpoints allow.
pub fn labeled_squares(tiles: [Tile], checkpoints: [Square]) -> List<Square> {
  grid.squares()
    .filter(square => tiles[square].owner is not none and is_corner(tiles, square))
    .map(corner => nearest_free(tiles, corner, checkpoints) else corner)
}

// The nearest square that has no checkpoint, without crossing a boundary.
fn nearest_free(tiles: [Tile], start: Square, checkpoints: [Square]) -> Square? {
  var reached: List<Square> = [start], next = 0
  while next < reached.size {
    square = reached[next]
    if not checkpoints.has(square) { return square }
    for (right, down) in [(1, 0), (0, 1), (-1, 0), (0, -1)] {
      neighbor = grid.offset(square, right, down) else continue
      if tiles[neighbor].owner == tiles[start].owner and not reached.has(neighbor) {
        reached.push(neighbor)
      }
    }

    next += 1
  }

  none
}

fn is_corner(tiles: [Tile], square: Square) -> Bool {
  (grid.column(square) == 0 or has_boundary(tiles, square, -1, 0))
    and (grid.row(square) == 0 or has_boundary(tiles, square, 0, -1))
}
