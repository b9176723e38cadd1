// Choosing several squares of the map.
import ../../share/grid { Square }

// Adds the squares to the selection, or takes them out if they're all in it already.
pub fn toggle(edit selected: List<Square>, squares: [Square]) {
  if squares.all(square => selected.has(square)) {
    selected.retain(square => not squares.has(square))
  } else {
    selected = grid.squares().filter(square => selected.has(square) or squares.has(square))
  }
}
