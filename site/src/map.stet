// The map, which every screen draws in the same way.
import ../../share/grid
import ../../share/grid { Square }
import ./tiles { Tile, has_boundary, is_corner }

pub view LandMap(tiles: List<Tile>) {
  <div class="map">
    <div class="letters" aria-hidden="true">
      for column in 0..grid.columns { <span>{grid.column_name(column)}</span> }
    </div>
    <div class="numbers" aria-hidden="true">
      for row in 1..=grid.rows { <span>"{row}"</span> }
    </div>
    <div class="squares" role="group" aria-label="Squares">
      for square in grid.squares() { <MapSquare tiles={tiles} square={square}/> }
    </div>
  </div>
}

view MapSquare(tiles: List<Tile>, square: Square, ...button) {
  live tile = tiles[square]

  <button
    type="button"
    id="square-{square}"
    class="plain square {@tile.terrain.name} {@tile.tone}"
    class.boundary-left={has_boundary(tiles, square, -1, 0)}
    class.boundary-top={has_boundary(tiles, square, 0, -1)}
    style.--hue="{@tile.owner?.hue else 0}"
    aria-label={@tile.description(square)}
    data-tip={@tile.description(square)}
    ...
  >
    if @tile.owner is some(owner) and is_corner(tiles, square) {
      <span class="estate-name">{owner.name.trim().cut(' ').0}</span>
    }
  </button>
}
