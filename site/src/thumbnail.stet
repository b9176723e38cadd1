// A small map of one owner's land on one day, with a dot on each square that runners would cross.
import ../../share/grid { Square }
import ../../share/land { Status, Terrain }

pub view Thumbnail(terrain: List<Terrain>, statuses: List<Status?>, crossed: List<Square>) {
  <svg
    class="thumbnail"
    viewBox="0 0 {grid.columns} {grid.rows}"
    role="img"
    aria-label="Your land on that day"
  >
    for square in grid.squares() if statuses[square] is not none or terrain[square] == :lake {
      <g transform="translate({grid.column(square)} {grid.row(square)})">
        <rect
          class="{terrain[square].name} {statuses[square]?.name else "foreign"}"
          width="1"
          height="1"
        />
        if crossed.has(square) { <circle cx=".5" cy=".5" r=".22"/> }
      </g>
    }
  </svg>
}
