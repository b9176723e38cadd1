// The map, which every screen draws in the same way.
import browser
import ../../share/grid { Square }
import ./tiles { Tile, has_boundary, labeled_squares }

// A drag that began on one square, and has reached another.
data Sweep { from: Square, to: Square }

// `on.pick` hears a click on one square, and `on.sweep` a drag across several. `selected` is none
// on a map that has nothing to select. `children` are drawn over the squares, and the owners' names
// keep clear of the `checkpoints` there.
pub view LandMap(
  tiles: List<Tile>,
  selected: List<Square>? = none,
  checkpoints: List<Square> = [],
  on.pick: Square,
  on.sweep: List<Square>,
  children: view(),
) {
  live labeled = labeled_squares(tiles, checkpoints)
  var sweep: Sweep? = none
  live swept = if @sweep is some(it) and it.from != it.to {
    grid.rectangle(it.from, it.to)
  } else {
    []
  }

  // The Tab key stops at just this square, and the arrows move it.
  var current: Square = 0

  // For map.css, which then keeps the rest of the page out of the drag's way.
  task mark_page {
    run while @sweep is not none

    classes = document.document_element.class_list
    classes.add("sweeping")
    on_exit(() => classes.remove("sweeping"))
    await until false
  }

  fn finish_sweep() {
    if not @swept.is_empty() { on.sweep(@swept) }
    @sweep = none
  }

  fn move_focus(event: KeyEvent) {
    (right, down) = direction(event.key) else return
    event.prevent_default()
    if grid.offset(@current, right, down) is some(next) { Window.focus("square-{next}") }
  }

  <div class="map">
    <div class="letters" aria-hidden="true">
      for column in 0..grid.columns { <span>{grid.column_name(column)}</span> }
    </div>
    <div class="numbers" aria-hidden="true">
      for row in 1..=grid.rows { <span>"{row}"</span> }
    </div>
    <div
      class="squares"
      role="group"
      aria-label="Squares"
      on.keydown={move_focus(event)}
      on.pointerup={finish_sweep()}
      on.pointerleave={finish_sweep()}
    >
      for square in grid.squares() {
        <MapSquare
          tiles={tiles}
          square={square}
          is_labeled={@labeled.has(square)}
          class.swept={@swept.has(square)}
          aria-pressed={selected?.has(square)}
          tabindex={if square == @current { 0 } else { -1 }}
          on.focus={@current = square}
          on.click={on.pick(square)}
          on.pointerdown={
            if selected is not none and event.button == 0 {
              @sweep = Sweep { from: square, to: square }
            }
          }
          on.pointerenter={if edit @sweep is some(it) { it.to = square }}
        />
      }
      children()
    </div>
  </div>
}

table direction(key: Str) -> (Int, Int)? {
  "ArrowLeft"  => (-1, 0)
  "ArrowRight" => (1, 0)
  "ArrowUp"    => (0, -1)
  "ArrowDown"  => (0, 1)
  else         => none
}

view MapSquare(tiles: List<Tile>, square: Square, is_labeled: Bool, ...button) {
  live tile = tiles[square]

  <button
    type="button"
    id="square-{square}"
    class="plain square {@tile.terrain.name} {@tile.tone}"
    class.boundary-left={has_boundary(tiles, square, -1, 0)}
    class.boundary-top={has_boundary(tiles, square, 0, -1)}
    style.--hue="{@tile.owner?.hue else 0}"
    aria-label={@tile.description(square)}
    data-tip={@tile.description(square)}
    ...
  >
    if @tile.owner is some(owner) and is_labeled {
      <span class="estate-name">{owner.name.trim().cut(' ').0}</span>
    }
  </button>
}
