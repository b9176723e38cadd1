// The inside of a course's form. Its routes are found in the browser as each checkpoint is picked,
// by the same code that the server uses.
import calls
import editing { Draft }
import icons { Icon }
import extra/sortable { Sortable }
import widgets/toasts
import ../../share/course { max_checkpoints }
import ../../share/grid { Square }
import ../../share/legs
import ../../src/courses { CourseDetails }
import ../../src/estates { Estates }
import ./layout { Field }
import ./leg_list { LegList }
import ./map { LandMap }
import ./overprint { CourseKeyItems, Overprint, checkpoint_name }
import ./parts { StatusKey }
import ./tiles

pub view CourseFields(edit draft: Draft<CourseDetails>, estates: Estates, on.cancel) {
  live checkpoints = @draft.checkpoints.filter_map(part => part.value())
  live latest = Server.estates.land_on(@draft.date.value())
  live kept = calls.keep_previous(@latest)
  live land = @kept.value else none
  live planned = if @land is some(known) { legs.plan(known, @checkpoints) } else { [] }
  var singled_out: Int? = none

  // Picking the last checkpoint again takes it off.
  fn pick(square: Square) {
    if @checkpoints.last() == square {
      remove(@checkpoints.size - 1)
    } else if @checkpoints.size < max_checkpoints {
      @draft.checkpoints.add().set(square)
    } else {
      toasts.show("A course can have up to {max_checkpoints} checkpoints.", kind: :warning)
    }
  }

  fn remove(index: Size) {
    _ = @draft.checkpoints.remove(index)
    @singled_out = none
  }

  fn move(from: Size, to: Size) {
    moved = @draft.checkpoints.remove(from)
    @draft.checkpoints.insert(to, moved)
  }

  <div class="beside-map">
    <Field label="Name" value={edit @draft.name} required/>
    <Field label="Date" type="date" value={edit @draft.date} required/>
    <div class="stack map-column" aria-busy={@land is not none and @kept.is_stale}>
      <LandMap
        tiles={
          if @land is some(known) {
            tiles.by_status(estates, known)
          } else {
            tiles.by_owner(estates)
          }
        }
        checkpoints={@checkpoints}
        on.pick={pick(value)}
      >
        <Overprint checkpoints={@checkpoints} legs={@planned} singled_out={@singled_out}/>
      </LandMap>
      if @land is not none { <StatusKey><CourseKeyItems/></StatusKey> }
    </div>
    <div class="stack panel">
      <div
        class="stack tight"
        role="group"
        aria-label="Checkpoints"
        tabindex="-1"
        form-part={edit @draft.checkpoints}
      >
        <h2>"Checkpoints"</h2>
        <CheckpointChips
          checkpoints={@checkpoints}
          on.remove={remove(value)}
          on.move={move(value.0, value.1)}
        />
      </div>
      <label>
        "Message to the landowners"
        <textarea
          value={edit @draft.message}
          placeholder="Optional, such as how many runners, and at what time."
        ></textarea>
      </label>
      <div class="row">
        <button class="primary">"Save course"</button>
        <button
          type="button"
          on.click={
            form.reset()
            on.cancel()
          }
        >
          "Cancel"
        </button>
      </div>
      if @land is some(known) and not @planned.is_empty() {
        <div>
          <h2>"Legs"</h2>
          <LegList
            legs={@planned}
            land={known}
            owners={estates.owners}
            singled_out={edit @singled_out}
          />
        </div>
      }
    </div>
  </div>
}

// A course may come back to a square, so `id` also counts the earlier visits to it.
data Chip { id: (Square, Int), index: Size, square: Square }

fn chip_at(checkpoints: [Square], index: Size) -> Chip {
  square = checkpoints[index]
  Chip { id: (square, checkpoints[..index].count(it => it == square)), index, square }
}

view CheckpointChips(checkpoints: List<Square>, on.remove: Size, on.move: (Size, Size)) {
  live chips = List.filled_by(checkpoints.size, index => chip_at(checkpoints, index))

  if checkpoints.is_empty() { <p class="muted">"Pick the start on the map."</p> }
  <Sortable
    class="checkpoints"
    label="Order of the checkpoints"
    items={@chips}
    id={chip => chip.id}
    name={chip => grid.name(chip.square)}
    flow={:across}
    on.move={on.move((value.from.index, value.to.index))}
  >
    view row(chip) {
      name = checkpoint_name(chip.index, checkpoints.size)
      <span><strong>{name}</strong>" {grid.name(chip.square)}"</span>
      <button
        type="button"
        class="ghost icon small"
        aria-label="Remove {name}, {grid.name(chip.square)}"
        on.click={on.remove(chip.index)}
      >
        <Icon name={icons.x}/>
      </button>
    }
  </Sortable>
}
