// Where planners say who owns each square, and what grows on it.
import calls { Seen }
import locale
import widgets/dialog
import widgets/toasts
import ../../share/grid { Square, Squares }
import ../../share/land { Terrain }
import ../../src/account
import ../../src/estates { Estates, Holding, Owner }
import ../../src/handovers { Closure }
import ../../src/people { Person }
import ./days
import ./layout { Shell }
import ./map { LandMap }
import ./owners { names_of }
import ./selection
import ./tiles

view MapScreen() at "/map" in Shell {
  live estates = await Server.estates.map()
  live everyone = await Server.people.list()
  live me = await Server.account.me()
  live candidates =
    @everyone.filter(it => it.id != @me.id and not it.is_disabled).sorted_by(it => it.name)
  var selected: List<Square> = []

  <title>"Map"</title>
  <header>
    <hgroup>
      <h1>"Map"</h1>
      <p>"Pick squares or drag across them, and then say whose they are."</p>
    </hgroup>
  </header>
  <div class="beside-map">
    <LandMap
      tiles={tiles.by_owner(@estates)}
      selected={@selected}
      on.pick={selection.toggle(edit @selected, [value])}
      on.sweep={selection.toggle(edit @selected, value)}
    />
    <div class="stack panel">
      if Squares.of(@selected) is some(squares) {
        <SelectionCard
          estates={@estates}
          squares={squares}
          candidates={@candidates}
          on.done={@selected = []}
        />
      }
      <div>
        <h2>"Landowners"</h2>
        if @estates.owners.is_empty() { <p class="muted">"Nobody has land yet."</p> }
        <ul class="list owners">
          for owner in @estates.owners { <OwnerRow owner={owner}/> }
        </ul>
      </div>
      <a href="/people">"Invite a landowner"</a>
    </div>
  </div>
}

view SelectionCard(estates: Estates, squares: Squares, candidates: List<Person>, on.done) {
  // The holdings and the closures are read before the question is asked, so the server refuses if
  // they change while it's on the screen.
  fn assign(owner_id: Text?) {
    (holdings, names) = (holdings_in(estates, squares), grid.names(squares))
    confirmed_ids = await confirm_losses(estates, squares, owner_id) else return

    // allow(unchecked-edit): The server checks the holdings that they saw, and the closures.
    await Server.estates.assign(Seen.of(holdings), owner_id, confirmed_ids)
    new_owner = candidates.first_where(it => it.id == owner_id)?.name else "nobody"
    toasts.show("Assigned {names} to {new_owner}.", kind: :success)
    await on.done()
  }

  fn set_terrain(terrain: Terrain) {
    holdings = holdings_in(estates, squares)
    var confirmed_ids = List<Text>()
    if terrain is :lake {
      confirmed_ids = await confirm_losses(estates, squares, none) else return
    }

    // allow(unchecked-edit): The server checks the holdings that they saw, and the closures.
    await Server.estates.set_terrain(Seen.of(holdings), terrain, confirmed_ids)
    await on.done()
  }

  <div class="card stack">
    <div class="row">
      <h2>"{grid.count(squares.size)} selected"</h2>
      <button class="ghost small end" on.click={on.done()}>"Clear"</button>
    </div>
    <form on.submit={await assign(form)}>
      <label>
        "Owner"
        <select name="owner_id" required data-never-store="">
          <option value="">"Choose…"</option>
          for person in candidates {
            <option value={person.id}>"{person.name} ({person.email})"</option>
          }
        </select>
      </label>
      <div class="row">
        <button class="primary">"Assign"</button>
        <button type="button" on.click={await assign(none)}>"Remove the owner"</button>
      </div>
    </form>
    <div class="row" role="group" aria-label="Terrain">
      for terrain in Terrain.all {
        <button
          class="small"
          aria-label="Mark as {terrain.name}"
          on.click={await set_terrain(terrain)}
        >
          <span class="swatch open {terrain.name}"></span>{terrain.label}
        </button>
      }
    </div>
  </div>
}

fn holdings_in(estates: Estates, squares: [Square]) -> List<Holding> {
  squares.map(square => Holding { square, owner_id: estates.plots[square].owner_id })
}

// Asks before anyone loses land, since that ends their permissions for good. Returns the ids of the
// closures that were shown, or none if the planner says no.
fn confirm_losses(estates: Estates, squares: Squares, new_owner_id: Text?) -> List<Text>? {
  losers = estates.owners.filter(owner => {
    owner.id != new_owner_id and squares.any(square => estates.plots[square].owner_id == owner.id)
  })

  if losers.is_empty() { return some([]) }
  closures = await Server.estates.closures_at_stake(squares, new_owner_id)

  var detail: Text = "Their answers for these squares will stop counting, which can block a course."
  if not closures.is_empty() {
    detail.add(" These closures will no longer keep runners out:\n")
  }

  for closure in closures { detail.add("\n{describe(closure, estates.owners)}") }
  is_confirmed = await dialog.confirm(
    "Take land from {locale.list(losers.map(owner => owner.name))}?",
    detail: detail,
    accept: "Change the map",
    is_destructive: true,
  )

  if is_confirmed { some(closures.map(closure => copy closure.id)) } else { none }
}

fn describe(closure: Closure, owners: [Owner]) -> Text {
  (owner, span) =
    (names_of([copy closure.owner_id], owners), days.span(closure.first_day, closure.last_day))
  "{owner}: {grid.all_names(closure.squares)} · {closure.choice.label} · {span}"
}

view OwnerRow(owner: Owner) {
  <li>
    <span class="swatch owned" style.--hue="{owner.hue}"></span>
    <div>{owner.name}</div>
    <span class="muted">{grid.count(owner.square_count)}</span>
  </li>
}
