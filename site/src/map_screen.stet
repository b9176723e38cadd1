// Where planners say who owns each square, and what grows on it.
import calls { Seen }
import locale
import widgets/dialog
import widgets/toasts
import ../../share/grid { Square, Squares }
import ../../share/land { Terrain }
import ../../src/account
import ../../src/estates { Estates, Holding, Owner }
import ../../src/people { Person }
import ./layout { Shell }
import ./map { LandMap }
import ./selection
import ./tiles

view MapScreen() at "/map" in Shell {
  live estates = await Server.estates.map()
  live everyone = await Server.people.list()
  live me = await Server.account.me()
  live candidates =
    @everyone.filter(it => it.id != @me.id and not it.is_disabled).sorted_by(it => it.name)
  var selected: List<Square> = []

  <title>"Map"</title>
  <header>
    <hgroup>
      <h1>"Map"</h1>
      <p>"Pick squares or drag across them, and then say whose they are."</p>
    </hgroup>
  </header>
  <div class="beside-map">
    <LandMap
      tiles={tiles.by_owner(@estates)}
      selected={@selected}
      on.pick={selection.toggle(edit @selected, [value])}
      on.sweep={selection.toggle(edit @selected, value)}
    />
    <div class="stack panel">
      if Squares.of(@selected) is some(squares) {
        <SelectionCard
          estates={@estates}
          squares={squares}
          candidates={@candidates}
          on.done={@selected = []}
        />
      }
      <div>
        <h2>"Landowners"</h2>
        if @estates.owners.is_empty() { <p class="muted">"Nobody has land yet."</p> }
        <ul class="list owners">
          for owner in @estates.owners { <OwnerRow owner={owner}/> }
        </ul>
      </div>
      <a href="/people">"Invite a landowner"</a>
    </div>
  </div>
}

view SelectionCard(estates: Estates, squares: Squares, candidates: List<Person>, on.done) {
  // The holdings are read before the question is asked, so the server refuses if they change while
  // it's on the screen.
  fn assign(owner_id: Text?) {
    (holdings, names) = (holdings_in(estates, squares), grid.names(squares))
    if not await confirm_losses(estates, holdings, owner_id) { return }

    // allow(unchecked-edit): They have just been asked about each owner in these holdings.
    await Server.estates.assign(Seen.of(holdings), owner_id)
    new_owner = candidates.first_where(it => it.id == owner_id)?.name else "nobody"
    toasts.show("Assigned {names} to {new_owner}.", kind: :success)
    await on.done()
  }

  fn set_terrain(terrain: Terrain) {
    holdings = holdings_in(estates, squares)
    if terrain is :lake and not await confirm_losses(estates, holdings, none) { return }

    // allow(unchecked-edit): They have just been asked about each owner in these holdings.
    await Server.estates.set_terrain(Seen.of(holdings), terrain)
    await on.done()
  }

  <div class="card stack">
    <div class="row">
      <h2>"{grid.count(squares.size)} selected"</h2>
      <button class="ghost small end" on.click={on.done()}>"Clear"</button>
    </div>
    <form on.submit={await assign(form)}>
      <label>
        "Owner"
        <select name="owner_id" required data-never-store="">
          <option value="">"Choose…"</option>
          for person in candidates {
            <option value={person.id}>"{person.name} ({person.email})"</option>
          }
        </select>
      </label>
      <div class="row">
        <button class="primary">"Assign"</button>
        <button type="button" on.click={await assign(none)}>"Remove the owner"</button>
      </div>
    </form>
    <div class="row" role="group" aria-label="Terrain">
      for terrain in Terrain.all {
        <button
          class="small"
          aria-label="Mark as {terrain.name}"
          on.click={await set_terrain(terrain)}
        >
          <span class="swatch open {terrain.name}"></span>{terrain.label}
        </button>
      }
    </div>
  </div>
}

fn holdings_in(estates: Estates, squares: [Square]) -> List<Holding> {
  squares.map(square => Holding { square, owner_id: estates.plots[square].owner_id })
}

// Asks before any land is taken from its owner.
fn confirm_losses(estates: Estates, holdings: List<Holding>, new_owner_id: Text?) -> Bool {
  losers = estates.owners.filter(owner => {
    owner.id != new_owner_id and holdings.any(holding => holding.owner_id == owner.id)
  })

  if losers.is_empty() { return true }
  await dialog.confirm(
    "Take land from {locale.list(losers.map(owner => owner.name))}?",
    detail: "Their answers for these squares will stop counting, which can block a course.",
    accept: "Change the map",
    is_destructive: true,
  )
}

view OwnerRow(owner: Owner) {
  <li>
    <span class="swatch owned" style.--hue="{owner.hue}"></span>
    <div>{owner.name}</div>
    <span class="muted">{grid.count(owner.square_count)}</span>
  </li>
}
