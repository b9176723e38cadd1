// Where planners say who owns each square.
import ../../src/estates { Owner }
import ./layout { Shell }
import ./map { LandMap }
import ./tiles

view MapScreen() at "/map" in Shell {
  live estates = await Server.estates.map()

  <title>"Map"</title>
  <header><hgroup><h1>"Map"</h1><p>"Who owns each square."</p></hgroup></header>
  <div class="beside-map">
    <LandMap tiles={tiles.by_owner(@estates)}/>
    <div class="stack">
      <h2>"Landowners"</h2>
      if @estates.owners.is_empty() { <p class="muted">"Nobody has land yet."</p> }
      <ul class="list owners">
        for owner in @estates.owners { <OwnerRow owner={owner}/> }
      </ul>
    </div>
  </div>
}

view OwnerRow(owner: Owner) {
  <li>
    <span class="swatch owned" style.--hue="{owner.hue}"></span>
    <div>{owner.name}</div>
    <span class="muted">{owner.square_count.with_noun("square", "squares")}</span>
  </li>
}
