// Small pieces that several screens draw.
import icons { Icon }
import ../../share/answer { Choice }

pub view ChoiceBadge(choice: Choice) {
  <span class="badge" class.success={choice == :open} class.danger={choice != :open}>
    {choice.label}
  </span>
}

// The key to a map that's colored by status. `children` adds items to it.
pub view StatusKey(children: view()) {
  <ul class="map-key" aria-label="Key">
    <li><span class="swatch open forest"></span><span class="swatch open field"></span>"Open"</li>
    <li><span class="swatch closed"></span>"Closed"</li>
    <li><span class="swatch unanswered"></span>"No answer, so closed"</li>
    children()
  </ul>
}

pub view NoLandYet() {
  <div class="empty">
    <Icon name={icons.trees}/>
    <h2>"You have no land on the map yet"</h2>
    <p>"Ask the club's planner to assign your squares to you. They'll then appear here."</p>
  </div>
}
