// A course's legs in words: each one's route, or why it can't be run.
import ../../share/grid
import ../../share/land { Land }
import ../../share/legs { Leg }
import ../../src/estates { Owner }
import ./overprint { checkpoint_name }
import ./owners { names_of }
import ./verdicts { VerdictBadge }

pub view LegList(legs: List<Leg>, land: Land, owners: List<Owner>, edit singled_out: Int?) {
  <ol class="list legs">
    for index, leg in legs key index {
      name = "{checkpoint_name(index, legs.size + 1)} → {checkpoint_name(index + 1, legs.size + 1)}"
      <li>
        <button
          class="plain"
          aria-pressed={@singled_out == index}
          on.click={@singled_out = if @singled_out == index { none } else { index }}
        >
          <span>
            <strong>{name}</strong>" "
            <span class="muted">"{grid.name(leg.from)} to {grid.name(leg.to)}"</span>
          </span>
          <VerdictBadge verdict={leg.verdict}/>
          <small>{explain(leg, land, owners)}</small>
        </button>
      </li>
    }
  </ol>
}

fn explain(leg: Leg, land: Land, owners: [Owner]) -> Text {
  match leg.verdict {
    :cleared => "{leg.steps().with_noun("step", "steps")}: {leg.route.map(grid.name).join(" ")}"
    :waiting => "A yes from {names_of(leg.awaited_owners, owners)} would open it."
    :blocked => why_blocked(leg, land)
  }
}

fn why_blocked(leg: Leg, land: Land) -> Text {
  for square in [leg.from, leg.to] {
    if land[square].status == :closed { return "{grid.name(square)} is closed." }
    if land[square].status == :unowned { return "{grid.name(square)} has no owner to open it." }
  }

  "Every way through crosses land that's closed or has no owner."
}
