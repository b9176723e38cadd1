// A course, drawn over the map with an orienteer's symbols: a triangle for the start, a circle for
// each control, and a double circle for the finish.
import ../../share/grid { Square }
import ../../share/legs { Leg }

// A square's width, in the drawing's units.
const side = 10

fn x(square: Square) -> Int { grid.column(square) * side + side / 2 }
fn y(square: Square) -> Int { grid.row(square) * side + side / 2 }

// While a leg is `singled_out`, the others fade.
pub view Overprint(checkpoints: List<Square>, legs: List<Leg>, singled_out: Int? = none) {
  <svg class="overprint" viewBox="0 0 {grid.columns * side} {grid.rows * side}" aria-hidden="true">
    for index, leg in legs key index {
      <LegLine leg={leg} is_faded={singled_out is some(chosen) and chosen != index}/>
    }
    for square in Set.of(checkpoints).keys() { <Symbol square={square} checkpoints={checkpoints}/> }
  </svg>
}

// A blocked leg has no route, so it's drawn as a straight line that's crossed out.
view LegLine(leg: Leg, is_faded: Bool) {
  live corners: List<Square> = if leg.verdict == :blocked { [leg.from, leg.to] } else { leg.route }
  live points = @corners.map(square => "{x(square)},{y(square)}").join(" ")

  <g class="leg {leg.verdict.name}" class.faded={is_faded}>
    <polyline class="casing" points={@points}/>
    <polyline class="line" points={@points}/>
    if leg.verdict == :blocked {
      <g
        class="cross"
        transform="translate({(x(leg.from) + x(leg.to)) / 2} {(y(leg.from) + y(leg.to)) / 2})"
      >
        <circle r="2"/>
        <path d="M-.8-.8.8.8M-.8.8.8-.8"/>
      </g>
    }
  </g>
}

// A square that's visited more than once gets one symbol, with all of its numbers.
view Symbol(square: Square, checkpoints: List<Square>) {
  live numbers = control_numbers(square, checkpoints)

  <g class="symbol" transform="translate({x(square)} {y(square)})">
    if checkpoints.last() == square { <circle r="3.7"/> }
    if checkpoints.last() == square or not @numbers.is_empty() { <circle r="2.8"/> }
    if checkpoints.first() == square { <path d="M0-4.2 3.7 2.2H-3.7Z"/> }
    if not @numbers.is_empty() {
      <text class.several={@numbers.size > 1}>{@numbers.join("/")}</text>
    }
  </g>
}

fn control_numbers(square: Square, checkpoints: [Square]) -> List<Text> {
  var numbers = List<Text>()
  for index in 1..checkpoints.size - 1 {
    if checkpoints[index] == square { numbers.push("{index}") }
  }

  numbers
}

// What orienteers call the checkpoint at `index`, out of `count`.
pub fn checkpoint_name(index: Int, count: Int) -> Text {
  if index == 0 { "Start" } else if index == count - 1 { "Finish" } else { "{index}" }
}

// These go in the map's key.
pub view CourseKeyItems() {
  <li><span class="swatch unowned"></span>"No owner, so closed"</li>
  <li class="cleared"><span class="sample"></span>"Permitted route"</li>
  <li class="waiting"><span class="sample"></span>"Not permitted yet"</li>
  <li class="blocked"><span class="sample"></span>"No route"</li>
}
