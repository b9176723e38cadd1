// Picking squares on the map. A drag needs its layout, so those tests run in Chromium.
import test_tabs { BrowserTab, css, role }
import server/scenarios { TestClient, wait }
import ../share/grid { at }
import ./main { play }
import ./village { Village, area, assign }

with scenarios, test_tabs

type Point = (F64, F64)

fn open_wide(person: TestClient, address: Str) -> BrowserTab {
  tab = person.open_tab(address)
  tab.resize(1280, 1000)
  tab
}

// In the window's pixels.
fn middle_of(tab: BrowserTab, target: Str) -> Point {
  box = tab.bounding_box(target)
  (box.x + box.width / 2.0, box.y + box.height / 2.0)
}

fn square(tab: BrowserTab, name: Str) -> Point {
  middle_of(tab, css(".square[aria-label^='{name},']"))
}

fn move_mouse(tab: BrowserTab, from: Point, to: Point, moves: Int) {
  map = tab.bounding_box(css(".squares"))
  for move in 1..=moves {
    share = F64(move) / F64(moves)
    (x, y) = (from.0 + (to.0 - from.0) * share, from.1 + (to.1 - from.1) * share)
    tab.point_at(css(".squares"), x - map.x, y - map.y)
  }
}

// Presses on one square, and drags to another, where the mouse rests for a second.
fn drag_and_rest(tab: BrowserTab, from: Str, to: Str) {
  move_mouse(tab, square(tab, from), square(tab, from), 1)
  tab.pointer_down()
  move_mouse(tab, square(tab, from), square(tab, to), 5)
  wait(1s)
}

fn selected_count(tab: BrowserTab) -> Int { tab.count(css(".square[aria-pressed=true]")) }

test "an owner's drag goes on after a rest" {
  set_time_limit(2m)
  play(() => {
    Village { pia, eero, eero_id, .. } = Village()
    assign(pia, area("G3", "H8"), eero_id)
    tab = open_wide(eero, "/land")
    drag_and_rest(tab, "G3", "H4")
    move_mouse(tab, square(tab, "H4"), square(tab, "H8"), each(20, 27))
    tab.pointer_up()
    expect selected_count(tab) == 12 and tab.is_visible("Selected: 12 squares")
  })
}

test "a planner's drag goes on after a rest" {
  set_time_limit(2m)
  play(() => {
    tab = open_wide(Village().pia, "/map")
    drag_and_rest(tab, "G3", "G5")
    move_mouse(tab, square(tab, "G5"), square(tab, "G8"), 20)
    tab.pointer_up()
    expect selected_count(tab) == 6 and tab.is_visible("6 squares selected")
  })
}

// Each thing that the page can draw over the map.
type Cover = tooltip | toast | notice

test "a drag selects up to the square under the mouse, whatever is drawn over that" {
  set_time_limit(2m)
  play(() => {
    Village { pia, eero, eero_id, .. } = Village()
    assign(pia, area("A1", "L10"), eero_id)
    (tab, cover) = (eero.open_tab("/land"), each(Cover.all))
    tab.resize(800, 800)  // The map then reaches the window's foot.
    match cover {
      :tooltip => {}
      :toast => for target in ["All my land", css("input[value=open]"), "Save my answer"] {
        tab.click(target)
      }
      :notice => {
        tab.type("Note to the planners", "Moose")
        tab.reload()
      }
    }

    tab.focus("Showing")
    drag_and_rest(tab, "B2", "C3")
    end = middle_of(tab, match cover {
      :tooltip => role(:tooltip)
      :toast => css(".toast")
      :notice => css("#notices")
    })

    last = tab.bounding_boxes(css(".square")).find_where(box => {
      box.x <= end.0 < box.x + box.width and box.y <= end.1 < box.y + box.height
    }) else panic("that's over the map")

    move_mouse(tab, square(tab, "C3"), end, 10)
    tab.pointer_up()
    expect selected_count(tab) == grid.rectangle(at("B2"), last).size
  })
}

test "a drag ends where it leaves the map, and the rest of the page then takes the mouse again" {
  set_time_limit(2m)
  play(() => {
    tab = open_wide(Village().pia, "/map")
    drag_and_rest(tab, "K5", "L6")
    from = square(tab, "L6")
    move_mouse(tab, from, (from.0 + 60.0, from.1), 5)
    tab.pointer_up()
    expect selected_count(tab) == 4
    tab.click("Clear")
    tab.click("A1, forest, Aino")
    expect selected_count(tab) == 1
  })
}

test "a finger picks squares by tapping them" {
  play(() => {
    tab = Village().eero.open_tab("/land")
    for name in ["C1", "C2"] { tab.tap("{name}, forest, no answer") }
    expect tab.is_visible("Selected: C1, C2")
  })
}
