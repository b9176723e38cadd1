// The Map, as it's used on the page. What the server accepts is in estates.tests.
import test_tabs { BrowserTab, css, role }
import server/scenarios { TestClient, checkpoint, wait }
import ../share/grid { at }
import ./account { signed_in }
import ./mailbox { mail_to }
import ./main { play }
import ./reports
import ./village { Village, answering, area, assign, open_all }

with scenarios, test_tabs

// ## What's drawn

test "a new map is all forest, and has no owners" {
  play(() => {
    tab = signed_in("admin").open_tab("/map")
    expect tab.count(css(".square.forest")) == 120
    expect tab.is_visible("L10, forest, no owner") and tab.is_visible("Nobody has land yet.")
  })
}

test "each estate is outlined and named on the map, and counted among the people" {
  play(() => {
    tab = Village().pia.open_tab("/map")
    expect tab.texts(css(".estate-name")) == ["Aino", "Eero", "Aino", "Sari"]
    expect tab.count(css(".boundary-left")) == 7 and tab.count(css(".boundary-top")) == 10
    tab.click("People")
    expect tab.texts(css("tbody td:nth-child(4)")) == ["0", "8", "2", "0", "5"]
  })
}

// ## What a planner has to confirm before land changes hands

test "a planner is asked before land is taken from its owner" {
  play(() => {
    tab = Village().pia.open_tab("/map")
    tab.click("C1, forest, Eero")
    tab.click("Remove the owner")
    expect tab.is_visible("Take land from Eero?")
    tab.click("Cancel")
    expect tab.is_visible("C1, forest, Eero")
    tab.click("Mark as lake")
    tab.click("Change the map")
    expect tab.is_visible("C1, lake, no owner")
  })
}

fn give(tab: BrowserTab, squares: [Str], owner_id: Str) {
  for square in squares { tab.click(css(".square[aria-label^='{square},']")) }
  tab.type("Owner", owner_id)
  tab.click("Assign")
}

const hunt = "Eero: C1, C2 · Closed for hunting · Wed, Mar 10, 2027"

test "closed land is given away only once that's confirmed, and opens only by a new permission" {
  play(() => {
    (Village { pia, aino, eero, aino_id, eero_id, .. }, course_id) = village.with_a_course()
    (report, opening) =
      (Server.reports.of_course(course_id), answering(:open, area("C1", "C2"), 1, 31))
    eero.send(answering(:hunting, area("C1", "C2"), 10, 10))
    (tab, since) = (pia.open_tab("/map"), checkpoint())
    give(tab, ["C1", "C2"], aino_id)
    expect tab.has_text(css("dialog"), hunt)
    tab.click("Cancel")
    wait(1m)
    expect tab.is_visible("C1, forest, Eero") and since.outgoing_calls("MAIL").is_empty()

    tab.click("Assign")
    tab.click("Change the map")
    wait(1m)
    [letter] = mail_to("eero", since) else panic("Eero should get one mail")
    expect letter.contains("Pia took") and not letter.contains("Aino")
    expect letter.contains("map: C1, C2.") and letter.contains("hunting on 10.3.2027: C1, C2")
    aino.send(opening)
    expect pia.send(report).clearance.verdict == :cleared

    give(tab, ["C1", "C2"], eero_id)
    tab.click("Change the map")
    expect area("C1", "C2").all(square => pia.send(report).land[square].status == :closed)
    give(tab, ["C1", "C2"], aino_id)
    tab.click("Change the map")
    expect area("C1", "C2").all(square => pia.send(report).land[square].status == :unanswered)
    expect pia.send(report).clearance.verdict == :waiting
    aino.send(opening)
    expect pia.send(report).clearance.verdict == :cleared
  })
}

test "giving a square to another owner needs confirming even if no closure is at stake" {
  play(() => {
    Village { pia, eero, eero_id, sari_id, .. } = Village()
    open_all(eero, 1, 31)
    eero.send(answering(:hunting, [at("C1")], 1, 1))
    eero.send(answering(:crops, [at("C2")], 10, 10))
    wait(14h)
    tab = pia.open_tab("/map")
    give(tab, ["C1"], sari_id)
    expect tab.is_visible("Take land from Eero?") and not tab.has_text(css("dialog"), "closures")
    tab.click("Cancel")
    expect tab.is_visible("C1, forest, Eero")
    tab.click("Assign")
    tab.click("Change the map")
    expect tab.is_visible("C1, forest, Sari")
    give(tab, ["C1", "C2"], eero_id)
    expect tab.is_visible("Take land from Sari?")
    tab.click("Change the map")
    expect tab.is_visible("C1, forest, Eero")

    // Nobody loses these.
    give(tab, ["C1", "F1"], eero_id)
    expect tab.is_visible("F1, forest, Eero")
  })
}

test "a closure that comes while the planner is being asked has to be confirmed too" {
  play(() => {
    Village { pia, eero, .. } = Village()
    (tab, button) = (pia.open_tab("/map"), each("Remove the owner", "Mark as lake"))
    for square in ["C1", "C2"] { tab.click("{square}, forest, Eero") }
    tab.click(button)
    eero.send(answering(:hunting, area("C1", "C2"), 10, 10))
    tab.click("Change the map")
    expect tab.screen().contains("That land has a closure that you haven't been shown.")
    expect tab.is_visible("C1, forest, Eero")

    tab.click(button)
    expect tab.has_text(css("dialog"), hunt)
    tab.click("Change the map")
    expect tab.texts(css(".owners li")) == ["Aino 8 squares", "Sari 5 squares"]
  })
}

// ## Picking squares
// My land has the same map. A drag needs its layout, so those tests run in Chromium.

test "a planner drags across squares, adds one more, and assigns them" {
  play(() => {
    Village { pia, eero_id, .. } = Village()
    tab = pia.open_tab("/map")
    tab.drag("H6, forest, no owner", "F5, forest, no owner")
    tab.click("L10, forest, no owner")
    tab.click("G5, forest, no owner")
    expect tab.is_visible("6 squares selected")
    tab.type("Owner", eero_id)
    tab.click("Assign")
    expect tab.is_visible("F6, forest, Eero") and tab.is_visible("G5, forest, no owner")
    expect tab.texts(css(".owners li")) == ["Aino 8 squares", "Eero 8 squares", "Sari 5 squares"]
  })
}

test "squares can be picked with the keys" {
  play(() => {
    tab = Village().pia.open_tab("/map")
    tab.focus("A1, forest, Aino")
    for key in ["left", "right", "right", "down", "enter"] { tab.press(key) }
    tab.click("Mark as field")
    expect tab.is_visible("C2, field, Eero") and tab.count(css(".square.field")) == 1
  })
}

type Point = (F64, F64)

fn open_wide(person: TestClient, address: Str) -> BrowserTab {
  tab = person.open_tab(address)
  tab.resize(1280, 1000)
  tab
}

// In the window's pixels.
fn middle_of(tab: BrowserTab, target: Str) -> Point {
  box = tab.bounding_box(target)
  (box.x + box.width / 2.0, box.y + box.height / 2.0)
}

fn square(tab: BrowserTab, name: Str) -> Point {
  middle_of(tab, css(".square[aria-label^='{name},']"))
}

fn move_mouse(tab: BrowserTab, from: Point, to: Point, moves: Int) {
  map = tab.bounding_box(css(".squares"))
  for move in 1..=moves {
    share = F64(move) / F64(moves)
    (x, y) = (from.0 + (to.0 - from.0) * share, from.1 + (to.1 - from.1) * share)
    tab.point_at(css(".squares"), x - map.x, y - map.y)
  }
}

// Presses on one square, and drags to another, where the mouse rests for a second.
fn drag_and_rest(tab: BrowserTab, from: Str, to: Str) {
  move_mouse(tab, square(tab, from), square(tab, from), 1)
  tab.pointer_down()
  move_mouse(tab, square(tab, from), square(tab, to), 5)
  wait(1s)
}

fn selected_count(tab: BrowserTab) -> Int { tab.count(css(".square[aria-pressed=true]")) }

test "an owner's drag goes on after a rest" {
  set_time_limit(2m)
  play(() => {
    Village { pia, eero, eero_id, .. } = Village()
    assign(pia, area("G3", "H8"), eero_id)
    tab = open_wide(eero, "/land")
    drag_and_rest(tab, "G3", "H4")
    move_mouse(tab, square(tab, "H4"), square(tab, "H8"), each(20, 27))
    tab.pointer_up()
    expect selected_count(tab) == 12 and tab.is_visible("Selected: 12 squares")
  })
}

test "a planner's drag goes on after a rest" {
  set_time_limit(2m)
  play(() => {
    tab = open_wide(Village().pia, "/map")
    drag_and_rest(tab, "G3", "G5")
    move_mouse(tab, square(tab, "G5"), square(tab, "G8"), 20)
    tab.pointer_up()
    expect selected_count(tab) == 6 and tab.is_visible("6 squares selected")
  })
}

// Each thing that the page can draw over the map.
type Cover = tooltip | toast | notice

test "a drag selects up to the square under the mouse, whatever is drawn over that" {
  set_time_limit(2m)
  play(() => {
    Village { pia, eero, eero_id, .. } = Village()
    assign(pia, area("A1", "L10"), eero_id)
    (tab, cover) = (eero.open_tab("/land"), each(Cover.all))
    tab.resize(800, 800)  // The map then reaches the window's foot.
    match cover {
      :tooltip => {}
      :toast => for target in ["All my land", css("input[value=open]"), "Save my answer"] {
        tab.click(target)
      }
      :notice => {
        tab.type("Note to the planners", "Moose")
        tab.reload()
      }
    }

    tab.focus("Showing")
    drag_and_rest(tab, "B2", "C3")
    end = middle_of(tab, match cover {
      :tooltip => role(:tooltip)
      :toast => css(".toast")
      :notice => css("#notices")
    })

    last = tab.bounding_boxes(css(".square")).find_where(box => {
      box.x <= end.0 < box.x + box.width and box.y <= end.1 < box.y + box.height
    }) else panic("that's over the map")

    move_mouse(tab, square(tab, "C3"), end, 10)
    tab.pointer_up()
    expect selected_count(tab) == grid.rectangle(at("B2"), last).size
  })
}

test "a drag ends where it leaves the map, and the rest of the page then takes the mouse again" {
  set_time_limit(2m)
  play(() => {
    tab = open_wide(Village().pia, "/map")
    drag_and_rest(tab, "K5", "L6")
    from = square(tab, "L6")
    move_mouse(tab, from, (from.0 + 60.0, from.1), 5)
    tab.pointer_up()
    expect selected_count(tab) == 4
    tab.click("Clear")
    tab.click("A1, forest, Aino")
    expect selected_count(tab) == 1
  })
}

test "a finger picks squares by tapping them" {
  play(() => {
    tab = Village().eero.open_tab("/land")
    for name in ["C1", "C2"] { tab.tap("{name}, forest, no answer") }
    expect tab.is_visible("Selected: C1, C2")
  })
}
