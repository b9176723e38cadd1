// What a planner is shown, and has to confirm, before land changes hands.
import test_tabs { BrowserTab, css }
import server/scenarios { checkpoint, wait }
import ../share/grid { at }
import ./estates
import ./mailbox { mail_to }
import ./main { play }
import ./reports
import ./village { Village, answering, area, holdings, open_all }

with scenarios, test_tabs

fn give(tab: BrowserTab, squares: [Str], owner_id: Str) {
  for square in squares { tab.click(css(".square[aria-label^='{square},']")) }
  tab.type("Owner", owner_id)
  tab.click("Assign")
}

const hunt = "Eero: C1, C2 · Closed for hunting · Wed, Mar 10, 2027"

test "closed land is given away only once that's confirmed, and opens only by a new permission" {
  play(() => {
    (Village { pia, aino, eero, aino_id, eero_id, .. }, course_id) = village.with_a_course()
    (report, opening) =
      (Server.reports.of_course(course_id), answering(:open, area("C1", "C2"), 1, 31))
    eero.send(answering(:hunting, area("C1", "C2"), 10, 10))
    (tab, since) = (pia.open_tab("/map"), checkpoint())
    give(tab, ["C1", "C2"], aino_id)
    expect tab.has_text(css("dialog"), hunt)
    tab.click("Cancel")
    wait(1m)
    expect tab.is_visible("C1, forest, Eero") and since.outgoing_calls("MAIL").is_empty()

    tab.click("Assign")
    tab.click("Change the map")
    wait(1m)
    [letter] = mail_to("eero", since) else panic("Eero should get one mail")
    expect letter.contains("Pia took") and not letter.contains("Aino")
    expect letter.contains("map: C1, C2.") and letter.contains("hunting on 10.3.2027: C1, C2")
    aino.send(opening)
    expect pia.send(report).clearance.verdict == :cleared

    give(tab, ["C1", "C2"], eero_id)
    tab.click("Change the map")
    expect area("C1", "C2").all(square => pia.send(report).land[square].status == :closed)
    give(tab, ["C1", "C2"], aino_id)
    tab.click("Change the map")
    expect area("C1", "C2").all(square => pia.send(report).land[square].status == :unanswered)
    expect pia.send(report).clearance.verdict == :waiting
    aino.send(opening)
    expect pia.send(report).clearance.verdict == :cleared
  })
}

test "giving a square to another owner needs confirming even if no closure is at stake" {
  play(() => {
    Village { pia, eero, eero_id, sari_id, .. } = Village()
    open_all(eero, 1, 31)
    eero.send(answering(:hunting, [at("C1")], 1, 1))
    eero.send(answering(:crops, [at("C2")], 10, 10))
    wait(14h)
    tab = pia.open_tab("/map")
    give(tab, ["C1"], sari_id)
    expect tab.is_visible("Take land from Eero?") and not tab.has_text(css("dialog"), "closures")
    tab.click("Cancel")
    expect tab.is_visible("C1, forest, Eero")
    tab.click("Assign")
    tab.click("Change the map")
    expect tab.is_visible("C1, forest, Sari")
    give(tab, ["C1", "C2"], eero_id)
    expect tab.is_visible("Take land from Sari?")
    tab.click("Change the map")
    expect tab.is_visible("C1, forest, Eero")

    // Nobody loses these.
    give(tab, ["C1", "F1"], eero_id)
    expect tab.is_visible("F1, forest, Eero")
  })
}

test "a closure that comes while the planner is being asked has to be confirmed too" {
  play(() => {
    Village { pia, eero, .. } = Village()
    (tab, button) = (pia.open_tab("/map"), each("Remove the owner", "Mark as lake"))
    for square in ["C1", "C2"] { tab.click("{square}, forest, Eero") }
    tab.click(button)
    eero.send(answering(:hunting, area("C1", "C2"), 10, 10))
    tab.click("Change the map")
    expect tab.screen().contains("That land has a closure that you haven't been shown.")
    expect tab.is_visible("C1, forest, Eero")

    tab.click(button)
    expect tab.has_text(css("dialog"), hunt)
    tab.click("Change the map")
    expect tab.texts(css(".owners li")) == ["Aino 8 squares", "Sari 5 squares"]
  })
}

test "the server refuses a change unless every closure that's at stake is confirmed" {
  play(() => {
    Village { pia, aino, eero, sari_id, .. } = Village()
    aino.send(answering(:crops, area("A1", "B1"), 1, 1))
    eero.send(answering(:hunting, [at("C1")], 20, 31))
    squares = area("B1", "C1")
    shown = pia.send(Server.estates.closures_at_stake(squares, sari_id))
    expect shown.map(closure => copy closure.squares) == [[at("B1")], [at("C1")]]

    (seen, confirmed_ids) = (holdings(pia, squares), [copy shown[each(0, 1)].id])
    for change in [
      Server.estates.assign(seen, sari_id, confirmed_ids),
      Server.estates.assign(seen, none, confirmed_ids),
      Server.estates.set_terrain(seen, :lake, confirmed_ids),
    ] {
      expect pia.send(change) fails e and e.message.contains("haven't been shown")
    }

    pia.send(Server.estates.set_terrain(seen, :field))
    expect aino.send(Server.estates.closures_at_stake(squares, none)) fails e
      and e.kind is :forbidden
  })
}
