import test_tabs { css }
import server/scenarios { checkpoint, kill, set_peer, start, wait }
import ../share/grid { at }
import ./account { signed_in }
import ./estates
import ./main { play }
import ./people
import ./village { Village, answering, area, assign, holdings, mail_to, open_all }

with scenarios, test_tabs

test "a past course keeps the map of its day, and a copy of it gets today's" {
  play(() => {
    (Village { pia, eero, sari_id, .. }, id) = village.with_a_course()
    open_all(eero, 1, 31)
    wait(264h)
    assign(pia, area("C1", "C2"), sari_id)
    pia.send(Server.estates.set_terrain(holdings(pia, [at("D1")]), :lake))
    if each(false, true) {
      kill()
      start([])
    }

    tab = pia.open_tab("/courses/{id}")
    expect tab.is_visible("Cleared.") and tab.is_visible("4 steps: A1 B1 C1 D1 E1")
    expect tab.is_visible("C1, forest, Eero, open") and tab.is_visible("D1, forest, Aino, open")
    expect tab.texts(css(".given li")) == ["Aino Open 8 squares", "Eero Open C1, C2"]

    tab.click("Copy")
    tab.type("Date", "2027-03-20")
    tab.click("Save course")
    expect tab.has_text(css(".summary"), "It's waiting for Sari.")
    expect tab.attribute(css(".leg.waiting .line"), "points")
      == "5,5 15,5 25,5 25,15 35,15 45,15 45,5"
  })
}
