import test_tabs { css }
import server/scenarios { wait }
import ../share/grid { at }
import ./courses
import ./estates
import ./main { play, restart }
import ./people
import ./reports
import ./village { Village, area, assign, holdings, invite_olli, open_all }

with scenarios, test_tabs

test "a past course keeps the map of its day, and a copy of it gets today's" {
  play(() => {
    (Village { pia, eero, sari_id, .. }, id) = village.with_a_course()
    open_all(eero, 1, 31)
    wait(264h)
    assign(pia, area("C1", "C2"), sari_id)
    pia.send(Server.estates.set_terrain(holdings(pia, [at("D1")]), :lake))
    if each(false, true) { restart() }

    tab = pia.open_tab("/courses/{id}")
    expect tab.is_visible("Cleared.") and tab.is_visible("4 steps: A1 B1 C1 D1 E1")
    expect tab.is_visible("C1, forest, Eero, open") and tab.is_visible("D1, forest, Aino, open")
    expect tab.texts(css(".given li")) == ["Aino Open 8 squares", "Eero Open C1, C2"]

    tab.click("Copy")
    tab.type("Date", "2027-03-20")
    tab.click("Save course")
    expect tab.has_text(css(".summary"), "It's waiting for Sari.")
    expect tab.attribute(css(".leg.waiting .line"), "points")
      == "5,5 15,5 25,5 25,15 35,15 45,15 45,5"
  })
}

test "each past course has the map that its own day ended with, at midnight in Finland" {
  play(() => {
    Village { pia, aino_id, eero_id, sari_id, .. } = Village()
    ids = [1, 2, 3, 4].map(day => pia.send(Server.courses.add(village.course_on(day))))
    wait(12h + 50m)  // It's now ten to midnight there.
    assign(pia, [at("C1")], sari_id)
    wait(20m)
    assign(pia, [at("C1")], none)
    assign(pia, [at("C1")], aino_id)
    wait(48h)
    assign(pia, [at("C1")], eero_id)
    wait(24h)
    expect ids.map(id => pia.send(Server.reports.of_course(id)).land[at("C1")].owner_id)
      == [sari_id, aino_id, aino_id, eero_id].map(id => some(copy id))
  })
}

test "a past course still names an owner whose invitation has been withdrawn" {
  play(() => {
    (Village { pia, .. }, id) = village.with_a_course()
    olli_id = invite_olli(pia, [at("C1")])
    wait(264h)
    assign(pia, [at("C1")], none)
    pia.send(Server.people.withdraw(olli_id))
    expect pia.open_tab("/courses/{id}").is_visible("C1, forest, Olli, no answer")
  })
}
