import tasks
import test_tabs { css }
import server/scenarios { anonymous }
import ../share/grid { at }
import ./account { joined, signed_in }
import ./main { play }
import ./people
import ./village { Village, area, holdings, invite_olli }

with scenarios

test "a new map is all forest, and has no owners" with test_tabs {
  play(() => {
    tab = signed_in("admin").open_tab("/map")
    expect tab.count(css(".square.forest")) == 120
    expect tab.is_visible("L10, forest, no owner") and tab.is_visible("Nobody has land yet.")
  })
}

test "only a planner sees who owns what" {
  play(() => {
    expect joined("mal").send(Server.estates.map()) fails e and e.kind is :forbidden
    expect anonymous().send(Server.estates.map()) fails e and e.kind is :signed_out
  })
}

test "a planner drags across squares, adds one more, and assigns them" with test_tabs {
  play(() => {
    Village { pia, eero_id, .. } = Village()
    tab = pia.open_tab("/map")
    tab.drag("H6, forest, no owner", "F5, forest, no owner")
    tab.click("L10, forest, no owner")
    tab.click("G5, forest, no owner")
    expect tab.is_visible("6 squares selected")
    tab.type("Owner", eero_id)
    tab.click("Assign")
    expect tab.is_visible("F6, forest, Eero") and tab.is_visible("G5, forest, no owner")
    expect tab.texts(css(".owners li")) == ["Aino 8 squares", "Eero 8 squares", "Sari 5 squares"]
  })
}

test "squares can be picked with the keys" with test_tabs {
  play(() => {
    tab = Village().pia.open_tab("/map")
    tab.focus("A1, forest, Aino")
    for key in ["left", "right", "right", "down", "enter"] { tab.press(key) }
    tab.click("Mark as field")
    expect tab.is_visible("C2, field, Eero") and tab.count(css(".square.field")) == 1
  })
}

test "a planner is asked before land is taken from its owner" with test_tabs {
  play(() => {
    tab = Village().pia.open_tab("/map")
    tab.click("C1, forest, Eero")
    tab.click("Remove the owner")
    expect tab.is_visible("Take land from Eero?")
    tab.click("Cancel")
    expect tab.is_visible("C1, forest, Eero")
    tab.click("Mark as lake")
    tab.click("Change the map")
    expect tab.is_visible("C1, lake, no owner")
  })
}

test "a lake gets no owner" {
  play(() => {
    Village { pia, eero_id, .. } = Village()
    pia.send(Server.estates.set_terrain(holdings(pia, [at("G5")]), :lake))
    expect village.assign(pia, [at("G5")], eero_id) fails e and e.message.contains("A lake")
    village.assign(pia, area("F5", "G5"), eero_id)
    plots = pia.send(Server.estates.map()).plots
    expect plots[at("F5")].owner_id == eero_id and plots[at("G5")] == Plot { terrain: :lake }
  })
}

test "a planner whose map is out of date doesn't undo another's work" {
  play(() => {
    Village { pia, aino_id, eero_id, .. } = Village()
    seen = holdings(pia, area("F5", "G5"))
    village.assign(signed_in("admin"), [at("G5")], eero_id)
    expect pia.send(Server.estates.assign(seen, aino_id)) fails e and e.code == "changed_elsewhere"
    expect pia.send(Server.estates.set_terrain(seen, :lake)) fails e
      and e.code == "changed_elsewhere"
  })
}

test "a landowner can't change the map" {
  play(() => {
    Village { pia, aino, sari_id, .. } = Village()
    seen = holdings(pia, [at("C1")])
    expect aino.send(Server.estates.assign(seen, sari_id)) fails e and e.kind is :forbidden
    expect aino.send(Server.estates.set_terrain(seen, :lake)) fails e and e.kind is :forbidden
  })
}

test "land doesn't go to the planner themselves, or to someone who can't sign in" {
  play(() => {
    Village { pia, pia_id, sari_id, .. } = Village()
    village.assign(pia, area("A3", "E3"), none)
    pia.send(Server.people.set_disabled(sari_id, true))
    expect village.assign(pia, [at("C1")], pia_id) fails e and e.message.contains("to yourself")
    expect village.assign(pia, [at("C1")], sari_id) fails e and e.message.contains("disabled")
    expect village.assign(pia, [at("C1")], "nobody") fails e and e.message.contains("no account")
  })
}

test "an owner can't be disabled until their land is taken away" with test_tabs {
  play(() => {
    Village { pia, aino, aino_id, .. } = Village()
    tab = pia.open_tab("/people")
    tab.click("Change aino@example.com")
    tab.click("Disable")
    expect tab.is_visible("They still have land on the map. Take that away first.")
    expect aino.send(Server.account.me()).has_land

    village.assign(pia, area("A1", "B2") + area("D1", "E2"), none)
    pia.send(Server.people.set_disabled(aino_id, true))
    expect aino.send(Server.account.me()) fails e and e.kind is :signed_out
  })
}

test "of giving someone land and disabling them at once, only one is let through" {
  play(() => {
    (admin, (_, id)) = (signed_in("admin"), people.invited("Olli"))
    requests = [
      admin.new_call(Server.estates.assign(holdings(admin, [at("A1")]), id)),
      admin.new_call(Server.people.set_disabled(id, true)),
    ]

    replies = simulate(only: [], () => tasks.map_index(2, i => requests[i].send()))
    expect replies.count(reply => reply.status() == 200) == 1
    expect admin.send(Server.people.list()).all(it => not it.is_disabled or it.square_count == 0)
  })
}

test "someone who is only invited can have land, and isn't deleted while they do" {
  play(() => {
    admin = signed_in("admin")
    olli_id = invite_olli(admin, [at("A1")])
    expect admin.send(Server.people.withdraw(olli_id)) fails e
      and e.message.contains("still have land")
    village.assign(admin, [at("A1")], none)
    admin.send(Server.people.withdraw(olli_id))
  })
}

test "each estate is outlined and named on the map, and counted among the people" with test_tabs {
  play(() => {
    tab = Village().pia.open_tab("/map")
    expect tab.texts(css(".estate-name")) == ["Aino", "Eero", "Aino", "Sari"]
    expect tab.count(css(".boundary-left")) == 7 and tab.count(css(".boundary-top")) == 10
    tab.click("People")
    expect tab.texts(css("tbody td:nth-child(4)")) == ["0", "8", "2", "0", "5"]
  })
}
