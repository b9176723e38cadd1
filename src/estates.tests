// Which changes to the map the server accepts. What's done on the page is in map_screen.tests.
import server/scenarios { anonymous }
import ../share/grid { at }
import ./account { joined, signed_in }
import ./main { play }
import ./people
import ./village { Village, answering, area, assign, holdings }

with scenarios

test "only a planner sees who owns what" {
  play(() => {
    expect joined("mal").send(Server.estates.map()) fails e and e.kind is :forbidden
    expect anonymous().send(Server.estates.map()) fails e and e.kind is :signed_out
  })
}

test "a lake gets no owner" {
  play(() => {
    Village { pia, eero_id, .. } = Village()
    pia.send(Server.estates.set_terrain(holdings(pia, [at("G5")]), :lake))
    expect assign(pia, [at("G5")], eero_id) fails e and e.message.contains("A lake")
    assign(pia, area("F5", "G5"), eero_id)
    plots = pia.send(Server.estates.map()).plots
    expect plots[at("F5")].owner_id == eero_id and plots[at("G5")] == Plot { terrain: :lake }
  })
}

test "a planner whose map is out of date doesn't undo another's work" {
  play(() => {
    Village { pia, aino_id, eero_id, .. } = Village()
    seen = holdings(pia, area("F5", "G5"))
    assign(signed_in("admin"), [at("G5")], eero_id)
    expect pia.send(Server.estates.assign(seen, aino_id)) fails e and e.code == "changed_elsewhere"
    expect pia.send(Server.estates.set_terrain(seen, :lake)) fails e
      and e.code == "changed_elsewhere"
  })
}

test "a landowner can't change the map" {
  play(() => {
    Village { pia, aino, sari_id, .. } = Village()
    seen = holdings(pia, [at("C1")])
    expect aino.send(Server.estates.assign(seen, sari_id)) fails e and e.kind is :forbidden
    expect aino.send(Server.estates.set_terrain(seen, :lake)) fails e and e.kind is :forbidden
  })
}

test "land doesn't go to the planner themselves, or to someone who can't sign in" {
  play(() => {
    Village { pia, pia_id, sari_id, .. } = Village()
    assign(pia, area("A3", "E3"), none)
    pia.send(Server.people.set_disabled(sari_id, true))
    expect assign(pia, [at("C1")], pia_id) fails e and e.message.contains("to yourself")
    expect assign(pia, [at("C1")], sari_id) fails e and e.message.contains("disabled")
    expect assign(pia, [at("C1")], "nobody") fails e and e.message.contains("no account")
  })
}

test "the server refuses a change unless every closure that's at stake is confirmed" {
  play(() => {
    Village { pia, aino, eero, sari_id, .. } = Village()
    aino.send(answering(:crops, area("A1", "B1"), 1, 1))
    eero.send(answering(:hunting, [at("C1")], 20, 31))
    squares = area("B1", "C1")
    shown = pia.send(Server.estates.closures_at_stake(squares, sari_id))
    expect shown.map(closure => copy closure.squares) == [[at("B1")], [at("C1")]]

    (seen, confirmed_ids) = (holdings(pia, squares), [copy shown[each(0, 1)].id])
    for change in [
      Server.estates.assign(seen, sari_id, confirmed_ids),
      Server.estates.assign(seen, none, confirmed_ids),
      Server.estates.set_terrain(seen, :lake, confirmed_ids),
    ] {
      expect pia.send(change) fails e and e.message.contains("haven't been shown")
    }

    pia.send(Server.estates.set_terrain(seen, :field))
    expect aino.send(Server.estates.closures_at_stake(squares, none)) fails e
      and e.kind is :forbidden
  })
}
