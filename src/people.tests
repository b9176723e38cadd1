import tasks
import test_tabs { css }
import server/scenarios { TestClient, anonymous, checkpoint, wait }
import ../share/grid { at }
import ./account { signed_in }
import ./estates
import ./mailbox { mail_to, mailed_code }
import ./main { play }
import ./people
import ./reset
import ./roles { Role }
import ./village { Village, area, assign, holdings, invite_olli }

// Returns someone whom the admin has invited, and their account's id.
pub fn invited(name: Str, role: Role = :landowner) -> (TestClient, Text) {
  (admin, since) = (signed_in("admin"), checkpoint())
  admin.send(Server.people.invite(name, "{name.lower_ascii()}@example.com", role))
  anonymous().send(Server.reset.set_password(mailed_code(name, since), "a-password"))
  (signed_in(name), id_of(admin, name))
}

pub fn id_of(staff: TestClient, name: Str) -> Text {
  everyone = staff.send(Server.people.list())
  copy (everyone.first_where(it => it.email == "{name.lower_ascii()}@example.com")
    else panic("not listed")).id
}

test "an admin invites someone as a planner, demotes them, and disables them"
    with scenarios, test_tabs {
  play(() => {
    (office, since) = (signed_in("admin").open_tab("/account"), checkpoint())
    office.click("People")
    office.click("Invite someone")
    office.type("Their name", "ann")
    office.type("Their email", "ann@example.com")
    office.type("Their role", "planner")
    office.click("Invite")
    anonymous().send(Server.reset.set_password(mailed_code("ann", since), "a-password"))

    ann = signed_in("ann")
    expect ann.send(Server.people.list()).size == 2
    office.click("Change ann@example.com")
    office.click("Make landowner")
    expect ann.send(Server.people.list()) fails e and e.kind is :forbidden
    office.click("Change ann@example.com")
    office.click("Disable")
    expect ann.send(Server.people.list()) fails e and e.kind is :signed_out
  })
}

test "planners can't give a role, or change their equals or an admin" with scenarios {
  play(() => {
    ((ann, _), _) = (invited("ann", :planner), invited("bo", :planner))
    inviting = Server.people.invite("cy", "cy@example.com", :planner)
    expect ann.send(inviting) fails e and e.kind is :forbidden
    for person in ann.send(Server.people.list()) {
      expect ann.send(Server.people.set_disabled(person.id, true)) fails e and e.kind is :forbidden
    }
  })
}

test "an admin can disable another, even the first, but not themselves" with scenarios {
  play(() => {
    ((ann, ann_id), first) = (invited("ann", :admin), signed_in("admin"))
    ann.send(Server.people.set_disabled(id_of(ann, "admin"), true))
    expect first.send(Server.people.list()) fails e and e.kind is :signed_out
    expect ann.send(Server.people.set_disabled(ann_id, true)) fails e and e.kind is :forbidden
  })
}

fn invite_at_farm(planner: TestClient, name: Str) {
  planner.send(Server.people.invite(name, "farm@example.com", :landowner))
}

fn names_on_map(planner: TestClient) -> List<(Text, Int)> {
  planner.send(Server.estates.map()).owners.map(owner => (copy owner.name, owner.square_count))
}

test "an invitee who has land can be invited again, but not under another name"
    with scenarios, test_tabs {
  play(() => {
    ((pia, _), invited_at) = (invited("Pia", :planner), checkpoint())
    invite_at_farm(pia, "Matti")
    var code = mailed_code("farm", invited_at)
    assign(pia, area("G3", "H4"), id_of(pia, "farm"))

    (tab, since) = (pia.open_tab("/people"), checkpoint())
    tab.click("Invite someone")
    tab.type("Their name", "Liisa")
    tab.type("Their email", "farm@example.com")
    tab.click("Invite")
    wait(1m)
    expect names_on_map(pia) == [("Matti", 4)] and mail_to("farm", since).is_empty()
    expect tab.has_text(css("dialog"), "That address belongs to Matti")

    if each(false, true) {
      invite_at_farm(pia, "Matti")
      new_code = mailed_code("farm", since)
      expect new_code != code
      code = new_code
    }

    anonymous().send(Server.reset.set_password(code, "a-password"))
    expect signed_in("farm").send(Server.account.me()).name == "Matti"
  })
}

test "an invitation that's refused for its name gives no role" with scenarios {
  play(() => {
    admin = signed_in("admin")
    _ = invite_olli(admin, [at("A1")])
    everyone = admin.send(Server.people.list())
    expect admin.send(Server.people.invite("Liisa", "olli@example.com", :admin)) fails e
      and e.field == "email"
    expect admin.send(Server.people.list()) == everyone
  })
}

test "nobody takes over an invitee's land by creating an account at their address" with scenarios {
  play(() => {
    (pia, invited_at) = (Village().pia, checkpoint())
    invite_at_farm(pia, "Matti")
    assign(pia, area("G3", "H4"), id_of(pia, "farm"))
    _ = mailed_code("farm", invited_at)

    since = checkpoint()
    _ = anonymous().post_call(Server.account.join("Liisa", "farm@example.com", "a-password", none))
    code = mailed_code("farm", since)
    expect anonymous()
        .send(Server.account.join("Liisa", "farm@example.com", "a-password", code)) fails e
      and e.message.starts_with("You've already been invited.")
    expect names_on_map(pia) == [("Aino", 8), ("Eero", 2), ("Matti", 4), ("Sari", 5)]
  })
}

test "an invitee who has no land can be invited under another name" with scenarios {
  play(() => {
    (pia, _) = invited("Pia", :planner)
    for name in ["Mati", "Matti"] { invite_at_farm(pia, name) }
    invitees = pia.send(Server.people.list()).filter(person => person.is_invited)
    expect invitees.map(person => copy person.name) == ["Matti"]
  })
}

test "an invitee's name and address are recognized in any case, and the map keeps its spelling"
    with scenarios {
  play(() => {
    (pia, _) = invited("Pia", :planner)
    invite_at_farm(pia, "Matti")
    assign(pia, area("G3", "H4"), id_of(pia, "farm"))
    invite_at_farm(pia, "matti ")
    expect pia.send(Server.people.invite("Liisa", "Farm@Example.com", :landowner)) fails e
      and e.message.contains("belongs to Matti")
    expect names_on_map(pia) == [("Matti", 4)]
  })
}

test "an owner can't be disabled until their land is taken away" with scenarios, test_tabs {
  play(() => {
    Village { pia, aino, aino_id, .. } = Village()
    tab = pia.open_tab("/people")
    tab.click("Change aino@example.com")
    tab.click("Disable")
    expect tab.is_visible("They still have land on the map. Take that away first.")
    expect aino.send(Server.account.me()).has_land

    assign(pia, area("A1", "B2") + area("D1", "E2"), none)
    pia.send(Server.people.set_disabled(aino_id, true))
    expect aino.send(Server.account.me()) fails e and e.kind is :signed_out
  })
}

test "of giving someone land and disabling them at once, only one is let through" with scenarios {
  play(() => {
    (admin, (_, id)) = (signed_in("admin"), invited("Olli"))
    requests = [
      admin.new_call(Server.estates.assign(holdings(admin, [at("A1")]), id)),
      admin.new_call(Server.people.set_disabled(id, true)),
    ]

    replies = simulate(only: [], () => tasks.map_index(2, i => requests[i].send()))
    expect replies.count(reply => reply.status() == 200) == 1
    expect admin.send(Server.people.list()).all(it => not it.is_disabled or it.square_count == 0)
  })
}

test "someone who is only invited can have land, and isn't deleted while they do" with scenarios {
  play(() => {
    admin = signed_in("admin")
    olli_id = invite_olli(admin, [at("A1")])
    expect admin.send(Server.people.withdraw(olli_id)) fails e
      and e.message.contains("still have land")
    assign(admin, [at("A1")], none)
    admin.send(Server.people.withdraw(olli_id))
  })
}
