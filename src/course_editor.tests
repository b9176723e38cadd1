import calls { Edit, Seen }
import test_tabs { BrowserTab, css }
import server/scenarios { wait }
import ./account
import ./courses
import ./main { play }
import ./village { Village, course_on, march, open_all, open_course, pick }

with scenarios, test_tabs

fn leg_ends(tab: BrowserTab) -> List<Text> { tab.texts(css(".legs .muted")) }

test "a planner sees each leg's fate for the chosen day while entering a course" {
  play(() => {
    Village { pia, aino, eero, .. } = Village()
    open_all(aino, 10, 11)
    open_all(eero, 11, 11)
    tab = pia.open_tab("/courses/new")
    tab.type("Name", "Night relay")
    tab.type("Date", "2027-03-10")
    pick(tab, ["A2", "B1", "E3", "E3", "E1"])
    expect leg_ends(tab) == ["A2 to B1", "B1 to E1"]
    expect tab.texts(css(".legs .badge")) == ["Cleared", "Waiting"]
    tab.type("Date", "2027-03-11")
    expect tab.texts(css(".legs .badge")) == ["Cleared", "Cleared"]

    tab.set_network(:lost_reply(1))
    tab.click("Save course")
    wait(45s)
    expect tab.is_visible("Cleared. Every leg has a permitted route, 5 steps in all.")
    expect pia.send(Server.courses.coming()).map(it => it.name) == ["Night relay"]
  })
}

test "a planner's mistakes are explained, and what they picked stays" {
  play(() => {
    tab = Village().pia.open_tab("/courses/new")
    tab.type("Name", "Night relay")
    tab.type("Date", "2027-02-10")
    pick(tab, ["A1"])
    tab.click("Save course")
    expect tab.has_text(css("form"), "Pick 2 to 30 checkpoints on the map")
    pick(tab, ["B1"])
    tab.click("Save course")
    expect tab.is_visible("That day has already passed.") and leg_ends(tab) == ["A1 to B1"]
  })
}

test "checkpoints can be added, removed and put in another order" {
  play(() => {
    tab = open_course(Village().pia, course_on(10))
    tab.click("Edit")
    pick(tab, ["C3"])
    tab.click("Remove 1, A1")
    tab.focus("Move A2")
    for key in ["space", "right", "space"] { tab.press(key) }
    tab.click("Save course")
    expect tab.is_visible("Edit") and leg_ends(tab) == ["E1 to A2", "A2 to C3"]
  })
}

test "two planners' changes to one course are both kept" {
  play(() => {
    pia = Village().pia
    id = pia.send(Server.courses.add(course_on(10)))
    tab = pia.open_tab("/courses/{id}/edit")
    pick(tab, ["C3"])
    _ = account.signed_in("admin")
      .send(Server.courses.change(id, Edit.of(course_on(10), course_on(12))))
    wait(15s)
    tab.click("Save course")
    expect tab.address() == "/courses/{id}/edit"
    tab.click("Save course")
    saved = pia.send(Server.courses.one(id)).details
    expect saved.date == march(12) and saved.checkpoints.size == 4
  })
}

test "a course is copied to another day, and the copy is deleted" {
  play(() => {
    pia = Village().pia
    tab = open_course(pia, course_on(10))
    tab.click("Copy")
    tab.type("Date", "2027-03-17")
    tab.click("Save course")
    expect pia.send(Server.courses.coming()).map(it => it.date) == [march(10), march(17)]
    expect leg_ends(tab) == ["A2 to A1", "A1 to E1"]
    tab.click("Delete")
    tab.click("Delete course")
    expect pia.send(Server.courses.coming()).map(it => it.date) == [march(10)]
  })
}

test "a course that's half entered is still there after a look at the map" {
  play(() => {
    tab = Village().pia.open_tab("/courses/new")
    tab.type("Name", "Night relay")
    tab.type("Date", "2027-03-10")
    pick(tab, ["A2", "B1", "E1"])
    tab.click("Map")
    tab.back()
    expect leg_ends(tab) == ["A2 to B1", "B1 to E1"] and tab.value("Name") == "Night relay"
  })
}

type Editor = new | edit_course | move_course | copy_course
type Interruption = link_and_back | link_and_link | reload | closed_tab

fn address_of(editor: Editor, id: Str) -> Text {
  match editor {
    :new => "/courses/new"
    :edit_course => "/courses/{id}/edit"
    :move_course => "/courses/{id}/edit?date=2027-03-12"
    :copy_course => "/courses/{id}/copy"
  }
}

fn fill_in(tab: BrowserTab) {
  tab.type("Name", "Night relay")
  tab.type("Date", "2027-03-20")
  tab.type("Message to the landowners", "Forty runners")
  pick(tab, ["B3", "D3"])
}

fn all_entered(tab: BrowserTab) -> List<Text> {
  fields: List<Str> = ["Name", "Date", "Message to the landowners"]
  fields.map(field => tab.value(field)) + leg_ends(tab)
}

test "every course form keeps all that's entered, however the planner is interrupted" {
  set_time_limit(5m)
  play(() => {
    pia = Village().pia
    address = address_of(each(Editor.all), pia.send(Server.courses.add(course_on(10))))
    var tab = pia.open_tab(address)
    fill_in(tab)
    entered = all_entered(tab)
    match each(Interruption.all) {
      :link_and_back => {
        tab.click("Map")
        tab.back()
      }
      :link_and_link => {
        tab.click("Map")
        tab.visit(address)
      }
      :reload => tab.reload()
      :closed_tab => {
        tab.close()
        tab = pia.open_tab(address)
      }
    }

    expect all_entered(tab) == entered
  })
}

test "what's been saved or canceled doesn't come back in a course form" {
  set_time_limit(5m)
  play(() => {
    pia = Village().pia
    address = address_of(each(Editor.all), pia.send(Server.courses.add(course_on(10))))
    tab = pia.open_tab(address)
    untouched = all_entered(tab)
    fill_in(tab)
    (entered, button) = (all_entered(tab), each("Save course", "Cancel"))
    tab.click(button)
    tab.visit(address)
    if button == "Save course" and address.contains("/edit") {
      expect leg_ends(tab) == entered[3..]
    } else {
      expect all_entered(tab) == untouched
    }
  })
}

test "an unsaved draft doesn't override the day that a planner picks later" {
  play(() => {
    tab = open_course(Village().pia, course_on(10))
    tab.click("Edit")
    fill_in(tab)
    tab.back()
    tab.click("Sat, Mar 13, 2027: Waiting")
    expect tab.value("Date") == "2027-03-13"
    tab.click("Cancel")
    tab.click("Edit")
    expect tab.value("Name") == "Night relay"
  })
}

test "a draft can still be read after another planner has deleted its course" {
  play(() => {
    pia = Village().pia
    id = pia.send(Server.courses.add(course_on(10)))
    tab = pia.open_tab("/courses/{id}/edit")
    fill_in(tab)
    admin = account.signed_in("admin")
    admin.send(Server.courses.delete(Seen.of(admin.send(Server.courses.one(id)))))
    tab.reload()
    expect tab.screen().contains("no such course") and tab.screen().contains("Forty runners")
  })
}
