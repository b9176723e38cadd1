import test_tabs { BrowserTab, css }
import server/scenarios { becomes_true, wait }
import ./courses
import ./events
import ./main { play }
import ./village { Village, add_course, answering, area, march, open_all, with_an_event }

with scenarios, test_tabs

fn courses_on(tab: BrowserTab) -> List<Text> { tab.texts(css(".event-courses li")) }

test "an event is as bad as its worst course, and it and its courses link to each other" {
  play(() => {
    (Village { pia, eero, sari, .. }, _) = with_an_event()
    tab = pia.open_tab("/courses")
    expect tab.texts(css(".events tbody tr")) == ["Spring meet Wed, Mar 10, 2027 Waiting 2"]
    tab.click("Spring meet")
    expect tab.has_text(css(".summary"), "Not cleared yet. 0 of 2 courses can be run.")

    open_all(eero, 1, 31)
    expect becomes_true(15s, () => tab.has_text(css(".summary"), "Not cleared yet. 1 of 2"))
    sari.send(answering(:hunting, area("A3", "E3"), 10, 10))
    expect becomes_true(15s, () => tab.has_text(css(".summary"), "Blocked. 1 of 2"))
    expect courses_on(tab) == ["Short 4 steps Cleared", "Long 0 of 2 legs can be run Blocked"]

    tab.click("Long")
    tab.click("Spring meet")
    tab.click(css("nav [aria-current]", text: "Courses"))
    expect tab.texts(css(".events tbody tr")) == ["Spring meet Wed, Mar 10, 2027 Blocked 2"]
  })
}

test "coming events are listed the soonest first, and past ones the latest first" {
  play(() => {
    Village { pia, aino, .. } = Village()
    for day in [4, 1, 3, 2] {
      _ = pia.send(Server.events.add("Meet {day}", [add_course(pia, "Kids", day, ["A1", "B1"])]))
    }

    open_all(aino, 2, 3)
    wait(48h)
    tab = pia.open_tab("/courses")
    expect tab.texts(css(".events tbody tr"))
      == ["Meet 3 Wed, Mar 3, 2027 Cleared 1", "Meet 4 Thu, Mar 4, 2027 Waiting 1"]
    tab.click("Past")
    expect tab.texts(css(".events tbody tr"))
      == ["Meet 2 Tue, Mar 2, 2027 Cleared 1", "Meet 1 Mon, Mar 1, 2027 Waiting 1"]
  })
}

test "a planner makes an event from one day's courses, renames it, adds to it and deletes it" {
  play(() => {
    (Village { pia, .. }, _) = with_an_event()
    ids = [("Kids", 10), ("Open", 10), ("Night", 11), ("Trail", 10)].map(
      ((name, day)) => add_course(pia, name, day, ["A1", "B1"])
    )
    tab = pia.open_tab("/courses")
    tab.click("New event")
    tab.type("Name", "Family day")
    tab.click("Save event")
    expect tab.screen().contains("Pick 1 to 20 courses that share a day.")
    tab.type("Its courses", "Kids")
    tab.click(css("[role=option]"))
    tab.type("Its courses", "2027")
    expect tab.texts(css("[role=option]"))
      == ["Open · Wed, Mar 10, 2027", "Trail · Wed, Mar 10, 2027"]
    tab.click(css("[role=option]", text: "Open · Wed, Mar 10, 2027"))
    tab.click("Save event")
    expect courses_on(tab) == ["Kids 1 step Cleared", "Open 1 step Cleared"]

    expect tab.texts(css("option")) == ["Choose…", "Trail"]
    tab.type("Another course of this day", ids[3])
    tab.click("Add to the event")
    expect courses_on(tab).size == 3 and not tab.is_visible("Add to the event")

    tab.click("Edit")
    tab.type("Name", "Juniors' day")
    tab.click("Save event")
    expect tab.texts(css("h1")) == ["Juniors' day"]

    tab.click("Delete")
    tab.click("Delete event")
    expect tab.texts(css(".events tbody a")) == ["Spring meet"]
    expect pia.send(Server.events.free_courses()).size == 4
  })
}

test "a planner is asked before taking out an event's last course" {
  play(() => {
    (Village { pia, .. }, meet) = with_an_event()
    tab = pia.open_tab("/events/{meet.id}")
    for name in ["Long", "Short"] { tab.click("Take out {name}") }
    expect tab.has_text(css("dialog"), "the event will go too")
    tab.click("Take it out")
    expect tab.address() == "/courses" and tab.count(css(".events")) == 0
    expect pia.send(Server.courses.coming()).map(it => it.date) == [march(10), march(10)]
  })
}
