import calls { Edit }
import test_tabs { BrowserTab, css }
import server/scenarios { TestClient, becomes_true, checkpoint, wait }
import ./courses
import ./events { EventDetails }
import ./main { play, restart }
import ./requests
import ./village { Village, add_course, answering, area, march, open_all, with_an_event }

with scenarios, test_tabs

fn courses_on(tab: BrowserTab) -> List<Text> { tab.texts(css(".event-courses li")) }

test "an event is as bad as its worst course, and it and its courses link to each other" {
  play(() => {
    (Village { pia, eero, sari, .. }, _) = with_an_event()
    tab = pia.open_tab("/courses")
    expect tab.texts(css(".events tbody tr")) == ["Spring meet Wed, Mar 10, 2027 Waiting 2"]
    tab.click("Spring meet")
    expect tab.has_text(css(".summary"), "Not cleared yet. 0 of 2 courses can be run.")

    open_all(eero, 1, 31)
    expect becomes_true(15s, () => tab.has_text(css(".summary"), "Not cleared yet. 1 of 2"))
    sari.send(answering(:hunting, area("A3", "E3"), 10, 10))
    expect becomes_true(15s, () => tab.has_text(css(".summary"), "Blocked. 1 of 2"))
    expect courses_on(tab) == ["Short 4 steps Cleared", "Long 0 of 2 legs can be run Blocked"]

    tab.click("Long")
    tab.click("Spring meet")
    tab.click(css("nav [aria-current]", text: "Courses"))
    expect tab.texts(css(".events tbody tr")) == ["Spring meet Wed, Mar 10, 2027 Blocked 2"]
  })
}

test "coming events are listed the soonest first, and past ones the latest first" {
  play(() => {
    Village { pia, aino, .. } = Village()
    for day in [4, 1, 3, 2] {
      _ = pia.send(Server.events.add("Meet {day}", [add_course(pia, "Kids", day, ["A1", "B1"])]))
    }

    open_all(aino, 2, 3)
    wait(48h)
    tab = pia.open_tab("/courses")
    expect tab.texts(css(".events tbody tr"))
      == ["Meet 3 Wed, Mar 3, 2027 Cleared 1", "Meet 4 Thu, Mar 4, 2027 Waiting 1"]
    tab.click("Past")
    expect tab.texts(css(".events tbody tr"))
      == ["Meet 2 Tue, Mar 2, 2027 Cleared 1", "Meet 1 Mon, Mar 1, 2027 Waiting 1"]
  })
}

test "a planner makes an event from one day's courses, renames it, adds to it and deletes it" {
  play(() => {
    (Village { pia, .. }, _) = with_an_event()
    ids = [("Kids", 10), ("Open", 10), ("Night", 11), ("Trail", 10)].map(
      ((name, day)) => add_course(pia, name, day, ["A1", "B1"])
    )
    tab = pia.open_tab("/courses")
    tab.click("New event")
    tab.type("Name", "Family day")
    tab.click("Save event")
    expect tab.screen().contains("Pick 1 to 20 courses that share a day.")
    tab.type("Its courses", "Kids")
    tab.click(css("[role=option]"))
    tab.type("Its courses", "2027")
    expect tab.texts(css("[role=option]"))
      == ["Open · Wed, Mar 10, 2027", "Trail · Wed, Mar 10, 2027"]
    tab.click(css("[role=option]", text: "Open · Wed, Mar 10, 2027"))
    tab.click("Save event")
    expect courses_on(tab) == ["Kids 1 step Cleared", "Open 1 step Cleared"]

    expect tab.texts(css("option")) == ["Choose…", "Trail"]
    tab.type("Another course of this day", ids[3])
    tab.click("Add to the event")
    expect courses_on(tab).size == 3 and not tab.is_visible("Add to the event")

    tab.click("Edit")
    tab.type("Name", "Juniors' day")
    tab.click("Save event")
    expect tab.texts(css("h1")) == ["Juniors' day"]

    tab.click("Delete")
    tab.click("Delete event")
    expect tab.texts(css(".events tbody a")) == ["Spring meet"]
    expect pia.send(Server.events.free_courses()).size == 4
  })
}

test "a planner is asked before taking out an event's last course" {
  play(() => {
    (Village { pia, .. }, meet) = with_an_event()
    tab = pia.open_tab("/events/{meet.id}")
    for name in ["Long", "Short"] { tab.click("Take out {name}") }
    expect tab.has_text(css("dialog"), "the event will go too")
    tab.click("Take it out")
    expect tab.address() == "/courses" and tab.count(css(".events")) == 0
    expect pia.send(Server.courses.coming()).map(it => it.date) == [march(10), march(10)]
  })
}

test "a blocked event is moved as a whole to a day on which it's cleared, and nobody is mailed" {
  set_time_limit(5m)
  play(() => {
    (Village { pia, eero, sari, .. }, meet) = with_an_event()
    open_all(eero, 1, 31)
    sari.send(answering(:hunting, area("A3", "E3"), 10, 10))
    open_all(sari, 17, 17)
    wait(1m)
    (tab, since) = (pia.open_tab("/events/{meet.id}"), checkpoint())
    expect tab.is_visible("Blocked.") and courses_on(tab)[0] == "Short 4 steps Cleared"
    expect tab.texts(css(".days strong")) == List.filled_by(21, i => "{i + 3}")
    expect tab.texts(css(".days .success strong")) == ["17"]
    expect tab.texts(css(".days .danger strong")) == ["10"]
    expect tab.is_visible("Thu, Mar 11, 2027: Waiting")

    editor = pia.open_tab("/courses/{meet.long}/edit")
    editor.type("Date", "2027-03-17")
    editor.click("Save course")
    expect editor.screen().contains("This course is in Spring meet. Move the whole event")

    tab.click("Wed, Mar 17, 2027: Cleared")
    tab.click("Move event")
    expect tab.count(css("dialog")) == 0 and tab.address() == "/events/{meet.id}"
    if each(false, true) {
      restart()
      tab.reload()
    }

    wait(1m)
    expect tab.is_visible("Wed, Mar 17, 2027") and tab.is_visible("Cleared.")
    expect pia.send(Server.courses.coming()).map(it => it.date) == [march(17), march(17)]
    expect eero.send(Server.requests.mine()).map(it => it.date) == [march(17)]
    expect since.outgoing_calls("MAIL").is_empty()
  })
}

test "an event can be moved to today, but not to a day that has passed" {
  play(() => {
    (Village { pia, .. }, meet) = with_an_event()
    tab = pia.open_tab("/events/{meet.id}")
    tab.click("Move")
    tab.type("New date", "2027-02-28")
    tab.click("Move event")
    expect tab.has_text(css("dialog"), "That day has already passed.")
    tab.type("New date", "2027-03-01")
    tab.click("Move event")
    expect pia.send(Server.courses.coming()).map(it => it.date) == [march(1), march(1)]
  })
}

test "a past event is still cleared after its land is given away, and can't be changed" {
  play(() => {
    (Village { pia, sari, eero_id, .. }, meet) = with_an_event()
    open_all(sari, 10, 10)
    wait(264h)
    tab = pia.open_tab("/map")
    tab.click("A3, forest, Sari")
    tab.type("Owner", eero_id)
    tab.click("Assign")
    expect tab.is_visible("Take land from Sari?")
    tab.click("Change the map")
    expect tab.is_visible("A3, forest, Eero")

    tab.visit("/courses")
    tab.click("Past")
    expect tab.texts(css(".events tbody tr")) == ["Spring meet Wed, Mar 10, 2027 Cleared 2"]
    tab.click("Spring meet")
    expect courses_on(tab) == ["Short 8 steps Cleared", "Long 8 steps Cleared"]
    expect tab.is_visible("Cleared.") and tab.count(css("main button, .days")) == 0
    expect tab.is_visible(
      "This event's day has passed. It's shown with that day's map and answers."
    )

    seen = village.seen_event(pia, meet.id)
    expect pia.send(Server.events.move(seen, march(20))) fails e
      and e.message.contains("has passed")
    renamed = Edit.of(seen.value.details, EventDetails { name: "Relay" })
    expect pia.send(Server.events.change(meet.id, renamed)) fails e
      and e.message.contains("has passed")
    for change in [Server.events.take_out(seen, meet.long), Server.events.delete(seen)] {
      expect pia.send(change) fails e and e.message.contains("has passed")
    }
  })
}

test "a blocked event and its course advise a change through their own day, and not after it" {
  play(() => {
    (Village { pia, sari, .. }, meet) = with_an_event()
    pia.send(Server.events.add_course(meet.id, add_course(pia, "Kids", 10, ["A1", "C1"])))
    sari.send(answering(:hunting, area("A3", "E3"), 10, 10))
    pages: List<Text> = ["/events/{meet.id}", "/courses/{meet.long}"]
    wait(216h)
    expect pages.flat_map(page => summary_at(pia, page)) == [
      "Blocked. 0 of 3 courses can be run. Change a course, or try another day.",
      "Blocked. 0 of 2 legs can be run. Move a checkpoint, or try another day.",
    ]

    wait(48h)
    expect pages.flat_map(page => summary_at(pia, page))
      == ["Blocked. 0 of 3 courses can be run.", "Blocked. 0 of 2 legs can be run."]
    expect pages.all(page => not pia.open_tab(page).screen().contains("another day"))
  })
}

fn summary_at(planner: TestClient, page: Str) -> List<Text> {
  tab = planner.open_tab(page)
  summary = tab.texts(css(".summary"))
  tab.close()
  summary
}

test "one course, one leg and one step are each summed up in the singular" {
  play(() => {
    (Village { pia, eero, sari, .. }, meet) = with_an_event()
    tab = pia.open_tab("/events/{meet.id}")
    tab.click("Take out Long")
    expect tab.texts(css(".summary"))
      == ["Not cleared yet. 0 of 1 course can be run. It needs a yes from Eero."]
    expect courses_on(tab) == ["Short 0 of 1 leg can be run Waiting"]
    expect summary_at(pia, "/courses/{meet.short}")
      == ["Not cleared yet. 0 of 1 leg can be run. It's waiting for Eero."]

    eero.send(answering(:closed, area("C1", "C2"), 10, 10))
    sari.send(answering(:closed, area("C3", "C3"), 10, 10))
    expect summary_at(pia, "/events/{meet.id}")
      == ["Blocked. 0 of 1 course can be run. Change a course, or try another day."]
    expect summary_at(pia, "/courses/{add_course(pia, "Kids", 10, ["A1", "B1"])}")
      == ["Cleared. Every leg has a permitted route, 1 step in all."]
  })
}
