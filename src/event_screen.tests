import test_tabs { BrowserTab, css }
import server/scenarios { becomes_true, wait }
import ./events
import ./main { play }
import ./village { Village, add_course, answering, area, open_all, with_an_event }

with scenarios, test_tabs

fn courses_on(tab: BrowserTab) -> List<Text> { tab.texts(css(".event-courses li")) }

test "an event is as bad as its worst course, and it and its courses link to each other" {
  play(() => {
    (Village { pia, eero, sari, .. }, _) = with_an_event()
    tab = pia.open_tab("/courses")
    expect tab.texts(css(".events tbody tr")) == ["Spring meet Wed, Mar 10, 2027 Waiting 2"]
    tab.click("Spring meet")
    expect tab.has_text(css(".summary"), "Not cleared yet. 0 of 2 courses can be run.")

    open_all(eero, 1, 31)
    expect becomes_true(15s, () => tab.has_text(css(".summary"), "Not cleared yet. 1 of 2"))
    sari.send(answering(:hunting, area("A3", "E3"), 10, 10))
    expect becomes_true(15s, () => tab.has_text(css(".summary"), "Blocked. 1 of 2"))
    expect courses_on(tab) == ["Short 4 steps Cleared", "Long 0 of 2 legs can be run Blocked"]

    tab.click("Long")
    tab.click("Spring meet")
    tab.click(css("nav [aria-current]", text: "Courses"))
    expect tab.texts(css(".events tbody tr")) == ["Spring meet Wed, Mar 10, 2027 Blocked 2"]
  })
}

test "coming events are listed the soonest first, and past ones the latest first" {
  play(() => {
    Village { pia, aino, .. } = Village()
    for day in [4, 1, 3, 2] {
      _ = pia.send(Server.events.add("Meet {day}", [add_course(pia, "Kids", day, ["A1", "B1"])]))
    }

    open_all(aino, 2, 3)
    wait(48h)
    tab = pia.open_tab("/courses")
    expect tab.texts(css(".events tbody tr"))
      == ["Meet 3 Wed, Mar 3, 2027 Cleared 1", "Meet 4 Thu, Mar 4, 2027 Waiting 1"]
    tab.click("Past")
    expect tab.texts(css(".events tbody tr"))
      == ["Meet 2 Tue, Mar 2, 2027 Cleared 1", "Meet 1 Mon, Mar 1, 2027 Waiting 1"]
  })
}
