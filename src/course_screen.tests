import test_tabs { BrowserTab, css }
import time { Date }
import server/scenarios { becomes_true, wait }
import ../share/grid { at }
import ./courses { CourseDetails }
import ./main { play }
import ./village { Village, answering, area, assign, course_on, open_all, open_course }

with scenarios, test_tabs

fn line_of(tab: BrowserTab, verdict: Str) -> Text? {
  tab.attribute(css(".leg.{verdict}:nth-child(2) .line"), "points")
}

test "a closure reroutes a leg, and a second one blocks it, while the planner watches" {
  play(() => {
    Village { pia, aino, eero, sari, .. } = Village()
    for owner in [aino, copy eero, copy sari] { open_all(owner, 10, 10) }
    tab = open_course(pia, course_on(10))
    expect tab.is_visible("Cleared. Every leg has a permitted route, 5 steps in all.")
    expect line_of(tab, "cleared") == "5,5 15,5 25,5 35,5 45,5"

    eero.send(answering(:hunting, area("C1", "C2"), 10, 10))
    expect becomes_true(15s, () => tab.is_visible("8 steps: A1 B1 B2 B3 C3 D3 E3 E2 E1"))
    expect line_of(tab, "cleared") == "5,5 15,5 15,15 15,25 25,25 35,25 45,25 45,15 45,5"
    expect tab.is_visible("C1, forest, Eero, closed") and tab.count(css(".square.closed")) == 2

    sari.send(answering(:crops, [at("C3")], 10, 10))
    expect becomes_true(
      15s,
      () => tab.has_text(css(".summary"), "Blocked. 1 of 2 legs can be run."),
    )
    expect line_of(tab, "blocked") == "5,5 45,5" and tab.count(css(".cross")) == 1
    expect tab.texts(css(".legs li")) == [
      "Start → 1 A2 to A1 Cleared 1 step: A2 A1",
      "1 → Finish A1 to E1 Blocked Every way through crosses land that's closed or has no owner.",
    ]
  })
}

test "every owner who hasn't answered is listed, and those who are needed come first" {
  play(() => {
    Village { pia, aino, eero, sari, .. } = Village()
    aino.send(answering(:open, area("A1", "B2") + area("E1", "E2"), 10, 10))
    eero.send(answering(:hunting, area("C1", "C2"), 1, 10, note: "Elk hunt"))
    open_all(sari, 11, 11)
    tab = open_course(pia, course_on(10))
    expect tab.is_visible("Not cleared yet. 1 of 2 legs can be run. It's waiting for Sari.")
    expect tab.is_visible("A yes from Sari would open it.") and tab.count(css(".leg.waiting")) == 1
    expect tab.texts(css(".silent li > div"))
      == ["Sari Needed No answer for 5 of 5 squares", "Aino No answer for 2 of 8 squares"]
    expect tab.texts(css(".given li"))
      == ["Aino Open 6 squares", "Eero Closed for hunting C1, C2 “Elk hunt”"]
  })
}

test "a former owner's answer is shown only for the squares that they still have" {
  play(() => {
    Village { pia, eero, sari_id, .. } = Village()
    open_all(eero, 10, 10)
    assign(pia, [at("C2")], sari_id)
    expect open_course(pia, course_on(10)).texts(css(".given li")) == ["Eero Open C1"]
  })
}

test "a checkpoint that can't be reached is named, and one that's visited twice has both numbers" {
  play(() => {
    Village { pia, eero, .. } = Village()
    eero.send(answering(:closed, [at("C1")], 10, 10))
    tab = open_course(pia, CourseDetails {
      ..course_on(10),
      checkpoints: ["C1", "A1", "B2", "A1", "L9"].map(at),
    })

    expect tab.is_visible("C1 is closed.") and tab.is_visible("L9 has no owner to open it.")
    expect tab.texts(css(".symbol text")) == ["1/3", "2"]
    tab.click(css(".legs li:first-child button"))
    expect tab.count(css(".leg.faded")) == 3
  })
}

test "a course whose day has passed says so" {
  play(() => {
    pia = Village().pia
    id = pia.send(Server.courses.add(course_on(1)))
    wait(14h)
    tab = pia.open_tab("/courses/{id}")
    expect tab.has_text(css("main"), "This course's day has passed.")
    expect tab.is_visible("Copy") and not tab.is_visible("Edit") and not tab.is_visible("Delete")
  })
}

test "a planner finds a day on which a blocked course would be cleared, and moves it there" {
  play(() => {
    Village { pia, aino, eero, .. } = Village()
    open_all(aino, 1, 31)
    open_all(eero, 9, 12)
    aino.send(answering(:hunting, [at("E1")], 10, 11))
    tab = open_course(pia, course_on(10))
    expect tab.texts(css(".days strong")) == List.filled_by(21, i => "{i + 3}")
    expect tab.texts(css(".days .success strong")) == ["9", "12"]
    expect tab.texts(css(".days .danger strong")) == ["10", "11"]
    tab.click("Fri, Mar 12, 2027: Cleared")
    tab.click("Save course")
    expect tab.is_visible("Fri, Mar 12, 2027 · Planned by Pia") and tab.is_visible("Cleared.")
  })
}

test "a course on the calendar's last day can be shown" {
  play(() => {
    last_day = Date.of(9999, 12, 31) else panic("that's a date")
    tab = open_course(Village().pia, CourseDetails { ..course_on(10), date: last_day })
    expect tab.is_visible("Not cleared yet.")
  })
}

test "the start is a triangle, and the finish is a double circle" {
  play(() => {
    tab = open_course(Village().pia, course_on(10))
    expect tab.attribute(css(".symbol:has(path)"), "transform") == "translate(5 15)"
    expect tab.attribute(css(".symbol:has(circle + circle)"), "transform") == "translate(45 5)"
  })
}

test "a course can still be edited on its own day" {
  play(() => {
    expect open_course(Village().pia, course_on(1)).is_visible("Edit")
  })
}

fn labeled(tab: BrowserTab) -> List<Text> {
  area("A1", "E3").map(grid.name).filter(name => {
    tab.count(css(".square[aria-label^='{name},'] .estate-name")) == 1
  })
}

test "an owner's name moves out from under a checkpoint, if their land has room" {
  play(() => {
    checkpoints = ["A1", "B1", "C1", "A3"].map(at)
    tab = open_course(Village().pia, CourseDetails { ..course_on(10), checkpoints })
    expect labeled(tab) == ["D1", "A2", "C2", "B3"]
    expect tab.texts(css(".estate-name")) == ["Aino", "Aino", "Eero", "Sari"]

    tab.click("Edit")
    expect labeled(tab) == ["D1", "A2", "C2", "B3"]
    tab.click("C2, forest, Eero, no answer")
    expect labeled(tab) == ["C1", "D1", "A2", "B3"]
  })
}
