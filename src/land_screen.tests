import test_tabs { BrowserTab, css }
import server/scenarios { wait }
import ../share/grid { at }
import ./account { joined, signed_in }
import ./answers
import ./estates
import ./event_reports
import ./main { play, restart }
import ./village {
  Village, answering, area, assign, holdings, open_all, own_answers, taking_back_day,
}

with scenarios, test_tabs

fn answer_by_form(tab: BrowserTab, choice: Str, first: Str, last: Str = "") {
  tab.click(css("input[value={choice}]"))
  tab.type("First day", first)
  tab.type("Last day, if later", last)
  tab.click("Save my answer")
}

test "an owner opens their land and closes their fields, and the map shows each day" {
  play(() => {
    Village { pia, aino, .. } = Village()
    pia.send(Server.estates.set_terrain(holdings(pia, area("A2", "C2")), :field))
    tab = aino.open_tab("/land")
    expect tab.count(css(".square.unanswered")) == 8
    tab.click("All my land")
    answer_by_form(tab, "open", "2027-03-05", "2027-03-31")
    tab.click("My forest")
    expect tab.is_visible("Selected: 6 squares")
    tab.click("My fields")
    answer_by_form(tab, "crops", "2027-03-10")
    expect tab.count(css(".square.open")) == 6 and tab.is_visible("B2, field, closed")
    expect tab.texts(css(".answers li > div")) == [
      "Mar 5 – Mar 31, 2027 Open 8 squares A closure of yours wins where it overlaps this.",
      "Wed, Mar 10, 2027 Closed for crops A2, B2",
    ]

    tab.type("Showing", "2027-03-11")
    expect tab.count(css(".square.open")) == 8
  })
}

test "each piece of an owner's land is outlined, and labeled as theirs" {
  play(() => {
    tab = Village().aino.open_tab("/land")
    expect tab.texts(css(".estate-name")) == ["Yours", "Yours"]
    expect tab.count(css(".boundary-left")) == 6 and tab.count(css(".boundary-top")) == 4
  })
}

test "taking back a closure lets the permission under it count" {
  play(() => {
    eero = Village().eero
    open_all(eero, 1, 31)
    eero.send(answering(:hunting, [at("C1")], 9, 12))
    tab = eero.open_tab("/land?day=2027-03-10")
    expect tab.is_visible("C1, forest, closed")
    tab.click("Take back: Closed for hunting, Mar 9 – Mar 12, 2027")
    tab.click("Take it back")
    expect tab.is_visible("C1, forest, open") and tab.count(css(".answers li")) == 1
  })
}

test "an owner's mistakes are explained" {
  play(() => {
    tab = Village().eero.open_tab("/land")
    tab.click("A1, forest, not yours")
    answer_by_form(tab, "open", "2027-03-10")
    expect tab.is_visible("Pick some of your squares on the map first.")
    tab.click("C1, forest, no answer")
    answer_by_form(tab, "open", "2027-02-10")
    expect tab.is_visible("That day has already passed.")
    answer_by_form(tab, "open", "2027-03-10", "2027-03-09")
    expect tab.is_visible("The last day can't be before the first.")
    expect tab.count(css(".answers li")) == 0
  })
}

test "an answer is saved once, whatever the network does" {
  play(() => {
    tab = Village().eero.open_tab("/land")
    tab.click("All my land")
    tab.set_network(each(:lost_request(1), :lost_reply(1), :repeat(5s)))
    answer_by_form(tab, "open", "2027-03-10")
    wait(45s)
    expect tab.texts(css(".answers li > div")) == ["Wed, Mar 10, 2027 Open C1, C2"]
  })
}

test "an owner is told if a square changed hands while their answer was on its way" {
  play(() => {
    Village { pia, eero, sari_id, .. } = Village()
    open_all(eero, 20, 20)
    tab = eero.open_tab("/land")
    tab.click("All my land")
    tab.set_network(:late_request(2s))
    answer_by_form(tab, "open", "2027-03-10")
    assign(pia, [at("C2")], sari_id)
    wait(20s)
    expect tab.is_visible("C2 isn't your land, so you can't open or close it.")
    expect tab.is_visible("No longer yours: C2.")
  })
}

test "an owner is told that their permission no longer counts for a square that has come back" {
  play(() => {
    (Village { pia, eero, eero_id, sari_id, .. }, course_id) = village.with_a_course()
    open_all(eero, 1, 31)
    for owner_id in [sari_id, eero_id] { assign(pia, [at("C1")], owner_id) }
    tab = eero.open_tab("/land")
    expect tab.is_visible("C1, forest, no answer") and tab.is_visible("C2, forest, open")
    expect tab.texts(css(".answers .warning"))
      == ["This permission no longer counts for C1, since that land has changed hands."]

    course = pia.open_tab("/courses/{course_id}")
    expect course.is_visible("Cleared. Every leg has a permitted route, 6 steps in all.")
    expect course.texts(css(".given li")) == ["Aino Open 8 squares", "Eero Open C2"]
  })
}

test "a newcomer is told how to get land" {
  play(() => {
    expect joined("olli").open_tab("/").is_visible("You have no land on the map yet")
  })
}

test "a planner who is given land gets an owner's screens too" {
  play(() => {
    Village { pia, pia_id, .. } = Village()
    expect not pia.open_tab("/").is_visible("My land")
    assign(signed_in("admin"), [at("L10")], pia_id)
    expect pia.open_tab("/").is_visible("My land")
  })
}

test "a closure is for the day that's showing" {
  play(() => {
    (Village { pia, eero, .. }, course_id) = village.with_a_course()
    open_all(eero, 1, 31)
    tab = eero.open_tab("/land")
    tab.type("Showing", "2027-03-10")
    tab.click("All my land")
    tab.click(css("input[value=hunting]"))
    tab.click("Save my answer")
    expect tab.texts(css(".answers li > div"))[1] == "Wed, Mar 10, 2027 Closed for hunting C1, C2"
    expect pia.open_tab("/courses/{course_id}").has_text(css(".summary"), "It's waiting for Sari.")
  })
}

// Each but `type_first_day` can change the day that's showing.
type Move = show_day | show_answer | follow_link | type_first_day | save

test "an answer is for the day that's showing, unless another was typed since the last save" {
  set_time_limit(5m)
  play(() => {
    eero = Village().eero
    eero.send(answering(:open, [at("C1")], 25, 25))
    tab = eero.open_tab("/land?day=2027-03-05")
    var typed: Text? = none
    for index, move in [each(Move.all), each(Move.all), each(Move.all), :save] {
      day: Text = "2027-03-1{index}"
      match move {
        :show_day => tab.type("Showing", day)
        :show_answer => tab.click("C1")
        :follow_link => tab.click(css("nav a", text: "My land"))
        :type_first_day => {
          tab.type("First day", day)
          typed = day
        }
        :save => {
          meant = typed.take() else tab.value("Showing")
          tab.click("All my land")
          tab.click(css("input[value=hunting]"))
          tab.click("Save my answer")
          newest = eero.send(Server.answers.my_land()).answers.max_by(it => it.id)
          expect newest is some(it) and "{it.answer.first_day}" == meant
        }
      }
    }
  })
}

test "a permission that was split while its owner was confirming isn't half taken back" {
  play(() => {
    eero = Village().eero
    open_all(eero, 1, 31)
    tab = eero.open_tab("/land")
    tab.click("Take back: Open, Mar 1 – Mar 31, 2027")
    eero.send(taking_back_day(own_answers(eero)[0], 10))
    wait(each(0s, 20s))
    tab.click("Take it back")
    expect tab.is_visible("Some of that answer has been taken back already. Look again first.")
    wait(20s)
    expect own_answers(eero).size == 2 and tab.count(css(".answers li")) == 2
  })
}

fn take_back_day(tab: BrowserTab, day: Str) {
  tab.type("Day to take back", day)
  tab.click("Take that day back")
}

test "an owner spares the club one day of the hunting season, and opens it from her request" {
  set_time_limit(5m)
  play(() => {
    (Village { pia, sari, .. }, meet) = village.with_an_event()
    sari.send(answering(:hunting, area("A3", "E3"), 1, 31, note: "Moose"))
    expect pia.send(Server.event_reports.coming())[0].verdict == :blocked
    tab = sari.open_tab("/land?day=2027-03-10")
    tab.click("Take back a day: Closed for hunting, Mar 1 – Mar 31, 2027")
    take_back_day(tab, "2027-03-10")
    expect tab.count(css("dialog")) == 0 and tab.count(css(".square.unanswered")) == 5

    planner = pia.open_tab("/events/{meet.id}")
    expect planner.has_text(css(".summary"), "Not cleared yet.")
    expect planner.texts(css(".silent li p")) == ["Sari Needed", "Eero"]
    expect ["Tue, Mar 9, 2027: Blocked", "Thu, Mar 11, 2027: Blocked"].all(
      words => planner.is_visible(words)
    )

    tab.visit("/requests")
    tab.click("Open my land on Wed, Mar 10, 2027")
    if each(false, true) { restart() }

    planner.reload()
    expect planner.is_visible("Cleared. Every course can be run.")
    planner.visit("/answers")
    expect planner.texts(css("tbody tr")).filter(row => row.starts_with("Sari Closed")) == [
      "Sari Closed for hunting Mar 1 – Mar 9, 2027 5 squares Moose",
      "Sari Closed for hunting Mar 11 – Mar 31, 2027 5 squares Moose",
    ]

    tab.visit("/land")
    expect tab.texts(css(".answers li > div")) == [
      "Mar 1 – Mar 9, 2027 Closed for hunting 5 squares “Moose”",
      "Wed, Mar 10, 2027 Open 5 squares",
      "Mar 11 – Mar 31, 2027 Closed for hunting 5 squares “Moose”",
    ]
  })
}

test "an owner is told why a day can't be taken back, even on a screen that's out of date" {
  play(() => {
    sari = Village().sari
    sari.send(answering(:closed, area("A3", "E3"), 10, 12))
    tab = sari.open_tab("/land")
    tab.click("Take back a day: Closed, Mar 10 – Mar 12, 2027")
    take_back_day(tab, "2027-02-28")
    expect tab.has_text(css("dialog"), "That day has already passed.")
    take_back_day(tab, "2027-03-13")
    expect tab.has_text(css("dialog"), "That isn't one of this answer's days.")

    day = each(10, 11)
    sari.send(taking_back_day(own_answers(sari)[0], day))
    take_back_day(tab, "2027-03-{day}")
    wait(20s)
    expect tab.has_text(css("dialog"), "taken back already.")
    tab.click("Cancel")
    left: List<Text> = if day == 10 {
      ["Mar 11 – Mar 12, 2027"]
    } else {
      ["Wed, Mar 10, 2027", "Fri, Mar 12, 2027"]
    }

    expect tab.texts(css(".answers strong")) == left
  })
}

test "a day is taken back once, whatever the network does" {
  play(() => {
    eero = Village().eero
    open_all(eero, 1, 31)
    tab = eero.open_tab("/land")
    tab.click("Take back a day: Open, Mar 1 – Mar 31, 2027")
    tab.set_network(each(:lost_request(1), :lost_reply(1), :repeat(5s)))
    take_back_day(tab, "2027-03-10")
    wait(45s)
    expect tab.count(css("dialog")) == 0
    expect tab.texts(css(".answers strong")) == ["Mar 1 – Mar 9, 2027", "Mar 11 – Mar 31, 2027"]
  })
}
