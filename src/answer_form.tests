// What the answer form holds when its owner comes back to it.
import test_tabs { BrowserTab, css }
import server/scenarios { TestClient, wait }
import ../share/grid { at }
import ./event_reports
import ./main { play }
import ./village { Village, answering, march, open_all, own_answers }

with scenarios, test_tabs

type Way = reload | new_tab | back | link

fn leave_and_return(owner: TestClient, edit tab: BrowserTab, way: Way, away: Duration = 2s) {
  wait(2s)  // The page stores what's typed a moment later.
  match way {
    :reload => {}
    :new_tab => tab.close()
    :back | :link => tab.click(css("nav a", text: "Requests"))
  }

  wait(away)
  match way {
    :reload => tab.reload()
    :new_tab => tab = owner.open_tab("/land")
    :back => tab.back()
    :link => tab.click(css("nav a", text: "My land"))
  }
}

fn days_in(tab: BrowserTab) -> (Text, Text) {
  (tab.value("First day"), tab.value("Last day, if later"))
}

fn is_empty(tab: BrowserTab) -> Bool {
  days_in(tab) == (tab.value("Showing"), "")
    and tab.count(css(".choices input:checked")) == 0
    and tab.value("Note to the planners") == ""
}

// The owner fills in the form, leaves it, and only fills it in again if it has come back empty.
fn answer_with_a_break(owner: TestClient, way: Way, fill_in: fn(BrowserTab)) {
  var tab = owner.open_tab("/land")
  fill_in(tab)
  leave_and_return(owner, edit tab, way)
  if is_empty(tab) { fill_in(tab) }
  tab.click("All my land")
  tab.click("Save my answer")
}

test "a closure that was begun before a reload is saved for the hunting day" {
  play(() => {
    (Village { pia, sari, .. }, _) = village.with_an_event()
    open_all(sari, 1, 31)
    answer_with_a_break(sari, each(Way.reload, Way.new_tab), tab => {
      tab.type("Showing", "2027-03-10")
      tab.click(css("input[value=hunting]"))
      tab.type("Note to the planners", "Moose")
    })

    expect own_answers(sari).map(it => (it.answer.first_day, it.answer.last_day))
      == [(march(1), march(31)), (march(10), march(10))]
    expect pia.send(Server.event_reports.coming())[0].verdict == :blocked
  })
}

test "a permission that was begun before a reload opens no earlier day" {
  play(() => {
    (Village { pia, sari, .. }, _) = village.with_an_event()
    answer_with_a_break(sari, :reload, tab => {
      tab.type("Showing", "2027-03-20")
      tab.click(css("input[value=open]"))
      tab.type("Last day, if later", "2027-03-22")
    })

    expect own_answers(sari).map(it => (it.answer.first_day, it.answer.last_day))
      == [(march(20), march(22))]
    expect pia.send(Server.event_reports.coming())[0].verdict == :waiting
  })
}

// Each way for the form to get its days.
type Dating = today | request | showing | old_answer | typed | typed_as_shown

fn form_with_days(owner: TestClient, dating: Dating) -> BrowserTab {
  owner.send(answering(:open, [at("C1")], 25, 25))
  tab = owner.open_tab(if dating == :request { "/land?day=2027-03-15" } else { "/land" })
  match dating {
    :today | :request => {}
    :showing => tab.type("Showing", "2027-03-10")
    :old_answer => tab.click("C1")
    :typed => {
      tab.type("First day", "2027-03-20")
      tab.type("Last day, if later", "2027-03-22")
    }
    :typed_as_shown => {
      for field in ["Showing", "First day"] { tab.type(field, "2027-03-10") }
      tab.type("Showing", "2027-03-11")
    }
  }

  tab
}

test "however an owner comes back to the form, it's for the days that they left, or it's empty" {
  set_time_limit(5m)
  play(() => {
    eero = Village().eero
    var tab = form_with_days(eero, each(Dating.all))
    tab.click(css("input[value=hunting]"))
    tab.type("Note to the planners", "Moose")
    left = days_in(tab)
    leave_and_return(eero, edit tab, each(Way.all), away: each(2s, 14h))  // That's past midnight.
    expect days_in(tab) == left or is_empty(tab)
  })
}

test "a note that isn't put back is quoted, so that its owner can copy it" {
  play(() => {
    eero = Village().eero
    var tab = form_with_days(eero, :showing)
    tab.type("Note to the planners", "Moose")
    leave_and_return(eero, edit tab, each(Way.reload, Way.new_tab, Way.back))
    expect is_empty(tab) and tab.has_text(css("#notices"), "Moose")
  })
}
