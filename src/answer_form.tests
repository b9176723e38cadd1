// What the answer form holds when its owner comes back to it.
import test_tabs { BrowserTab, css }
import server/scenarios { TestClient, wait }
import ./event_reports
import ./main { play }
import ./village { Village, march, open_all, own_answers }

with scenarios, test_tabs

type Way = reload | new_tab

fn leave_and_return(owner: TestClient, edit tab: BrowserTab, way: Way) {
  wait(2s)
  match way {
    :reload => tab.reload()
    :new_tab => {
      tab.close()
      tab = owner.open_tab("/land")
    }
  }
}

fn days_in(tab: BrowserTab) -> (Text, Text) {
  (tab.value("First day"), tab.value("Last day, if later"))
}

fn is_empty(tab: BrowserTab) -> Bool {
  days_in(tab) == (tab.value("Showing"), "")
    and tab.count(css(".choices input:checked")) == 0
    and tab.value("Note to the planners") == ""
}

// The owner fills in the form, leaves it, and only fills it in again if it has come back empty.
fn answer_with_a_break(owner: TestClient, way: Way, fill_in: fn(BrowserTab)) {
  var tab = owner.open_tab("/land")
  fill_in(tab)
  leave_and_return(owner, edit tab, way)
  if is_empty(tab) { fill_in(tab) }
  tab.click("All my land")
  tab.click("Save my answer")
}

test "a closure that was begun before a reload is saved for the hunting day" {
  play(() => {
    (Village { pia, sari, .. }, _) = village.with_an_event()
    open_all(sari, 1, 31)
    answer_with_a_break(sari, each(Way.reload, Way.new_tab), tab => {
      tab.type("Showing", "2027-03-10")
      tab.click(css("input[value=hunting]"))
      tab.type("Note to the planners", "Moose")
    })

    expect own_answers(sari).map(it => (it.answer.first_day, it.answer.last_day))
      == [(march(1), march(31)), (march(10), march(10))]
    expect pia.send(Server.event_reports.coming())[0].verdict == :blocked
  })
}

test "a permission that was begun before a reload opens no earlier day" {
  play(() => {
    (Village { pia, sari, .. }, _) = village.with_an_event()
    answer_with_a_break(sari, :reload, tab => {
      tab.type("Showing", "2027-03-20")
      tab.click(css("input[value=open]"))
      tab.type("Last day, if later", "2027-03-22")
    })

    expect own_answers(sari).map(it => (it.answer.first_day, it.answer.last_day))
      == [(march(20), march(22))]
    expect pia.send(Server.event_reports.coming())[0].verdict == :waiting
  })
}
