import test_tabs { css }
import server/scenarios { wait }
import ../share/grid { at }
import ./account { signed_in }
import ./courses
import ./main { play }
import ./village { Village, answering, course_on, open_all }

with scenarios, test_tabs

test "the coming courses are listed by date and counted, and a past one is kept apart" {
  play(() => {
    Village { pia, aino, eero, .. } = Village()
    open_all(aino, 1, 12)
    open_all(eero, 1, 10)
    aino.send(answering(:crops, [at("E1")], 12, 12))
    for (day, name) in [(12, "Relay"), (1, "Opener"), (10, "Sprint"), (13, "Night"), (11, "Long")] {
      _ = pia.send(Server.courses.add(course_on(day, name)))
    }

    wait(14h)
    tab = pia.open_tab("/")
    expect tab.texts(css(".stats div")) == ["Cleared 1", "Waiting 2", "Blocked 1"]
    expect tab.texts(css("tbody tr")) == [
      "Sprint Wed, Mar 10, 2027 Cleared 2 of 2",
      "Long Thu, Mar 11, 2027 Waiting 1 of 2 Eero",
      "Relay Fri, Mar 12, 2027 Blocked 1 of 2",
      "Night Sat, Mar 13, 2027 Waiting 0 of 2 Aino, Eero",
    ]
    tab.click("Past")
    expect tab.texts(css("tbody tr")) == ["Opener Mon, Mar 1, 2027"]
  })
}

test "a new club is shown how to begin" {
  play(() => {
    tab = signed_in("admin").open_tab("/")
    tab.click("Draw the map")
    expect tab.address() == "/map"
  })
}
