import test_tabs { css }
import server/scenarios { wait }
import ../share/grid { at }
import ./main { play }
import ./reports
import ./village { Village, answering, open_all }

with scenarios, test_tabs

test "planners, and only they, see every answer that isn't over" {
  play(() => {
    Village { pia, aino, eero, sari, .. } = Village()
    eero.send(answering(:hunting, [at("C2")], 10, 12, note: "Elk hunt"))
    open_all(sari, 1, 2)
    open_all(aino, 1, 1)
    wait(14h)
    expect pia.open_tab("/answers").texts(css("tbody tr")) == [
      "Sari Open Mar 1 – Mar 2, 2027 5 squares",
      "Eero Closed for hunting Mar 10 – Mar 12, 2027 C2 Elk hunt",
    ]
    expect aino.send(Server.reports.current_answers()) fails e and e.kind is :forbidden
  })
}
