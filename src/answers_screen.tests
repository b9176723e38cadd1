import test_tabs { css }
import server/scenarios { wait }
import ../share/answer { Choice }
import ../share/grid { at }
import ./main { play }
import ./reports
import ./village { Village, answering, area, assign, open_all }

with scenarios, test_tabs

test "planners, and only they, see every answer that isn't over" {
  play(() => {
    Village { pia, aino, eero, sari, .. } = Village()
    eero.send(answering(:hunting, [at("C2")], 10, 12, note: "Elk hunt"))
    open_all(sari, 1, 2)
    open_all(aino, 1, 1)
    wait(14h)
    expect pia.open_tab("/answers").texts(css("tbody tr")) == [
      "Sari Open Mar 1 – Mar 2, 2027 5 squares",
      "Eero Closed for hunting Mar 10 – Mar 12, 2027 C2 Elk hunt",
    ]
    expect aino.send(Server.reports.current_answers()) fails e and e.kind is :forbidden
  })
}

test "planners see where an answer no longer counts, even if that's everywhere" {
  play(() => {
    Village { pia, eero, sari, eero_id, .. } = Village()
    open_all(eero, 1, 31)
    eero.send(answering(:crops, area("C1", "C2"), 1, 1))
    open_all(sari, 2, 3)
    wait(14h)
    assign(pia, area("A3", "E3") + [at("C1")], none)
    assign(pia, [at("C1")], eero_id)
    expect pia.open_tab("/answers").texts(css("tbody tr")) == [
      "Eero Open Mar 1 – Mar 31, 2027 C2 No longer counts for C1.",
      "Sari Open Mar 2 – Mar 3, 2027 No longer counts for A3, B3, C3, D3, E3.",
    ]
  })
}

test "an answer has lapsed just where its owner is told that it's lost or has ended" {
  play(() => {
    Village { pia, sari, eero_id, sari_id, .. } = Village()
    choice = each(Choice.open, :hunting)
    sari.send(answering(choice, area("A3", "C3"), 1, 31))
    assign(pia, area("A3", "B3"), eero_id)
    assign(pia, [at("B3")], sari_id)

    ended: List<Text> = if choice == :open {
      ["This permission no longer counts for B3, since that land has changed hands."]
    } else {
      []
    }

    expect sari.open_tab("/land").texts(css(".answers .warning"))
      == [Text("No longer yours: A3.")] + ended
    lapsed = if choice == :open { "A3, B3" } else { "A3" }
    expect pia.open_tab("/answers").texts(css("tbody .warning"))
      == ["No longer counts for {lapsed}."]
  })
}
