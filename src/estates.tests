import test_tabs { css }
import server/scenarios { anonymous }
import ./account { joined, signed_in }
import ./main { play }

with scenarios

test "a new map is all forest, and has no owners" with test_tabs {
  play(() => {
    tab = signed_in("admin").open_tab("/map")
    expect tab.count(css(".square.forest")) == 120
    expect tab.is_visible("L10, forest, no owner") and tab.is_visible("Nobody has land yet.")
  })
}

test "only a planner sees who owns what" {
  play(() => {
    expect joined("mal").send(Server.estates.map()) fails e and e.kind is :forbidden
    expect anonymous().send(Server.estates.map()) fails e and e.kind is :signed_out
  })
}
