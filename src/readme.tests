// Follows the example in README.md, so change the two together.
import test_tabs { css, open_tab }
import server/scenarios { becomes_true, checkpoint, wait }
import ./account { sign_in_by_form }
import ./calendar
import ./mailbox { mailed_code }
import ./main { play }
import ./village { pick }

with scenarios, test_tabs

test "an empty club clears its first course" {
  play(() => {
    wait(each(0s, 24h * 302))  // That's 28 December, so the course is in the next year.
    (tab, since) = (open_tab("/"), checkpoint())
    sign_in_by_form(tab, "admin", "a-password")

    for target in ["People", "Invite someone"] { tab.click(target) }
    tab.type("Their name", "Aino")
    tab.type("Their email", "aino@example.com")
    tab.click("Invite")

    tab.click("Map")
    pick(tab, ["A1", "B1", "C1"])
    tab.type("Owner", "Aino (aino@example.com)")
    tab.click("Assign")
    expect tab.is_visible("Assigned A1, B1, C1 to Aino.")

    for target in ["Courses", "New course"] { tab.click(target) }
    tab.type("Name", "Sprint")
    tab.type("Date", "{calendar.today(Clock.now() + 168h)}")
    pick(tab, ["A1", "C1"])
    tab.click("Save course")
    expect tab.is_visible("Not cleared yet. 0 of 1 leg can be run. It's waiting for Aino.")

    hers = open_tab("/reset#{mailed_code("aino", since)}", browser: "private")
    hers.type("Password", "another-long-password")
    for target in ["Set password", "Sign in with it"] { hers.click(target) }
    sign_in_by_form(hers, "aino", "another-long-password")
    expect hers.is_visible("1 day needs your answer.")
    hers.click(css("button", text: "Open my land"))
    expect hers.is_visible("You've answered for every day. Thank you!")

    cleared = "Cleared. Every leg has a permitted route, 2 steps in all."
    expect becomes_true(15s, () => tab.is_visible(cleared))
    expect tab.is_visible("2 steps: A1 B1 C1")
  })
}
