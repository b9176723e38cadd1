// Asking one owner. An event's Asks are in chasing.tests, and the app's own in answer_by.tests.
import tasks
import test_tabs { css }
import server/scenarios { Checkpoint, TestClient, anonymous, checkpoint, wait }
import ../share/grid { at }
import ./account { signed_in }
import ./courses
import ./mailbox { mail_to }
import ./main { play, restart }
import ./people
import ./reminders
import ./reports
import ./reset
import ./roles { Role }
import ./village { Village, course_on, invite_olli, open_all, open_course }

with scenarios

test "a planner asks a silent owner by email, and can ask again a day later" with test_tabs {
  play(() => {
    (tab, since) = (open_course(Village().pia, course_on(10)), checkpoint())
    tab.click("Ask Eero by email")
    wait(20s)
    [letter] = mail_to("eero", since) else panic("Eero should get one mail")
    expect letter.contains("Spring sprint for 10.3.2027")
      and letter.contains("https://app.example/requests")
    expect tab.has_text(css(".silent"), "Asked") and not tab.is_visible("Ask Eero by email")
    expect mail_to("aino", since).is_empty() and tab.is_visible("Ask Aino by email")

    tab.hide()
    wait(24h)
    tab.show()
    tab.click("Ask Eero by email")
    wait(20s)
    expect mail_to("eero", since).size == 2
  })
}

test "of two planners who ask at once, only one is let through, even after a restart" {
  play(() => {
    Village { pia, eero_id, .. } = Village()
    asking = Server.reminders.send(pia.send(Server.courses.add(course_on(10))), eero_id)
    planners = [copy pia, signed_in("admin")]
    replies = simulate(only: [], () => tasks.map_index(2, i => planners[i].post_call(asking)))
    expect replies.count(reply => reply.status() == 200) == 1
    restart()
    expect pia.send(asking) fails e and e.message.contains("less than 24 hours ago")
  })
}

test "nobody is asked by a neighbor, or once they've answered, or about a day that has passed" {
  play(() => {
    Village { pia, aino, aino_id, eero_id, .. } = Village()
    id = pia.send(Server.courses.add(course_on(1)))
    open_all(aino, 1, 1)
    expect aino.send(Server.reminders.send(id, eero_id)) fails e and e.kind is :forbidden
    expect pia.send(Server.reminders.send(id, aino_id)) fails e
      and e.message.contains("nothing left to answer")
    wait(14h)
    expect pia.send(Server.reminders.send(id, eero_id)) fails e and e.message.contains("has passed")
  })
}

// Chooses a password by the one invitation that he has been sent since then.
fn accept_as_olli(since: Checkpoint) -> TestClient {
  [letter] = mail_to("olli", since).filter(it => it.contains("/reset#"))
    else panic("Olli should get one invitation")
  code = letter.lines()[0].cut('#').1 else panic("it begins with the link")
  anonymous().send(Server.reset.set_password(code, "a-password"))
  signed_in("Olli")
}

test "an owner whose invitation has expired gets a new one when they're asked" {
  play(() => {
    (Village { pia, .. }, course_id) = village.with_a_course()
    asking = Server.reminders.send(course_id, invite_olli(pia, [at("L10")]))
    wait(192h)
    since = checkpoint()
    pia.send(asking)
    wait(23h)
    expect pia.send(asking) fails e and e.message.contains("less than 24 hours ago")
    wait(20s)
    expect mail_to("olli", since).size == 2

    olli = accept_as_olli(since)
    open_all(olli, 10, 10)
    expect pia.send(Server.reports.of_course(course_id)).land[at("L10")].status == :open
  })
}

test "whoever is asked can then sign in and answer, with the name and the role that they had" {
  play(() => {
    (Village { pia, .. }, course_id) = village.with_a_course()
    (invited_at, has_accepted) = (checkpoint(), each(false, true))
    id = invite_olli(signed_in("admin"), [at("L10")], each(Role.all))
    wait(20s)
    if has_accepted { _ = accept_as_olli(invited_at) }
    wait(each(1h, 192h))

    (everyone, since) = (pia.send(Server.people.list()), checkpoint())
    pia.send(Server.reminders.send(course_id, id))
    wait(20s)
    expect pia.send(Server.people.list()) == everyone
    expect mail_to("olli", since).size == if has_accepted { 1 } else { 2 }
    open_all(if has_accepted { signed_in("Olli") } else { accept_as_olli(since) }, 10, 10)
  })
}
