import calls { Edit, Seen }
import tasks
import test_tabs { css }
import server/scenarios { checkpoint, kill, set_peer, start, wait }
import ./account { signed_in }
import ./course_screen { open_course }
import ./courses
import ./main { play }
import ./village { Village, course_on, mail_to, open_all }

with scenarios

test "a planner asks a silent owner by email, and can ask again a day later" with test_tabs {
  play(() => {
    (tab, since) = (open_course(Village().pia, course_on(10)), checkpoint())
    tab.click("Ask Eero by email")
    wait(20s)
    [letter] = mail_to("eero", since) else panic("Eero should get one mail")
    expect letter.contains("Spring sprint for 10.3.2027")
      and letter.contains("https://app.example/requests")
    expect tab.has_text(css(".silent"), "Asked") and not tab.is_visible("Ask Eero by email")
    expect mail_to("aino", since).is_empty() and tab.is_visible("Ask Aino by email")

    tab.hide()
    wait(24h)
    tab.show()
    tab.click("Ask Eero by email")
    wait(20s)
    expect mail_to("eero", since).size == 2
  })
}

test "of two planners who ask at once, only one is let through, even after a restart" {
  play(() => {
    Village { pia, eero_id, .. } = Village()
    asking = Server.reminders.send(pia.send(Server.courses.add(course_on(10))), eero_id)
    planners = [copy pia, signed_in("admin")]
    replies = simulate(only: [], () => tasks.map_index(2, i => planners[i].post_call(asking)))
    expect replies.count(reply => reply.status() == 200) == 1
    kill()
    start([])
    expect pia.send(asking) fails e and e.message.contains("less than 24 hours ago")
  })
}

test "nobody is asked by a neighbor, or once they've answered, or about a day that has passed" {
  play(() => {
    Village { pia, aino, aino_id, eero_id, .. } = Village()
    id = pia.send(Server.courses.add(course_on(1)))
    open_all(aino, 1, 1)
    expect aino.send(Server.reminders.send(id, eero_id)) fails e and e.kind is :forbidden
    expect pia.send(Server.reminders.send(id, aino_id)) fails e
      and e.message.contains("nothing left to answer")
    wait(14h)
    expect pia.send(Server.reminders.send(id, eero_id)) fails e and e.message.contains("has passed")
  })
}

test "an owner is still asked about a day if one of its courses goes while the mail is held up" {
  play(() => {
    Village { pia, eero_id, .. } = Village()
    ids = ["Short", "Long"].map(name => pia.send(Server.courses.add(course_on(10, name))))
    set_peer("smtp", :down)
    pia.send(Server.reminders.send(ids[0], eero_id))
    pia.send(Server.courses.delete(Seen.of(pia.send(Server.courses.one(ids[0])))))
    since = checkpoint()
    set_peer("smtp", :ok)
    wait(1m)
    expect mail_to("eero", since).count(letter => letter.contains("Long for 10.3.2027")) == 1
  })
}
