import test_tabs { css }
import server/scenarios { becomes_true, checkpoint, wait }
import ../share/grid { at }
import ./account { joined }
import ./courses { CourseDetails }
import ./events
import ./mailbox { mail_to }
import ./main { play }
import ./reminders
import ./village { Village, answering, area, course_on, march, open_all }

with scenarios, test_tabs

test "an owner says yes to one day and no to another, with one press each" {
  play(() => {
    Village { pia, aino, eero, .. } = Village()
    open_all(aino, 1, 31)
    for day in [11, 10] { _ = pia.send(Server.courses.add(course_on(day))) }
    tab = eero.open_tab("/")
    expect tab.is_visible("2 days need your answer.")
    expect tab.texts(css(".announcement"))[0]
      == "Spring sprint, planned by Pia It would cross 1 of your squares, marked with dots. It's waiting for you."
    expect tab.attribute(css(".request:first-child g:has(circle)"), "transform") == "translate(2 0)"

    tab.click("Open my land on Wed, Mar 10, 2027")
    tab.click("Keep my land closed on Thu, Mar 11, 2027")
    expect tab.texts(css(".tally")) == ["2 squares open", "2 squares closed"]
    expect tab.is_visible("You've answered for every day. Thank you!")
    expect tab.is_visible("As things stand, it doesn't cross your land.")
    expect pia.send(Server.courses.coming()).map(it => it.verdict) == [:cleared, :waiting]
  })
}

test "answering for the rest leaves earlier answers as they were" {
  play(() => {
    Village { pia, sari, .. } = Village()
    _ = pia.send(Server.courses.add(course_on(10)))
    sari.send(answering(:open, [at("A3")], 10, 10))
    sari.send(answering(:crops, [at("B3")], 10, 10))
    tab = sari.open_tab("/requests")
    expect tab.texts(css(".tally .badge"))
      == ["1 square open", "1 square closed", "3 squares not answered"]
    tab.click("Keep the rest closed on Wed, Mar 10, 2027")
    expect tab.texts(css(".tally .badge")) == ["1 square open", "4 squares closed"]
  })
}

test "a day's courses make one request, which comes by itself and goes when the day has passed" {
  play(() => {
    Village { pia, eero, .. } = Village()
    tab = eero.open_tab("/requests")
    expect tab.has_text(css("main"), "No courses are planned.")
    for name in ["Short", "Long"] { _ = pia.send(Server.courses.add(course_on(1, name))) }
    expect becomes_true(15s, () => tab.count(css(".announcement")) == 2)
    expect tab.count(css(".request")) == 1
    tab.close()
    wait(14h)
    expect eero.send(Server.requests.mine()).is_empty()
  })
}

test "an owner's requests have a course that's a year away, after the sooner one" {
  play(() => {
    (Village { pia, eero, .. }, id) = village.with_a_course()
    editor = pia.open_tab("/courses/{id}/copy")
    editor.type("Date", "2028-03-10")
    editor.click("Save course")
    expect eero.open_tab("/requests").texts(css(".request h2"))
      == ["Wed, Mar 10, 2027", "Fri, Mar 10, 2028"]
  })
}

test "someone who has no land isn't told of any course" {
  play(() => {
    _ = Village().pia.send(Server.courses.add(course_on(10)))
    expect joined("mal").send(Server.requests.mine()).is_empty()
  })
}

test "an owner is told of a checkpoint's square even while its legs are blocked" {
  play(() => {
    Village { pia, eero, .. } = Village()
    _ = pia.send(Server.courses.add(CourseDetails {
      ..course_on(10),
      checkpoints: [at("C2"), at("L9")],
    }))

    expect eero.send(Server.requests.mine())[0].courses[0].crossed == [at("C2")]
  })
}

test "a checkpoint on an owner's land looks like any crossed square, until they close it" {
  play(() => {
    Village { pia, eero, .. } = Village()
    _ = pia.send(Server.courses.add(course_on(10)))
    _ = pia.send(Server.courses.add(CourseDetails {
      ..course_on(10),
      checkpoints: area("B1", "D1"),
    }))

    told = eero.send(Server.requests.mine())[0].courses
    expect told[0] == told[1] and told[0].crossed == [at("C1")]
    eero.send(answering(:closed, area("C1", "C2"), 10, 10))
    later = eero.send(Server.requests.mine())[0].courses
    expect later[0].crossed.is_empty() and later[1].crossed == [at("C1")]
  })
}

test "an owner isn't told that a course is waiting for them when it's waiting for a neighbor" {
  play(() => {
    Village { pia, sari, .. } = Village()
    _ = pia.send(Server.courses.add(course_on(10)))
    expect not sari.send(Server.requests.mine())[0].courses[0].needs_answer
  })
}

test "an owner's request and mail give each of the day's events, with its answer-by day" {
  play(() => {
    (Village { pia, sari, sari_id, .. }, meet) = village.with_an_event()
    village.set_answer_by(pia, meet.id, march(5))
    for (name, day) in [("Family day", 10), ("Night cup", 11)] {
      _ = pia.send(Server.events.add(name, [pia.send(Server.courses.add(course_on(day)))]))
    }

    expect sari.open_tab("/requests").texts(css(".request:first-child .event-notice"))
      == ["Spring meet · Please answer by Fri, Mar 5, 2027", "Family day"]
    since = checkpoint()
    pia.send(Server.reminders.send(meet.long, sari_id))
    wait(20s)
    [letter] = mail_to("sari", since) else panic("Sari should get one mail")
    expect letter.contains("It's the day of Spring meet. Please answer by 5.3.2027.")
    expect letter.contains("It's the day of Family day.") and not letter.contains("Night cup")
  })
}
