// What the app does by itself on an event's answer-by day, and on the next.
import calls { Edit }
import test_tabs { css }
import server/scenarios { checkpoint, kill, start, wait }
import ./calendar
import ./chasing
import ./event_reports
import ./events { EventDetails }
import ./mailbox { mail_to, wait_for_mail }
import ./main { play, restart }
import ./village {
  Meet, Village, answering, area, march, open_all, seen_event, set_answer_by, wait_until,
}

with scenarios, test_tabs

fn due_on_the_5th() -> (Village, Meet) {
  (people, meet) = village.with_an_event()
  set_answer_by(people.pia, meet.id, march(5))
  (people, meet)
}

test "whoever is Needed is asked at 9:00 on the day, and the planners are told at 9:00 on the next" {
  play(() => {
    (Village { pia, sari, .. }, meet) = village.with_an_event()
    (tab, since) = (pia.open_tab("/events/{meet.id}"), checkpoint())
    tab.click("Edit")
    for day in ["2027-03-01", "2027-03-10", "2027-03-05"] {
      tab.type("Answer by", day)
      tab.click("Save event")
      expect tab.screen().contains("after today and before the event") == (day != "2027-03-05")
    }

    expect tab.is_visible("Wed, Mar 10, 2027 · Answer by Fri, Mar 5, 2027")
    tab.close()
    requests = sari.open_tab("/requests")
    expect requests.is_visible("Spring meet · Please answer by Fri, Mar 5, 2027")
    requests.close()

    wait_until(5, 8h + 59m)
    expect wait_for_mail(since).is_empty()
    wait_until(5, 9h)
    expect wait_for_mail(since) == ["sari"]
      and mail_to("sari", since)[0].contains("answer by 5.3.2027")
    wait_until(5, 10h)
    restart()
    wait_until(6, 8h + 59m)
    expect wait_for_mail(since) == ["sari"]

    wait_until(6, 9h)
    expect wait_for_mail(since) == ["admin", "pia", "sari"]
    letter = mail_to("pia", since)[0]
    for part in ["Spring meet", "- Short: waiting", "- Long: waiting", "Needed: Sari."] {
      expect letter.contains(part)
    }

    expect letter.contains("https://app.example/events/{meet.id}")
    wait_until(6, 10h)
    restart()
    wait_until(8, 12h)
    open_all(sari, 10, 10)
    expect pia.send(Server.event_reports.of_event(meet.id)).clearance.verdict == :cleared
    expect wait_for_mail(since) == ["admin", "pia", "sari"]
  })
}

test "an owner who was just asked is passed over, and nobody is told of an event that's cleared" {
  play(() => {
    (Village { pia, sari, sari_id, .. }, meet) = due_on_the_5th()
    since = checkpoint()
    wait_until(4, 20h)
    pia.send(Server.chasing.ask(meet.id, sari_id))
    expect wait_for_mail(since) == ["sari"]
    wait_until(5, 21h)
    open_all(sari, 10, 10)
    wait_until(7, 12h)
    expect wait_for_mail(since) == ["sari"]
  })
}

test "an owner whose 24 hours run out while the clock shows 9:00 is still asked" {
  play(() => {
    (Village { pia, sari_id, .. }, meet) = due_on_the_5th()
    seconds = each(30s, 90s)
    wait_until(4, 9h + seconds)
    pia.send(Server.chasing.ask(meet.id, sari_id))
    wait_until(5, 9h)
    since = checkpoint()
    expect wait_for_mail(since).is_empty()
    wait(5m)
    expect wait_for_mail(since).size == if seconds == 30s { 1 } else { 0 }
  })
}

test "the chase follows a move, makes up for an outage, and ends when its day is dropped" {
  play(() => {
    (Village { pia, .. }, meet) = due_on_the_5th()
    since = checkpoint()
    _ = pia.send(Server.events.move(seen_event(pia, meet.id), march(17)))
    expect pia.send(Server.events.one(meet.id)).details.answer_by == march(12)
    wait_until(12, 8h)
    kill()
    wait_until(12, 15h)
    expect wait_for_mail(since).is_empty()
    start([])
    expect wait_for_mail(since) == ["sari"]
      and mail_to("sari", since)[0].contains("answer by 12.3.2027")

    wait_until(12, 16h)
    tab = pia.open_tab("/events/{meet.id}")
    tab.click("Sun, Mar 14, 2027: Waiting")
    tab.click("Move event")
    expect tab.has_text(css(".toast"), "The answer-by day was dropped")
    expect tab.is_visible("Sun, Mar 14, 2027")
    tab.close()
    wait_until(15, 12h)
    expect wait_for_mail(since) == ["sari"]
  })
}

test "what falls due while the server is down is left out once its day has ended" {
  play(() => {
    _ = due_on_the_5th()
    (day, time, expected) = each<(Int, Duration, List<Text>)>(
      (5, 23h + 55m, ["admin", "pia", "sari"]),
      (6, 5m, ["admin", "pia"]),
      (6, 23h + 55m, ["admin", "pia"]),
      (7, 5m, []),
      (12, 12h, []),
    )

    since = checkpoint()
    wait_until(5, 8h)
    kill()
    wait_until(day, time)
    start([])
    wait_until(13, 12h)
    expect wait_for_mail(since) == expected
  })
}

test "a renaming doesn't repeat the chase, and a new answer-by day gets one of its own" {
  play(() => {
    (Village { pia, .. }, meet) = due_on_the_5th()
    since = checkpoint()
    wait_until(6, 12h)
    was = pia.send(Server.events.one(meet.id)).details
    _ = pia.send(Server.events.change(meet.id, Edit.of(was, EventDetails { ..was, name: "Cup" })))

    _ = pia.send(Server.events.move(seen_event(pia, meet.id), march(10)))
    expect wait_for_mail(since) == ["admin", "pia", "sari"]

    set_answer_by(pia, meet.id, march(9))
    wait_until(11, 12h)
    expect wait_for_mail(since) == ["admin", "admin", "pia", "pia", "sari", "sari"]
  })
}

test "nothing more happens for an answer-by day that's changed or dropped" {
  play(() => {
    (Village { pia, .. }, meet) = due_on_the_5th()
    wait_until(5, each(8h, 10h))
    since = checkpoint()
    set_answer_by(pia, meet.id, each(none, some(march(9))))
    wait_until(9, 8h)
    expect wait_for_mail(since).is_empty()
  })
}

test "the planners are told of a blocked event, and only of the courses that aren't cleared" {
  play(() => {
    (Village { eero, sari, .. }, _) = due_on_the_5th()
    open_all(eero, 10, 10)
    sari.send(answering(:hunting, area("A3", "E3"), 10, 10))
    since = checkpoint()
    wait_until(6, 10h)
    expect wait_for_mail(since) == ["admin", "pia"]
    letter = mail_to("pia", since)[0]
    expect letter.contains("- Long: blocked") and letter.contains("Needed: nobody")
    expect not letter.contains("Short")
  })
}

test "9:00 follows the clocks when they go forward" {
  expect calendar.nine_in_the_morning(march(27)) == march(27).start_of_day() + 7h
  expect calendar.nine_in_the_morning(march(28)) == march(28).start_of_day() + 6h
}
