import tasks
import server/scenarios { TestClient, wait }
import ./account { signed_in }
import ./courses { CourseDetails }
import ./event_reports
import ./main { play }
import ./village { Village, add_course, march, seen_event, set_answer_by, with_an_event }

with scenarios

fn course_ids(planner: TestClient, id: Str) -> List<Text> {
  planner.send(Server.events.one(id)).course_ids
}

fn dates(planner: TestClient) -> List<Date> {
  planner.send(Server.courses.coming()).map(course => course.date)
}

test "an event takes only courses of its day that aren't in another" {
  play(() => {
    (Village { pia, .. }, meet) = with_an_event()
    (kids, later) =
      (add_course(pia, "Kids", 10, ["A1", "C1"]), add_course(pia, "Night", 11, ["A1", "C1"]))
    expect pia.send(Server.events.add_course(meet.id, later)) fails e
      and e.message.contains("Night is on another day")
    expect pia.send(Server.events.add("Other", [copy kids, later])) fails e
      and e.message.contains("Night is on another day")
    expect pia.send(Server.events.add("Other", [copy kids, copy meet.short])) fails e
      and e.message == "Short is already in Spring meet."

    pia.send(Server.events.add_course(meet.id, kids))
    expect course_ids(pia, meet.id) == [meet.short, meet.long, kids]
  })
}

test "an event has at most 20 courses" {
  play(() => {
    admin = signed_in("admin")
    ids = List.filled_by(21, i => add_course(admin, "Course {i}", 1, ["A1", "B1"]))
    expect CourseIds.of(ids) is none and CourseIds.of([]) is none
    id = admin.send(Server.events.add("Big", ids[..20]))
    expect admin.send(Server.events.add_course(id, ids[20])) fails e
      and e.message == "An event can have up to 20 courses."
  })
}

test "a course stays in its event when it's edited, and can't be moved alone" {
  play(() => {
    (Village { pia, .. }, meet) = with_an_event()
    was = pia.send(Server.courses.one(meet.long)).details
    moved = Edit.of(was, CourseDetails { ..was, date: march(17) })
    expect pia.send(Server.courses.change(meet.long, moved)) fails e
      and e.message.contains("Move the whole event, or take the course out of it first.")
    renamed = Edit.of(was, CourseDetails { ..was, name: "Longer" })
    _ = pia.send(Server.courses.change(meet.long, renamed))
    _ = pia.send(Server.courses.add(was))
    expect course_ids(pia, meet.id) == [meet.short, meet.long]
  })
}

test "an event goes with its last course, and one that's deleted leaves its courses" {
  play(() => {
    (Village { pia, .. }, meet) = with_an_event()
    pia.send(Server.events.take_out(seen_event(pia, meet.id), meet.long))
    expect pia.send(Server.events.take_out(seen_event(pia, meet.id), meet.long)) fails e
      and e.message == "Long isn't in this event."
    (seen, short) = (seen_event(pia, meet.id), Seen.of(pia.send(Server.courses.one(meet.short))))
    (ending, left) = each(
      (Server.courses.delete(short), 1),
      (Server.events.take_out(seen, meet.short), 2),
      (Server.events.delete(seen), 2),
    )

    pia.send(ending)
    expect pia.send(Server.events.one(meet.id)) fails e and e.kind is :not_found
    expect dates(pia) == List.filled(left, march(10))
    _ = pia.send(Server.events.add("Again", pia.send(Server.courses.coming()).map(it => it.id)))
  })
}

test "an event isn't changed or deleted from a screen that's out of date" {
  play(() => {
    (Village { pia, .. }, meet) = with_an_event()
    (seen, admin) = (seen_event(pia, meet.id), signed_in("admin"))
    renamed = Edit.of(seen.value.details, EventDetails { name: "Relay" })
    expect admin.send(Server.events.change(meet.id, renamed)).name == "Relay"
    too_late = Edit.of(seen.value.details, EventDetails { name: "Sprint" })
    expect pia.send(Server.events.change(meet.id, too_late)) fails e
      and e.code == "changed_elsewhere"
    expect pia.send(Server.events.move(seen, march(17))) fails e and e.code == "changed_elsewhere"
    for change in [Server.events.delete(seen), Server.events.take_out(seen, meet.long)] {
      expect pia.send(change) fails e and e.code == "changed_elsewhere"
    }
  })
}

test "of two planners who put a course in two events at once, only one is let through" {
  play(() => {
    (Village { pia, .. }, meet) = with_an_event()
    kids = add_course(pia, "Kids", 10, ["A1", "C1"])
    requests = [
      pia.new_call(Server.events.add_course(meet.id, kids)),
      signed_in("admin").new_call(Server.events.add("Other", [kids])),
    ]

    replies = simulate(only: [], () => tasks.map_index(2, i => requests[i].send()))
    expect replies.count(reply => reply.status() == 200) == 1
  })
}

test "a course that's added while its event is moved never ends up on another day" {
  play(() => {
    (Village { pia, .. }, meet) = with_an_event()
    requests = [
      pia.new_call(Server.events.add_course(meet.id, add_course(pia, "Kids", 10, ["A1", "C1"]))),
      signed_in("admin").new_call(Server.events.move(seen_event(pia, meet.id), march(17))),
    ]

    replies = simulate(only: [], () => tasks.map_index(2, i => requests[i].send()))
    is_added = replies[0].status() == 200
    expect is_added != (replies[1].status() == 200)
    expect dates(pia) == (if is_added { [10, 10, 10] } else { [10, 17, 17] }).map(march)
  })
}

test "an event can be changed on its own day, and not after it" {
  play(() => {
    (Village { pia, .. }, meet) = with_an_event()
    wait(228h + 50m)  // It's now ten to midnight on the 10th.
    pia.send(Server.events.add_course(meet.id, add_course(pia, "Kids", 10, ["A1", "C1"])))
    spare = add_course(pia, "Spare", 10, ["A1", "C1"])
    wait(20m)
    seen = seen_event(pia, meet.id)
    renamed = Edit.of(seen.value.details, EventDetails { name: "Relay" })
    expect pia.send(Server.events.change(meet.id, renamed)) fails e
      and e.message.contains("has passed")
    expect pia.send(Server.events.add("Late", [copy spare])) fails e
      and e.message.contains("has passed")
    for change in [
      Server.events.add_course(meet.id, spare),
      Server.events.take_out(seen, meet.long),
      Server.events.delete(seen),
    ] {
      expect pia.send(change) fails e and e.message.contains("has passed")
    }
  })
}

fn answer_by(planner: TestClient, id: Str) -> Date? {
  planner.send(Server.events.one(id)).details.answer_by
}

test "an answer-by day is after today and before the event, and stays through a renaming" {
  play(() => {
    (Village { pia, .. }, meet) = with_an_event()
    for day in [1, 10, 11] {
      expect set_answer_by(pia, meet.id, march(day)) fails e and e.field == "answer_by"
    }

    for day in [some(march(9)), none, some(march(2))] {
      set_answer_by(pia, meet.id, day)
      expect answer_by(pia, meet.id) == day
    }

    wait(48h)
    was = pia.send(Server.events.one(meet.id)).details
    _ = pia.send(Server.events.change(meet.id, Edit.of(was, EventDetails { ..was, name: "Relay" })))
    expect not pia.send(Server.events.move(seen_event(pia, meet.id), march(10)))
    expect answer_by(pia, meet.id) == march(2)
  })
}

test "a move shifts the answer-by day, and drops one that would be today or earlier" {
  play(() => {
    (Village { pia, .. }, meet) = with_an_event()
    set_answer_by(pia, meet.id, march(5))
    for (to, shifted) in [(17, 12), (7, 2)] {
      expect not pia.send(Server.events.move(seen_event(pia, meet.id), march(to)))
      expect answer_by(pia, meet.id) == march(shifted)
    }

    expect pia.send(Server.events.move(seen_event(pia, meet.id), march(each(6, 1))))
    expect not pia.send(Server.events.move(seen_event(pia, meet.id), march(20)))
    expect answer_by(pia, meet.id) is none
  })
}

test "an event can be moved to the calendar's last day and back" {
  play(() => {
    (Village { pia, .. }, meet) = with_an_event()
    set_answer_by(pia, meet.id, march(9))
    last_day = Date.of(9999, 12, 31) else panic("that's a date")
    _ = pia.send(Server.events.move(seen_event(pia, meet.id), last_day))
    expect answer_by(pia, meet.id) == Date.of(9999, 12, 30)
    expect pia.send(Server.event_reports.other_days(meet.id)).size == 8
    set_answer_by(pia, meet.id, march(2))
    expect pia.send(Server.events.move(seen_event(pia, meet.id), march(10)))
  })
}
