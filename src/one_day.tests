// Taking back one day of an answer.
import tasks
import test_tabs
import server/scenarios { TestClient, checkpoint, wait }
import ../share/answer { Choice }
import ../share/grid { at }
import ./account { signed_in }
import ./chasing
import ./courses
import ./estates
import ./event_reports
import ./mailbox { mail_to, wait_for_mail }
import ./main { play }
import ./reports
import ./village {
  Meet, Village, add_course, answering, area, assign, open_all, own_answers, status,
  taking_back_day, with_an_event,
}

with scenarios

// The first and last day of March of each answer in My land.
fn spans(owner: TestClient) -> List<(Int, Int)> {
  own_answers(owner).map(it => (Int(it.answer.first_day.day), Int(it.answer.last_day.day)))
}

// The event's verdict, and then each course's, with its steps if it's cleared.
fn standing(planner: TestClient, meet: Meet) -> List<Text> {
  judged = planner.send(Server.event_reports.of_event(meet.id)).clearance
  courses = judged.courses.map(course => match course.clearance.verdict {
    :cleared => "{course.name} {course.clearance.legs.sum(leg => leg.steps())}"
    else => "{course.name} {course.clearance.verdict.name}"
  })

  [Text(judged.verdict.name)] + courses
}

test "a permission counts on the day that's taken out of a closure, and nobody is mailed" {
  play(() => {
    (Village { pia, sari, .. }, meet) = with_an_event()
    open_all(sari, 1, 31)
    sari.send(answering(:hunting, area("A3", "E3"), 1, 31))
    wait(1m)
    since = checkpoint()
    sari.send(taking_back_day(own_answers(sari)[1], 10))
    expect standing(pia, meet) == ["cleared", "Short 8", "Long 8"]
      and wait_for_mail(since).is_empty()
    expect [9, 10, 11].filter(day => status(sari, "A3", day) == :closed) == [9, 11]
  })
}

test "another closure still counts on the day that's taken back" {
  play(() => {
    (Village { pia, sari, .. }, meet) = with_an_event()
    open_all(sari, 1, 31)
    sari.send(answering(:hunting, area("A3", "E3"), 1, 31))
    sari.send(answering(:crops, [at("A3")], 8, 12))
    sari.send(taking_back_day(own_answers(sari)[1], 10))
    expect ["B3", "C3", "D3", "E3"].all(square => status(sari, square, 10) == :open)
    expect status(sari, "A3", 10) == :closed
    expect standing(pia, meet) == ["blocked", "Short 8", "Long blocked"]
  })
}

test "planners are warned only about that day's courses, and each part goes by itself" {
  play(() => {
    (Village { pia, sari, sari_id, .. }, meet) = with_an_event()
    open_all(sari, 1, 31)
    night = add_course(pia, "Night", 12, ["A1", "E1"])
    expect pia.send(Server.courses.coming()).count(it => it.verdict == :cleared) == 3
    since = checkpoint()
    sari.send(taking_back_day(own_answers(sari)[0], 10))
    expect standing(pia, meet) == ["waiting", "Short waiting", "Long waiting"]
    expect pia.send(Server.reports.of_course(night)).clearance.verdict == :cleared
    expect wait_for_mail(since) == ["admin", "pia"]
    letter = mail_to("pia", since)[0]
    expect letter.contains("Short on") and letter.contains("Long on")
    expect not letter.contains("Night")

    asked_since = checkpoint()
    pia.send(Server.chasing.ask(meet.id, sari_id))
    expect wait_for_mail(asked_since) == ["sari"]

    sari.send(village.taking_back(own_answers(sari)[1]))
    expect spans(sari) == [(1, 9)]
  })
}

test "a part with no days is left out" {
  play(() => {
    sari = Village().sari
    sari.send(answering(:closed, area("A3", "E3"), 10, 12))
    sari.send(taking_back_day(own_answers(sari)[0], 12))
    expect spans(sari) == [(10, 11)]
    sari.send(taking_back_day(own_answers(sari)[0], 10))
    expect spans(sari) == [(11, 11)]
    sari.send(taking_back_day(own_answers(sari)[0], 11))
    expect spans(sari).is_empty()
  })
}

test "only its owner can take back a day of an answer, only one of its own days, and only once" {
  play(() => {
    Village { pia, eero, sari, .. } = Village()
    sari.send(answering(:closed, area("A3", "E3"), 10, 12))
    whole = own_answers(sari)[0]
    for day in [9, 13] {
      expect sari.send(taking_back_day(whole, day)) fails e
        and e.message == "That isn't one of this answer's days."
    }

    for other in [pia, eero, signed_in("admin")] {
      expect other.send(taking_back_day(whole, 11)) fails e and e.kind is :not_found
    }

    sari.send(taking_back_day(whole, 11))
    expect sari.send(taking_back_day(whole, 11)) fails e
      and e.message.contains("taken back already")
    expect spans(sari) == [(10, 10), (12, 12)]
  })
}

test "today can be taken back until midnight in Finland, and the days that have passed stay" {
  play(() => {
    eero = Village().eero
    eero.send(answering(:hunting, [at("C1")], 1, 31))
    wait(36h + 50m)  // It's now ten to midnight on the 2nd.
    eero.send(taking_back_day(own_answers(eero)[0], 2))
    expect spans(eero) == [(3, 31)]
    wait(24h + 20m)
    expect eero.send(taking_back_day(own_answers(eero)[0], 3)) fails e
      and e.message == "That day has already passed."
    eero.send(taking_back_day(own_answers(eero)[0], 5))
    expect spans(eero) == [(3, 4), (6, 31)]
    expect [1, 2, 3, 4, 5, 6].filter(day => status(eero, "C1", day) == :unanswered) == [2, 5]
  })
}

test "the parts count just where the whole did, on squares that have changed hands" {
  play(() => {
    Village { pia, eero, sari, eero_id, sari_id, .. } = Village()
    (choice, day, is_back_first) = (each(Choice.open, :hunting), each(5, 10), each(false, true))
    eero.send(answering(choice, area("C1", "C2"), 5, 31))
    assign(pia, [at("C1")], sari_id)
    wait(24h)
    if is_back_first { assign(pia, [at("C1")], eero_id) }
    eero.send(taking_back_day(own_answers(eero)[0], day))
    expect own_answers(eero).all(it => it.answer.squares == area("C1", "C2"))
    if not is_back_first {
      expect [9, 11].all(it => status(sari, "C1", it) == :unanswered)
      assign(pia, [at("C1")], eero_id)
    }

    for other in [9, 11] {
      expect status(eero, "C1", other) == if choice == :open { :unanswered } else { :closed }
      expect status(eero, "C2", other) == if choice == :open { :open } else { :closed }
    }
  })
}

test "a planner who confirmed a closure before it was split has to be shown its parts" {
  play(() => {
    Village { pia, eero, sari_id, .. } = Village()
    eero.send(answering(:hunting, [at("C1")], 1, 31))
    shown_ids = village.closure_ids(pia, [at("C1")], sari_id)
    eero.send(taking_back_day(own_answers(eero)[0], 10))
    expect pia.send(
      Server.estates.assign(village.holdings(pia, [at("C1")]), sari_id, shown_ids)
    ) fails e and e.message.contains("a closure that you haven't been shown")
  })
}

test "whatever fails, a day is taken back whole or not at all" {
  set_time_limit(5m)
  play(() => {
    sari = Village().sari
    sari.send(answering(:hunting, area("A3", "E3"), 1, 31))
    call = taking_back_day(own_answers(sari)[0], 10)
    reply = simulate(() => sari.post_call(call))
    left = spans(sari)
    expect left == [(1, 9), (11, 31)] or (left == [(1, 31)] and reply.end is not :status(200))
  })
}

test "of two screens that take back from one answer at once, only one is let through" {
  play(() => {
    sari = Village().sari
    sari.send(answering(:hunting, area("A3", "E3"), 1, 31))
    whole = own_answers(sari)[0]
    is_whole = each(false, true)
    other_call = if is_whole { village.taking_back(whole) } else { taking_back_day(whole, 20) }

    other_leaves: List<(Int, Int)> = if is_whole { [] } else { [(1, 19), (21, 31)] }
    requests = [sari.new_call(taking_back_day(whole, 10)), sari.new_call(other_call)]
    replies = simulate(only: [], () => tasks.map_index(2, i => requests[i].send()))
    is_first = replies[0].status() == 200
    expect is_first != (replies[1].status() == 200)
    expect if is_first { spans(sari) == [(1, 9), (11, 31)] } else { spans(sari) == other_leaves }
  })
}

test "a tab from before a day could be taken back is told to reload, and takes back nothing"
    with test_tabs {
  play(() => {
    eero = Village().eero
    open_all(eero, 1, 31)
    whole = own_answers(eero)[0]
    eero.send(taking_back_day(whole, 10))
    reply = eero.post("/_calls/answers/take_back", "\{\"id\": \"{whole.id}\"\}")
    expect spans(eero) == [(1, 9), (11, 31)]
    expect reply.status() == 400 and reply.text_at("message").contains("Reload")

    tab = eero.open_tab("/land")
    for span in ["Mar 1 – Mar 9", "Mar 11 – Mar 31"] {
      tab.click("Take back: Open, {span}, 2027")
      tab.click("Take it back")
    }

    expect spans(eero).is_empty()
  })
}
