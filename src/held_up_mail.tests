// The club's mail gets through once the relay works again, for as long as it's wanted. Any test in
// which the relay is down or refuses a mail belongs here, unless it's about an upgrade.
import calls { Edit, Seen }
import server/scenarios { Behavior, PeerResponse, checkpoint, set_peer, set_peer_behavior, wait }
import ../share/grid { at }
import ./account { signed_in }
import ./chasing
import ./courses
import ./events
import ./mailbox { mail_to, wait_for_mail }
import ./main { play, restart }
import ./people
import ./reminders
import ./reports
import ./village {
  Meet, Village, answering, area, assign, course_on, march, open_all, own_answers, seen_event,
  set_answer_by, taking_back_day, wait_until, with_a_cleared_course,
}

with scenarios

// 552 is for a full mailbox.
fn refuse(name: Str, code: Int = 552) {
  set_peer_behavior("smtp", Behavior { response: :status(code), path: "{name}@example.com" })
}

// Sari takes back the cleared event's day, so the planners are warned, and Pia asks her.
fn warn_and_ask(people: Village, meet: Meet) {
  open_all(people.sari, 1, 31)
  people.sari.send(taking_back_day(own_answers(people.sari)[0], 10))
  people.pia.send(Server.chasing.ask(meet.id, people.sari_id))
}

// ## Every kind of mail

test "each kind of mail goes just once when mail works again, whatever was wrong and how long" {
  set_time_limit(5m)
  play(() => {
    ((people, meet), since) = (village.with_an_event(), checkpoint())
    set_peer(
      "smtp",
      each<PeerResponse>(:down, :status(421), :status(450), :status(530), :status(550)),
    )

    // That's an Ask for Sari, lost land for Eero, and a warning and an overdue event for planners.
    set_answer_by(people.pia, meet.id, march(2))
    warn_and_ask(people, meet)
    assign(people.pia, area("C1", "C2"), none)
    wait_until(each(3, 10), 10h)
    expect wait_for_mail(since).is_empty()
    set_peer("smtp", :ok)
    wait(1h)
    expect wait_for_mail(since) == ["admin", "admin", "eero", "pia", "pia", "sari"]
  })
}

test "a warning and an Ask come after two seconds of full mailboxes" {
  play(() => {
    ((people, meet), since) = (village.with_an_event(), checkpoint())
    for name in ["pia", "sari"] { refuse(name) }
    warn_and_ask(people, meet)
    wait(2s)
    expect mail_to("pia", since).is_empty() and mail_to("sari", since).is_empty()
    set_peer("smtp", :ok)
    wait(1h)
    expect wait_for_mail(since) == ["admin", "pia", "sari"]
    expect ["Short on", "Long on"].all(name => mail_to("pia", since)[0].contains(name))
  })
}

test "a warning and an Ask come after an outage of 80 hours, with a restart in it" {
  play(() => {
    ((people, meet), since) = (village.with_an_event(), checkpoint())
    set_peer("smtp", :down)
    warn_and_ask(people, meet)
    wait(4h)
    restart()
    wait(76h)
    set_peer("smtp", :ok)
    wait(1h)
    expect wait_for_mail(since) == ["admin", "pia", "sari"]
  })
}

test "the app's Ask and the planners' mail come after five days, unless Sari has answered" {
  play(() => {
    ((Village { pia, sari, .. }, meet), since) = (village.with_an_event(), checkpoint())
    set_answer_by(pia, meet.id, march(2))
    set_peer("smtp", :down)
    wait_until(6, 12h)
    has_answered = each(false, true)
    if has_answered { open_all(sari, 10, 10) }
    wait_until(7, 11h)
    set_peer("smtp", :ok)
    wait(1h)
    if has_answered {
      expect wait_for_mail(since).is_empty()
    } else {
      expect wait_for_mail(since) == ["admin", "pia", "sari"]
      expect mail_to("pia", since)[0].contains("Spring meet on 10.3.2027 isn't cleared")
    }
  })
}

test "an address that's always refused is tried until the event's day ends, and no longer" {
  play(() => {
    ((people, meet), since) = (village.with_an_event(), checkpoint())
    refuse("sari")
    warn_and_ask(people, meet)
    expect wait_for_mail(since) == ["admin", "pia"]
    day = each(10, 11)
    wait_until(day, if day == 10 { 23h } else { 0s })
    set_peer("smtp", :ok)
    wait(1h)
    expect mail_to("sari", since).size == if day == 10 { 1 } else { 0 }
  })
}

test "an address that's refused holds up nobody else's mail, whatever the relay says of it" {
  play(() => {
    Village { pia, eero_id, sari_id, .. } = Village()
    refuse("eero", code: each(421, 450, 530, 550, 552, 554))
    for day in 10..20 {
      (id, since) = (village.add_course(pia, "Sprint", day, ["A1", "E1"]), checkpoint())
      for owner_id in [copy eero_id, copy sari_id] { pia.send(Server.reminders.send(id, owner_id)) }
      expect wait_for_mail(since) == ["sari"]
    }
  })
}

test "no mail about a day is sent once that day has passed" {
  play(() => {
    ((people, meet), since) = (village.with_an_event(), checkpoint())
    set_peer("smtp", :down)
    set_answer_by(people.pia, meet.id, march(2))
    warn_and_ask(people, meet)
    wait_until(11, 0s)
    set_peer("smtp", :ok)
    wait(1h)
    expect wait_for_mail(since).is_empty()
  })
}

type Loss = role | land | account

// Pia both plans and owns land, so she's due each kind of mail that the club sends.
test "held-up mail tells someone only what they may still see" {
  play(() => {
    (Village { aino, eero, pia_id, .. }, admin) = (Village(), signed_in("admin"))
    assign(admin, area("L10", "L10"), pia_id)
    id = admin.send(Server.courses.add(course_on(10)))
    for owner in [aino, copy eero] { open_all(owner, 10, 10) }
    set_peer("smtp", :down)
    admin.send(Server.reminders.send(id, pia_id))
    eero.send(answering(:hunting, area("C1", "C2"), 10, 10))

    losses = Loss.all.filter(_ => each(false, true))
    if losses.has(:account) and not losses.has(:land) {
      expect admin.send(Server.people.set_disabled(pia_id, true)) fails e and e.kind is :invalid
      return
    }

    for loss in losses {
      match loss {
        :role => admin.send(Server.people.set_role(pia_id, :landowner))
        :land => assign(admin, area("L10", "L10"), none)
        :account => admin.send(Server.people.set_disabled(pia_id, true))
      }
    }

    since = checkpoint()
    set_peer("smtp", :ok)
    wait(1m)
    mails = mail_to("pia", since)
    expect mails.any(it => it.contains("/courses/"))
      == not (losses.has(:role) or losses.has(:account))
    expect mails.any(it => it.contains("/requests"))
      == not (losses.has(:land) or losses.has(:account))
  })
}

// ## Asks

test "an owner who was asked on each day of an outage gets one Ask for each course's day" {
  play(() => {
    ((Village { pia, sari_id, .. }, meet), since) = (village.with_an_event(), checkpoint())
    set_peer("smtp", :down)
    pia.send(Server.reminders.send(village.add_course(pia, "Sprint", 11, ["A1", "E1"]), sari_id))
    for _ in 0..5 {
      pia.send(Server.chasing.ask(meet.id, sari_id))
      wait(24h)
    }

    set_peer("smtp", :ok)
    wait(1h)
    expect wait_for_mail(since) == ["sari", "sari"]
    expect mail_to("sari", since).count(letter => letter.contains("for 10.3.2027")) == 1
  })
}

test "an owner is still asked about a day if one of its courses goes while the mail is held up" {
  play(() => {
    Village { pia, eero_id, .. } = Village()
    ids = ["Short", "Long"].map(name => pia.send(Server.courses.add(course_on(10, name))))
    set_peer("smtp", :down)
    pia.send(Server.reminders.send(ids[0], eero_id))
    pia.send(Server.courses.delete(Seen.of(pia.send(Server.courses.one(ids[0])))))
    since = checkpoint()
    set_peer("smtp", :ok)
    wait(1m)
    expect mail_to("eero", since).count(letter => letter.contains("Long for 10.3.2027")) == 1
  })
}

// A move takes a course to the other of the two days.
type Step = ask | move | delete

test "whatever planners do in an outage, one mail comes for each day that says Asked" {
  set_time_limit(5m)
  play(() => {
    Village { pia, eero_id, .. } = Village()
    ids = [10, each(10, 11)].map(day => pia.send(Server.courses.add(course_on(day))))
    set_peer("smtp", :down)
    pia.send(Server.reminders.send(ids[0], eero_id))
    for _ in 0..2 {
      course = pia.send(Server.courses.one(ids[each(0, 1)])) catch _ { continue }
      moved =
        Edit.of(course.details, course_on(if course.details.date.day == 10 { 11 } else { 10 }))
      match each(Step.all) {
        :ask => _ = pia.post_call(Server.reminders.send(course.id, eero_id))
        :move => _ = pia.send(Server.courses.change(course.id, moved))
        :delete => pia.send(Server.courses.delete(Seen.of(course)))
      }
    }

    since = checkpoint()
    set_peer("smtp", :ok)
    wait(1m)
    for day in [10, 11] {
      says_asked = pia.send(Server.courses.coming()).any(course => {
        replies = pia.send(Server.reports.of_course(course.id)).replies
        course.date == march(day) and replies.any(reply => reply.asked_at is not none)
      })

      mails = mail_to("eero", since).count(letter => letter.contains("{day}.3.2027"))
      expect mails == if says_asked { 1 } else { 0 }
    }
  })
}

// ## Warnings

test "a warning that's held up doesn't go to a planner who has since been demoted" {
  play(() => {
    Village { eero, pia_id, .. } = with_a_cleared_course()
    set_peer("smtp", :down)
    eero.send(answering(:hunting, area("C1", "C2"), 10, 10))
    signed_in("admin").send(Server.people.set_role(pia_id, :landowner))
    since = checkpoint()
    set_peer("smtp", :ok)
    wait(1m)
    expect mail_to("pia", since).is_empty() and mail_to("admin", since).size == 1
  })
}

test "a warning that's held up past a course's day agrees with its page" {
  play(() => {
    Village { pia, aino, eero, .. } = Village()
    for day in [1, 2] { _ = pia.send(Server.courses.add(village.course_on(day))) }
    for owner in [aino, copy eero] { open_all(owner, 1, 2) }
    set_peer("smtp", :down)
    eero.send(answering(:hunting, [at("C1")], 1, 2))
    wait(14h)
    assign(pia, [at("E1")], none)
    since = checkpoint()
    set_peer("smtp", :ok)
    wait(15m)
    about_the_past = mail_to("pia", since).filter(it => it.contains("on 1.3.2027"))
    expect about_the_past.map(it => it.contains("on 1.3.2027 is still cleared")) == [true]
  })
}

test "a warning that's held up leaves out a deleted course, and doesn't go to a new planner" {
  play(() => {
    (Village { pia, sari, eero_id, .. }, meet) = village.with_an_event()
    open_all(sari, 1, 31)
    set_peer("smtp", :down)
    sari.send(taking_back_day(own_answers(sari)[0], 10))
    pia.send(Server.courses.delete(Seen.of(pia.send(Server.courses.one(meet.long)))))
    signed_in("admin").send(Server.people.set_role(eero_id, :planner))
    wait(80h)

    since = checkpoint()
    set_peer("smtp", :ok)
    wait(59m)
    expect wait_for_mail(since) == ["admin", "pia"]
    letter = mail_to("pia", since)[0]
    expect letter.contains("Short on 10.3.2027 is no longer cleared.")
    expect not letter.contains("Long")
  })
}

// ## The planners' mail about an overdue event

type Meanwhile = nothing | cleared | dropped | deleted | demoted

test "the planners' mail isn't sent if it's held up until it's no longer wanted" {
  play(() => {
    (Village { pia, sari, pia_id, .. }, meet) = village.with_an_event()
    set_answer_by(pia, meet.id, march(5))
    wait_until(6, 8h)
    set_peer("smtp", :down)
    wait_until(6, 9h + 1m)
    meanwhile = each(Meanwhile.all)
    match meanwhile {
      :nothing => {}
      :cleared => open_all(sari, 10, 10)
      :dropped => set_answer_by(pia, meet.id, none)
      :deleted => pia.send(Server.events.delete(seen_event(pia, meet.id)))
      :demoted => signed_in("admin").send(Server.people.set_role(pia_id, :landowner))
    }

    since = checkpoint()
    set_peer("smtp", :ok)
    wait(15m)
    expect mail_to("pia", since).size == if meanwhile == :nothing { 1 } else { 0 }
  })
}

test "the planners' mail that's held up tells who is Needed when it goes, and asks nobody" {
  play(() => {
    (Village { pia, sari, .. }, meet) = village.with_an_event()
    set_answer_by(pia, meet.id, march(2))
    since = checkpoint()
    wait_until(3, 8h)
    set_peer("smtp", :down)
    wait_until(3, 12h)
    sari.send(answering(:closed, [at("C3")], 10, 10))
    wait_until(7, 11h)
    expect wait_for_mail(since) == ["sari"]

    set_peer("smtp", :ok)
    wait(59m)
    expect wait_for_mail(since) == ["admin", "pia", "sari"]
    for part in ["- Short: waiting", "- Long: waiting", "Needed: Eero, Sari."] {
      expect mail_to("pia", since)[0].contains(part)
    }
  })
}

// ## Lost land

test "an owner hears of lost land after a long outage, even if they've been disabled" {
  play(() => {
    (Village { pia, aino_id, .. }, _) = village.with_a_course()
    set_peer("smtp", :down)
    assign(pia, area("A1", "B2") + area("D1", "E2"), none)
    pia.send(Server.people.set_disabled(aino_id, true))
    expect pia.send(Server.courses.coming()).map(it => it.verdict) == [:blocked]
    restart()
    wait(each(1m, 96h))

    since = checkpoint()
    set_peer("smtp", :ok)
    wait(30m)
    [letter] = mail_to("aino", since) else panic("Aino should get one mail")
    expect letter.contains("A1, B1, D1, E1, A2, B2, D2, E2.")
  })
}
