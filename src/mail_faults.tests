// The club's mail gets through once the relay works again, for as long as it's wanted.
import server/scenarios { Behavior, PeerResponse, checkpoint, set_peer, set_peer_behavior, wait }
import ./chasing
import ./mailbox { mail_to, wait_for_mail }
import ./main { play, restart }
import ./reminders
import ./village {
  Meet, Village, area, assign, march, open_all, own_answers, set_answer_by, taking_back_day,
  wait_until,
}

with scenarios

// 552 is for a full mailbox.
fn refuse(name: Str, code: Int = 552) {
  set_peer_behavior("smtp", Behavior { response: :status(code), path: "{name}@example.com" })
}

// Sari takes back the cleared event's day, so the planners are warned, and Pia asks her.
fn warn_and_ask(people: Village, meet: Meet) {
  open_all(people.sari, 1, 31)
  people.sari.send(taking_back_day(own_answers(people.sari)[0], 10))
  people.pia.send(Server.chasing.ask(meet.id, people.sari_id))
}

test "a warning and an Ask come after two seconds of full mailboxes" {
  play(() => {
    ((people, meet), since) = (village.with_an_event(), checkpoint())
    for name in ["pia", "sari"] { refuse(name) }
    warn_and_ask(people, meet)
    wait(2s)
    expect mail_to("pia", since).is_empty() and mail_to("sari", since).is_empty()
    set_peer("smtp", :ok)
    wait(1h)
    expect wait_for_mail(since) == ["admin", "pia", "sari"]
    expect ["Short on", "Long on"].all(name => mail_to("pia", since)[0].contains(name))
  })
}

test "a warning and an Ask come after an outage of 80 hours, with a restart in it" {
  play(() => {
    ((people, meet), since) = (village.with_an_event(), checkpoint())
    set_peer("smtp", :down)
    warn_and_ask(people, meet)
    wait(4h)
    restart()
    wait(76h)
    set_peer("smtp", :ok)
    wait(1h)
    expect wait_for_mail(since) == ["admin", "pia", "sari"]
  })
}

test "an address that's always refused is tried until the event's day ends, and no longer" {
  play(() => {
    ((people, meet), since) = (village.with_an_event(), checkpoint())
    refuse("sari")
    warn_and_ask(people, meet)
    expect wait_for_mail(since) == ["admin", "pia"]
    day = each(10, 11)
    wait_until(day, if day == 10 { 23h } else { 0s })
    set_peer("smtp", :ok)
    wait(1h)
    expect mail_to("sari", since).size == if day == 10 { 1 } else { 0 }
  })
}

test "the app's Ask and the planners' mail come after five days, unless Sari has answered" {
  play(() => {
    ((Village { pia, sari, .. }, meet), since) = (village.with_an_event(), checkpoint())
    set_answer_by(pia, meet.id, march(2))
    set_peer("smtp", :down)
    wait_until(6, 12h)
    has_answered = each(false, true)
    if has_answered { open_all(sari, 10, 10) }
    wait_until(7, 11h)
    set_peer("smtp", :ok)
    wait(1h)
    if has_answered {
      expect wait_for_mail(since).is_empty()
    } else {
      expect wait_for_mail(since) == ["admin", "pia", "sari"]
      expect mail_to("pia", since)[0].contains("Spring meet on 10.3.2027 isn't cleared")
    }
  })
}

test "each kind of mail goes just once when mail works again, whatever was wrong and how long" {
  set_time_limit(5m)
  play(() => {
    ((people, meet), since) = (village.with_an_event(), checkpoint())
    set_peer(
      "smtp",
      each<PeerResponse>(:down, :status(421), :status(450), :status(530), :status(550)),
    )

    // That's an Ask for Sari, lost land for Eero, and a warning and an overdue event for planners.
    set_answer_by(people.pia, meet.id, march(2))
    warn_and_ask(people, meet)
    assign(people.pia, area("C1", "C2"), none)
    wait_until(each(3, 10), 10h)
    expect wait_for_mail(since).is_empty()
    set_peer("smtp", :ok)
    wait(1h)
    expect wait_for_mail(since) == ["admin", "admin", "eero", "pia", "pia", "sari"]
  })
}

test "an address that's refused holds up nobody else's mail, whatever the relay says of it" {
  play(() => {
    Village { pia, eero_id, sari_id, .. } = Village()
    refuse("eero", code: each(421, 450, 530, 550, 552, 554))
    for day in 10..20 {
      (id, since) = (village.add_course(pia, "Sprint", day, ["A1", "E1"]), checkpoint())
      for owner_id in [copy eero_id, copy sari_id] { pia.send(Server.reminders.send(id, owner_id)) }
      expect wait_for_mail(since) == ["sari"]
    }
  })
}

test "no mail about a day is sent once that day has passed" {
  play(() => {
    ((people, meet), since) = (village.with_an_event(), checkpoint())
    set_peer("smtp", :down)
    set_answer_by(people.pia, meet.id, march(2))
    warn_and_ask(people, meet)
    wait_until(11, 0s)
    set_peer("smtp", :ok)
    wait(1h)
    expect wait_for_mail(since).is_empty()
  })
}

test "an owner who was asked on each day of an outage gets one Ask for each course's day" {
  play(() => {
    ((Village { pia, sari_id, .. }, meet), since) = (village.with_an_event(), checkpoint())
    set_peer("smtp", :down)
    pia.send(Server.reminders.send(village.add_course(pia, "Sprint", 11, ["A1", "E1"]), sari_id))
    for _ in 0..5 {
      pia.send(Server.chasing.ask(meet.id, sari_id))
      wait(24h)
    }

    set_peer("smtp", :ok)
    wait(1h)
    expect wait_for_mail(since) == ["sari", "sari"]
    expect mail_to("sari", since).count(letter => letter.contains("for 10.3.2027")) == 1
  })
}
