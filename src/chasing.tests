// Who is Needed for an event, and asking them from its page.
import calls { Seen }
import tasks
import test_tabs { BrowserTab, css }
import server/scenarios { TestClient, becomes_true, checkpoint, wait }
import ../share/grid { at }
import ./account { signed_in }
import ./courses
import ./event_reports
import ./events
import ./mailbox { mail_to, wait_for_mail }
import ./main { play }
import ./village {
  Village, add_course, assign, invite_olli, march, open_all, seen_event, with_an_event,
}

with scenarios, test_tabs

const one_press = "Ask everyone who's Needed"

fn silent(tab: BrowserTab) -> List<Text> { tab.texts(css(".silent li p")) }

fn add_kids(planner: TestClient, event_id: Str) {
  planner.send(Server.events.add_course(event_id, add_course(planner, "Kids", 10, ["A1", "C1"])))
}

test "an event needs fewer owners than its courses wait for, and one press asks just them" {
  play(() => {
    (Village { pia, sari, .. }, meet) = with_an_event()
    expect pia.open_tab("/courses/{meet.short}").has_text(css(".summary"), "waiting for Eero.")
    expect pia.open_tab("/courses/{meet.long}").has_text(css(".summary"), "waiting for Sari.")
    (tab, since) = (pia.open_tab("/events/{meet.id}"), checkpoint())
    expect tab.is_visible("Not cleared yet. 0 of 2 courses can be run. It needs a yes from Sari.")
    expect silent(tab) == ["Sari Needed", "Eero"]
    tab.click(one_press)
    expect tab.texts(css(".outcomes p")) == ["Sari was asked."] and wait_for_mail(since) == ["sari"]

    open_all(sari, 10, 10)
    expect becomes_true(15s, () => tab.is_visible("Cleared. Every course can be run."))
    expect tab.texts(css(".event-courses small")) == ["8 steps", "8 steps"]
    expect silent(tab) == ["Eero"] and not tab.is_visible(one_press)

    add_kids(pia, meet.id)
    expect becomes_true(15s, () => tab.is_visible("Not cleared yet."))
    expect silent(tab) == ["Eero Needed"]
  })
}

test "one press passes over an owner who was asked less than 24 hours ago, and says so" {
  play(() => {
    (Village { pia, .. }, meet) = with_an_event()
    add_kids(pia, meet.id)
    asker = pia.open_tab(each("/courses/{meet.short}", "/events/{meet.id}"))
    asker.click("Ask Eero by email")
    asker.close()
    wait(1h)

    (tab, since) = (pia.open_tab("/events/{meet.id}"), checkpoint())
    expect silent(tab) == ["Eero Needed", "Sari Needed"] and not tab.is_visible("Ask Eero by email")
    tab.click(one_press)
    too_soon = "wasn't asked. They were asked about that day less than 24 hours ago."
    expect tab.texts(css(".outcomes p")) == ["Eero {too_soon}", "Sari was asked."]
    expect wait_for_mail(since) == ["sari"]
    tab.click(one_press)
    expect tab.texts(css(".outcomes p")) == ["Eero {too_soon}", "Sari {too_soon}"]
    expect wait_for_mail(since) == ["sari"]
  })
}

test "one press renews the invitation of a Needed owner who hasn't accepted" {
  play(() => {
    (Village { pia, .. }, meet) = with_an_event()
    _ = invite_olli(pia, [at("A3")])
    wait(1h)
    since = checkpoint()
    _ = pia.send(Server.chasing.ask_needed(meet.id))
    wait(20s)
    expect mail_to("olli", since).map(it => it.contains("/reset#")).sorted() == [false, true]
  })
}

test "of two planners who press at once, only one asks each owner" {
  play(() => {
    (Village { pia, .. }, meet) = with_an_event()
    add_kids(pia, meet.id)
    (planners, since) = ([pia, signed_in("admin")], checkpoint())
    asking = Server.chasing.ask_needed(meet.id)
    replies = simulate(only: [], () => tasks.map_index(2, i => planners[i].post_call(asking)))
    expect replies.all(reply => reply.status() == 200) and wait_for_mail(since) == ["eero", "sari"]
  })
}

test "a landowner can't see, move or ask for an event, which follows its courses until they're gone" {
  play(() => {
    (Village { pia, sari, eero_id, .. }, meet) = with_an_event()
    night = add_course(pia, "Night", 11, ["A1", "E1"])
    expect pia.send(Server.events.add_course(meet.id, night)) fails e and e.kind is :invalid
    expect pia.send(Server.events.add("Other", [copy meet.short])) fails e and e.kind is :invalid

    expect not sari.open_tab("/events/{meet.id}").screen().contains("Spring meet")
    expect sari.send(Server.event_reports.of_event(meet.id)) fails e and e.kind is :forbidden
    expect sari.send(Server.events.move(seen_event(pia, meet.id), march(17))) fails e
      and e.kind is :forbidden
    expect sari.send(Server.chasing.ask_needed(meet.id)) fails e and e.kind is :forbidden
    expect sari.send(Server.chasing.ask(meet.id, eero_id)) fails e and e.kind is :forbidden

    tab = pia.open_tab("/events/{meet.id}")
    tab.click("Take out Long")
    expect silent(tab) == ["Eero Needed", "Sari"]
    pia.send(Server.courses.delete(Seen.of(pia.send(Server.courses.one(meet.short)))))
    expect pia.send(Server.event_reports.coming()).is_empty()
    expect pia.send(Server.courses.one(meet.long)).details.date == march(10)
  })
}

test "a past event still shows who was Needed, and nobody can be asked for it" {
  play(() => {
    (Village { pia, eero_id, .. }, meet) = with_an_event()
    wait(264h)
    assign(pia, village.area("A3", "E3"), eero_id)
    tab = pia.open_tab("/events/{meet.id}")
    expect silent(tab) == ["Sari Needed", "Eero"] and tab.count(css("main button")) == 0
    expect pia.send(Server.chasing.ask_needed(meet.id)) fails e and e.message.contains("has passed")
    expect pia.send(Server.chasing.ask(meet.id, eero_id)) fails e
      and e.message.contains("has passed")
  })
}
