// Starts the server on rows and mail that earlier releases could have saved, and calls it as their
// pages would. These tests spell out the old forms, so that no renaming in the code reaches them.
import error
import json { Json }
import tasks
import time { Date }
import server/jobs
import server/private_rows { Private }
import server/rules
import server/saved_state
import server/scenarios { checkpoint, kill, set_peer, start, wait }
import server/store
import ../share/answer { Choice }
import ../share/grid { Square, at }
import ../share/land { Plot }
import ./account { signed_in }
import ./answers
import ./event_reports
import ./events
import ./mailbox { mail_to, wait_for_mail }
import ./main { play, play_with, restart }
import ./reminders
import ./reports
import ./state { database }
import ./village { Village, march }

// ## Saved rows

data OldAnswer {
  choice: Choice,
  squares: List<Square>,
  first_day: Date,
  last_day: Date,
  note: Text,
}

data OldCourse {
  planner_id: Text,
  name: Text,
  date: Date,
  checkpoints: List<Square>,
  message: Text,
}

type OldState {
  names: store.Table<Text, Text> = store.Table(),
  plots: store.Table<Square, Plot> = store.Table(),
  answers: store.Table<Text, Private<OldAnswer>> = store.Table(),
  courses: store.Table<Text, OldCourse> = store.Table(),
}

OldState is store.Tables

OldState is saved_state.Stored {
  fn rules(_before: OldState, _after: OldState, edit _tx: saved_state.Tx) {}
}

const old_database = saved_state.Database<OldState>.new()

fn save_repeats() {
  with saved_state.Store = old_database.open() {
    old_database.change(rules.no_caller(), (db, _) => {
      squares = [at("B3")] + List.filled(118, at("A3")) + [at("B3")]
      answer = OldAnswer {
        choice: :crops,
        squares,
        first_day: march(9),
        last_day: march(11),
        note: "Rye",
      }

      db.names.put("sari", "Sari")
      for square in squares { db.plots.put(square, Plot { owner_id: "sari" }) }
      db.answers.put("first", Private("sari", answer))
      db.courses.put("old", OldCourse {
        planner_id: "sari",
        name: "Sprint",
        date: march(10),
        checkpoints: [at("A3"), at("B3")],
        message: "",
      })
    })
  }
}

fn save_repeats_and_upgrade() -> u8 {
  save_repeats() catch _ { return 1 }
  main.main()
}

test "an answer that was saved with repeats is read without them" with scenarios {
  settings: [Str] = ["ADMIN_EMAIL=admin@example.com", "ADMIN_PASSWORD=a-password"]
  scenarios.run(save_repeats_and_upgrade, settings: settings, () => {
    expect signed_in("admin").send(Server.reports.current_answers()) == [
      reports.ListedAnswer {
        id: "first",
        owner_name: "Sari",
        choice: :crops,
        first_day: march(9),
        last_day: march(11),
        squares: [at("B3"), at("A3")],
        lapsed: [],
        note: "Rye",
      },
    ]
  })
}

test "a course from before there were events is in none, and can be put in one" with scenarios {
  settings: [Str] = ["ADMIN_EMAIL=admin@example.com", "ADMIN_PASSWORD=a-password"]
  scenarios.run(save_repeats_and_upgrade, settings: settings, () => {
    admin = signed_in("admin")
    expect admin.send(Server.event_reports.coming()).is_empty()
    expect admin.send(Server.reports.of_course("old")).event is none
    _ = admin.send(Server.events.add("Spring meet", ["old"]))
    expect admin.send(Server.event_reports.coming()).map(it => it.verdict) == [:blocked]
  })
}

// ## Queued mail

data OldReminder { course_id: Text = "", owner_id: Text, day: Date? = none }

OldReminder is Json { is_saved = true }

data OldReminders {}

OldReminders is jobs.Queue {
  name = "reminders"
  Value = OldReminder
}

data OldOverdue { planner_id: Text, event_id: Text, answer_by: Date }

OldOverdue is Json { is_saved = true }

data OldOverdues {}

OldOverdues is jobs.Queue {
  name = "overdue_events"
  Value = OldOverdue
}

data OldNotice { owner_id: Text, text: Text }

OldNotice is Json { is_saved = true }

data OldNotices {}

OldNotices is jobs.Queue {
  name = "losses"
  Value = OldNotice
}

type OldMail = ask_with_no_day | one_of_each

// This does nothing until the scene has its event, so the mail is found at a restart.
fn queue_old_mail(mail: OldMail) {
  with saved_state.Store = database.open(state.store_options) {
    database.change(rules.no_caller(), (db, tx) => {
      [event_id] = db.events.all().keys() else return
      ids = Map.of(db.names.all().to_list(), ((id, name)) => (Text(name), copy id))
      (pia, aino, eero) = (ids["Pia"], ids["Aino"], ids["Eero"])
      match mail {
        :ask_with_no_day => {
          course_id = db.courses_in(event_id)[0].0
          OldReminders {}.add(edit tx, eero, OldReminder { course_id, owner_id: eero })
        }
        :one_of_each => {
          OldReminders {}.add(edit tx, eero, OldReminder { owner_id: eero, day: march(10) })
          OldNotices {}.add(edit tx, aino, OldNotice { owner_id: aino, text: "Pia took A1." })
          overdue = OldOverdue { planner_id: pia, event_id, answer_by: march(5) }
          OldOverdues {}.add(edit tx, pia, overdue)
        }
      }
    })
  }
}

fn queue_and_upgrade(mail: OldMail) -> u8 {
  queue_old_mail(mail) catch _ { return 1 }
  main.main()
}

test "an Ask that names a course and no day is sent about that course's day" with scenarios {
  play_with(
    () => queue_and_upgrade(:ask_with_no_day),
    () => {
      (_, since) = (village.with_an_event(), checkpoint())
      restart()
      expect wait_for_mail(since) == ["eero"]
      for part in ["is planning Short and Long for 10.3.2027", "It's the day of Spring meet."] {
        expect mail_to("eero", since)[0].contains(part)
      }
    },
  )
}

test "an Ask, the planners' mail and a mail about lost land are read from their old queues"
    with scenarios {
  play_with(
    () => queue_and_upgrade(:one_of_each),
    () => {
      ((people, meet), since) = (village.with_an_event(), checkpoint())
      village.set_answer_by(people.pia, meet.id, march(5))
      restart()
      expect wait_for_mail(since) == ["aino", "eero", "pia"]
      expect mail_to("aino", since)[0].contains("Pia took A1.")
      expect mail_to("eero", since)[0].contains("is planning Short and Long for 10.3.2027")
      expect mail_to("pia", since)[0].contains("its answers were due by 5.3.2027")
    },
  )
}

// Gives up on each Ask that's waiting, as earlier releases did.
fn give_up_on_asks() {
  with saved_state.Store = database.open(state.store_options) {
    _ = tasks.within(2s, () => {
      OldReminders {}.run_calls(database, :exact, _ => fail jobs.give_up(error.other("refused")))
    })
  }
}

fn give_up_and_upgrade() -> u8 {
  give_up_on_asks() catch _ { return 1 }
  main.main()
}

test "an Ask that an earlier release gave up on is sent after the upgrade" with scenarios {
  play_with(give_up_and_upgrade, () => {
    (Village { pia, eero_id, .. }, course_id) = village.with_a_course()
    set_peer("smtp", :down)
    pia.send(Server.reminders.send(course_id, eero_id))
    kill()
    wait(1m)
    since = checkpoint()
    set_peer("smtp", :ok)
    start([])
    wait(1m)
    expect since.was_logged("gave up on") and mail_to("eero", since).size == 1
  })
}

// ## Tabs that are still open

test "an open tab's Asks keep their addresses, and its replies keep their fields" with scenarios {
  play(() => {
    (Village { pia, aino, eero_id, sari_id, .. }, meet) = village.with_an_event()
    for (path, body) in [
      ("reminders/send", json.fill(`{"course_id": ?, "owner_id": ?}`, meet.short, eero_id)),
      ("chasing/ask", json.fill(`{"id": ?, "owner_id": ?}`, meet.id, sari_id)),
      ("chasing/ask_needed", json.fill(`{"id": ?}`, meet.id)),
    ] {
      expect pia.post("/_calls/{path}", body).status() == 200
    }

    expect pia.post_call(Server.reports.of_course(meet.short)).contains(`"may_remind":`)
    expect pia.post_call(Server.reports.current_answers()).contains(`"lapsed":`)
    expect aino.post_call(Server.answers.my_land()).contains(`"ended":`)
  })
}
