// Starts the server on rows that earlier releases could have saved.
import error
import json { Json }
import tasks
import time { Date }
import server/jobs
import server/private_rows { Private }
import server/rules
import server/saved_state
import server/scenarios { checkpoint, kill, set_peer, start, wait }
import server/store
import ../share/answer { Choice }
import ../share/grid { Square, at }
import ../share/land { Plot }
import ./account { signed_in }
import ./event_reports
import ./events
import ./mailbox { mail_to }
import ./main { play_with }
import ./reminders
import ./reports
import ./state { database }
import ./village { Village, march }

data OldAnswer {
  choice: Choice,
  squares: List<Square>,
  first_day: Date,
  last_day: Date,
  note: Text,
}

data OldCourse {
  planner_id: Text,
  name: Text,
  date: Date,
  checkpoints: List<Square>,
  message: Text,
}

type OldState {
  names: store.Table<Text, Text> = store.Table(),
  plots: store.Table<Square, Plot> = store.Table(),
  answers: store.Table<Text, Private<OldAnswer>> = store.Table(),
  courses: store.Table<Text, OldCourse> = store.Table(),
}

OldState is store.Tables

OldState is saved_state.Stored {
  fn rules(_before: OldState, _after: OldState, edit _tx: saved_state.Tx) {}
}

const old_database = saved_state.Database<OldState>.new()

fn save_repeats() {
  with saved_state.Store = old_database.open() {
    old_database.change(rules.no_caller(), (db, _) => {
      squares = [at("B3")] + List.filled(118, at("A3")) + [at("B3")]
      answer = OldAnswer {
        choice: :crops,
        squares,
        first_day: march(9),
        last_day: march(11),
        note: "Rye",
      }

      db.names.put("sari", "Sari")
      for square in squares { db.plots.put(square, Plot { owner_id: "sari" }) }
      db.answers.put("first", Private("sari", answer))
      db.courses.put("old", OldCourse {
        planner_id: "sari",
        name: "Sprint",
        date: march(10),
        checkpoints: [at("A3"), at("B3")],
        message: "",
      })
    })
  }
}

fn save_repeats_and_upgrade() -> u8 {
  save_repeats() catch _ { return 1 }
  main.main()
}

test "an answer that was saved with repeats is read without them" with scenarios {
  settings: [Str] = ["ADMIN_EMAIL=admin@example.com", "ADMIN_PASSWORD=a-password"]
  scenarios.run(save_repeats_and_upgrade, settings: settings, () => {
    expect signed_in("admin").send(Server.reports.current_answers()) == [
      reports.ListedAnswer {
        id: "first",
        owner_name: "Sari",
        choice: :crops,
        first_day: march(9),
        last_day: march(11),
        squares: [at("B3"), at("A3")],
        lapsed: [],
        note: "Rye",
      },
    ]
  })
}

test "a course from before there were events is in none, and can be put in one" with scenarios {
  settings: [Str] = ["ADMIN_EMAIL=admin@example.com", "ADMIN_PASSWORD=a-password"]
  scenarios.run(save_repeats_and_upgrade, settings: settings, () => {
    admin = signed_in("admin")
    expect admin.send(Server.event_reports.coming()).is_empty()
    expect admin.send(Server.reports.of_course("old")).event is none
    _ = admin.send(Server.events.add("Spring meet", ["old"]))
    expect admin.send(Server.event_reports.coming()).map(it => it.verdict) == [:blocked]
  })
}

// ## Queued mail

data OldReminder { course_id: Text = "", owner_id: Text, day: Date? = none }

OldReminder is Json { is_saved = true }

data OldReminders {}

OldReminders is jobs.Queue {
  name = "reminders"
  Value = OldReminder
}

// Gives up on each Ask that's waiting, as earlier releases did.
fn give_up_on_asks() {
  with saved_state.Store = database.open(state.store_options) {
    _ = tasks.within(2s, () => {
      OldReminders {}.run_calls(database, :exact, _ => fail jobs.give_up(error.other("refused")))
    })
  }
}

fn give_up_and_upgrade() -> u8 {
  give_up_on_asks() catch _ { return 1 }
  main.main()
}

test "an Ask that an earlier release gave up on is sent after the upgrade" with scenarios {
  play_with(give_up_and_upgrade, () => {
    (Village { pia, eero_id, .. }, course_id) = village.with_a_course()
    set_peer("smtp", :down)
    pia.send(Server.reminders.send(course_id, eero_id))
    kill()
    wait(1m)
    since = checkpoint()
    set_peer("smtp", :ok)
    start([])
    wait(1m)
    expect since.was_logged("gave up on") and mail_to("eero", since).size == 1
  })
}
