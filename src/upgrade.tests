// Starts the server on a row that the first release could have saved.
import time { Date }
import server/private_rows { Private }
import server/rules
import server/saved_state
import server/scenarios
import server/store
import ../share/answer { Choice }
import ../share/grid { Square, at }
import ../share/land { Plot }
import ./account { signed_in }
import ./main
import ./reports
import ./village { march }

data OldAnswer {
  choice: Choice,
  squares: List<Square>,
  first_day: Date,
  last_day: Date,
  note: Text,
}

type OldState {
  names: store.Table<Text, Text> = store.Table(),
  plots: store.Table<Square, Plot> = store.Table(),
  answers: store.Table<Text, Private<OldAnswer>> = store.Table(),
}

OldState is store.Tables

OldState is saved_state.Stored {
  fn rules(_before: OldState, _after: OldState, edit _tx: saved_state.Tx) {}
}

const old_database = saved_state.Database<OldState>.new()

fn save_repeats() {
  with saved_state.Store = old_database.open() {
    old_database.change(rules.no_caller(), (db, _) => {
      squares = [at("B3")] + List.filled(118, at("A3")) + [at("B3")]
      answer = OldAnswer {
        choice: :crops,
        squares,
        first_day: march(9),
        last_day: march(11),
        note: "Rye",
      }

      db.names.put("sari", "Sari")
      for square in squares { db.plots.put(square, Plot { owner_id: "sari" }) }
      db.answers.put("first", Private("sari", answer))
    })
  }
}

fn save_repeats_and_upgrade() -> u8 {
  save_repeats() catch _ { return 1 }
  main.main()
}

test "an answer that was saved with repeats is read without them" with scenarios {
  settings: [Str] = ["ADMIN_EMAIL=admin@example.com", "ADMIN_PASSWORD=a-password"]
  scenarios.run(save_repeats_and_upgrade, settings: settings, () => {
    expect signed_in("admin").send(Server.reports.current_answers()) == [
      reports.ListedAnswer {
        id: "first",
        owner_name: "Sari",
        choice: :crops,
        first_day: march(9),
        last_day: march(11),
        squares: [at("B3"), at("A3")],
        lapsed: [],
        note: "Rye",
      },
    ]
  })
}
