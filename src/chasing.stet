// Asking the owners whom an event needs.
import time { Date }
import server/backend { After, Staff, Tx }
import ./access
import ./account
import ./account_mail
import ./clearance
import ./reminders
import ./state { State }

// Checking the mail settings needs a port, so each `save` is the transaction.
export mutation ask(_: Staff, id: Text, owner_id: Text) -> After<AskingOne, ()> {
  account_mail.check_can_send()
  After(AskingOne { id, owner_id })
}

data AskingOne { id: Text, owner_id: Text }

AskingOne is backend.Change {
  fn save(self, planner: Staff, edit db: State, edit tx: Tx) {
    day = access.coming_event(db, planner, @id, tx.now).date
    reminders.check_may_ask(db, tx, @owner_id, day)
    reminders.ask(edit db, edit tx, @owner_id, day)
  }
}

// `refusal` says why they weren't asked, and is none if they were.
pub data Outcome { key owner_id: Text, name: Text, refusal: Text? }

export mutation ask_needed(_: Staff, id: Text) -> After<AskingNeeded, List<Outcome>> {
  account_mail.check_can_send()
  After(AskingNeeded { id })
}

data AskingNeeded { id: Text }

AskingNeeded is backend.Change {
  fn save(self, planner: Staff, edit db: State, edit tx: Tx) -> List<Outcome> {
    day = access.coming_event(db, planner, @id, tx.now).date
    ask_all_needed(edit db, edit tx, @id, day).sorted_by(outcome => outcome.name)
  }
}

fn ask_all_needed(edit db: State, edit tx: Tx, event_id: Str, day: Date) -> List<Outcome> {
  var outcomes = List<Outcome>()
  for owner_id in clearance.judge_event(db, event_id, day).needed_ids {
    refusal = refusal_to_ask(db, tx, owner_id, day)
    if refusal is none { reminders.ask(edit db, edit tx, owner_id, day) }
    outcomes.push(Outcome { owner_id, name: account.name_of(db, owner_id), refusal })
  }

  outcomes
}

fn refusal_to_ask(db: State, tx: Tx, owner_id: Str, day: Date) -> Text? {
  reminders.check_may_ask(db, tx, owner_id, day) catch refusal { return refusal.message }
  none
}
