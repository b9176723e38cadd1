// Asking an owner, by email, to answer for a day. A planner presses Ask on a course's page
// (reminders.stet) or an event's (chasing.stet), or the app asks by itself (answer_by.stet).
import calls
import time { Date }
import server/backend { Staff, Tx }
import server/password_reset
import ./access
import ./account
import ./ask_mail { Ask }
import ./clearance
import ./permissions
import ./state { database, State }

// ## Asking one owner

// The course or event whose day they're asked about, by its id.
pub type About = course(Text) | event(Text)

// An export has to check the mail settings first, which needs a port. So it returns this or
// AskingNeeded, whose `save` is the transaction.
pub data AskingOne { about: About, owner_id: Text }

pub AskingOne is backend.Change {
  fn save(self, planner: Staff, edit db: State, edit tx: Tx) {
    day = match @about {
      :course(id) => access.coming_course(db, planner, id, tx.now).date
      :event(id) => access.coming_event(db, planner, id, tx.now).date
    }

    check_may_ask(db, tx, @owner_id, day)
    ask(edit db, edit tx, @owner_id, day)
  }
}

fn check_may_ask(db: State, tx: Tx, owner_id: Str, day: Date) {
  access.check_has_account(tx, owner_id)
  if not is_silent(db, owner_id, day) {
    fail calls.invalid("They have nothing left to answer for that day.")
  }

  if not db.may_ask(owner_id, day, tx.now) {
    fail calls.invalid("They were asked about that day less than 24 hours ago.")
  }
}

fn ask(edit db: State, edit tx: Tx, owner_id: Str, day: Date) {
  db.reminders.put((owner_id, day), tx.now)
  ask_mail.queue(edit tx, Ask { owner_id, day })

  // Their invitation may have expired or been lost, and they can't answer without one.
  if tx.members.get(owner_id)?.invited == true {
    password_reset.queue_code(edit tx, owner_id, database)
  }
}

pub fn is_silent(db: State, owner_id: Str, day: Date) -> Bool {
  claim result == permissions.has_not_answered(db, owner_id, day)

  permissions.land_on(db, day)
    .any(patch => patch.owner_id == owner_id and patch.status == :unanswered)
}

// ## Asking everyone whom an event needs

// `refusal` says why they weren't asked, and is none if they were.
pub data Outcome { key owner_id: Text, name: Text, refusal: Text? }

pub data AskingNeeded { event_id: Text }

pub AskingNeeded is backend.Change {
  fn save(self, planner: Staff, edit db: State, edit tx: Tx) -> List<Outcome> {
    day = access.coming_event(db, planner, @event_id, tx.now).date
    ask_all_needed(edit db, edit tx, @event_id, day).sorted_by(outcome => outcome.name)
  }
}

pub fn ask_all_needed(edit db: State, edit tx: Tx, event_id: Str, day: Date) -> List<Outcome> {
  // It accounts for just those who are Needed, and nobody else is marked as asked.
  claim if succeeds {
    result.map(outcome => outcome.owner_id)
        == clearance.judge_event(old db, event_id, day).needed_ids
      and marks_only(result, old db, db, day, tx.now)
  }

  needed_ids = clearance.judge_event(db, event_id, day).needed_ids
  var outcomes = List<Outcome>()
  for done, owner_id in needed_ids {
    invariant outcomes.map(outcome => outcome.owner_id) == needed_ids[..done]
    invariant marks_only(outcomes, old db, db, day, tx.now)

    refusal = refusal_to_ask(db, tx, owner_id, day)
    if refusal is none { ask(edit db, edit tx, owner_id, day) }
    outcomes.push(Outcome { owner_id, name: account.name_of(db, owner_id), refusal })
  }

  outcomes
}

spec fn marks_only(outcomes: [Outcome], was: State, db: State, day: Date, now: Moment) -> Bool {
  identical(db, State { ..was, reminders: db.reminders }) and every key: (Text, Date) {
    db.reminders.row(key) == was.reminders.row(key)
      or (was.may_ask(key.0, key.1, now)
        and db.reminders.row(key) == now
        and any outcome in outcomes { key == (outcome.owner_id, day) and outcome.refusal is none })
  }
}

fn refusal_to_ask(db: State, tx: Tx, owner_id: Str, day: Date) -> Text? {
  check_may_ask(db, tx, owner_id, day) catch refusal { return refusal.message }
  none
}
