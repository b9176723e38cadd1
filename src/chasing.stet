// Asking the owners whom an event needs, at a planner's press or on its answer-by day, and telling
// the planners if that didn't clear it.
import time { Date }
import server/backend { After, Staff, Tx }
import server/jobs
import ./access
import ./account
import ./account_mail
import ./calendar
import ./clearance
import ./overdue
import ./reminders
import ./state { AnswerBy, Chase, Event, State, database }

// Checking the mail settings needs a port, so each `save` is the transaction.
export mutation ask(_: Staff, id: Text, owner_id: Text) -> After<AskingOne, ()> {
  account_mail.check_can_send()
  After(AskingOne { id, owner_id })
}

data AskingOne { id: Text, owner_id: Text }

AskingOne is backend.Change {
  fn save(self, planner: Staff, edit db: State, edit tx: Tx) {
    day = access.coming_event(db, planner, @id, tx.now).date
    reminders.check_may_ask(db, tx, @owner_id, day)
    reminders.ask(edit db, edit tx, @owner_id, day)
  }
}

// `refusal` says why they weren't asked, and is none if they were.
pub data Outcome { key owner_id: Text, name: Text, refusal: Text? }

export mutation ask_needed(_: Staff, id: Text) -> After<AskingNeeded, List<Outcome>> {
  account_mail.check_can_send()
  After(AskingNeeded { id })
}

data AskingNeeded { id: Text }

AskingNeeded is backend.Change {
  fn save(self, planner: Staff, edit db: State, edit tx: Tx) -> List<Outcome> {
    day = access.coming_event(db, planner, @id, tx.now).date
    ask_all_needed(edit db, edit tx, @id, day).sorted_by(outcome => outcome.name)
  }
}

fn ask_all_needed(edit db: State, edit tx: Tx, event_id: Str, day: Date) -> List<Outcome> {
  // It accounts for just those who are Needed, and nobody else is marked as asked.
  claim if succeeds {
    result.map(outcome => outcome.owner_id)
        == clearance.judge_event(old db, event_id, day).needed_ids
      and marks_only(result, old db, db, day, tx.now)
  }

  needed_ids = clearance.judge_event(db, event_id, day).needed_ids
  var outcomes = List<Outcome>()
  for done, owner_id in needed_ids {
    invariant outcomes.map(outcome => outcome.owner_id) == needed_ids[..done]
    invariant marks_only(outcomes, old db, db, day, tx.now)

    refusal = refusal_to_ask(db, tx, owner_id, day)
    if refusal is none { reminders.ask(edit db, edit tx, owner_id, day) }
    outcomes.push(Outcome { owner_id, name: account.name_of(db, owner_id), refusal })
  }

  outcomes
}

spec fn marks_only(outcomes: [Outcome], was: State, db: State, day: Date, now: Moment) -> Bool {
  identical(db, State { ..was, reminders: db.reminders }) and every key: (Text, Date) {
    db.reminders.row(key) == was.reminders.row(key)
      or (was.may_remind(key.0, key.1, now)
        and db.reminders.row(key) == now
        and any outcome in outcomes { key == (outcome.owner_id, day) and outcome.refusal is none })
  }
}

fn refusal_to_ask(db: State, tx: Tx, owner_id: Str, day: Date) -> Text? {
  reminders.check_may_ask(db, tx, owner_id, day) catch refusal { return refusal.message }
  none
}

// ## The answer-by day

// Runs until the server stops. As with a press, nobody is marked as asked if no mail could go.
pub fn run_when_due() {
  account_mail.check_can_send() catch _ { return }
  jobs.when_due(database, db => db.events.times(it => it.chase), chase)
}

fn chase(edit db: State, edit tx: Tx, id: Str) {
  saved = db.events.get(id) else panic("a row that's due is there")
  answer_by = saved.answer_by else panic("only an answer-by day makes a row due")

  // The server may have been down until that day had ended.
  is_in_time = answer_by.due_day() == calendar.today(tx.now)
  if is_in_time and answer_by.next == :ask_owners {
    if end_of_short_wait(db, id, saved.date, tx.now) is some(not_before) {
      db.events.put(id, Event { ..saved, answer_by: AnswerBy { ..answer_by, not_before } })
      return
    }

    _ = ask_all_needed(edit db, edit tx, id, saved.date)
  } else if is_in_time and clearance.event_verdict(db, id, saved.date) != :cleared {
    overdue.queue(edit tx, id, answer_by.day)
  }

  next: Chase = if answer_by.next == :ask_owners { :tell_planners } else { :done }
  db.events.put(id, Event { ..saved, answer_by: AnswerBy { day: answer_by.day, next } })
}

// If the app also asked yesterday, that was a moment after 9:00, and chance would decide whether 24
// hours have passed. So it waits for anyone who can be asked while the clock still shows 9:00.
fn end_of_short_wait(db: State, event_id: Str, day: Date, now: Moment) -> Moment? {
  limit = calendar.nine_in_the_morning(calendar.today(now)) + 1m
  clearance.judge_event(db, event_id, day).needed_ids
    .filter_map(owner_id => (try db.reminders.get((owner_id, day))) + 24h)
    .filter(moment => now < moment < limit)
    .max()
}
