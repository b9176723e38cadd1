// What the app does by itself about an event's answer-by day, which is called its chase. At 9:00 on
// that day it asks the owners who are Needed, and at 9:00 on the next it tells the planners if the
// event isn't cleared.
import time { Date }
import server/backend { Tx }
import server/jobs
import ./account_mail
import ./asks
import ./calendar
import ./clearance
import ./overdue
import ./state { AnswerBy, database, Event, State }

// Runs until the server stops. As with a press, nobody is marked as asked if no mail could go.
pub fn run_when_due() {
  account_mail.check_can_send() catch _ { return }
  jobs.when_due(database, db => db.events.times(it => it.chase), chase)
}

// Takes the step that's due. Each step returns what's left to do after it.
fn chase(edit db: State, edit tx: Tx, id: Str) {
  event = db.events.get(id) else panic("a row that's due is there")
  due = event.answer_by else panic("only an answer-by day makes a row due")
  left = match due.next {
    :ask_owners => ask_owners(edit db, edit tx, id, event.date, due)
    :tell_planners => tell_planners(db, edit tx, id, event.date, due)
    :done => panic("a chase that's done is never due")
  }

  db.events.put(id, Event { ..event, answer_by: left })
}

fn ask_owners(edit db: State, edit tx: Tx, event_id: Str, date: Date, due: AnswerBy) -> AnswerBy {
  if is_in_time(due, tx.now) {
    not_before = end_of_short_wait(db, event_id, date, tx.now)
    if not_before is not none { return AnswerBy { ..due, not_before } }
    _ = asks.ask_all_needed(edit db, edit tx, event_id, date)
  }

  AnswerBy { day: due.day, next: :tell_planners }
}

fn tell_planners(db: State, edit tx: Tx, event_id: Str, date: Date, due: AnswerBy) -> AnswerBy {
  if is_in_time(due, tx.now) and clearance.event_verdict(db, event_id, date) != :cleared {
    overdue.queue(edit tx, event_id, due.day)
  }

  AnswerBy { day: due.day, next: :done }
}

// The server may have been down until the step's day had ended.
fn is_in_time(due: AnswerBy, now: Moment) -> Bool { due.due_day() == calendar.today(now) }

// If the app also asked yesterday, that was a moment after 9:00, and chance would decide whether 24
// hours have passed. So it waits for anyone who can be asked while the clock still shows 9:00.
fn end_of_short_wait(db: State, event_id: Str, day: Date, now: Moment) -> Moment? {
  limit = calendar.nine_in_the_morning(calendar.today(now)) + 1m
  clearance.judge_event(db, event_id, day).needed_ids
    .filter_map(owner_id => (try db.reminders.get((owner_id, day))) + 24h)
    .filter(moment => now < moment < limit)
    .max()
}
