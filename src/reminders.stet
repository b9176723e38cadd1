// A planner asks an owner, by email, to answer for a course's day.
import calls
import json { Json }
import time { Date }
import server/backend { After, Staff, Tx }
import server/jobs
import server/password_reset
import ./access { EventNotice }
import ./account
import ./account_mail
import ./calendar
import ./letters
import ./mail_settings
import ./permissions
import ./state { database, State }

// Checking the mail settings needs a port, so Asking's `save` is the transaction.
export mutation send(_: Staff, course_id: Text, owner_id: Text) -> After<Asking, ()> {
  account_mail.check_can_send()
  After(Asking { course_id, owner_id })
}

data Asking { course_id: Text, owner_id: Text }

Asking is backend.Change {
  fn save(self, planner: Staff, edit db: State, edit tx: Tx) {
    day = access.coming_course(db, planner, @course_id, tx.now).date
    check_may_ask(db, tx, @owner_id, day)
    ask(edit db, edit tx, @owner_id, day)
  }
}

pub fn check_may_ask(db: State, tx: Tx, owner_id: Str, day: Date) {
  access.check_has_account(tx, owner_id)
  if not is_silent(db, owner_id, day) {
    fail calls.invalid("They have nothing left to answer for that day.")
  }

  if not db.may_remind(owner_id, day, tx.now) {
    fail calls.invalid("They were asked about that day less than 24 hours ago.")
  }
}

pub fn ask(edit db: State, edit tx: Tx, owner_id: Str, day: Date) {
  db.reminders.put((owner_id, day), tx.now)
  Reminders {}.add(edit tx, owner_id, Reminder { owner_id, day })

  // Their invitation may have expired or been lost, and they can't answer without one.
  if tx.members.get(owner_id)?.invited == true {
    password_reset.queue_code(edit tx, owner_id, database)
  }
}

fn is_silent(db: State, owner_id: Str, day: Date) -> Bool {
  claim result == permissions.has_not_answered(db, owner_id, day)

  permissions.land_on(db, day)
    .any(patch => patch.owner_id == owner_id and patch.status == :unanswered)
}

// It's about the day, even if the course is moved or deleted before it's sent. Only one that an
// earlier release queued has no `day`, and goes by its course's.
data Reminder { course_id: Text = "", owner_id: Text, day: Date? = none }

Reminder is Json { is_saved = true }

data Reminders {}

Reminders is jobs.Queue {
  name = "reminders"
  Value = Reminder
}

// Runs until the server stops.
pub fn send_queued() {
  letters.send_queued(Reminders {}, job => deliver(database.state(), job.value, job.added_at))
}

// The mail may have been held up, so this checks that it's still wanted.
fn deliver(db: State, reminder: Reminder, queued_at: Moment) {
  owner_id = reminder.owner_id
  date = reminder.day else db.courses.get(reminder.course_id)?.date else return

  // A later Ask has its own mail, which says the same. Asks are always at least 24 hours apart.
  if db.reminders.get((owner_id, date)) is some(asked_at) and asked_at >= queued_at + 24h { return }
  courses = db.courses_from(calendar.today(Clock.now())).filter(((_, it)) => it.date == date)
  if courses.is_empty() or not is_silent(db, owner_id, date) { return }

  names = listed(courses.map(((_, it)) => Text(it.name)))
  day = calendar.written(date)
  events = access.event_notices(db, date).map(notice => "{describe(notice)}\n\n").join("")
  link: Href = "{mail_settings.site_url()}/requests"
  text = """
    Hello {account.name_of(db, owner_id)},

    Our orienteering club is planning {names} for {day}. May runners cross your land that day?

    {events}Please open or close it here: {link}

    Until you answer, we'll treat your land as closed.
    """
  letters.send(owner_id, "May we run on your land on {day}?", text)
}

// As in "Short, Long and Kids".
fn listed(names: [Text]) -> Text {
  if names.size <= 2 { return names.join(" and ") }
  "{names[..names.size - 1].join(", ")} and {names[names.size - 1]}"
}

fn describe(notice: EventNotice) -> Text {
  day = notice.answer_by else return "It's the day of {notice.name}."
  "It's the day of {notice.name}. Please answer by {calendar.written(day)}."
}
