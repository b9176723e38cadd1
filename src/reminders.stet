// A planner asks an owner, by email, to answer for a course's day.
import calls
import json { Json }
import time { Date }
import server/backend { After, Staff, Tx }
import server/jobs
import ./access
import ./account
import ./account_mail
import ./calendar
import ./letters
import ./mail_settings
import ./permissions
import ./state { database, State }

// Checking the mail settings needs a port, so Reminder's `save` is the transaction.
export mutation send(_: Staff, course_id: Text, owner_id: Text) -> After<Reminder, ()> {
  account_mail.check_can_send()
  After(Reminder { course_id, owner_id })
}

data Reminder { course_id: Text, owner_id: Text }

Reminder is Json { is_saved = true }

Reminder is backend.Change {
  fn save(self, planner: Staff, edit db: State, edit tx: Tx) {
    day = access.coming_course(db, planner, @course_id, tx.now).date
    access.check_has_account(tx, @owner_id)
    if not is_silent(db, @owner_id, day) {
      fail calls.invalid("They have nothing left to answer for that day.")
    }

    if not db.may_remind(@owner_id, day, tx.now) {
      fail calls.invalid("They were asked about that day less than 24 hours ago.")
    }

    db.reminders.put((@owner_id, day), tx.now)
    Reminders {}.add(edit tx, @owner_id, self)
  }
}

fn is_silent(db: State, owner_id: Str, day: Date) -> Bool {
  claim result == permissions.has_not_answered(db, owner_id, day)

  permissions.land_on(db, day)
    .any(patch => patch.owner_id == owner_id and patch.status == :unanswered)
}

data Reminders {}

Reminders is jobs.Queue {
  name = "reminders"
  Value = Reminder
}

// Runs until the server stops.
pub fn send_queued() {
  Reminders {}.run_calls(
    database,
    :one_peer,
    job => deliver(database.state(), job.value.owner_id, job.value.course_id),
  )
}

// The mail may have been held up, so this checks that it's still wanted.
fn deliver(db: State, owner_id: Str, course_id: Str) {
  course = db.courses.get(course_id) else return
  if course.date < calendar.today(Clock.now()) or not is_silent(db, owner_id, course.date) {
    return
  }

  day = calendar.written(course.date)
  link: Href = "{mail_settings.site_url()}/requests"
  text = """
    Hello {account.name_of(db, owner_id)},

    Our orienteering club is planning {course.name} for {day}. May runners cross your land that day?

    Please open or close it here: {link}

    Until you answer, we'll treat your land as closed.
    """
  letters.send(owner_id, "May we run on your land on {day}?", text)
}
