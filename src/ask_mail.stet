// The mail that asks an owner to answer for a day.
import json { Json }
import time { Date }
import server/backend { Tx }
import server/jobs
import ./access { EventNotice }
import ./account
import ./asks
import ./calendar
import ./letters
import ./mail_settings
import ./state { database, State }

// It's about the day, even if the course is moved or deleted before it's sent.
pub data Ask { owner_id: Text, day: Date }

pub fn queue(edit tx: Tx, ask: Ask) {
  Asks {}.add(edit tx, ask.owner_id, SavedAsk { owner_id: ask.owner_id, day: ask.day })
}

// Runs until the server stops.
pub fn send_queued() {
  letters.send_queued(Asks {}, job => {
    db = database.state()
    if job.value.as_ask(db) is some(ask) { deliver(db, ask, job.added_at) }
  })
}

// The mail may have been held up, so this checks that it's still wanted.
fn deliver(db: State, ask: Ask, queued_at: Moment) {
  (owner_id, date) = (ask.owner_id, ask.day)

  // A later Ask has its own mail, which says the same. Asks are always at least 24 hours apart.
  if db.reminders.get((owner_id, date)) is some(asked_at) and asked_at >= queued_at + 24h { return }
  courses = db.courses_from(calendar.today(Clock.now())).filter(((_, it)) => it.date == date)
  if courses.is_empty() or not asks.is_silent(db, owner_id, date) { return }

  names = listed(courses.map(((_, it)) => Text(it.name)))
  day = calendar.written(date)
  events = access.event_notices(db, date).map(notice => "{describe(notice)}\n\n").join("")
  link: Href = "{mail_settings.site_url()}/requests"
  text = """
    Hello {account.name_of(db, owner_id)},

    Our orienteering club is planning {names} for {day}. May runners cross your land that day?

    {events}Please open or close it here: {link}

    Until you answer, we'll treat your land as closed.
    """
  letters.send(owner_id, "May we run on your land on {day}?", text)
}

// As in "Short, Long and Kids".
fn listed(names: [Text]) -> Text {
  if names.size <= 2 { return names.join(" and ") }
  "{names[..names.size - 1].join(", ")} and {names[names.size - 1]}"
}

fn describe(notice: EventNotice) -> Text {
  day = notice.answer_by else return "It's the day of {notice.name}."
  "It's the day of {notice.name}. Please answer by {calendar.written(day)}."
}

// ## The queue, which may still have an earlier release's mail

data Asks {}

Asks is jobs.Queue {
  name = "reminders"  // This name has to stay, or the mail that's waiting would be left behind.
  Value = SavedAsk
}

// Today's has a `day`. Up to release 88580cd, one had a `course_id` instead.
data SavedAsk { course_id: Text = "", owner_id: Text, day: Date? = none }

SavedAsk is Json { is_saved = true }

// An old one goes by its course's day, and is dropped if that course has been deleted.
fn SavedAsk.as_ask(self, db: State) -> Ask? {
  day = @day else try db.courses.get(@course_id)?.date
  Ask { owner_id: @owner_id, day }
}
