// Emails the planners that an event isn't cleared, though its answer-by day has passed.
import json { Json }
import time { Date }
import server/backend { Tx }
import server/jobs
import ./account
import ./calendar
import ./clearance
import ./letters
import ./mail_settings
import ./state { database, State }

data Overdue { planner_id: Text, event_id: Text, answer_by: Date }

Overdue is Json { is_saved = true }

data Overdues {}

Overdues is jobs.Queue {
  name = "overdue_events"
  Value = Overdue
}

pub fn queue(edit tx: Tx, event_id: Str, answer_by: Date) {
  letters.queue_for_planners(Overdues {}, edit tx, planner_id => Overdue {
    planner_id,
    event_id,
    answer_by,
  })
}

// Runs until the server stops.
pub fn send_queued() {
  letters.send_queued_to_planners(
    Overdues {},
    it => it.planner_id,
    it => deliver(database.state(), it),
  )
}

// The mail may have been held up, so it goes by the event as that is now.
fn deliver(db: State, overdue: Overdue) {
  saved = db.events.get(overdue.event_id) else return
  is_wanted =
    saved.answer_by?.day == overdue.answer_by and saved.date >= calendar.today(Clock.now())
  if not is_wanted { return }
  judged = clearance.judge_event(db, overdue.event_id, saved.date)
  if judged.verdict == :cleared { return }

  courses = judged.courses
    .filter(course => course.clearance.verdict != :cleared)
    .map(course => "- {course.name}: {course.clearance.verdict.name}")
  names = judged.needed_ids.map(id => account.name_of(db, id)).sorted()
  needed = if names.is_empty() { "nobody, since no leg is waiting" } else { names.join(", ") }
  day = calendar.written(saved.date)
  link: Href = "{mail_settings.site_url()}/events/{overdue.event_id}"
  text = """
    {saved.name} on {day} isn't cleared, and its answers were due by {calendar.written(overdue.answer_by)}.

    These courses aren't cleared:
    {courses.join("\n")}

    Needed: {needed}.

    {link}
    """
  letters.send(overdue.planner_id, "The event on {day} isn't cleared", text)
}
