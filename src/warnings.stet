// Emails the planners when an answer or a change to the map moves or blocks a cleared course's
// routes. They may have printed those, and have no reason to look again.
import json { Json }
import server/jobs
import server/saved_state { Tx }
import ./calendar
import ./clearance
import ./letters
import ./mail_settings
import ./state { Course, database, State }

data Warning { planner_id: Text, course_ids: List<Text> }

Warning is Json { is_saved = true }

data Warnings {}

Warnings is jobs.Queue {
  name = "warnings"
  Value = Warning
}

// This is part of every change, so no mutation can forget it.
pub fn queue(before: State, after: State, edit tx: Tx) {
  is_same_land = after.plots.all_changes(before.plots, (_, _, _) => false)
    and after.answers.all_changes(before.answers, (_, _, _) => false)
  if is_same_land { return }

  coming = after.courses_from(calendar.today(tx.now))
  course_ids = coming
    .filter(((_, course)) => has_lost_a_route(before, after, course))
    .map(((id, _)) => copy id)
  if course_ids.is_empty() { return }
  letters.queue_for_planners(Warnings {}, edit tx, planner_id => Warning { planner_id, course_ids })
}

// A route that only got shorter counts too, since from then on nothing would watch the printed one.
fn has_lost_a_route(before: State, after: State, course: Course) -> Bool {
  // A course never stops being cleared without counting as having lost a route.
  claim if clearance.is_verdict(before, course.checkpoints, course.date, :cleared) and not result {
    clearance.is_verdict(after, course.checkpoints, course.date, :cleared)
  }

  earlier = clearance.judge(before, course.checkpoints, course.date)
  earlier.verdict == :cleared and clearance.judge(after, course.checkpoints, course.date) != earlier
}

// Runs until the server stops.
pub fn send_queued() {
  letters.send_queued_to_planners(
    Warnings {},
    it => it.planner_id,
    it => deliver(database.state(), it),
  )
}

// The mail may have been held up, so it goes by each course as that is now.
fn deliver(db: State, warning: Warning) {
  today = calendar.today(Clock.now())
  if not warning.course_ids.any(id => db.courses.get(id) is some(it) and it.date >= today) {
    return
  }

  news = warning.course_ids.filter_map(id => describe(db, id, try db.courses.get(id)))
  text = "The routes of a cleared course have changed.\n\n{news.join("\n\n")}\n"
  letters.send(warning.planner_id, "A cleared course has changed", text)
}

fn describe(db: State, id: Str, course: Course) -> Text {
  then = db.as_of(course.date, calendar.today(Clock.now()))
  is_cleared = clearance.judge(then, course.checkpoints, course.date).verdict == :cleared
  outcome = if is_cleared {
    "is still cleared, but check its routes"
  } else {
    "is no longer cleared"
  }

  link: Href = "{mail_settings.site_url()}/courses/{id}"
  "{course.name} on {calendar.written(course.date)} {outcome}.\n{link}"
}
