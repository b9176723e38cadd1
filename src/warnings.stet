// Emails the planners when a cleared course loses land that its routes crossed. They may have
// printed those routes, and have no reason to look again.
import json { Json }
import server/jobs
import server/saved_state { Tx }
import ./calendar
import ./clearance
import ./letters
import ./mail_settings
import ./permissions
import ./roles { Role }
import ./state { Course, database, State }

data Warning { planner_id: Text, course_ids: List<Text> }

Warning is Json { is_saved = true }

data Warnings {}

Warnings is jobs.Queue {
  name = "warnings"
  Value = Warning
}

// This is part of every change, so no mutation can forget it.
pub fn queue(before: State, after: State, edit tx: Tx) {
  is_same_land = after.plots.all_changes(before.plots, (_, _, _) => false)
    and after.answers.all_changes(before.answers, (_, _, _) => false)
  if is_same_land { return }

  coming = after.courses_from(calendar.today(tx.now))
  course_ids =
    coming.filter(((_, course)) => has_lost_land(before, after, course)).map(((id, _)) => copy id)
  if course_ids.is_empty() { return }
  for member in tx.members.list().items {
    if member.role >= Role.planner.rank() {
      Warnings {}.add(edit tx, member.id, Warning {
        planner_id: member.id,
        course_ids: copy course_ids,
      })
    }
  }
}

fn has_lost_land(before: State, after: State, course: Course) -> Bool {
  // A course never stops being cleared without counting as having lost land.
  claim if clearance.is_verdict(before, course.checkpoints, course.date, :cleared) and not result {
    clearance.is_verdict(after, course.checkpoints, course.date, :cleared)
  }

  earlier = clearance.judge(before, course.checkpoints, course.date)
  if earlier.verdict != :cleared { return false }
  land = permissions.land_on(after, course.date)
  has_lost = earlier.legs.any(leg => leg.route.any(square => land[square].status != :open))

  // Otherwise the old routes still do.
  prove has_lost or every i in 0..course.checkpoints.size - 1 {
    clearance.connects(
      after,
      course.date,
      earlier.legs[i].route,
      course.checkpoints[i],
      course.checkpoints[i + 1],
    )
  }

  has_lost
}

// Runs until the server stops.
pub fn send_queued() {
  Warnings {}.run_calls(database, :one_peer, job => deliver(database.state(), job.value))
}

// The mail may have been held up, so it says how each course stands now.
fn deliver(db: State, warning: Warning) {
  news = warning.course_ids.filter_map(id => describe(db, id, try db.courses.get(id)))
  if news.is_empty() { return }
  text = "A cleared course has lost land that its routes crossed.\n\n{news.join("\n\n")}\n"
  letters.send(warning.planner_id, "A cleared course has changed", text)
}

fn describe(db: State, id: Str, course: Course) -> Text {
  is_cleared = clearance.judge(db, course.checkpoints, course.date).verdict == :cleared
  outcome = if is_cleared {
    "is still cleared, but check its routes"
  } else {
    "is no longer cleared"
  }

  link: Href = "{mail_settings.site_url()}/courses/{id}"
  "{course.name} on {calendar.written(course.date)} {outcome}.\n{link}"
}
