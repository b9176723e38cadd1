// Planners enter, change and delete courses.
import calls { Edit, Seen }
import fields
import time { Date }
import server/backend { Now, Staff, Tx }
import ../share/answer { Note }
import ../share/course { Checkpoints, CourseName }
import ../share/legs { Verdict }
import ./access
import ./account
import ./calendar
import ./clearance
import ./state { Course, State }

// What a planner enters. `message` is for the landowners.
pub data CourseDetails {
  name: CourseName,
  date: Date,
  checkpoints: Checkpoints,
  message: Note = "",
}

// A saved Course as a planner's page has it.
pub data ShownCourse { id: Text, details: CourseDetails }

pub fn CourseDetails.new(saved: Course) -> CourseDetails {
  CourseDetails {
    name: saved.name,
    date: saved.date,
    checkpoints: saved.checkpoints,
    message: saved.message,
  }
}

fn CourseDetails.saved_for(self, planner_id: Str, event_id: Text?) -> Course {
  Course {
    planner_id,
    name: @name,
    date: @date,
    checkpoints: @checkpoints,
    message: @message,
    event_id,
  }
}

pub data ComingCourse {
  key id: Text,
  name: Text,
  date: Date,
  verdict: Verdict,
  leg_verdicts: List<Verdict>,
  awaited_names: List<Text>,
}

pub data PastCourse { key id: Text, name: Text, date: Date }

pub ComingCourse is fields.Fields
pub PastCourse is fields.Fields

// Gives the soonest first.
export query coming(planner: Staff, db: State, now: Now) -> List<ComingCourse> {
  claim succeeds and every listed in result { is_listed_rightly(db, listed) }
  claim succeeds and every id: Text {
    (any listed in result { listed.id == id })
      == (db.courses.row(id) is some(course) and course.date >= calendar.today(now))
  }

  access.coming_courses(db, planner, calendar.today(now))
    .map(((id, course)) => listing(db, id, course))
}

fn listing(db: State, id: Str, course: Course) -> ComingCourse {
  claim result.id == id
  claim if identical(db.courses.row(id), some(course)) { is_listed_rightly(db, result) }

  judged = clearance.judge(db, course.checkpoints, course.date)
  ComingCourse {
    id,
    name: course.name,
    date: course.date,
    verdict: judged.verdict,
    leg_verdicts: judged.legs.map(leg => leg.verdict),
    awaited_names: legs.awaited_owners(judged.legs).map(owner_id => account.name_of(db, owner_id)),
  }
}

// Its verdicts are those for the saved course's own checkpoints and day.
spec fn is_listed_rightly(db: State, listed: ComingCourse) -> Bool {
  opaque

  Course { name, date, checkpoints, .. } = db.courses.row(listed.id) else return false
  listed.name == name
    and listed.date == date
    and clearance.is_verdict(db, checkpoints, date, listed.verdict)
    and listed.leg_verdicts.size == checkpoints.size - 1
    and every i, verdict in listed.leg_verdicts {
      clearance.is_leg_verdict(db, date, checkpoints[i], checkpoints[i + 1], verdict)
    }
}

// Gives the latest first.
export query past(planner: Staff, db: State, now: Now) -> List<PastCourse> {
  access.past_courses(db, planner, calendar.today(now))
    .map(((id, course)) => PastCourse { id, name: course.name, date: course.date })
}

export query one(planner: Staff, db: State, id: Text) -> ShownCourse {
  ShownCourse { id, details: CourseDetails(access.course(db, planner, id)) }
}

export mutation add(_: Staff, edit db: State, edit tx: Tx, details: CourseDetails) -> Text {
  claim succeeds == (details.date > calendar.yesterday(tx.now))
  claim if succeeds {
    (old db).courses.row(result) is none
      and is_saved_as(db, result, details)
      and differs_only_in_course(db, old db, result)
  }

  calendar.check_not_passed(details.date, tx.now, field: "date")
  id = tx.new_id()
  db.courses.insert(id, details.saved_for(tx.user_id, none))
  id
}

export mutation change(
  planner: Staff,
  edit db: State,
  edit tx: Tx,
  id: Text,
  edited: Edit<CourseDetails>,
) -> CourseDetails {
  claim if succeeds {
    (old db).courses.row(id) is some(was)
      and was.date > calendar.yesterday(tx.now)
      and result == edited.over(CourseDetails(was))
      and result.date > calendar.yesterday(tx.now)
      and is_saved_as(db, id, result)
      and differs_only_in_course(db, old db, id)
  }

  saved = access.coming_course(db, planner, id, tx.now)
  details = edited.over(CourseDetails(saved))
  calendar.check_not_passed(details.date, tx.now, field: "date")
  if details.date != saved.date and saved.event_id is some(event_id) {
    event = access.event(db, planner, event_id)
    fail calls.invalid(
      "This course is in {event.name}. Move the whole event, or take the course out of it first.",
      field: "date",
    )
  }

  db.courses.put(id, details.saved_for(saved.planner_id, saved.event_id))
  details
}

export mutation delete(planner: Staff, edit db: State, edit tx: Tx, seen: Seen<ShownCourse>) {
  id = seen.value.id
  saved = access.coming_course(db, planner, id, tx.now)
  seen.check_unchanged(ShownCourse { id, details: CourseDetails(saved) })
  db.courses.remove(id)
  if saved.event_id is some(event_id) {
    _ = access.coming_event(db, planner, event_id, tx.now)
    db.remove_event_if_empty(event_id)
  }
}

spec fn is_saved_as(db: State, id: Str, entered: CourseDetails) -> Bool {
  db.courses.row(id) is some(saved)
    and saved.name == entered.name
    and saved.date == entered.date
    and saved.checkpoints == entered.checkpoints
    and saved.message == entered.message
}

spec fn differs_only_in_course(db: State, was: State, id: Str) -> Bool {
  db.courses.differs_only_at(was.courses, id)
    and identical(db, State { ..was, courses: db.courses })
}
