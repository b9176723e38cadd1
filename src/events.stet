// Planners gather a day's courses into an event, and change or delete it.
import calls { Edit, Seen }
import time { Date }
import server/backend { Now, Staff, Tx }
import ../share/event { CourseIds, EventName, max_courses }
import ./access
import ./calendar
import ./courses
import ./state { State }

pub data Details { name: EventName }

pub data Event { id: Text, details: Details, date: Date, course_ids: List<Text> }

pub fn Event.new(db: State, id: Str, saved: state.Event) -> Event {
  Event {
    id,
    details: Details(saved),
    date: saved.date,
    course_ids: db.courses_in(id).map(((course_id, _)) => copy course_id),
  }
}

fn Details.new(saved: state.Event) -> Details { Details { name: saved.name } }

export query one(planner: Staff, db: State, id: Text) -> Event {
  Event(db, id, access.event(db, planner, id))
}

pub data FreeCourse { key id: Text, name: Text, date: Date }

// The coming courses that are in no event, the soonest first.
export query free_courses(planner: Staff, db: State, now: Now) -> List<FreeCourse> {
  access.coming_courses(db, planner, calendar.today(now))
    .filter(((_, course)) => course.event_id is none)
    .map(((id, course)) => FreeCourse { id, name: course.name, date: course.date })
}

export mutation add(
  planner: Staff,
  edit db: State,
  edit tx: Tx,
  name: EventName,
  course_ids: CourseIds,
) -> Text {
  date = access.coming_course(db, planner, course_ids[0], tx.now).date
  id = tx.new_id()
  db.events.insert(id, state.Event { name, date })
  for course_id in course_ids { put_in(edit db, planner, id, course_id, tx.now) }
  id
}

export mutation add_course(planner: Staff, edit db: State, edit tx: Tx, id: Text, course_id: Text) {
  put_in(edit db, planner, id, course_id, tx.now)
}

fn put_in(edit db: State, planner: Staff, id: Str, course_id: Str, now: Moment) {
  date = access.coming_event(db, planner, id, now).date
  course = access.coming_course(db, planner, course_id, now)
  if course.event_id is some(other_id) {
    fail calls.invalid("{course.name} is already in {access.event(db, planner, other_id).name}.")
  }

  if course.date != date {
    fail calls.invalid("{course.name} is on another day. An event's courses have to share one.")
  }

  if db.course_count(id) >= max_courses {
    fail calls.invalid("An event can have up to {max_courses} courses.")
  }

  db.courses.put(course_id, state.Course { ..course, event_id: id })
}

export mutation change(
  planner: Staff,
  edit db: State,
  edit tx: Tx,
  id: Text,
  edited: Edit<Details>,
) -> Details {
  saved = access.coming_event(db, planner, id, tx.now)
  details = edited.over(Details(saved))
  db.events.put(id, state.Event { ..saved, name: details.name })
  details
}

// Answers stay with their days, so the courses are judged afresh.
export mutation move(planner: Staff, edit db: State, edit tx: Tx, seen: Seen<Event>, date: Date) {
  saved = unchanged_event(db, planner, seen, tx.now)
  courses.check_date(date, tx.now)
  for (course_id, course) in db.courses_in(seen.value.id) {
    db.courses.put(course_id, state.Course { ..course, date })
  }

  db.events.put(seen.value.id, state.Event { ..saved, date })
}

export mutation take_out(
  planner: Staff,
  edit db: State,
  edit tx: Tx,
  seen: Seen<Event>,
  course_id: Text,
) {
  _ = unchanged_event(db, planner, seen, tx.now)
  course = access.coming_course(db, planner, course_id, tx.now)
  if course.event_id != seen.value.id { fail calls.invalid("{course.name} isn't in this event.") }
  db.courses.put(course_id, state.Course { ..course, event_id: none })
  db.remove_event_if_empty(seen.value.id)
}

// Its courses stay, each on its own.
export mutation delete(planner: Staff, edit db: State, edit tx: Tx, seen: Seen<Event>) {
  _ = unchanged_event(db, planner, seen, tx.now)
  for (course_id, course) in db.courses_in(seen.value.id) {
    db.courses.put(course_id, state.Course { ..course, event_id: none })
  }

  db.events.remove(seen.value.id)
}

fn unchanged_event(db: State, planner: Staff, seen: Seen<Event>, now: Moment) -> state.Event {
  saved = access.coming_event(db, planner, seen.value.id, now)
  seen.check_unchanged(Event(db, seen.value.id, saved))
  saved
}
