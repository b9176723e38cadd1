// Planners gather a day's courses into an event, and change or delete it.
import calls { Edit, Seen }
import time { Date }
import server/backend { Now, Staff, Tx }
import ../share/event { CourseIds, EventName, max_courses }
import ./access
import ./calendar
import ./state { AnswerBy, Course, Event, State }

// What a planner edits.
pub data EventDetails { name: EventName, answer_by: Date? = none }

// A saved Event as a planner's page has it.
pub data ShownEvent { id: Text, details: EventDetails, date: Date, course_ids: List<Text> }

pub fn ShownEvent.new(db: State, id: Str, saved: Event) -> ShownEvent {
  ShownEvent {
    id,
    details: EventDetails(saved),
    date: saved.date,
    course_ids: db.courses_in(id).map(((course_id, _)) => copy course_id),
  }
}

fn EventDetails.new(saved: Event) -> EventDetails {
  EventDetails { name: saved.name, answer_by: saved.answer_by?.day }
}

export query one(planner: Staff, db: State, id: Text) -> ShownEvent {
  ShownEvent(db, id, access.event(db, planner, id))
}

pub data FreeCourse { key id: Text, name: Text, date: Date }

// The coming courses that are in no event, the soonest first.
export query free_courses(planner: Staff, db: State, now: Now) -> List<FreeCourse> {
  access.coming_courses(db, planner, calendar.today(now))
    .filter(((_, course)) => course.event_id is none)
    .map(((id, course)) => FreeCourse { id, name: course.name, date: course.date })
}

export mutation add(
  planner: Staff,
  edit db: State,
  edit tx: Tx,
  name: EventName,
  course_ids: CourseIds,
) -> Text {
  date = access.coming_course(db, planner, course_ids[0], tx.now).date
  id = tx.new_id()
  db.events.insert(id, Event { name, date })
  for course_id in course_ids { put_in(edit db, planner, id, course_id, tx.now) }
  id
}

export mutation add_course(planner: Staff, edit db: State, edit tx: Tx, id: Text, course_id: Text) {
  put_in(edit db, planner, id, course_id, tx.now)
}

fn put_in(edit db: State, planner: Staff, id: Str, course_id: Str, now: Moment) {
  date = access.coming_event(db, planner, id, now).date
  course = access.coming_course(db, planner, course_id, now)
  if course.event_id is some(other_id) {
    fail calls.invalid("{course.name} is already in {access.event(db, planner, other_id).name}.")
  }

  if course.date != date {
    fail calls.invalid("{course.name} is on another day. An event's courses have to share one.")
  }

  if db.course_count(id) >= max_courses {
    fail calls.invalid("An event can have up to {max_courses} courses.")
  }

  db.courses.put(course_id, Course { ..course, event_id: id })
}

export mutation change(
  planner: Staff,
  edit db: State,
  edit tx: Tx,
  id: Text,
  edited: Edit<EventDetails>,
) -> EventDetails {
  // An answer-by day that's left as it was keeps its place in the chase.
  claim if succeeds and (old db).events.row(id) is some(was) and db.events.row(id) is some(now) {
    now.answer_by == was.answer_by
      or (now.answer_by?.day != was.answer_by?.day
        and if now.answer_by is some(it) { calendar.today(tx.now) < it.day < now.date })
  }

  saved = access.coming_event(db, planner, id, tx.now)
  details = edited.over(EventDetails(saved))

  // A day that's left as it was may have come by now.
  var answer_by = saved.answer_by
  if details.answer_by != saved.answer_by?.day {
    if details.answer_by is some(day) { check_answer_by(day, saved.date, tx.now) }
    answer_by = details.answer_by.map(day => AnswerBy { day })
  }

  db.events.put(id, Event { name: details.name, date: saved.date, answer_by })
  details
}

fn check_answer_by(day: Date, event_day: Date, now: Moment) {
  if not (calendar.today(now) < day < event_day) {
    fail calls.invalid("Pick a day that's after today and before the event.", field: "answer_by")
  }
}

// Answers stay with their days, so the courses are judged afresh. Returns whether the answer-by day
// was dropped.
export mutation move(
  planner: Staff,
  edit db: State,
  edit tx: Tx,
  seen: Seen<ShownEvent>,
  date: Date,
) -> Bool {
  // All its courses move, and nothing else about them, or about any other course, changes.
  claim if succeeds and (old db).are_events_whole() {
    db.events.row(seen.value.id)?.date == date and every id: Text {
      db.courses.row(id) == (old db).courses.row(id).map(was => {
        if was.event_id == seen.value.id { Course { ..was, date } } else { was }
      })
    }
  }

  claim if succeeds {
    identical(db, State { ..old db, courses: db.courses, events: db.events })
  }

  saved = unchanged_event(db, planner, seen, tx.now)
  if date == saved.date { return false }
  calendar.check_not_passed(date, tx.now, field: "date")
  place_courses(edit db, seen.value.id, date, seen.value.id, tx.now)

  answer_by = shifted_answer_by(saved, date, calendar.today(tx.now))
  db.events.put(seen.value.id, Event { name: saved.name, date, answer_by })
  saved.answer_by is not none and answer_by is none
}

fn shifted_answer_by(saved: Event, date: Date, today: Date) -> AnswerBy? {
  // It's as many days before the event as it was, unless that would be today or earlier.
  claim match saved.answer_by {
    none => result is none
    some(was) => {
      number = date.day_number() - (saved.date.day_number() - was.day.day_number())
      result?.day.day_number() == if number > today.day_number() { some(number) } else { none }
    }
  }

  shift = date.day_number() - saved.date.day_number()
  day = try (try saved.answer_by).day.plus_days(shift)
  if day > today { AnswerBy { day } } else { none }
}

export mutation take_out(
  planner: Staff,
  edit db: State,
  edit tx: Tx,
  seen: Seen<ShownEvent>,
  course_id: Text,
) {
  _ = unchanged_event(db, planner, seen, tx.now)
  course = access.coming_course(db, planner, course_id, tx.now)
  if course.event_id != seen.value.id { fail calls.invalid("{course.name} isn't in this event.") }
  db.courses.put(course_id, Course { ..course, event_id: none })
  db.remove_event_if_empty(seen.value.id)
}

// Its courses stay, each on its own.
export mutation delete(planner: Staff, edit db: State, edit tx: Tx, seen: Seen<ShownEvent>) {
  claim if succeeds and (old db).are_events_whole() {
    db.events.row(seen.value.id) is none and every id: Text {
      db.courses.row(id) == (old db).courses.row(id).map(was => {
        if was.event_id == seen.value.id { Course { ..was, event_id: none } } else { was }
      })
    }
  }

  saved = unchanged_event(db, planner, seen, tx.now)
  place_courses(edit db, seen.value.id, saved.date, none, tx.now)
  db.events.remove(seen.value.id)
}

// Puts each of the event's courses on this day, and in this event or in none.
fn place_courses(edit db: State, id: Str, date: Date, event_id: Text?, now: Moment) {
  claim identical(db, State { ..old db, courses: db.courses })
  claim every course_id: Text {
    was = (old db).courses.row(course_id)
    if was is some(course) and course.event_id == id {
      course.date > calendar.yesterday(now)
        and identical(db.courses.row(course_id), some(Course { ..course, date, event_id }))
    } else {
      identical(db.courses.row(course_id), was)
    }
  }

  its_courses = db.courses_in(id)
  if its_courses.any(((_, course)) => course.date <= calendar.yesterday(now)) {
    panic("a coming event's courses are on its day")
  }

  for done, (course_id, course) in its_courses {
    invariant every i in 0..done {
      identical(
        db.courses.row(its_courses[i].0),
        some(Course { ..its_courses[i].1, date, event_id }),
      )
    }

    invariant every other: Text {
      if (old db).courses.row(other)?.event_id != id {
        identical(db.courses.row(other), (old db).courses.row(other))
      }
    }

    db.courses.put(course_id, Course { ..course, date, event_id })
  }
}

fn unchanged_event(db: State, planner: Staff, seen: Seen<ShownEvent>, now: Moment) -> Event {
  saved = access.coming_event(db, planner, seen.value.id, now)
  seen.check_unchanged(ShownEvent(db, seen.value.id, saved))
  saved
}
