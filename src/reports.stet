// What planners read: how a course stands, and what the owners have said.
import fields
import time { Date }
import server/backend { Now, Staff }
import ../share/answer { Answer, Choice }
import ../share/grid { Square, Squares }
import ../share/land { Land }
import ../share/legs { Verdict }
import ./access { Standing }
import ./account
import ./calendar
import ./clearance { Clearance }
import ./courses { ShownCourse, CourseDetails }
import ./estates { Estates, Owner }
import ./permissions
import ./state { Course, State }

// `unanswered` is how many of the owner's squares none of their `answers` covers. `may_remind` is
// whether they can be asked now, and keeps its old name for the tabs that are still open.
pub data Reply {
  owner: Owner,
  unanswered: Int,
  answers: List<Answer>,
  asked_at: Moment?,
  may_remind: Bool,
}

pub data EventLink { id: Text, name: Text }

pub data Report {
  course: ShownCourse,
  event: EventLink?,
  planner_name: Text,
  is_past: Bool,
  estates: Estates,
  land: Land,
  clearance: Clearance,
  replies: List<Reply>,
}

export query of_course(planner: Staff, db: State, now: Now, id: Text) -> Report {
  claim succeeds == (db.courses.row(id) is not none)
  claim if succeeds and db.courses.row(id) is some(saved) {
    then = db.as_of(saved.date, calendar.today(now))
    result.course.id == id
      and result.course.details.date == saved.date
      and result.course.details.checkpoints == saved.checkpoints
      and clearance.is_clearance(then, saved.checkpoints, saved.date, result.clearance)
      and every square: Square {
        permissions.is_patch_of(then, square, saved.date, result.land[square])
      }
  }

  // The page lists an owner as not having answered if their count is over 0.
  claim if succeeds and db.courses.row(id) is some(saved) {
    every owner_id: Text {
      (any reply in result.replies { reply.owner.id == owner_id and reply.unanswered > 0 })
        == permissions.has_not_answered(
          db.as_of(saved.date, calendar.today(now)),
          owner_id,
          saved.date,
        )
    }
  }

  claim if succeeds {
    every reply in result.replies { reply.owner.name == (db.names.row(reply.owner.id) else "") }
  }

  course = access.course(db, planner, id)
  then = db.as_of(course.date, calendar.today(now))
  (map, land) = (estates.all(then, planner), access.all_land(then, planner, course.date))
  replies = replies_of(then, planner, map.owners, land, course.date, now)
  Report {
    course: ShownCourse { id, details: CourseDetails(course) },
    event: link_to_event(db, course),
    planner_name: account.name_of(db, course.planner_id),
    is_past: course.date < calendar.today(now),
    estates: map,
    land,
    clearance: clearance.judge(then, course.checkpoints, course.date),
    replies,
  }
}

fn link_to_event(db: State, course: Course) -> EventLink? {
  id = try course.event_id
  EventLink { id, name: try db.events.get(id)?.name }
}

pub fn replies_of(
  db: State,
  planner: Staff,
  owners: [Owner],
  land: Land,
  day: Date,
  now: Moment,
) -> List<Reply> {
  proved require every square: Square { permissions.is_patch_of(db, square, day, land[square]) }

  said = access.answers_from(db, planner, day).filter(it => it.answer.is_for(day))
  owners.map(owner => reply_of(db, said, owner, land, day, now))
}

fn reply_of(
  db: State,
  said: [Standing],
  owner: Owner,
  land: Land,
  day: Date,
  now: Moment,
) -> Reply {
  proved require every square: Square { permissions.is_patch_of(db, square, day, land[square]) }
  claim result.owner == owner
  claim (result.unanswered > 0) == permissions.has_not_answered(db, owner.id, day)

  Reply {
    owner,
    unanswered: land.count(patch => patch.owner_id == owner.id and patch.status == :unanswered),
    answers: said
      .filter(it => it.owner_id == owner.id)
      .filter_map(it => Answer { ..it.answer, squares: try Squares.of(it.squares_left()) }),
    asked_at: db.reminders.get((owner.id, day)),
    may_remind: day >= calendar.today(now) and db.may_ask(owner.id, day, now),
  }
}

pub data OtherDay { key date: Date, verdict: Verdict }

// Judges the course on each day of three weeks, from a week before its own day or else from today.
export query other_days(planner: Staff, db: State, now: Now, id: Text) -> List<OtherDay> {
  claim succeeds == (db.courses.row(id) is not none)
  claim if succeeds and db.courses.row(id) is some(saved) {
    every other in result {
      clearance.is_verdict(db, saved.checkpoints, other.date, other.verdict)
    }
  }

  // No day within a week of the course's is left out, unless it has passed.
  claim if succeeds and db.courses.row(id) is some(saved) {
    every day: Date {
      if day >= calendar.today(now) and (day.day_number() - saved.date.day_number()).abs() <= 7 {
        any other in result { other.date == day }
      }
    }
  }

  course = access.course(db, planner, id)
  days_around(course.date, calendar.today(now)).map(date => {
    OtherDay { date, verdict: clearance.judge(db, course.checkpoints, date).verdict }
  })
}

pub fn days_around(date: Date, today: Date) -> List<Date> {
  claim every day: Date {
    if day >= today and (day.day_number() - date.day_number()).abs() <= 7 { result.has(day) }
  }

  first = max(date.plus_days(-7) else today, today)
  days = List.filled_by(21, offset => first.plus_days(offset))
  prove every day: Date {
    offset = day.day_number() - first.day_number()
    if 0 <= offset < 21 { days[offset] == day }
  }

  days.filter_map(day => day)
}

// It counts for its `squares`, and no longer for the `lapsed` ones (handovers.stet).
pub data ListedAnswer {
  key id: Text,
  owner_name: Text,
  choice: Choice,
  first_day: Date,
  last_day: Date,
  squares: List<Square>,
  lapsed: List<Square>,
  note: Text,
}

pub ListedAnswer is fields.Fields

export query current_answers(planner: Staff, db: State, now: Now) -> List<ListedAnswer> {
  access.answers_from(db, planner, calendar.today(now))
    .map(it => ListedAnswer {
      id: it.id,
      owner_name: account.name_of(db, it.owner_id),
      choice: it.answer.choice,
      first_day: it.answer.first_day,
      last_day: it.answer.last_day,
      squares: it.squares_left(),
      lapsed: it.lapsed,
      note: it.answer.note,
    })
    .sorted_by(listed => listed.owner_name)
}
