// What planners read about events.
import fields
import time { Date }
import server/backend { Now, Staff }
import ../share/legs { Verdict }
import ./access
import ./calendar
import ./clearance { EventClearance }
import ./estates
import ./events { ShownEvent }
import ./permissions
import ./reports { OtherDay, Reply }
import ./state { Event, State }

pub data EventReport {
  event: ShownEvent,
  is_past: Bool,
  clearance: EventClearance,
  replies: List<Reply>,
}

export query of_event(planner: Staff, db: State, now: Now, id: Text) -> EventReport {
  claim succeeds == (db.events.row(id) is not none)
  claim if succeeds and db.events.row(id) is some(saved) {
    result.event.id == id
      and result.event.date == saved.date
      and clearance.is_event_clearance(
        db.as_of(saved.date, calendar.today(now)),
        id,
        saved.date,
        result.clearance,
      )
  }

  // The page lists an owner as not having answered if their count is over 0.
  claim if succeeds and db.events.row(id) is some(saved) {
    every owner_id: Text {
      (any reply in result.replies { reply.owner.id == owner_id and reply.unanswered > 0 })
        == permissions.has_not_answered(
          db.as_of(saved.date, calendar.today(now)),
          owner_id,
          saved.date,
        )
    }
  }

  saved = access.event(db, planner, id)
  then = db.as_of(saved.date, calendar.today(now))
  (map, land) = (estates.all(then, planner), access.all_land(then, planner, saved.date))
  EventReport {
    event: ShownEvent(db, id, saved),
    is_past: saved.date < calendar.today(now),
    clearance: clearance.judge_event(then, id, saved.date),
    replies: reports.replies_of(then, planner, map.owners, land, saved.date, now),
  }
}

// Judges the event over the same three weeks as each of its courses.
export query other_days(planner: Staff, db: State, now: Now, id: Text) -> List<OtherDay> {
  claim succeeds == (db.events.row(id) is not none)
  claim if succeeds {
    every other in result {
      clearance.is_event_verdict(db, id, other.date, other.verdict)
    }
  }

  reports.days_around(access.event(db, planner, id).date, calendar.today(now))
    .map(date => OtherDay { date, verdict: clearance.event_verdict(db, id, date) })
}

pub data ListedEvent { key id: Text, name: Text, date: Date, verdict: Verdict, course_count: Int }

pub ListedEvent is fields.Fields

// Gives the soonest first.
export query coming(planner: Staff, db: State, now: Now) -> List<ListedEvent> {
  claim succeeds and every listed in result { is_listed_rightly(db, listed, calendar.today(now)) }

  today = calendar.today(now)
  access.coming_events(db, planner, today).map(((id, saved)) => listing(db, id, saved, today))
}

// Gives the latest first.
export query past(planner: Staff, db: State, now: Now) -> List<ListedEvent> {
  claim succeeds and every listed in result { is_listed_rightly(db, listed, calendar.today(now)) }

  today = calendar.today(now)
  access.past_events(db, planner, today).map(((id, saved)) => listing(db, id, saved, today))
}

fn listing(db: State, id: Str, saved: Event, today: Date) -> ListedEvent {
  claim if identical(db.events.row(id), some(saved)) { is_listed_rightly(db, result, today) }

  ListedEvent {
    id,
    name: saved.name,
    date: saved.date,
    verdict: clearance.event_verdict(db.as_of(saved.date, today), id, saved.date),
    course_count: db.course_count(id),
  }
}

// Its verdict is that for the saved event's own courses and day.
spec fn is_listed_rightly(db: State, listed: ListedEvent, today: Date) -> Bool {
  opaque

  db.events.row(listed.id)?.date == listed.date
    and clearance.is_event_verdict(
      db.as_of(listed.date, today),
      listed.id,
      listed.date,
      listed.verdict,
    )
}
