// What planners read about events.
import fields
import time { Date }
import server/backend { Now, Staff }
import ../share/legs { Verdict }
import ./access
import ./calendar
import ./clearance { EventClearance }
import ./estates
import ./events { Event }
import ./reports { OtherDay, Reply }
import ./state { State }

pub data EventReport { event: Event, is_past: Bool, clearance: EventClearance, replies: List<Reply> }

export query of_event(planner: Staff, db: State, now: Now, id: Text) -> EventReport {
  saved = access.event(db, planner, id)
  then = db.as_of(saved.date, calendar.today(now))
  (map, land) = (estates.all(then, planner), access.all_land(then, planner, saved.date))
  EventReport {
    event: Event(db, id, saved),
    is_past: saved.date < calendar.today(now),
    clearance: clearance.judge_event(then, id, saved.date),
    replies: reports.replies_of(then, planner, map.owners, land, saved.date, now),
  }
}

// Judges the event over the same three weeks as each of its courses.
export query other_days(planner: Staff, db: State, now: Now, id: Text) -> List<OtherDay> {
  reports.days_around(access.event(db, planner, id).date, calendar.today(now))
    .map(date => OtherDay { date, verdict: clearance.event_verdict(db, id, date) })
}

pub data ListedEvent { key id: Text, name: Text, date: Date, verdict: Verdict, course_count: Int }

pub ListedEvent is fields.Fields

// Gives the soonest first.
export query coming(planner: Staff, db: State, now: Now) -> List<ListedEvent> {
  today = calendar.today(now)
  access.coming_events(db, planner, today).map(((id, saved)) => listing(db, id, saved, today))
}

// Gives the latest first.
export query past(planner: Staff, db: State, now: Now) -> List<ListedEvent> {
  today = calendar.today(now)
  access.past_events(db, planner, today).map(((id, saved)) => listing(db, id, saved, today))
}

fn listing(db: State, id: Str, saved: state.Event, today: Date) -> ListedEvent {
  ListedEvent {
    id,
    name: saved.name,
    date: saved.date,
    verdict: clearance.event_verdict(db.as_of(saved.date, today), id, saved.date),
    course_count: db.course_count(id),
  }
}
