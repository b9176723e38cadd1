// What the club is asking of an owner. An answer is for a day and not for a course, so there's one
// request for each day that has any courses.
import time { Date }
import server/backend { Now, User }
import ../share/land { Status }
import ./access { Announcement, EventNotice }
import ./calendar
import ./state { State }
import ../share/grid

// `statuses` has one for each of the owner's squares, and none for every other.
pub data Request {
  key date: Date,
  courses: List<Announcement>,
  events: List<EventNotice>,
  statuses: List<Status?>,
}

// Gives the soonest first.
export query mine(user: User, db: State, now: Now) -> List<Request> {
  claim succeeds
    and (result.is_empty() or any square: grid.Square { db.plots.row(square)?.owner_id == user.id })

  // An owner answers for a request's date, so that has to be its courses' and its statuses' day.
  claim succeeds and every request in result {
    access.are_own_statuses(db, user.id, request.date, request.statuses)
      and every course in request.courses { course.date == request.date }
  }

  // An owner's requests leave out no coming course, however far off it is.
  claim succeeds and every id: Text {
    if db.courses.row(id) is some(saved)
        and saved.date >= calendar.today(now)
        and any square: grid.Square { db.plots.row(square)?.owner_id == user.id } {
      any request in result {
        request.date == saved.date and any course in request.courses { course.name == saved.name }
      }
    }
  }

  told = access.announcements(db, user, calendar.today(now))
  prove every id: Text {
    if db.courses.row(id) is some(saved)
        and saved.date >= calendar.today(now)
        and any square: grid.Square { db.plots.row(square)?.owner_id == user.id } {
      any course in told { course.date == saved.date and course.name == saved.name }
    }
  }

  by_date = told.group_by(course => course.date)
  prove every course in told {
    by_date.get(course.date) is some(group) and group.has(course)
  }

  by_date.map((date, courses) => Request {
    date,
    courses,
    events: access.event_notices(db, date),
    statuses: access.own_statuses(db, user, date),
  })
}
