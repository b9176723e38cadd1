// What the club is asking of an owner. An answer is for a day and not for a course, so there's one
// request for each day that has any courses.
import time { Date }
import server/backend { Now, User }
import ../share/land { Status }
import ./access { Announcement }
import ./calendar
import ./state { State }
import ../share/grid

// `statuses` has one for each of the owner's squares, and none for every other.
pub data Request { key date: Date, courses: List<Announcement>, statuses: List<Status?> }

// Gives the soonest first.
export query mine(user: User, db: State, now: Now) -> List<Request> {
  claim succeeds
    and (result.is_empty() or any square: grid.Square { db.plots.row(square)?.owner_id == user.id })

  // An owner answers for a request's date, so that has to be its courses' and its statuses' day.
  claim succeeds and every request in result {
    access.are_own_statuses(db, user.id, request.date, request.statuses)
      and every course in request.courses { course.date == request.date }
  }

  by_date = access.announcements(db, user, calendar.today(now)).group_by(course => course.date)
  by_date.map((date, courses) => Request {
    date,
    courses,
    statuses: access.own_statuses(db, user, date),
  })
}
