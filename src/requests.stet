// What the club is asking of an owner. An answer is for a day and not for a course, so there's one
// request for each day that has any courses.
import time { Date }
import server/backend { Now, User }
import ../share/land { Status }
import ./access { Announcement }
import ./calendar
import ./state { State }

// `statuses` has one for each of the owner's squares, and none for every other.
pub data Request { key date: Date, courses: List<Announcement>, statuses: List<Status?> }

// Gives the soonest first.
export query mine(user: User, db: State, now: Now) -> List<Request> {
  var by_date = Map<Date, List<Announcement>>()
  for course in access.announcements(db, user, calendar.today(now)) {
    by_date.get_or_insert(course.date, []).push(course)
  }

  by_date.map((date, courses) => Request {
    date,
    courses,
    statuses: access.own_statuses(db, user, date),
  })
}
