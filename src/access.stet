// Who may see and do what. Queries and mutations get their rows from these functions, and don't
// test the user themselves. A `Staff` is a planner or an admin, and only the server can make one.

import calls
import time { Date }
import server/backend { Staff, Tx, User }
import server/members { Member }
import server/private_rows { Private }
import ../share/answer { Answer }
import ../share/grid { Square, Squares }
import ../share/land { Land, Plots, Status, Terrain }
import ../share/legs
import ./account
import ./calendar
import ./clearance
import ./handovers { Closure }
import ./permissions
import ./roles { Role }
import ./state { Course, Event, State }

// ## The map

pub fn all_plots(db: State, _planner: Staff) -> Plots {
  claim every square: Square { result[square].owner_id == db.plots.row(square)?.owner_id }

  db.map()
}

pub fn terrain(db: State, _anyone: User) -> List<Terrain> {
  grid.squares().map(square => db.plot(square).terrain)
}

// A planner who could take a square for themselves could then open it against its owner's will.
pub fn check_new_owner(tx: Tx, owner_id: Str) {
  if owner_id == tx.user_id {
    fail calls.forbidden("You can't give land to yourself. Ask another planner to.")
  }

  check_has_account(tx, owner_id)
}

pub fn check_has_account(tx: Tx, owner_id: Str) {
  member = tx.members.get(owner_id) else fail calls.invalid("That person has no account any more.")
  if member.disabled { fail calls.invalid("That person's account is disabled.") }
}

// ## Answers

// Returns none if the answer is someone else's.
fn read_own(user_id: Str, stored: Private<Answer>) -> Answer? {
  claim if result is not none { stored.owner == user_id }

  stored.read(private_rows.read_as(user_id))
}

// Each comes with its id.
pub fn own_answers(db: State, user: User) -> List<(Text, Answer)> {
  db.answers_by(user.id).filter_map(((id, stored)) => (copy id, try read_own(user.id, stored)))
}

// An ending on land that isn't theirs could tell them that a neighbor's has changed hands.
pub fn own_ended_squares(db: State, user: User, id: Str, today: Date) -> List<Square> {
  claim result.strictly_sorted((a, b) => a < b)
  claim every square: Square {
    result.has(square)
      == (db.plots.row(square)?.owner_id == user.id
        and state.has_ended(db.endings_of(id), square, today))
  }

  endings = db.endings.get(id) else return []
  db.squares_of(user.id).filter(square => state.has_ended(endings, square, today))
}

// Whether they're still under the limit on answers that aren't over.
pub fn has_room(db: State, user_id: Str, yesterday: Date) -> Bool {
  // So `give` can't keep its claim by turning everyone away.
  claim if db.answers_by(user_id).size < 1000 { result }

  current = db.answers_by(user_id)
    .count(((_, stored)) => read_own(user_id, stored) is some(it) and it.last_day > yesterday)
  current < state.max_current_answers
}

pub fn own_answer(db: State, tx: Tx, id: Str) -> Answer {
  if db.answers.get(id) is some(stored) and read_own(tx.user_id, stored) is some(answer) {
    return answer
  }

  fail calls.not_found("You have no such answer. It may have been taken back already.")
}

// An answer, and where it has lapsed by some day (handovers.stet).
pub data Standing { id: Text, owner_id: Text, answer: Answer, lapsed: List<Square> }

pub fn Standing.squares_left(self) -> List<Square> {
  @answer.squares.filter(square => not @lapsed.has(square))
}

// Planners may read anyone's answers. These are all that reach this day, the oldest first.
pub fn answers_from(db: State, _planner: Staff, day: Date) -> List<Standing> {
  db.answers_from(day).sorted_by(((id, _)) => copy id).map(((id, stored)) => {
    lapsed = handovers.lapsed_squares(db, id, stored, day)
    Standing { id, owner_id: stored.owner, answer: state.contents(stored), lapsed }
  })
}

// The closures that would stop counting if these squares went to this owner, or to nobody.
pub fn closures_at_stake(
  db: State,
  _planner: Staff,
  squares: [Square],
  owner_id: Text?,
  today: Date,
) -> List<Closure> {
  handovers.closures_on(db, squares.filter(square => db.plot(square).owner_id != owner_id), today)
}

pub fn all_land(db: State, _planner: Staff, day: Date) -> Land { permissions.land_on(db, day) }

// There's a status for each of the user's squares, and none for every other.
pub spec fn are_own_statuses(db: State, user_id: Str, day: Date, statuses: [Status?]) -> Bool {
  opaque

  statuses.size == grid.square_count and every square: Square {
    match statuses[square] {
      some(status) => db.plots.row(square)?.owner_id == user_id
        and permissions.is_status_of(db, square, day, status)
      none => db.plots.row(square)?.owner_id != user_id
    }
  }
}

pub fn own_statuses(db: State, user: User, day: Date) -> List<Status?> {
  claim are_own_statuses(db, user.id, day, result)

  permissions.land_on(db, day)
    .map(patch => if patch.owner_id == user.id { some(patch.status) } else { none })
}

pub fn check_owns_all(db: State, tx: Tx, squares: [Square]) {
  claim succeeds == db.owns_all(tx.user_id, squares)

  if squares.first_where(square => db.plot(square).owner_id != tx.user_id) is some(square) {
    fail calls.forbidden("{grid.name(square)} isn't your land, so you can't open or close it.")
  }
}

// ## Courses
// Each list has the courses with their ids.

pub fn coming_courses(db: State, _planner: Staff, today: Date) -> List<(Text, Course)> {
  db.courses_from(today)
}

pub fn past_courses(db: State, _planner: Staff, today: Date) -> List<(Text, Course)> {
  db.courses.all_by(it => it.date).before(today.day_number()).reversed().to_list()
}

pub fn course(db: State, _planner: Staff, id: Str) -> Course {
  db.courses.get(id) else fail calls.not_found("There's no such course. It may have been deleted.")
}

pub fn coming_course(db: State, planner: Staff, id: Str, now: Moment) -> Course {
  saved = course(db, planner, id)
  if saved.date <= calendar.yesterday(now) {
    fail calls.invalid("That course's day has passed. Copy it to a new day instead.")
  }

  saved
}

// Only planners may be told how a course or an event stands.
pub fn may_see_verdicts(member: Member) -> Bool { member.role >= Role.planner.rank() }

// All that a landowner is told of a course. `crossed` has only their own squares.
pub data Announcement {
  name: Text,
  date: Date,
  planner_name: Text,
  message: Text,
  crossed: List<Square>,
  needs_answer: Bool,
}

// Anyone can join, so nobody is told of a course until a planner has given them land.
pub fn announcements(db: State, user: User, today: Date) -> List<Announcement> {
  claim result.is_empty() or any square: Square { db.plots.row(square)?.owner_id == user.id }

  // Anyone who has land is told of each coming course, once.
  claim if any square: Square { db.plots.row(square)?.owner_id == user.id } {
    coming = db.courses_from(today)
    result.size == coming.size and every i, told in result {
      told.name == coming[i].1.name and told.date == coming[i].1.date
    }
  }

  if db.squares_of(user.id).is_empty() { return [] }
  db.courses_from(today).map(((_, saved)) => announcement(db, user, saved))
}

pub fn announcement(db: State, user: User, saved: Course) -> Announcement {
  (crossed, needs_answer) = crossing(db, user, saved)
  Announcement {
    name: saved.name,
    date: saved.date,
    planner_name: account.name_of(db, saved.planner_id),
    message: saved.message,
    crossed,
    needs_answer,
  }
}

// Which of the user's squares the course would cross, and whether it's waiting for them. Nothing
// else that they're sent depends on its checkpoints, or on a neighbor's land (privacy.stet).
pub fn crossing(db: State, user: User, saved: Course) -> (List<Square>, Bool) {
  // They're in the map's order, which doesn't give away the course's.
  claim result.0.strictly_sorted((a, b) => a < b)
  claim every square: Square {
    result.0.has(square)
      == (db.plots.row(square)?.owner_id == user.id
        and any leg in clearance.judge(db, saved.checkpoints, saved.date).legs {
          square == leg.from or square == leg.to or leg.route.has(square)
        })
  }

  claim result.1 == any leg in clearance.judge(db, saved.checkpoints, saved.date).legs {
    leg.awaited_owners.has(user.id)
  }

  planned = clearance.judge(db, saved.checkpoints, saved.date).legs
  crossed = db.squares_of(user.id).filter(square => planned.any(leg => leg.touches(square)))
  (crossed, legs.awaited_owners(planned).has(user.id))
}

// ## Events

pub fn coming_events(db: State, _planner: Staff, today: Date) -> List<(Text, Event)> {
  db.events.all_by(it => it.date).from(today.day_number()).to_list()
}

pub fn past_events(db: State, _planner: Staff, today: Date) -> List<(Text, Event)> {
  db.events.all_by(it => it.date).before(today.day_number()).reversed().to_list()
}

pub fn event(db: State, _planner: Staff, id: Str) -> Event {
  db.events.get(id) else fail calls.not_found("There's no such event. It may have been deleted.")
}

pub fn coming_event(db: State, planner: Staff, id: Str, now: Moment) -> Event {
  saved = event(db, planner, id)
  if saved.date <= calendar.yesterday(now) {
    fail calls.invalid("That event's day has passed, so it stays as it was.")
  }

  saved
}

// All that a landowner is told of an event.
pub data EventNotice { name: Text, answer_by: Date? }

// These go with the day's announcements, so only pass them on to someone who has land.
pub fn event_notices(db: State, day: Date) -> List<EventNotice> {
  db.events_on(day).map(saved => EventNotice { name: saved.name, answer_by: saved.answer_by?.day })
}
