// Proves what a landowner can't find out. Each function here calls one export on two states that
// differ only in what's hidden from the user, and claims that the replies agree. Nothing runs this
// code. Add a function for each new export that takes a `User` and reads the State.
import time { Date }
import server/backend { Now, Tx, User }
import ../share/answer { Choice, Note }
import ../share/grid { Square, Squares }
import ./access
import ./account
import ./answers
import ./calendar
import ./clearance
import ./permissions { is_open, is_unanswered }
import ./requests
import ./state { Course, State }
import ../share/land

// The two may differ in who owns the rest of the map, and in all that anyone else has answered.
pub spec fn have_same_own_land(a: State, b: State, user_id: Str) -> Bool {
  (every square: Square {
    (a.plots.row(square)?.terrain else :forest) == (b.plots.row(square)?.terrain else :forest)
      and owns(a, user_id, square) == owns(b, user_id, square)
  })
    and every id: Text {
      if a.answers.row(id)?.owner == user_id or b.answers.row(id)?.owner == user_id {
        identical(a.answers.row(id), b.answers.row(id)) and every square: Square {
          if owns(a, user_id, square) {
            a.endings_of(id).get(square) == b.endings_of(id).get(square)
          }
        }
      }
    }
}

spec fn owns(db: State, user_id: Str, square: Square) -> Bool {
  db.plots.row(square)?.owner_id == user_id
}

// The two may differ in the name of anyone who hasn't planned a course, and in any checkpoints, so
// long as each course crosses the same squares of the user's, and waits for them or doesn't.
pub spec fn have_like_courses(a: State, b: State, user: User, today: Date) -> Bool {
  (in_a, in_b) = (a.courses_from(today), b.courses_from(today))
  in_a.size == in_b.size and every i in 0..in_a.size {
    (one, other) = (in_a[i].1, in_b[i].1)
    one.name == other.name
      and one.date == other.date
      and one.message == other.message
      and a.names.row(one.planner_id) == b.names.row(other.planner_id)
      and access.crossing(a, user, one) == access.crossing(b, user, other)
  }
}

// The two may differ in which courses are in an event, and in how far its chase has got.
pub spec fn have_like_events(a: State, b: State) -> Bool {
  every day: Date {
    (in_a, in_b) = (a.events_on(day), b.events_on(day))
    in_a.size == in_b.size and every i in 0..in_a.size {
      in_a[i].name == in_b[i].name and in_a[i].answer_by?.day == in_b[i].answer_by?.day
    }
  }
}

pub fn me_agrees(a: State, b: State, user: User) -> Bool {
  proved require have_same_own_land(a, b, user.id) and a.names.row(user.id) == b.names.row(user.id)
  claim succeeds and result

  account.me(user, a) == account.me(user, b)
}

pub fn my_land_agrees(a: State, b: State, user: User, now: Now) -> Bool {
  proved require have_same_own_land(a, b, user.id)
  claim succeeds and result

  // The reply is made of the user's answers, the terrain and their squares, and each agrees.
  (in_a, in_b) = (a.answers_by(user.id), b.answers_by(user.id))
  proof same_members_sorted(in_a, in_b, (x, y) => x.0 < y.0)
  prove identical(access.terrain(a, user), access.terrain(b, user))
  proof same_members_sorted(a.squares_of(user.id), b.squares_of(user.id), (x, y) => x < y)
  today = calendar.today(now)
  prove every row in in_a {
    identical(
      access.own_ended_squares(a, user, row.0, today),
      access.own_ended_squares(b, user, row.0, today),
    )
  } by {
    ended_squares_agree(a, b, user, row.0, today)
  }

  answers.my_land(user, a, now) == answers.my_land(user, b, now)
}

proof fn ended_squares_agree(a: State, b: State, user: User, id: Str, today: Date) {
  require have_same_own_land(a, b, user.id) and a.answers.row(id)?.owner == user.id
  claim identical(
    access.own_ended_squares(a, user, id, today),
    access.own_ended_squares(b, user, id, today),
  )

  in_a = access.own_ended_squares(a, user, id, today)
  in_b = access.own_ended_squares(b, user, id, today)
  prove every square: Square {
    if owns(a, user.id, square) { a.endings_of(id).get(square) == b.endings_of(id).get(square) }
  }

  prove every square: Square { in_a.has(square) == in_b.has(square) }
  same_members_sorted(in_a, in_b, (x, y) => x < y)
}

pub fn my_statuses_agrees(a: State, b: State, user: User, day: Date) -> Bool {
  proved require have_same_own_land(a, b, user.id)
  claim succeeds and result

  (in_a, in_b) = (answers.my_statuses(user, a, day), answers.my_statuses(user, b, day))
  proof statuses_agree(a, b, user.id, day, in_a, in_b)
  in_a == in_b
}

pub fn requests_agree(a: State, b: State, user: User, now: Now) -> Bool {
  proved require have_same_own_land(a, b, user.id)
    and have_like_courses(a, b, user, calendar.today(now))
    and have_like_events(a, b)
  claim succeeds and result

  // The same announcements make the same days, and each day then has the same statuses.
  today = calendar.today(now)
  (told_a, told_b) = (access.announcements(a, user, today), access.announcements(b, user, today))
  proof same_members_sorted(a.squares_of(user.id), b.squares_of(user.id), (x, y) => x < y)
  prove identical(told_a, told_b)
  (in_a, in_b) = (requests.mine(user, a, now), requests.mine(user, b, now))
  prove in_a.size == in_b.size and every i in 0..in_a.size {
    in_a[i].date == in_b[i].date and in_a[i].courses == in_b[i].courses
  }

  prove every i in 0..in_a.size { in_a[i].events == in_b[i].events }
  prove every i in 0..in_a.size { in_a[i].statuses == in_b[i].statuses } by {
    statuses_agree(a, b, user.id, in_a[i].date, in_a[i].statuses, in_b[i].statuses)
  }

  in_a == in_b
}

// A crossing can hint at what's open next door on the course's day. It tells nothing of a
// neighbor's notes, of why they closed their land, or of any other day.
pub fn crossing_agrees(a: State, b: State, user: User, course: Course) -> Bool {
  proved require every square: Square {
    a.plots.row(square)?.owner_id == b.plots.row(square)?.owner_id
      and is_open(a, square, course.date) == is_open(b, square, course.date)
      and is_unanswered(a, square, course.date) == is_unanswered(b, square, course.date)
  }

  claim result

  // The day's Land is the same, and the legs are planned from that alone.
  (in_a, in_b) = (permissions.land_on(a, course.date), permissions.land_on(b, course.date))
  prove identical(in_a, in_b)
  one = clearance.judge(a, course.checkpoints, course.date)
  other = clearance.judge(b, course.checkpoints, course.date)
  prove identical(one.legs, other.legs)
  proof same_members_sorted(a.squares_of(user.id), b.squares_of(user.id), (x, y) => x < y)
  access.crossing(a, user, course) == access.crossing(b, user, course)
}

proof fn statuses_agree(
  a: State,
  b: State,
  user_id: Str,
  day: Date,
  in_a: [land.Status?],
  in_b: [land.Status?],
) {
  require have_same_own_land(a, b, user_id)
  require access.are_own_statuses(a, user_id, day, in_a)
    and access.are_own_statuses(b, user_id, day, in_b)
  claim in_a == in_b
}

// A refusal could give a secret away too.
pub fn give_agrees(
  edit a: State,
  edit b: State,
  user: User,
  edit tx: Tx,
  squares: Squares,
  choice: Choice,
  first_day: Date,
  last_day: Date,
  note: Note,
) -> ProofOnly<Bool> fails nothing {
  proved require have_same_own_land(a, b, tx.user_id)
  claim result

  // They have the same answers, and so the same room for another.
  proof same_members_sorted(a.answers_by(tx.user_id), b.answers_by(tx.user_id), (x, y) => x.0 < y.0)
  first =
    refusal(() => answers.give(user, edit a, edit tx, squares, choice, first_day, last_day, note))
  second =
    refusal(() => answers.give(user, edit b, edit tx, squares, choice, first_day, last_day, note))
  proof_only(identical(first, second))
}

pub fn take_back_agrees(
  edit a: State,
  edit b: State,
  user: User,
  edit tx: Tx,
  id: Text,
  seen_last_day: Date?,
) -> ProofOnly<Bool> fails nothing {
  proved require have_same_own_land(a, b, tx.user_id)
  claim result

  first = refusal(() => answers.take_back(user, edit a, edit tx, id, seen_last_day))
  second = refusal(() => answers.take_back(user, edit b, edit tx, id, seen_last_day))
  proof_only(identical(first, second))
}

pub fn take_back_day_agrees(
  edit a: State,
  edit b: State,
  user: User,
  edit tx: Tx,
  id: Text,
  seen_last_day: Date,
  day: Date,
) -> ProofOnly<Bool> fails nothing {
  proved require have_same_own_land(a, b, tx.user_id)
  claim result

  // They have the same answers, and so the same room for a second part.
  proof same_members_sorted(a.answers_by(tx.user_id), b.answers_by(tx.user_id), (x, y) => x.0 < y.0)
  yesterday = calendar.yesterday(tx.now)
  prove access.has_room(a, tx.user_id, yesterday) == access.has_room(b, tx.user_id, yesterday)
  first = refusal(() => answers.take_back_day(user, edit a, edit tx, id, seen_last_day, day))
  second = refusal(() => answers.take_back_day(user, edit b, edit tx, id, seen_last_day, day))
  proof_only(identical(first, second))
}

fn refusal<E>(call: fn() fails E) -> E? {
  call() catch failure { return some(failure) }
  none
}
