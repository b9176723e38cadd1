// Owners open and close their land.
import calls
import time { Date }
import server/backend { Now, Tx, User }
import server/private_rows { Private }
import ../share/answer { Answer, Choice, Note }
import ../share/grid { Square, Squares }
import ../share/land { Status, Terrain }
import ./access
import ./calendar
import ./permissions { is_open, owner_has_said, says }
import ./state { State }

// `ended` has the squares that have come back to them since they gave this permission.
pub data OwnAnswer { key id: Text, answer: Answer, ended: List<Square> }

// `answers` has those that aren't over yet, the earliest first.
pub data OwnLand {
  today: Date,
  terrain: List<Terrain>,
  squares: List<Square>,
  answers: List<OwnAnswer>,
}

export query my_land(user: User, db: State, now: Now) -> OwnLand {
  today = calendar.today(now)
  answers = access.own_answers(db, user).map(((id, answer)) => {
    OwnAnswer { id, answer, ended: access.own_ended_squares(db, user, id, today) }
  })

  OwnLand {
    today,
    terrain: access.terrain(db, user),
    squares: db.squares_of(user.id),
    answers: answers.filter(it => it.answer.last_day >= today).sorted_by(it => it.answer.first_day),
  }
}

export query my_statuses(user: User, db: State, day: Date) -> List<Status?> {
  access.own_statuses(db, user, day)
}

export mutation give(
  _: User,
  edit db: State,
  edit tx: Tx,
  squares: Squares,
  choice: Choice,
  first_day: Date,
  last_day: Date,
  note: Note,
) {
  // An answer is accepted just if it's for the user's own land, and for days that haven't passed,
  // and they have room for it.
  claim succeeds
    == ((every square in squares { (old db).plots.row(square)?.owner_id == tx.user_id })
      and calendar.yesterday(tx.now) < first_day <= last_day
      and access.has_room(old db, tx.user_id, calendar.yesterday(tx.now)))

  // It's saved as it was entered, and counts at once.
  claim if succeeds {
    entered = Answer { choice, squares, first_day, last_day, note }
    has_taken_effect(db, old db, entered)
      and any id: Text { has_added(db, old db, id, tx.user_id, entered) }
  }

  access.check_owns_all(db, tx, squares)
  if first_day <= calendar.yesterday(tx.now) {
    fail calls.invalid("That day has already passed.", field: "first_day")
  }

  if last_day < first_day {
    fail calls.invalid("The last day can't be before the first.", field: "last_day")
  }

  check_has_room(db, tx)
  answer = Answer { choice, squares, first_day, last_day, note }
  spec given = answer
  id = add(edit db, edit tx, answer)
  proof takes_effect(db, old db, id, tx.user_id, given)
}

fn check_has_room(db: State, tx: Tx) {
  if not access.has_room(db, tx.user_id, calendar.yesterday(tx.now)) {
    fail calls.invalid("You have too many answers for the days ahead. Take one back first.")
  }
}

// Returns its id.
fn add(edit db: State, edit tx: Tx, take answer: Answer) -> Text {
  id = tx.new_id()
  if db.endings.has(id) { panic("a new id has never been used") }
  db.answers.insert(id, Private(tx.user_id, answer))
  id
}

// What the answer said about the days that have passed stays on record. Only a page from the last
// release leaves out `seen_last_day`.
export mutation take_back(
  _: User,
  edit db: State,
  edit tx: Tx,
  id: Text,
  seen_last_day: Date? = none,
) {
  claim succeeds == is_own_as_seen(old db, tx.user_id, id, seen_last_day)
  claim if succeeds { differs_only_in_answer(db, old db, id) }

  // The answer covers no day from today on, whoever may come to own its squares.
  claim if succeeds and db.answers.row(id) is some(left) {
    state.contents(left).last_day <= calendar.yesterday(tx.now)
  }

  // So land stays open only if some other permission covers it.
  claim if succeeds {
    every square: Square {
      every day: Date {
        if day > calendar.yesterday(tx.now) and is_open(db, square, day) {
          any other: Text { other != id and says(old db, other, square, day, true) }
        }
      }
    }
  }

  whole = unchanged_answer(db, tx, id, seen_last_day)
  cut_back(edit db, tx, id, whole.through(calendar.yesterday(tx.now)))
}

// The days before keep the answer's id, since they may have passed. Those after get a new one.
export mutation take_back_day(
  _: User,
  edit db: State,
  edit tx: Tx,
  id: Text,
  seen_last_day: Date,
  day: Date,
) {
  whole = unchanged_answer(db, tx, id, seen_last_day)
  yesterday = calendar.yesterday(tx.now)
  if day <= yesterday {
    fail calls.invalid("That day has already passed.", field: "day")
  }

  if not whole.is_for(day) {
    fail calls.invalid("That isn't one of this answer's days.", field: "day")
  }

  earlier = whole.part_before(day)
  if whole.part_after(day) is some(later) {
    if earlier is some(part) and part.last_day > yesterday { check_has_room(db, tx) }
    later_id = add(edit db, edit tx, later)

    // Otherwise the later part would reopen squares that have changed hands.
    if db.endings.get(id) is some(endings) { db.endings.put(later_id, endings) }
  }

  cut_back(edit db, tx, id, earlier)
}

// An answer can only be cut short, so its id and its last day say what the owner saw. If it has
// been split since then, its id leads to just the first part, and the rest would be left standing.
fn unchanged_answer(db: State, tx: Tx, id: Str, seen_last_day: Date?) -> Answer {
  saved = access.own_answer(db, tx, id)
  if seen_last_day is some(seen) and seen != saved.last_day {
    fail calls.invalid("Some of that answer has been taken back already. Look again first.")
  }

  saved
}

// Leaves just the first days of the user's answer, which are `left`, or else nothing of it.
fn cut_back(edit db: State, tx: Tx, id: Str, left: Answer?) {
  if left is some(answer) {
    // These steps show that the rule about the past is kept.
    spec yesterday = calendar.yesterday(tx.now)
    prove identical(state.contents(Private(tx.user_id, answer)), answer)
    prove db.answers.row(id) is some(row)
      and state.contents(row).through(yesterday) == answer.through(yesterday)
    db.answers.put(id, Private(tx.user_id, answer))
  } else {
    db.answers.remove(id)
    db.endings.remove(id)
  }
}

// ## What the claims say

spec fn is_own_as_seen(db: State, user_id: Str, id: Str, seen_last_day: Date?) -> Bool {
  db.answers.row(id) is some(row)
    and row.owner == user_id
    and (seen_last_day is none or seen_last_day == state.contents(row).last_day)
}

spec fn differs_only_in_answer(db: State, was: State, id: Str) -> Bool {
  db.answers.differs_only_at(was.answers, id)
    and db.endings.differs_only_at(was.endings, id)
    and identical(db, State { ..was, answers: db.answers, endings: db.endings })
}

spec fn has_added(db: State, was: State, id: Str, owner_id: Str, answer: Answer) -> Bool {
  was.answers.row(id) is none
    and db.answers.row(id) is some(row)
    and row.owner == owner_id
    and identical(state.contents(row), answer)
    and db.endings.row(id) is none
    and differs_only_in_answer(db, was, id)
}

// Runners stay off land that has just been closed. A permission opens whatever isn't closed.
spec fn has_taken_effect(db: State, was: State, answer: Answer) -> Bool {
  opaque

  every square in answer.squares {
    every day: Date {
      if answer.first_day <= day <= answer.last_day {
        is_open(db, square, day)
          == (answer.choice == :open and not owner_has_said(was, square, day, false))
      }
    }
  }
}

proof fn takes_effect(db: State, was: State, id: Str, owner_id: Str, answer: Answer) {
  require has_added(db, was, id, owner_id, answer)
  require every square in answer.squares { was.plots.row(square)?.owner_id == owner_id }
  claim has_taken_effect(db, was, answer)

  // Every other answer says what it did, so the closures that count are the old ones and this.
  prove every other: Text {
    if other != id { identical(db.answers.row(other), was.answers.row(other)) }
  }
}
