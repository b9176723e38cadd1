// Owners open and close their land.
import calls
import time { Date }
import server/backend { Now, Tx, User }
import server/private_rows { Private }
import ../share/answer { Answer, Choice, Note }
import ../share/grid { Square, Squares }
import ../share/land { Status, Terrain }
import ./access
import ./calendar
import ./state { State }

pub data OwnAnswer { key id: Text, answer: Answer }

// `answers` has those that aren't over yet, the earliest first.
pub data OwnLand {
  today: Date,
  terrain: List<Terrain>,
  squares: List<Square>,
  answers: List<OwnAnswer>,
}

export query my_land(user: User, db: State, now: Now) -> OwnLand {
  today = calendar.today(now)
  answers = access.own_answers(db, user).map(((id, answer)) => OwnAnswer { id, answer })
  OwnLand {
    today,
    terrain: access.terrain(db, user),
    squares: db.squares_of(user.id),
    answers: answers.filter(it => it.answer.last_day >= today).sorted_by(it => it.answer.first_day),
  }
}

export query my_statuses(user: User, db: State, day: Date) -> List<Status?> {
  access.own_statuses(db, user, day)
}

export mutation give(
  _: User,
  edit db: State,
  edit tx: Tx,
  squares: Squares,
  choice: Choice,
  first_day: Date,
  last_day: Date,
  note: Note,
) {
  access.check_owns_all(db, tx, squares)
  if first_day <= calendar.yesterday(tx.now) {
    fail calls.invalid("That day has already passed.", field: "first_day")
  }

  if last_day < first_day {
    fail calls.invalid("The last day can't be before the first.", field: "last_day")
  }

  answer = Answer { choice, squares, first_day, last_day, note }
  db.answers.insert(tx.new_id(), Private(tx.user_id, answer))
}

// What the answer said about the days that have passed stays on record. An answer is never edited
// in any other way, so its id is enough to say what the owner saw.
export mutation take_back(_: User, edit db: State, edit tx: Tx, id: Text) {
  yesterday = calendar.yesterday(tx.now)
  past = access.own_answer(db, tx, id).through(yesterday)
  if past is some(answer) {
    // These steps show that the rule about the past is kept.
    prove identical(state.contents(Private(tx.user_id, answer)), answer)
    prove db.answers.row(id) is some(row)
      and state.contents(row).through(yesterday) == answer.through(yesterday)
    db.answers.put(id, Private(tx.user_id, answer))
  } else {
    db.answers.remove(id)
  }
}
