// Proves what a landowner can't find out. Each function here calls one export on two states that
// differ only in what's hidden from the user, and claims that the replies agree. Nothing runs this
// code. Add a function for each new export that takes a `User` and reads the State.
import time { Date }
import server/backend { Now, Tx, User }
import ../share/answer { Answer, Choice, Note }
import ../share/grid { Square, Squares }
import ./access
import ./account
import ./answers
import ./state { State }

// The two may differ in who owns the rest of the map, and in all that anyone else has answered.
pub spec fn have_same_own_land(a: State, b: State, user_id: Str) -> Bool {
  (every square: Square {
    (a.plots.row(square)?.terrain else :forest) == (b.plots.row(square)?.terrain else :forest)
      and owns(a, user_id, square) == owns(b, user_id, square)
  })
    and every id: Text {
      if a.answers.row(id)?.owner == user_id or b.answers.row(id)?.owner == user_id {
        identical(a.answers.row(id), b.answers.row(id))
      }
    }
}

spec fn owns(db: State, user_id: Str, square: Square) -> Bool {
  db.plots.row(square)?.owner_id == user_id
}

pub fn me_agrees(a: State, b: State, user: User) -> Bool {
  proved require have_same_own_land(a, b, user.id) and a.names.row(user.id) == b.names.row(user.id)
  claim succeeds and result

  account.me(user, a) == account.me(user, b)
}

pub fn my_land_agrees(a: State, b: State, user: User, now: Now) -> Bool {
  proved require have_same_own_land(a, b, user.id)
  claim succeeds and result

  (in_a, in_b) = (a.answers_by(user.id), b.answers_by(user.id))
  proof same_members_sorted(in_a, in_b, (x, y) => x.0 < y.0)
  prove identical(access.own_answers(a, user), access.own_answers(b, user))
  prove identical(access.terrain(a, user), access.terrain(b, user))
  proof same_members_sorted(a.squares_of(user.id), b.squares_of(user.id), (x, y) => x < y)
  answers.my_land(user, a, now) == answers.my_land(user, b, now)
}

pub fn my_statuses_agrees(a: State, b: State, user: User, day: Date) -> Bool {
  proved require have_same_own_land(a, b, user.id)
  claim succeeds and result

  answers.my_statuses(user, a, day) == answers.my_statuses(user, b, day)
}

// A refusal could give a secret away too.
pub fn give_agrees(
  edit a: State,
  edit b: State,
  user: User,
  edit tx: Tx,
  squares: Squares,
  choice: Choice,
  first_day: Date,
  last_day: Date,
  note: Note,
) -> ProofOnly<Bool> fails nothing {
  proved require have_same_own_land(a, b, tx.user_id)
  claim result

  first =
    refusal(() => answers.give(user, edit a, edit tx, squares, choice, first_day, last_day, note))
  second =
    refusal(() => answers.give(user, edit b, edit tx, squares, choice, first_day, last_day, note))
  proof_only(identical(first, second))
}

pub fn take_back_agrees(
  edit a: State,
  edit b: State,
  user: User,
  edit tx: Tx,
  id: Text,
) -> ProofOnly<Bool> fails nothing {
  proved require have_same_own_land(a, b, tx.user_id)
  claim result

  first = refusal(() => answers.take_back(user, edit a, edit tx, id))
  second = refusal(() => answers.take_back(user, edit b, edit tx, id))
  proof_only(identical(first, second))
}

fn refusal<E>(call: fn() fails E) -> E? {
  call() catch failure { return some(failure) }
  none
}
