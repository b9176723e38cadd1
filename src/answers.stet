// Owners open and close their land.
import calls
import time { Date }
import server/backend { Now, Tx, User }
import server/private_rows { Private }
import ../share/answer { Answer, Choice, Note }
import ../share/grid { Square, Squares }
import ../share/land { Status, Terrain }
import ./access
import ./calendar
import ./permissions { is_open, owner_has_said, says }
import ./state { State }

// `ended` has the squares that have come back to them since they gave this permission. It has also
// lapsed on any that they've lost (handovers.stet), which the page works out.
pub data OwnAnswer { key id: Text, answer: Answer, ended: List<Square> }

// `answers` has those that aren't over yet, the earliest first.
pub data OwnLand {
  today: Date,
  terrain: List<Terrain>,
  squares: List<Square>,
  answers: List<OwnAnswer>,
}

export query my_land(user: User, db: State, now: Now) -> OwnLand {
  today = calendar.today(now)
  answers = access.own_answers(db, user).map(((id, answer)) => {
    OwnAnswer { id, answer, ended: access.own_ended_squares(db, user, id, today) }
  })

  OwnLand {
    today,
    terrain: access.terrain(db, user),
    squares: db.squares_of(user.id),
    answers: answers.filter(it => it.answer.last_day >= today).sorted_by(it => it.answer.first_day),
  }
}

export query my_statuses(user: User, db: State, day: Date) -> List<Status?> {
  access.own_statuses(db, user, day)
}

export mutation give(
  _: User,
  edit db: State,
  edit tx: Tx,
  squares: Squares,
  choice: Choice,
  first_day: Date,
  last_day: Date,
  note: Note,
) {
  // An answer is accepted just if it's for the user's own land, and for days that haven't passed,
  // and they have room for it.
  claim succeeds
    == ((every square in squares { (old db).plots.row(square)?.owner_id == tx.user_id })
      and calendar.yesterday(tx.now) < first_day <= last_day
      and access.has_room(old db, tx.user_id, calendar.yesterday(tx.now)))

  // It's saved as it was entered, and counts at once.
  claim if succeeds {
    entered = Answer { choice, squares, first_day, last_day, note }
    has_taken_effect(db, old db, entered)
      and any id: Text { has_added(db, old db, id, tx.user_id, entered) }
  }

  access.check_owns_all(db, tx, squares)
  calendar.check_not_passed(first_day, tx.now, field: "first_day")
  if last_day < first_day {
    fail calls.invalid("The last day can't be before the first.", field: "last_day")
  }

  check_has_room(db, tx)
  answer = Answer { choice, squares, first_day, last_day, note }
  spec given = answer
  id = add(edit db, edit tx, answer)
  proof takes_effect(db, old db, id, tx.user_id, given)
}

fn check_has_room(db: State, tx: Tx) {
  if not access.has_room(db, tx.user_id, calendar.yesterday(tx.now)) {
    fail calls.invalid("You have too many answers for the days ahead. Take one back first.")
  }
}

// Returns its id.
fn add(edit db: State, edit tx: Tx, take answer: Answer) -> Text {
  claim has_added(db, old db, result, (old tx).user_id, old answer)
  claim tx.user_id == (old tx).user_id and tx.now == (old tx).now

  prove identical(state.contents(Private(tx.user_id, answer)), answer)
  id = tx.new_id()
  if db.endings.has(id) { panic("a new id has never been used") }
  db.answers.insert(id, Private(tx.user_id, answer))
  id
}

// What the answer said about the days that have passed stays on record. Only a page from before a
// day could be taken back leaves out `seen_last_day`.
export mutation take_back(
  _: User,
  edit db: State,
  edit tx: Tx,
  id: Text,
  seen_last_day: Date? = none,
) {
  claim succeeds == is_own_as_seen(old db, tx.user_id, id, seen_last_day)
  claim if succeeds { differs_only_in_answer(db, old db, id) }

  // The answer covers no day from today on, whoever may come to own its squares.
  claim if succeeds and db.answers.row(id) is some(left) {
    state.contents(left).last_day <= calendar.yesterday(tx.now)
  }

  // So land stays open only if some other permission covers it.
  claim if succeeds {
    every square: Square {
      every day: Date {
        if day > calendar.yesterday(tx.now) and is_open(db, square, day) {
          any other: Text { other != id and says(old db, other, square, day, true) }
        }
      }
    }
  }

  seen =
    seen_last_day else fail calls.invalid("This page is out of date. Reload it, and try again.")
  whole = unchanged_answer(db, tx, id, seen)
  yesterday = calendar.yesterday(tx.now)
  past = whole.through(yesterday)

  // This step shows that the rule about the past is kept.
  prove if past is some(part) { part.through(yesterday) == whole.through(yesterday) }
  cut_back(edit db, tx, id, past)
}

// The days before keep the answer's id, since they may have passed. Those after get a new one.
export mutation take_back_day(
  _: User,
  edit db: State,
  edit tx: Tx,
  id: Text,
  seen_last_day: Date,
  day: Date,
) {
  // It's accepted just for a coming day of the user's own answer, if there's room for the parts.
  claim succeeds
    == (is_own_as_seen(old db, tx.user_id, id, seen_last_day)
      and (old db).answers.row(id) is some(row)
      and may_lose_day(old db, tx.user_id, state.contents(row), day, calendar.yesterday(tx.now)))

  // The answer gives way to its parts, and nothing else changes.
  claim if succeeds {
    any later_id: Text? { has_split(db, old db, id, later_id, day) }
  }

  // The days on either side are never left uncovered, and nothing comes to count on them either.
  claim if succeeds { keeps_other_days(db, old db, day) }

  // What each answer said about the days that have passed stays on record.
  claim if succeeds {
    every each_id: Text {
      state.agree_through(
        (old db).answers.row(each_id),
        db.answers.row(each_id),
        calendar.yesterday(tx.now),
      )
    }
  }

  // On that day, just the other answers count.
  claim if succeeds { leaves_only_others(db, old db, id, day) }

  // It never opens land that had no permission, on that day or any other.
  claim if succeeds {
    every square: Square {
      every date: Date {
        if is_open(db, square, date) { owner_has_said(old db, square, date, true) }
      }
    }
  }

  whole = unchanged_answer(db, tx, id, seen_last_day)
  calendar.check_not_passed(day, tx.now, field: "day")
  if not whole.is_for(day) {
    fail calls.invalid("That isn't one of this answer's days.", field: "day")
  }

  yesterday = calendar.yesterday(tx.now)
  (earlier, later) = (whole.part_before(day), whole.part_after(day))
  if earlier is some(part) and part.last_day > yesterday and later is not none {
    check_has_room(db, tx)
  }

  // These steps show that the rule about the past is kept.
  prove if later is some(part) { part.through(yesterday) is none }
  prove match earlier {
    none => whole.through(yesterday) is none
    some(part) => part.through(yesterday) == whole.through(yesterday)
  }

  later_id = add_part(edit db, edit tx, id, later)
  cut_back(edit db, tx, id, earlier)
  proof split_changes_one_day(db, old db, id, later_id, day)
}

// Saves a part of the answer that has `whole_id`, if there is one, and returns the part's id.
fn add_part(edit db: State, edit tx: Tx, whole_id: Str, part: Answer?) -> Text? {
  id = add(edit db, edit tx, try part)

  // Otherwise it would reopen squares that have changed hands.
  if db.endings.get(whole_id) is some(endings) { db.endings.put(id, endings) }
  id
}

// An answer can only be cut short, so its id and its last day say what the owner saw. If it has
// been split since then, its id leads to just the first part, and the rest would be left standing.
fn unchanged_answer(db: State, tx: Tx, id: Str, seen_last_day: Date) -> Answer {
  claim if succeeds {
    db.answers.row(id) is some(row) and identical(result, state.contents(row))
  }

  saved = access.own_answer(db, tx, id)
  if seen_last_day != saved.last_day {
    fail calls.invalid("Some of that answer has been taken back already. Look again first.")
  }

  saved
}

// Leaves just the first days of the user's answer, which are `left`, or else nothing of it.
fn cut_back(edit db: State, tx: Tx, id: Str, left: Answer?) {
  claim differs_only_in_answer(db, old db, id)
  claim match left {
    none => db.answers.row(id) is none
    some(answer) => db.answers.row(id) is some(row)
      and row.owner == tx.user_id
      and identical(state.contents(row), answer)
      and identical(db.endings, (old db).endings)
  }

  if left is some(answer) {
    prove identical(state.contents(Private(tx.user_id, answer)), answer)
    db.answers.put(id, Private(tx.user_id, answer))
  } else {
    db.answers.remove(id)
    db.endings.remove(id)
  }
}

// ## What the claims say

spec fn is_own_as_seen(db: State, user_id: Str, id: Str, seen_last_day: Date?) -> Bool {
  db.answers.row(id) is some(row)
    and row.owner == user_id
    and seen_last_day == state.contents(row).last_day
}

// Only a day that has coming days of the answer on both sides adds to their answers.
spec fn may_lose_day(db: State, user_id: Str, answer: Answer, day: Date, yesterday: Date) -> Bool {
  adds_one =
    answer.first_day < day < answer.last_day and day.day_number() > yesterday.day_number() + 1
  day > yesterday
    and answer.first_day <= day <= answer.last_day
    and (not adds_one or access.has_room(db, user_id, yesterday))
}

// `later_id` is none if the day was the answer's last.
spec fn has_split(db: State, was: State, id: Str, later_id: Text?, day: Date) -> Bool {
  whole = was.answers.row(id) else return false
  Answer { first_day, last_day, .. } = state.contents(whole)
  has_earlier_part = if day == first_day {
    db.answers.row(id) is none
  } else {
    is_part(db, id, was, id, first_day.day_number(), day.day_number() - 1)
  }

  has_later_part = match later_id {
    none => day == last_day
    some(new_id) => was.answers.row(new_id) is none
      and is_part(db, new_id, was, id, day.day_number() + 1, last_day.day_number())
  }

  first_day <= day <= last_day
    and has_earlier_part
    and has_later_part
    and identical(db, State { ..was, answers: db.answers, endings: db.endings })
    and every other: Text {
      if other != id and later_id != other {
        identical(db.answers.row(other), was.answers.row(other))
          and identical(db.endings.row(other), was.endings.row(other))
      }
    }
}

// It's for the days from number `first` through `last`, and is otherwise just like the whole.
spec fn is_part(db: State, id: Str, was: State, whole_id: Str, first: Int, last: Int) -> Bool {
  (some(row), some(whole)) = (db.answers.row(id), was.answers.row(whole_id)) else return false
  part = state.contents(row)
  row.owner == whole.owner
    and part.choice == state.contents(whole).choice
    and part.squares == state.contents(whole).squares
    and part.note == state.contents(whole).note
    and part.first_day.day_number() == first
    and part.last_day.day_number() == last
    and identical(db.endings.row(id), was.endings.row(whole_id))
}

spec fn keeps_other_days(db: State, was: State, day: Date) -> Bool {
  every square: Square {
    every other_day: Date {
      every is_permission: Bool {
        if other_day != day {
          owner_has_said(db, square, other_day, is_permission)
            == owner_has_said(was, square, other_day, is_permission)
        }
      }
    }
  }
}

spec fn leaves_only_others(db: State, was: State, id: Str, day: Date) -> Bool {
  every square: Square {
    every is_permission: Bool {
      owner_has_said(db, square, day, is_permission)
        == any other: Text { other != id and says(was, other, square, day, is_permission) }
    }
  }
}

spec fn differs_only_in_answer(db: State, was: State, id: Str) -> Bool {
  db.answers.differs_only_at(was.answers, id)
    and db.endings.differs_only_at(was.endings, id)
    and identical(db, State { ..was, answers: db.answers, endings: db.endings })
}

spec fn has_added(db: State, was: State, id: Str, owner_id: Str, answer: Answer) -> Bool {
  was.answers.row(id) is none
    and db.answers.row(id) is some(row)
    and row.owner == owner_id
    and identical(state.contents(row), answer)
    and db.endings.row(id) is none
    and differs_only_in_answer(db, was, id)
}

// Runners stay off land that has just been closed. A permission opens whatever isn't closed.
spec fn has_taken_effect(db: State, was: State, answer: Answer) -> Bool {
  opaque

  every square in answer.squares {
    every day: Date {
      if answer.first_day <= day <= answer.last_day {
        is_open(db, square, day)
          == (answer.choice == :open and not owner_has_said(was, square, day, false))
      }
    }
  }
}

proof fn takes_effect(db: State, was: State, id: Str, owner_id: Str, answer: Answer) {
  require has_added(db, was, id, owner_id, answer)
  require every square in answer.squares { was.plots.row(square)?.owner_id == owner_id }
  claim has_taken_effect(db, was, answer)

  // Every other answer says what it did, so the closures that count are the old ones and this.
  prove every other: Text {
    if other != id { identical(db.answers.row(other), was.answers.row(other)) }
  }
}

proof fn split_changes_one_day(db: State, was: State, id: Str, later_id: Text?, day: Date) {
  require has_split(db, was, id, later_id, day)
  claim keeps_other_days(db, was, day)
  claim leaves_only_others(db, was, id, day)

  // The parts' days are given by their numbers, which are in the same order.
  prove every a: Date {
    every b: Date { (a <= b) == (a.day_number() <= b.day_number()) }
  }

  // On any other day, the parts say between them what the whole did.
  prove every square: Square {
    every date: Date {
      every is_permission: Bool {
        (says(db, id, square, date, is_permission)
            or (later_id is some(new_id) and says(db, new_id, square, date, is_permission)))
          == (date != day and says(was, id, square, date, is_permission))
      }
    }
  }

  prove every other: Text {
    every square: Square {
      every date: Date {
        every is_permission: Bool {
          if other != id and later_id != other {
            says(db, other, square, date, is_permission)
              == says(was, other, square, date, is_permission)
          }
        }
      }
    }
  }
}
