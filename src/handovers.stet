// What becomes of the answers for a square when it changes hands.
//
// An answer has *lapsed* on a square where it no longer counts. There are two ways for that:
// - The square is *lost*, which means that it isn't the answer's owner's now. That isn't saved, so
//   a closure counts again if the square comes back.
// - The answer is a permission, and has *ended* there, since the square has changed hands. That's
//   saved in the permission's Endings, and is for good.
//
// Planners are just shown where it has lapsed. Its owner is shown the same squares in two lists:
// those that they've lost, and those that they have again but where it has ended.
import time { Date }
import server/private_rows { Private }
import ../share/answer { Answer, Choice }
import ../share/grid { Square }
import ./permissions
import ./state { Endings, contents, has_ended, State }

pub fn lapsed_squares(db: State, id: Str, stored: Private<Answer>, day: Date) -> List<Square> {
  (answer, endings) = (contents(stored), db.endings_of(id))
  answer.squares.filter(square => {
    is_lost = db.plot(square).owner_id != stored.owner
    is_lost or (answer.choice == :open and has_ended(endings, square, day))
  })
}

// This is part of every change to the map, so no mutation can forget it.
//
// It goes by the square and not by who lost it. An earlier release ended nothing, so whoever gets
// the square may still have a permission from an earlier time as its owner.
pub fn end_permissions(before: State, edit after: State, today: Date) {
  claim identical(after, State { ..old after, endings: after.endings })
  claim only_ends_on_moved_land(before, old after, after, today)
  claim every id: Text {
    if after.answers.row(id) is some(stored) and contents(stored).last_day >= today {
      has_ended_where_moved(before, after, id, contents(stored), today)
    }
  }

  has_moved = grid.squares().map(square => has_changed_hands(before, after, square))
  current = after.answers_from(today)
  for done, (id, stored) in current {
    invariant identical(after, State { ..old after, endings: after.endings })
    invariant only_ends_on_moved_land(before, old after, after, today)
    invariant every i in 0..done {
      has_ended_where_moved(before, after, current[i].0, contents(current[i].1), today)
    }

    if contents(stored).choice != :open { continue }
    moved = contents(stored).squares.filter(square => has_moved[square])
    if not moved.is_empty() {
      after.endings.put(id, with_ended(after.endings_of(id), moved, today))
    }
  }
}

// A square that has ended already keeps its earlier day.
fn with_ended(endings: Endings, squares: [Square], today: Date) -> Endings {
  claim every square: Square {
    is_new = squares.has(square) and not has_ended(endings, square, today)
    result.get(square) == if is_new { some(today) } else { endings.get(square) }
  }

  var all = copy endings
  for done, square in squares {
    invariant every other: Square {
      is_new = squares[..done].has(other) and not has_ended(endings, other, today)
      all.get(other) == if is_new { some(today) } else { endings.get(other) }
    }

    if not has_ended(endings, square, today) { all[square] = today }
  }

  all
}

spec fn only_ends_on_moved_land(before: State, was: State, now: State, today: Date) -> Bool {
  every id: Text {
    every square: Square {
      now.endings_of(id).get(square) == was.endings_of(id).get(square)
        or (has_changed_hands(before, was, square)
          and now.endings_of(id).get(square) == today
          and not has_ended(was.endings_of(id), square, today))
    }
  }
}

spec fn has_ended_where_moved(
  before: State,
  after: State,
  id: Str,
  answer: Answer,
  today: Date,
) -> Bool {
  every square in answer.squares {
    if answer.choice == :open and has_changed_hands(before, after, square) {
      has_ended(after.endings_of(id), square, today)
    }
  }
}

pub fn has_changed_hands(before: State, after: State, square: Square) -> Bool {
  before.plot(square).owner_id != after.plot(square).owner_id
}

// `squares` has just those of the answer's that are at stake.
pub data Closure {
  id: Text,
  owner_id: Text,
  choice: Choice,
  first_day: Date,
  last_day: Date,
  squares: List<Square>,
}

// The closures that would stop counting if these squares changed hands, the earliest first.
pub fn closures_on(db: State, squares: [Square], today: Date) -> List<Closure> {
  claim every square in squares {
    every id: Text {
      every day: Date {
        if day >= today and permissions.says(db, id, square, day, false) {
          any closure in result {
            closure.id == id
              and closure.owner_id == db.plot(square).owner_id
              and closure.squares.has(square)
              and closure.first_day <= day <= closure.last_day
          }
        }
      }
    }
  }

  owners =
    grid.squares().map(square => if squares.has(square) { db.plot(square).owner_id } else { none })
  current = db.answers_from(today)
  found = current.filter_map(((id, stored)) => closure_in(id, stored, owners))
  prove every square in squares {
    every id: Text {
      every day: Date {
        if day >= today and permissions.says(db, id, square, day, false) {
          any row in current {
            row.0 == id
              and closure_in(row.0, row.1, owners) is some(closure)
              and closure.id == id
              and closure.owner_id == db.plot(square).owner_id
              and closure.squares.has(square)
              and closure.first_day <= day <= closure.last_day
          }
        }
      }
    }
  }

  found.sorted_by(closure => closure.first_day)
}

// `owners` has the owner of each square that's at stake, and none for every other.
fn closure_in(id: Str, stored: Private<Answer>, owners: [Text?]) -> Closure? {
  require owners.size == grid.square_count
  claim every square in contents(stored).squares {
    if contents(stored).choice != :open and owners[square] == stored.owner {
      result is some(closure) and closure.squares.has(square)
    }
  }

  claim if result is some(closure) {
    closure.id == id
      and closure.owner_id == stored.owner
      and closure.first_day == contents(stored).first_day
      and closure.last_day == contents(stored).last_day
  }

  Answer { choice, squares, first_day, last_day, .. } = contents(stored)
  if choice == :open { return none }
  at_stake = squares.filter(square => owners[square] == stored.owner)
  if at_stake.is_empty() { return none }
  Closure { id, owner_id: stored.owner, choice, first_day, last_day, squares: at_stake }
}
