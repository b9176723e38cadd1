// What becomes of the answers for a square when it changes hands.
import time { Date }
import ../share/answer { Answer, Choice }
import ../share/grid { Square }
import ./state { contents, has_ended, State }

// This is part of every change to the map, so no mutation can forget it.
//
// It goes by the square and not by who lost it. An earlier release ended nothing, so whoever gets
// the square may still have a permission from an earlier time as its owner.
pub fn end_permissions(before: State, edit after: State, today: Date) {
  claim identical(after, State { ..old after, endings: after.endings })

  has_moved = grid.squares().map(square => has_changed_hands(before, after, square))
  for (id, stored) in after.answers_from(today) {
    if contents(stored).choice != :open { continue }
    var endings = after.endings_of(id)
    ending = contents(stored).squares
      .filter(square => has_moved[square] and not has_ended(endings, square, today))
    if ending.is_empty() { continue }
    for square in ending { endings[square] = today }
    after.endings.put(id, endings)
  }
}

pub fn has_changed_hands(before: State, after: State, square: Square) -> Bool {
  before.plot(square).owner_id != after.plot(square).owner_id
}

// `squares` has just those of the answer's that are at stake.
pub data Closure {
  id: Text,
  owner_id: Text,
  choice: Choice,
  first_day: Date,
  last_day: Date,
  squares: List<Square>,
}

// The closures that would stop counting if these squares changed hands, the earliest first.
pub fn closures_on(db: State, squares: [Square], today: Date) -> List<Closure> {
  owners =
    grid.squares().map(square => if squares.has(square) { db.plot(square).owner_id } else { none })
  db.answers_from(today)
    .filter_map(((id, stored)) => {
      Answer { choice, first_day, last_day, .. } = contents(stored)
      if choice == :open { return none }
      at_stake = contents(stored).squares.filter(square => owners[square] == stored.owner)
      if at_stake.is_empty() { return none }
      some(Closure { id, owner_id: stored.owner, choice, first_day, last_day, squares: at_stake })
    })
    .sorted_by(closure => closure.first_day)
}
