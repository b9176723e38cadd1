// What follows when a square changes hands. This is part of every change to the map, so no mutation
// can forget it.
import time { Date }
import ../share/grid { Square }
import ./state { contents, has_ended, State }

// This goes by the square and not by who lost it. An earlier release ended nothing, so whoever gets
// the square may still have a permission from an earlier time as its owner.
pub fn end_permissions(before: State, edit after: State, today: Date) {
  claim identical(after, State { ..old after, endings: after.endings })

  has_moved = grid.squares().map(square => has_changed_hands(before, after, square))
  for (id, stored) in after.answers_from(today) {
    if contents(stored).choice != :open { continue }
    var endings = after.endings_of(id)
    ending = contents(stored).squares
      .filter(square => has_moved[square] and not has_ended(endings, square, today))
    if ending.is_empty() { continue }
    for square in ending { endings[square] = today }
    after.endings.put(id, endings)
  }
}

pub fn has_changed_hands(before: State, after: State, square: Square) -> Bool {
  before.plot(square).owner_id != after.plot(square).owner_id
}
