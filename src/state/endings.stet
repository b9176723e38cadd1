// Where a permission has ended, since a square of it has changed hands.
part of state

fn ending_rules(before: State, after: State, edit tx: saved_state.Tx, today: Date) {
  // An ending only goes with its answer, which can't be removed if it covers a day that has passed.
  // A part that's split off an answer starts out with that one's endings.
  stay_ended = after.endings.all_changes(before.endings, (id, _, _) => {
    not after.answers.has(id)
      or only_end_today(before.endings_of(id), after.endings_of(id), today)
      or (not before.answers.has(id) and is_kept_part(before, after, id))
  })

  kept_ended = tx.keeps_rule("a permission ends from today on, and for good", stay_ended)
  proved require kept_ended
}

fn only_end_today(was: Endings, now: Endings, today: Date) -> Bool {
  claim if result {
    every square: Square {
      every day: Date {
        if day < today or has_ended(was, square, day) {
          has_ended(now, square, day) == has_ended(was, square, day)
        }
      }
    }
  }

  grid.squares().all(square => {
    now.get(square) == was.get(square)
      or (now.get(square) == today and not has_ended(was, square, today))
  })
}

// ## Lookups

pub fn State.endings_of(self, id: Str) -> Endings { @endings.get(id) else Map() }

pub fn has_ended(endings: Endings, square: Square, day: Date) -> Bool {
  endings.get(square) is some(first_day) and first_day <= day
}
