// Works out from the owners' answers which squares are open on a day. This reads everyone's
// answers, and gives out nothing from them but a Status.
import time { Date }
import server/private_rows { Private }
import ../share/answer { Answer }
import ../share/grid { Square }
import ../share/land { Land, Patch, Status }
import ./state { Endings, State, contents, has_ended }

// An answer's id, the answer, and where it has ended.
type Row = (Text, Private<Answer>, Endings)

// Whether the answer with this id is a permission for the square on that day, or else a closure,
// from the square's present owner. A permission doesn't count where it has ended.
pub spec fn says(db: State, id: Str, square: Square, day: Date, is_permission: Bool) -> Bool {
  db.plots.row(square)?.owner_id is some(owner_id)
    and db.answers.row(id) is some(stored)
    and stored.read(private_rows.read_as(owner_id)) is some(answer)
    and answer.squares.has(square)
    and answer.first_day <= day <= answer.last_day
    and (answer.choice == :open) == is_permission
    and not (is_permission and has_ended(db.endings_of(id), square, day))
}

pub spec fn owner_has_said(db: State, square: Square, day: Date, is_permission: Bool) -> Bool {
  any id: Text { says(db, id, square, day, is_permission) }
}

// It takes the owner's permission to open a square, and any closure of theirs beats that.
pub spec fn is_open(db: State, square: Square, day: Date) -> Bool {
  owner_has_said(db, square, day, true) and not owner_has_said(db, square, day, false)
}

// The square has an owner, who has said nothing about it for that day.
pub spec fn is_unanswered(db: State, square: Square, day: Date) -> Bool {
  db.plots.row(square)?.owner_id is not none
    and not owner_has_said(db, square, day, true)
    and not owner_has_said(db, square, day, false)
}

// Some of this owner's land has no answer for that day.
pub spec fn has_not_answered(db: State, owner_id: Str, day: Date) -> Bool {
  any square: Square {
    db.plots.row(square)?.owner_id == owner_id and is_unanswered(db, square, day)
  }
}

pub spec fn is_status_of(db: State, square: Square, day: Date, status: Status) -> Bool {
  (status == :open) == is_open(db, square, day)
    and (status == :closed) == owner_has_said(db, square, day, false)
    and (status == :unanswered) == is_unanswered(db, square, day)
    and (status == :unowned) == (db.plots.row(square)?.owner_id is none)
}

pub spec fn is_patch_of(db: State, square: Square, day: Date, shown: Patch) -> Bool {
  shown.owner_id == db.plots.row(square)?.owner_id and is_status_of(db, square, day, shown.status)
}

pub fn land_on(db: State, day: Date) -> Land {
  claim every square: Square { is_patch_of(db, square, day, result[square]) }

  in_force = answers_for(db, day)
  grid.squares().map(square => patch(db, square, day, in_force))
}

fn patch(db: State, square: Square, day: Date, in_force: [Row]) -> Patch {
  proved require are_answers_for(db, day, in_force)
  claim is_patch_of(db, square, day, result)

  owner_id = db.plot(square).owner_id else return Patch { owner_id: none, status: :unowned }
  is_closed =
    in_force.any(((_, it, _)) => is_about(it, owner_id, square) and contents(it).choice != :open)
  is_opened = in_force.any(((_, it, endings)) => {
    is_about(it, owner_id, square)
      and contents(it).choice == :open
      and not has_ended(endings, square, day)
  })

  // Each search of the day's answers agrees with a search of the whole table.
  prove is_closed == owner_has_said(db, square, day, false)
    and is_opened == owner_has_said(db, square, day, true)
  Patch { owner_id, status: status_of(is_closed, is_opened) }
}

table status_of(is_closed: Bool, is_opened: Bool) -> Status {
  true  | _     => :closed
  false | true  => :open
  false | false => :unanswered
}

spec fn are_answers_for(db: State, day: Date, found: [Row]) -> Bool {
  (every row in found {
    contents(row.1).is_for(day)
      and identical(db.answers.row(row.0), some(row.1))
      and identical(row.2, db.endings_of(row.0))
  })
    and every id: Text {
      if db.answers.row(id) is some(stored) and contents(stored).is_for(day) {
        any row in found { row.0 == id }
      }
    }
}

fn answers_for(db: State, day: Date) -> List<Row> {
  claim are_answers_for(db, day, result)

  db.answers_from(day).filter_map(((id, stored)) => {
    if contents(stored).is_for(day) {
      some((copy id, copy stored, db.endings_of(id)))
    } else {
      none
    }
  })
}

fn is_about(stored: Private<Answer>, owner_id: Str, square: Square) -> Bool {
  stored.owner == owner_id and contents(stored).squares.has(square)
}
