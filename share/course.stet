// What a planner may enter for a course. A form shows the message that follows each `where`.
import ./grid { Square }

pub const max_checkpoints = 30

pub type CourseName = Text
  where not it.is_blank() and it.char_count() <= 60, "Name the course, in up to 60 characters."

// The first is the start, and the last is the finish. A course may come back to a square, but each
// leg has to lead somewhere.
pub type Checkpoints = List<Square>
  where 2 <= it.size <= max_checkpoints and not repeats_in_a_row(it),
    "Pick 2 to 30 checkpoints on the map, and never the same square twice in a row."

pub fn repeats_in_a_row(squares: [Square]) -> Bool {
  for i in 1..squares.size {
    if squares[i - 1] == squares[i] { return true }
  }

  false
}
