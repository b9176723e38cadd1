// The map's grid. Squares are numbered row by row from the top left, and named from A1 to L10.

pub const columns = 12
pub const rows = 10
pub const square_count = columns * rows

pub type Square = Int where 0 <= it < square_count, "That square isn't on the map."

pub type Squares = List<Square>
  where 1 <= it.size <= square_count and are_distinct(it),
    "Pick some squares on the map, and each only once."

pub fn are_distinct(some_squares: [Square]) -> Bool {
  claim result == some_squares.all_distinct(square => square)

  var is_seen = [false; square_count]
  for square in some_squares {
    if is_seen[square] { return false }
    is_seen[square] = true
  }

  true
}

pub fn squares() -> List<Square> {
  claim result.size == square_count and every i in 0..square_count { result[i] == i }

  List.filled_by(square_count, i => Square(i))
}

pub fn column(square: Square) -> Int { square % columns }
pub fn row(square: Square) -> Int { square / columns }

pub fn column_name(index: Int) -> Text { "ABCDEFGHIJKL"[index..index + 1] }
pub fn name(square: Square) -> Text { "{column_name(column(square))}{row(square) + 1}" }

// The square that's so many columns to the right and rows down, or none if that's off the map.
pub fn offset(square: Square, right: Int, down: Int) -> Square? {
  (x, y) = (column(square) + right, row(square) + down)
  if 0 <= x < columns and 0 <= y < rows { Square(y * columns + x) } else { none }
}

pub fn rectangle(corner: Square, opposite: Square) -> List<Square> {
  squares().filter(square => {
    is_between(column(square), column(corner), column(opposite))
      and is_between(row(square), row(corner), row(opposite))
  })
}

fn is_between(value: Int, a: Int, b: Int) -> Bool { min(a, b) <= value <= max(a, b) }

pub fn count(size: Int) -> Text { size.with_noun("square", "squares") }

pub fn all_names(some_squares: [Square]) -> Text { some_squares.map(name).join(", ") }

// Names a few squares, and only counts more than that.
pub fn names(some_squares: [Square]) -> Text {
  if some_squares.size <= 4 { all_names(some_squares) } else { count(some_squares.size) }
}
