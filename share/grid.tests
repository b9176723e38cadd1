// The square with this name, for any test.
pub fn at(wanted: Str) -> Square {
  squares().first_where(square => name(square) == wanted) else panic("there's no such square")
}

test "squares are named by their column and row" {
  expect name(0) == "A1" and name(11) == "L1" and name(12) == "A2" and name(119) == "L10"
}

test "a move doesn't wrap around the map's edge" {
  expect offset(at("B2"), 1, -1) == at("C1")
  expect offset(at("L1"), 1, 0) is none and offset(at("A2"), -1, 0) is none
  expect offset(at("C1"), 0, -1) is none and offset(at("C10"), 0, 1) is none
}

test "a rectangle is the same from any corner" {
  expect names(rectangle(at("B2"), at("C3"))) == "B2, C2, B3, C3"
  expect names(rectangle(at("B3"), at("C2"))) == "B2, C2, B3, C3"
  expect names(rectangle(at("E1"), at("A1"))) == "5 squares"
}
