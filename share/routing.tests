import ./grid { at }

// Only the squares that are named in `open` may be crossed.
fn route_through(open: Str, from: Str, to: Str) -> Text? {
  open_squares = open.split(' ').list().map(name => at(name))
  passable = grid.squares().map(square => open_squares.has(square))
  (try shortest_route(passable, at(from), at(to))).map(grid.name).join(" ")
}

test "a route goes the short way if it can, and round if it can't" {
  expect route_through("A1 B1 C1 A2 B2 C2", "A1", "C1") == "A1 B1 C1"
  expect route_through("A1 C1 A2 B2 C2", "A1", "C1") == "A1 A2 B2 C2 C1"
}

test "a route doesn't cut a corner, or wrap around the map's edge" {
  expect route_through("A1 B2", "A1", "B2") is none
  expect route_through("L1 A2", "L1", "A2") is none and route_through("L1 A2", "A2", "L1") is none
}

test "both ends of a route have to be open" {
  expect route_through("A1", "A1", "B1") is none and route_through("B1", "A1", "B1") is none
}

test "a route can wind across the whole map" {
  gaps = ["L2", "A4", "L6", "A8", "L10"].map(name => at(name))
  passable = grid.squares().map(square => grid.row(square) % 2 == 0 or gaps.has(square))
  expect shortest_route(passable, at("A1"), at("L10"))?.size == 65
}
