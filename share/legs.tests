import ./grid { at }
import ./land { Patch }

// Reads the map's top left corner from a picture. A dot is open, a # is closed, and a letter is an
// owner who hasn't answered. The rest of the map has no owner.
fn sketch(rows: [Str]) -> Land {
  grid.squares()
    .map(square => patch_for(rows.get(grid.row(square))?.bytes.get(grid.column(square)) else ' '))
}

fn patch_for(mark: u8) -> Patch {
  match mark {
    ' ' => Patch { owner_id: none, status: :unowned }
    '.' => Patch { owner_id: "willing", status: :open }
    '#' => Patch { owner_id: "a", status: :closed }
    else => Patch { owner_id: "{Char(mark)}", status: :unanswered }
  }
}

test "an open detour is better than waiting for a short cut" {
  leg = plan_leg(sketch([".a.", "..."]), at("A1"), at("C1"))
  expect leg.verdict == :cleared and leg.steps() == 4 and leg.awaited_owners.is_empty()
}

test "a leg doesn't wait for an owner whom it can go round" {
  leg = plan_leg(sketch([".ab.", "..b."]), at("A1"), at("D1"))
  expect leg.verdict == :waiting and leg.awaited_owners == ["b"] and leg.steps() == 5
}

test "an owner's yes wouldn't open what they've closed" {
  expect plan_leg(sketch([".a#."]), at("A1"), at("D1")).verdict == :blocked
}

test "a course is as bad as its worst leg" {
  land = sketch(["..a.#."])
  expect verdict(plan(land, ["A1", "B1", "A1"].map(at))) == :cleared
  expect verdict(plan(land, ["A1", "B1", "D1"].map(at))) == :waiting
  expect verdict(plan(land, ["F1", "D1", "B1", "A1"].map(at))) == :blocked
  expect awaited_owners(plan(land, ["A1", "D1", "A1"].map(at))) == ["a"]
}

test "the quick verdict is the one that the legs lead to" (marks: [u8; 120], squares: [Square; 3]) {
  land: Land = marks.map(mark => patch_for("......#a"[mark % 8]))
  expect verdict_on(land, squares) == verdict(plan(land, squares))
}

test "a waiting leg needs a yes from each of its owners, and from nobody else" (
  marks: [u8; 120],
  from: Square,
  to: Square,
) {
  land: Land = marks.map(mark => patch_for("...#abcd"[mark % 8]))
  leg = plan_leg(land, from, to)
  if leg.verdict == :blocked {
    expect shortest_route(open_if_agreed(land, ["a", "b", "c", "d"]), from, to) is none
    return
  }

  expect shortest_route(open_if_agreed(land, leg.awaited_owners), from, to)?.size == leg.route.size
  for owner_id in leg.awaited_owners {
    others = leg.awaited_owners.filter(id => id != owner_id)
    expect shortest_route(open_if_agreed(land, others), from, to) is none
  }
}

test "legs that each wait for another owner may need only one of them" {
  land = sketch([".a.", "bbb"])
  planned = plan(land, ["A1", "C1", "A2"].map(at))
  expect awaited_owners(planned) == ["a", "b"] and needed_owners(land, planned) == ["b"]
  expect needed_owners(land, []).is_empty()
}

test "a blocked leg needs nobody, and the waiting one beside it still does" {
  land = sketch([".a.b#."])
  expect needed_owners(land, plan(land, ["A1", "C1", "F1"].map(at))) == ["a"]
}

// Opens the land of these owners, as their yes would.
fn after_yes(land: Land, owner_ids: [Text]) -> Land {
  land.map(patch => {
    says_yes = patch.status == :unanswered and owner_ids.any(id => patch.owner_id == id)
    if says_yes { Patch { ..patch, status: :open } } else { patch }
  })
}

test "a yes from all who are needed leaves no leg waiting, and one from fewer does" (
  marks: [u8; 120],
  squares: [Square; 5],
) {
  land: Land = marks.map(mark => patch_for("...#abcdefgh"[mark % 12]))
  needed = needed_owners(land, plan(land, squares))
  expect plan(after_yes(land, needed), squares).all(leg => leg.verdict != :waiting)
  for owner_id in needed {
    others = needed.filter(id => id != owner_id)
    expect plan(after_yes(land, others), squares).any(leg => leg.verdict == :waiting)
  }
}
