// These tests break each rule in `State.rules` on purpose. The mutations never do, so nothing else
// would notice if a rule were weakened or removed.

// Aino owns square 0, and Eero owns square 1.
fn sample_state() -> State {
  var sample = State {}
  sample.plots.put(0, Plot { owner_id: "aino" })
  sample.plots.put(1, Plot { owner_id: "eero" })
  sample
}

table role_of(user_id: Str) -> Role {
  "admin" => :admin
  "pia"   => :planner
  else    => :landowner
}

// Returns whether the rules let `user_id` make this edit to the sample.
fn is_allowed(user_id: Str, make_edit: fn(edit State)) -> Bool {
  before = sample_state()
  var after = copy before
  var tx = saved_state.fake_tx(user_id, Moment.epoch(), role_of(user_id).rank())
  make_edit(edit after)
  saved_state.run_rules(before, after, edit tx)
  tx.broken_rule is none
}

test "only a planner can set someone else's name" {
  expect is_allowed(each("aino", "pia"), db => db.names.put("aino", "Aino"))
  expect not is_allowed("eero", db => db.names.put("aino", "Aino"))
}

test "only a planner changes the map" {
  expect is_allowed("pia", db => db.plots.put(0, Plot { owner_id: "eero" }))
  expect not is_allowed("aino", db => db.plots.put(each(0, 2), Plot { owner_id: "eero" }))
  expect not is_allowed("aino", db => db.plots.remove(1))
}

test "nobody gives a square to themselves" {
  expect not is_allowed("pia", db => db.plots.put(each(0, 2), Plot { owner_id: "pia" }))
  expect is_allowed("admin", db => db.plots.put(0, Plot { owner_id: "pia" }))
}
