// These tests break each of the rules in state/ on purpose. The mutations never do, so nothing else
// would notice if a rule were weakened or removed.

import ./village { march }

const today = 10

// Aino owns square 0, Eero owns square 1, and Olli has no land. Aino has one answer that has begun,
// and one that hasn't.
fn sample_state() -> State {
  var sample = State {}
  for (id, name) in [("eero", "Eero"), ("olli", "Olli")] { sample.names.put(id, name) }
  sample.plots.put(0, Plot { owner_id: "aino" })
  sample.plots.put(1, Plot { owner_id: "eero" })
  sample.past_maps.put(march(5).day_number(), State {}.map_on(march(5)))
  sample.answers.put("begun", answer_by("aino", :open, [0], 5, 15))
  sample.answers.put("coming", answer_by("aino", :crops, [0], 20, 25))
  sample.answers.put("sold", answer_by("eero", :crops, [0], 5, 15))  // Square 0 was once his.
  sample.endings.put("begun", ending_on(7))
  sample.courses.put("over", course_on(today - 1))
  sample.courses.put("coming", course_on(today))
  for (id, day) in [("held", today - 1), ("meet", 20)] {
    add_event(edit sample, id, day, 2)
    set_chase(edit sample, id, 5, :tell_planners)
  }

  sample.reminders.put(("aino", march(20)), march(today).start_of_day() - 24h)
  sample.reminders.put(("eero", march(20)), march(today).start_of_day() - 23h)
  sample
}

fn ending_on(day: Int) -> Endings { Map.of([Square(0)], square => (square, march(day))) }

fn course_on(day: Int) -> Course {
  Course { planner_id: "pia", name: "Sprint", date: march(day), checkpoints: [0, 1], message: "" }
}

// Its courses' ids are its own with a number, such as "meet 0".
fn add_event(edit db: State, id: Str, day: Int, course_count: Int) {
  db.events.put(id, Event { name: "Meet", date: march(day) })
  for index in 0..course_count {
    db.courses.put("{id} {index}", Course { ..course_on(day), event_id: id })
  }
}

fn answer_by(
  owner_id: Str,
  choice: Choice,
  squares: List<Square>,
  first: Int,
  last: Int,
) -> Private<Answer> {
  Private(owner_id, Answer { choice, squares, first_day: march(first), last_day: march(last) })
}

table role_of(user_id: Str) -> Role {
  "admin" => :admin
  "pia"   => :planner
  else    => :landowner
}

// Returns whether the rules let `user_id` make this edit to the sample.
fn is_allowed(user_id: Str, make_edit: fn(edit State)) -> Bool {
  before = sample_state()
  var after = copy before
  var tx = saved_state.fake_tx(user_id, march(today).start_of_day(), role_of(user_id).rank())
  make_edit(edit after)
  saved_state.run_rules(before, after, edit tx)
  tx.broken_rule is none
}

test "only a planner can set someone else's name" {
  expect is_allowed(each("aino", "pia"), db => db.names.put("aino", "Aino"))
  expect not is_allowed("eero", db => db.names.put("aino", "Aino"))
}

test "whoever has land keeps their name" {
  expect is_allowed("pia", db => db.names.put(each("olli", "eero"), "Eero"))
  expect not is_allowed(each("eero", "pia", "admin"), db => db.names.put("eero", "Liisa"))
  expect not is_allowed("pia", db => db.names.remove("eero"))
}

test "only a planner changes the map" {
  expect is_allowed("pia", db => db.plots.put(0, Plot { owner_id: "eero" }))
  expect not is_allowed("aino", db => db.plots.put(each(0, 2), Plot { owner_id: "eero" }))
  expect not is_allowed("aino", db => db.plots.remove(1))
}

test "nobody gives a square to themselves" {
  expect not is_allowed("pia", db => db.plots.put(each(0, 2), Plot { owner_id: "pia" }))
  expect is_allowed("admin", db => db.plots.put(0, Plot { owner_id: "pia" }))
}

test "the map of a day that has passed isn't changed" {
  other_map: Plots = List.filled(grid.square_count, Plot { terrain: :lake })
  number = march(each(4, 5, today - 1, today)).day_number()
  expect not is_allowed("pia", db => db.past_maps.put(number, other_map))
  expect not is_allowed("pia", db => db.past_maps.remove(march(5).day_number()))
}

test "nobody gives or takes back another's answer" {
  expect is_allowed("aino", db => db.answers.remove("coming"))
  expect not is_allowed(each("eero", "pia", "admin", ""), db => db.answers.remove("coming"))
  expect not is_allowed("eero", db => db.answers.put("new", answer_by("aino", :open, [1], 20, 20)))
}

test "only a square's owner can open or close it" {
  expect is_allowed("eero", db => db.answers.put("new", answer_by("eero", :open, [1], 20, 20)))
  (user_id, choice) = (each("eero", "admin"), each(Choice.open, Choice.hunting))
  answer = answer_by(user_id, choice, [1, each(0, 2)], 20, 20)
  expect not is_allowed(user_id, db => db.answers.put("new", answer))
}

test "a former owner may keep a part of an answer, but say nothing new in it" {
  expect is_allowed("eero", db => db.answers.put("sold", answer_by("eero", :crops, [0], 5, 11)))
  expect is_allowed("eero", db => db.answers.put("new", answer_by("eero", :crops, [0], 13, 15)))
  other = each(
    answer_by("eero", :crops, [0], 13, 16),
    answer_by("eero", :open, [0], 13, 15),  // This is part of Aino's answer, and not of his.
    answer_by("eero", :crops, [0, 2], 13, 15),
  )

  expect not is_allowed("eero", db => db.answers.put("new", other))
}

test "a former owner may take back an answer, but not change it" {
  expect is_allowed("eero", db => db.answers.put("sold", answer_by("eero", :crops, [0], 5, 9)))
  expect not is_allowed("eero", db => db.answers.put("sold", answer_by("eero", :crops, [0], 5, 20)))
}

test "an answer about a day that has passed isn't changed" {
  expect is_allowed("aino", db => db.answers.put("new", answer_by("aino", :open, [0], today, 20)))
  expect is_allowed("aino", db => db.answers.put("begun", answer_by("aino", :open, [0], 5, 9)))
  expect not is_allowed("aino", db => db.answers.put("new", answer_by("aino", :open, [0], 9, 20)))
  expect not is_allowed("aino", db => db.answers.put("begun", answer_by("aino", :open, [0], 5, 8)))
  expect not is_allowed("aino", db => db.answers.put("begun", answer_by("aino", :open, [0], 6, 9)))
  expect not is_allowed("aino", db => db.answers.put("begun", answer_by("aino", :crops, [0], 5, 9)))
  expect not is_allowed("aino", db => db.answers.put("begun", answer_by("aino", :open, [1], 5, 9)))
  expect not is_allowed("aino", db => db.answers.remove("begun"))
}

test "a permission ends from today on, and for good" {
  expect is_allowed("pia", db => db.endings.put("coming", ending_on(today)))
  expect not is_allowed("pia", db => db.endings.put("coming", ending_on(today - 1)))
  expect not is_allowed("pia", db => db.endings.put("begun", ending_on(each(6, 8, today, 20))))
  expect not is_allowed(each("aino", "pia"), db => db.endings.remove("begun"))
}

fn add_part(edit db: State, last: Int, ended_on: Int) {
  db.answers.put("new", answer_by("aino", :open, [0], 13, last))
  db.endings.put("new", ending_on(ended_on))
}

test "only a part of a permission starts out with endings, and they're that one's" {
  expect is_allowed("aino", db => add_part(edit db, 15, 7))
  expect not is_allowed("aino", db => add_part(edit db, 15, each(6, 14)))
  expect not is_allowed("aino", db => add_part(edit db, 16, 7))
}

// Aino has two already.
fn add_answers(edit db: State, count: Int) {
  for index in 0..count {
    db.answers.put("{index}", answer_by("aino", :open, [0], today, today))
  }
}

test "an owner has a limited number of answers that aren't over" {
  expect is_allowed("aino", db => add_answers(edit db, 998))
  expect not is_allowed("aino", db => add_answers(edit db, 999))
}

test "someone who was over that limit before it came may shorten an answer, but not add one" {
  var before = sample_state()
  add_answers(edit before, 1005)
  var after = copy before, tx = saved_state.fake_tx("aino", march(today).start_of_day(), 0)
  id = each("coming", "new")
  after.answers.put(id, answer_by("aino", :crops, [0], 20, 24))
  saved_state.run_rules(before, after, edit tx)
  expect (tx.broken_rule is none) == (id == "coming")
}

test "only a planner changes a course" {
  expect is_allowed(
    each("pia", "admin"),
    db => db.courses.put(each("new", "coming"), course_on(20)),
  )
  expect not is_allowed("aino", db => db.courses.put(each("new", "coming"), course_on(20)))
  expect not is_allowed("aino", db => db.courses.remove("coming"))
}

test "the courses of a day that has passed aren't changed" {
  expect not is_allowed("pia", db => db.courses.put(each("new", "coming"), course_on(today - 1)))
  expect not is_allowed("pia", db => db.courses.put("over", course_on(20)))
  expect not is_allowed("pia", db => db.courses.remove("over"))
}

test "only a planner changes an event" {
  renamed = Event { name: "Relay", date: march(20) }
  expect is_allowed(each("pia", "admin"), db => db.events.put("meet", renamed))
  expect not is_allowed(each("aino", ""), db => db.events.put("meet", renamed))
}

test "the events of a day that has passed aren't changed" {
  renamed = Event { name: "Relay", date: march(today - 1) }
  expect not is_allowed("pia", db => db.events.put("held", renamed))
}

fn set_chase(edit db: State, id: Str, day: Int, next: Chase) {
  _ = db.events.update(id, event => { event.answer_by = AnswerBy { day: march(day), next } })
}

test "the app may get on with a chase, even a past event's, but not change its day" {
  id = each("meet", "held")
  expect is_allowed("", db => set_chase(edit db, id, 5, :done))
  expect not is_allowed("", db => set_chase(edit db, id, 6, :done))
}

test "the chase for an answer-by day never starts over" {
  expect is_allowed("pia", db => set_chase(edit db, "meet", 15, :ask_owners))
  expect not is_allowed("pia", db => set_chase(edit db, "meet", 5, :ask_owners))
}

test "all of an event's courses are on its day" {
  expect is_allowed("pia", db => add_event(edit db, "meet", 21, 2))
  expect not is_allowed("pia", db => add_event(edit db, "meet", 21, each(0, 1)))
  expect not is_allowed("pia", db => db.events.remove("meet"))
  stray = Course { ..course_on(21), event_id: each("meet", "no such event") }
  expect not is_allowed("pia", db => db.courses.put(each("new", "meet 0"), stray))
}

test "an event has 1 to 20 courses" {
  id = each("meet", "new")
  expect is_allowed("pia", db => add_event(edit db, id, 20, each(1, 20)))
  expect not is_allowed("pia", db => add_event(edit db, id, 20, 21))
  expect not is_allowed("pia", db => add_event(edit db, "new", 20, 0))
  expect not is_allowed("pia", db => {
    db.courses.remove("meet 0")
    db.courses.put("meet 1", course_on(20))
  })
}

test "an owner is asked about a day at most once in 24 hours" {
  now = march(today).start_of_day()
  expect is_allowed("pia", db => db.reminders.put(("aino", march(20)), now))
  expect not is_allowed("pia", db => db.reminders.put(("eero", march(20)), now))
}
