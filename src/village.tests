// The people and the map that most scenes begin with. Pia is a planner, and the rest own this land:
//
//         A     B     C     D     E
//     1  Aino  Aino  Eero  Aino  Aino
//     2  Aino  Aino  Eero  Aino  Aino
//     3  Sari  Sari  Sari  Sari  Sari
//
// So the short way from A1 to E1 is through Eero's land, and the long way is through Sari's.
import calls { Edit, ExportCall, Seen }
import test_tabs { BrowserTab, css }
import time { Date }
import server/scenarios { TestClient, wait }
import ../share/answer { Choice }
import ../share/grid { Square, Squares, at }
import ../share/land { Status }
import ./answers { OwnAnswer }
import ./courses { CourseDetails }
import ./estates { Holding }
import ./events { EventDetails, ShownEvent }
import ./people { id_of, invited }
import ./roles { Role }

pub data Village {
  pia: TestClient,
  aino: TestClient,
  eero: TestClient,
  sari: TestClient,
  pia_id: Text,
  aino_id: Text,
  eero_id: Text,
  sari_id: Text,
}

pub fn Village.new() -> Village {
  (pia, pia_id) = invited("Pia", :planner)
  (aino, aino_id) = invited("Aino")
  (eero, eero_id) = invited("Eero")
  (sari, sari_id) = invited("Sari")
  assign(pia, area("A1", "B2") + area("D1", "E2"), aino_id)
  assign(pia, area("C1", "C2"), eero_id)
  assign(pia, area("A3", "E3"), sari_id)
  Village { pia, aino, eero, sari, pia_id, aino_id, eero_id, sari_id }
}

pub fn area(corner: Str, opposite: Str) -> Squares { grid.rectangle(at(corner), at(opposite)) }

pub fn holdings(planner: TestClient, squares: [Square]) -> Seen<List<Holding>> {
  plots = planner.send(Server.estates.map()).plots
  Seen.of(squares.map(square => Holding { square, owner_id: plots[square].owner_id }))
}

// This and `flood` confirm any closures that are at stake.
pub fn assign(planner: TestClient, squares: Squares, owner_id: Text?) {
  confirmed_ids = closure_ids(planner, squares, owner_id)
  planner.send(Server.estates.assign(holdings(planner, squares), owner_id, confirmed_ids))
}

pub fn flood(planner: TestClient, squares: Squares) {
  confirmed_ids = closure_ids(planner, squares, none)
  planner.send(Server.estates.set_terrain(holdings(planner, squares), :lake, confirmed_ids))
}

pub fn closure_ids(planner: TestClient, squares: Squares, owner_id: Text?) -> List<Text> {
  planner.send(Server.estates.closures_at_stake(squares, owner_id)).map(it => copy it.id)
}

// Invites Olli and gives him these squares, though he hasn't accepted. Returns his id.
pub fn invite_olli(planner: TestClient, squares: Squares, role: Role = :landowner) -> Text {
  planner.send(Server.people.invite("Olli", "olli@example.com", role))
  id = id_of(planner, "Olli")
  assign(planner, squares, id)
  id
}

// Scenes start on Monday, March 1, 2027, at 11:00 in Finland.
pub fn march(day: Int) -> Date { Date.of(2027, 3, day) else panic("March has no such day") }

// Waits for that time in Finland, which is two hours ahead of UTC until March 28.
pub fn wait_until(day: Int, time: Duration) {
  wait(march(day).start_of_day() + time - 2h - Clock.now())
}

pub fn answering(
  choice: Choice,
  squares: Squares,
  first: Int,
  last: Int,
  note: Str = "",
) -> ExportCall<()> {
  Server.answers.give(squares, choice, march(first), march(last), note)
}

pub fn open_all(owner: TestClient, first: Int, last: Int) {
  owner.send(answering(:open, owner.send(Server.answers.my_land()).squares, first, last))
}

pub fn own_answers(owner: TestClient) -> List<OwnAnswer> {
  owner.send(Server.answers.my_land()).answers
}

// How the owner's own map shows the square on that day of March. It's none if it isn't theirs.
pub fn status(owner: TestClient, square: Str, day: Int) -> Status? {
  owner.send(Server.answers.my_statuses(march(day)))[at(square)]
}

pub fn taking_back(own: OwnAnswer) -> ExportCall<()> {
  Server.answers.take_back(own.id, own.answer.last_day)
}

pub fn taking_back_day(own: OwnAnswer, day: Int) -> ExportCall<()> {
  Server.answers.take_back_day(own.id, own.answer.last_day, march(day))
}

// Its first leg stays on Aino's land, and its second has to cross Eero's or Sari's.
pub fn course_on(day: Int, name: Str = "Spring sprint") -> CourseDetails {
  CourseDetails { name, date: march(day), checkpoints: [at("A2"), at("A1"), at("E1")] }
}

// Aino has opened her land for March, and a course with this id runs from A1 to E1 on the 10th.
pub fn with_a_course() -> (Village, Text) {
  people = Village()
  open_all(people.aino, 1, 31)
  details = CourseDetails { ..course_on(10), checkpoints: [at("A1"), at("E1")] }
  id = people.pia.send(Server.courses.add(details))
  (people, id)
}

// The course from `course_on(10)` is cleared, by way of Eero's land.
pub fn with_a_cleared_course() -> Village {
  people = Village()
  _ = people.pia.send(Server.courses.add(course_on(10)))
  open_all(people.aino, 10, 10)
  open_all(people.eero, 10, 10)
  people
}

pub fn add_course(planner: TestClient, name: Str, day: Int, squares: [Str]) -> Text {
  planner.send(Server.courses.add(CourseDetails {
    name,
    date: march(day),
    checkpoints: squares.map(at),
  }))
}

// Enters the course, and opens its page.
pub fn open_course(planner: TestClient, details: CourseDetails) -> BrowserTab {
  planner.open_tab("/courses/{planner.send(Server.courses.add(details))}")
}

// Clicks these squares on the page's map.
pub fn pick(tab: BrowserTab, squares: [Str]) {
  for square in squares { tab.click(css("#square-{at(square)}")) }
}

// The ids of an event and of its two courses.
pub data Meet { id: Text, short: Text, long: Text }

// Aino has opened her land for March. Spring meet is on the 10th, with Short from A1 to E1, and
// Long from A1 by A3 to E1.
pub fn with_an_event() -> (Village, Meet) {
  people = Village()
  open_all(people.aino, 1, 31)
  short = add_course(people.pia, "Short", 10, ["A1", "E1"])
  long = add_course(people.pia, "Long", 10, ["A1", "A3", "E1"])
  id = people.pia.send(Server.events.add("Spring meet", [copy short, copy long]))
  (people, Meet { id, short, long })
}

pub fn seen_event(planner: TestClient, id: Str) -> Seen<ShownEvent> {
  Seen.of(planner.send(Server.events.one(id)))
}

pub fn set_answer_by(planner: TestClient, id: Str, day: Date?) {
  was = planner.send(Server.events.one(id)).details
  _ = planner.send(Server.events.change(id, Edit.of(was, EventDetails { ..was, answer_by: day })))
}
