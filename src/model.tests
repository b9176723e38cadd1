// Plays generated seasons on the server and on a plain model of the rules, and compares what a
// planner and each owner are told after every step. The model shares no logic with the server.
import server/scenarios { TestClient, wait }
import ../share/answer { Answer, Choice }
import ../share/grid { Square, Squares, at }
import ../share/land { Status }
import ../share/legs { Verdict }
import ./answers
import ./courses
import ./event_reports
import ./events
import ./main { play, restart }
import ./reports
import ./village { Village, area, assign, course_on, march }

type Person = aino | eero | sari
type Column = Int where 0 <= it < 5
type Row = Int where 0 <= it < 3
type Few = Int where 0 <= it <= 3

type Step =
  | answer(who: Person, choice: Choice, column: Column?, days_ahead: Few, more_days: Few)
  | take_back(who: Person, index: Few)
  | take_back_day(who: Person, index: Few, days_ahead: Few)
  | hand_over(column: Column, row: Row, to: Person?)
  | lend(column: Column, row: Row, to: Person?)
  | flood(column: Column, row: Row)
  | next_day
  | crash

type Steps = List<Step> where 4 <= it.size <= 16

const course_day = 3

// `lost` has each square that has left them since they gave it, and the day that it did.
data Given { who: Person, answer: Answer, lost: List<(Square, Int)> = [] }

fn Given.has_ended(self, square: Square, day: Int) -> Bool {
  @answer.choice == :open and @lost.any(((it, lost_on)) => it == square and lost_on <= day)
}

data Model {
  owners: Map<Square, Person>,
  lakes: List<Square> = [],
  given: List<Given> = [],
  today: Int = 1,
}

fn Model.land_of(self, who: Person) -> List<Square> {
  area("A1", "E3").filter(square => @owners.get(square) == who)
}

fn Model.said_for_the_course(self, who: Person) -> List<Answer> {
  @given
    .filter(it => it.who == who and it.answer.first_day <= march(course_day) <= it.answer.last_day)
    .filter_map(it => {
      left = it.answer.squares.filter(
        square => @owners.get(square) == who and not it.has_ended(square, course_day)
      )
      Answer { ..it.answer, squares: try Squares.of(left) }
    })
}

fn Model.set_owner(edit self, square: Square, to: Person?) {
  (from, today) = (@owners.swap_remove(square), @today)
  if to is some(who) { @owners[square] = who }
  for edit it in @given {
    if it.who == from and from != to { it.lost.push((square, today)) }
  }
}

fn Model.status(self, square: Square) -> Status {
  who = @owners.get(square) else return :unowned
  said = @said_for_the_course(who).filter(answer => answer.squares.has(square))
  if said.is_empty() { return :unanswered }
  if said.all(answer => answer.choice == :open) { :open } else { :closed }
}

// Whether the two squares would be connected after a yes from each of these.
fn Model.connects(self, from: Square, to: Square, agreeing: [Person]) -> Bool {
  usable = area("A1", "E3").filter(square => {
    @status(square) == :open
      or (@status(square) == :unanswered and agreeing.any(who => @owners.get(square) == who))
  })

  var reached = usable.filter(square => square == from)
  for _ in usable {
    reached = usable.filter(square => reached.any(other => (square - other).abs() is 0 | 1 | 12))
  }

  reached.has(to)
}

// The event has the course that most scenes have, whose legs these are, and Long.
const sprint_legs: List<(Square, Square)> = [(at("A2"), at("A1")), (at("A1"), at("E1"))]
const long_legs: List<(Square, Square)> = [(at("A1"), at("A3")), (at("A3"), at("E1"))]

fn Model.verdict_of(self, legs: [(Square, Square)]) -> Verdict {
  if legs.all(((from, to)) => @connects(from, to, [])) { return :cleared }
  if legs.all(((from, to)) => @connects(from, to, Person.all)) { :waiting } else { :blocked }
}

fn Model.verdict(self) -> Verdict { @verdict_of(sprint_legs) }

fn Model.would_open_waiting_legs(self, agreeing: [Person]) -> Bool {
  (sprint_legs + long_legs).all(
    ((from, to)) => @connects(from, to, agreeing) or not @connects(from, to, Person.all)
  )
}

// The positions in `given` of their answers that aren't over, the earliest first.
fn Model.current(self, who: Person) -> List<Int> {
  List
    .filled_by(@given.size, i => Int(i))
    .filter(i => @given[i].who == who and @given[i].answer.last_day >= march(@today))
    .sorted_by(i => @given[i].answer.first_day)
}

// Their client and their id.
fn account_of(people: Village, who: Person) -> (TestClient, Text) {
  match who {
    :aino => (people.aino, people.aino_id)
    :eero => (people.eero, people.eero_id)
    :sari => (people.sari, people.sari_id)
  }
}

fn take_step(edit model: Model, people: Village, step: Step) {
  match step {
    :answer(who, choice, column, days_ahead, more_days) => {
      picked = model.land_of(who).filter(square => column is none or column == square % 12)
      squares = Squares.of(picked) else return
      (first_day, last_day) =
        (march(model.today + days_ahead), march(model.today + days_ahead + more_days))
      account_of(people, who).0.send(Server.answers.give(squares, choice, first_day, last_day, ""))
      model.given.push(Given { who, answer: Answer { choice, squares, first_day, last_day } })
    }
    :take_back(who, index) => {
      position = model.current(who).get(index) else return
      (owner, _) = account_of(people, who)
      owner.send(village.taking_back(village.own_answers(owner)[index]))
      if model.given[position].answer.first_day < march(model.today) {
        model.given[position].answer.last_day = march(model.today - 1)
      } else {
        model.given.remove(position)
      }
    }
    :take_back_day(who, index, days_ahead) => {
      current = model.current(who)
      if current.is_empty() { return }
      (position, day) = (current[index % current.size], model.today + days_ahead)
      (owner, _) = account_of(people, who)
      call = village.taking_back_day(village.own_answers(owner)[index % current.size], day)
      whole = copy model.given[position]
      if day < whole.answer.first_day.day or day > whole.answer.last_day.day {
        expect owner.send(call) fails e and e.field == "day"
        return
      }

      owner.send(call)
      if whole.answer.first_day.day < day {
        model.given[position].answer.last_day = march(day - 1)
      } else {
        model.given.remove(position)
      }

      if day < whole.answer.last_day.day {
        answer = Answer { ..whole.answer, first_day: march(day + 1) }
        model.given.push(Given { ..whole, answer })
      }
    }
    :hand_over(column, row, to) => {
      square = Square(row * 12 + column)
      if model.lakes.has(square) { return }
      assign(people.pia, [square], to.map(who => account_of(people, who).1))
      model.set_owner(square, to)
    }
    // Random steps would seldom give a square back.
    :lend(column, row, to) => {
      owner = model.owners.get(Square(row * 12 + column))
      for next in [to, owner] { take_step(edit model, people, :hand_over(column, row, next)) }
    }
    :flood(column, row) => {
      square = Square(row * 12 + column)
      village.flood(people.pia, [square])
      model.set_owner(square, none)
      model.lakes.push(square)
    }
    :next_day => {
      wait(24h)
      model.today += 1
    }
    :crash => restart()
  }
}

// `model` has the map as it stood when the course's day ended, or today's if that's still to come.
fn compare_course(model: Model, people: Village, course_id: Str) {
  report = people.pia.send(Server.reports.of_course(course_id))
  expect report.land.map(patch => patch.status)
    == grid.squares().map(square => model.status(square))
  expect report.estates.plots.map(plot => plot.terrain == :lake)
    == grid.squares().map(square => model.lakes.has(square))
  expect report.clearance.verdict == model.verdict()

  landed = Person.all.filter(who => not model.land_of(who).is_empty())
  expect report.replies.map(reply => reply.owner.id) == landed.map(who => account_of(people, who).1)
  for i, who in landed {
    land = model.land_of(who)
    expect report.replies[i].owner.square_count == land.size
    expect report.replies[i].unanswered == land.count(square => model.status(square) == :unanswered)
    expect report.replies[i].answers == model.said_for_the_course(who)
  }
}

// `model` is as for `compare_course`.
fn compare_event(model: Model, people: Village, event_id: Str) {
  report = people.pia.send(Server.event_reports.of_event(event_id))
  verdict = model.verdict_of(sprint_legs + long_legs)
  expect report.clearance.verdict == verdict
  expect report.clearance.courses.map(course => course.clearance.verdict)
    == [model.verdict(), model.verdict_of(long_legs)]
  list = if model.today <= course_day {
    Server.event_reports.coming()
  } else {
    Server.event_reports.past()
  }

  expect people.pia.send(list).map(listed => listed.verdict) == [verdict]

  needed = Person.all.filter(who => report.clearance.needed_ids.has(account_of(people, who).1))
  expect needed.size == report.clearance.needed_ids.size and model.would_open_waiting_legs(needed)
  expect needed.all(who => not model.would_open_waiting_legs(needed.filter(it => it != who)))
  silent = Person.all.filter(who => model.land_of(who).any(it => model.status(it) == :unanswered))
  expect report.replies.filter(reply => reply.unanswered > 0).map(reply => reply.owner.id)
    == silent.map(who => account_of(people, who).1)
}

fn compare_today(model: Model, people: Village) {
  listed = people.pia.send(Server.courses.coming()).map(course => course.verdict)
  verdicts = [model.verdict(), model.verdict_of(long_legs)]
  expect if model.today <= course_day { listed == verdicts } else { listed.is_empty() }

  for who in Person.all {
    own = account_of(people, who).0.send(Server.answers.my_land())
    expect own.squares == model.land_of(who)
    expect own.answers.map(it => copy it.answer)
      == model.current(who).map(i => copy model.given[i].answer)
    expect own.answers.map(it => copy it.ended) == model.current(who).map(i => {
      model.given[i].answer.squares.filter(
        square => own.squares.has(square) and model.given[i].has_ended(square, model.today)
      )
    })
  }
}

fn play_season(steps: [Step]) {
  play(() => {
    people = Village()
    course_id = people.pia.send(Server.courses.add(course_on(course_day)))
    long_id = village.add_course(people.pia, "Long", course_day, ["A1", "A3", "E1"])
    event_id = people.pia.send(Server.events.add("Spring meet", [copy course_id, long_id]))
    var model = Model { owners: Map.of(area("A1", "E2"), square => (square, Person.aino)) }
    for square in area("C1", "C2") { model.owners[square] = :eero }
    for square in area("A3", "E3") { model.owners[square] = :sari }

    // Random steps would seldom clear the course, so it starts out cleared.
    for who in [Person.aino, :eero] {
      take_step(edit model, people, :answer(who, :open, none, 0, 3))
    }

    var on_its_day = copy model
    for step in steps {
      take_step(edit model, people, step)
      if model.today <= course_day { on_its_day = model }
      then = Model { ..model, owners: on_its_day.owners, lakes: on_its_day.lakes }
      compare_course(then, people, course_id)
      compare_event(then, people, event_id)
      compare_today(model, people)
    }
  })
}

test "the server agrees with a plain model of the rules" (steps: Steps) with scenarios {
  set_time_limit(5m)
  play_season(steps)
}

type FewSteps = List<Step> where 2 <= it.size <= 5

// Random steps would seldom get past the course's day.
test "what's done after a course's day doesn't change it" (early: FewSteps, late: FewSteps)
    with scenarios {
  set_time_limit(5m)
  play_season([Step.next_day, :next_day] + early + [Step.next_day] + late)
}

// Random steps would seldom split a permission that has ended on a square.
test "a split answer counts where the whole did" (column: Column, row: Row, late: FewSteps)
    with scenarios {
  set_time_limit(5m)
  splits = [Person.aino, :eero].map(who => Step.take_back_day(who, 0, 0))
  play_season([Step.lend(column, row, :sari), :next_day] + splits + late)
}
