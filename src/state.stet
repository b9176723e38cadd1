// What the server saves, and the rules that it follows. Rows are held in memory, and each change is
// synced to a log on disk before the reply is sent.
import time { Date }
import server/members
import server/private_rows { Private }
import server/saved_state
import server/store
import ../share/answer { Answer, Choice, Note }
import ../share/course { Checkpoints, CourseName }
import ../share/event { EventName, max_courses }
import ../share/grid { Square, Squares }
import ../share/land { Plot, Plots }
import ./calendar
import ./handovers
import ./losses
import ./permissions
import ./roles { Role }
import ./warnings

// A form shows the message that follows each `where`.
pub type UserName = Text
  where not it.is_blank() and it.char_count() <= 100, "Enter a name of up to 100 characters."

// How many answers that aren't over one owner may have. Every change to the land has to read them,
// so with no limit, one owner could keep the others from closing theirs.
pub const max_current_answers = 1000

// `last_day` is the day's number, as in CourseIndexes.
pub data AnswerIndexes { owner: store.Index<Text>, last_day: store.Index<Int> }

pub AnswerIndexes is store.Indexes<Text, Private<Answer>> {
  fn add_keys(edit self, _id: Text, row: Private<Answer>) {
    @owner.add(row.owner)
    last_day = row.read_for_index(@last_day).last_day.day_number()
    @last_day.add(last_day)
  }
}

// For each square of a permission's that has changed hands since it was given, the first day on
// which it no longer counts there.
pub type Endings = Map<Square, Date>

pub fn has_ended(endings: Endings, square: Square, day: Date) -> Bool {
  endings.get(square) is some(first_day) and first_day <= day
}

// `planner_id` is whoever entered it, though any planner may change it.
pub data Course {
  planner_id: Text,
  name: CourseName,
  date: Date,
  checkpoints: Checkpoints,
  message: Note,
  event_id: Text? = none,
}

// `date` is the day's number, since a proof can follow a range of those, and not a range of dates.
pub data CourseIndexes { date: store.Index<Int>, event: store.Index<Text> }

pub CourseIndexes is store.Indexes<Text, Course> {
  fn add_keys(edit self, _id: Text, course: Course) {
    @date.add(course.date.day_number())
    if course.event_id is some(event_id) { @event.add(event_id) }
  }
}

// What the app has left to do about an answer-by day (answer_by.stet), in order.
pub type Chase = ask_owners | tell_planners | done

// `not_before` holds the asking back for a moment after 9:00.
pub data AnswerBy { day: Date, next: Chase = :ask_owners, not_before: Moment? = none }

// The day on which `next` is to be done.
pub fn AnswerBy.due_day(self) -> Date? {
  match @next {
    :ask_owners => @day
    :tell_planners => @day.plus_days(1)
    :done => none
  }
}

// Its courses are those that have its id.
pub data Event { name: EventName, date: Date, answer_by: AnswerBy? = none }
  where answer_by is none or (answer_by is some(it) and it.day < date)

// All that planners decide about it, which leaves out how far the app has got with its chase.
fn as_planned(event: Event?) -> (EventName, Date, Date?)? {
  Event { name, date, answer_by } = try event
  (name, date, answer_by?.day)
}

pub data EventIndexes { date: store.Index<Int>, chase: store.Due }

pub EventIndexes is store.Indexes<Text, Event> {
  fn add_keys(edit self, _id: Text, event: Event) {
    @date.add(event.date.day_number())
    answer_by = event.answer_by else return
    @chase.add(answer_by.not_before else answer_by.due_day().map(calendar.nine_in_the_morning))
  }
}

pub type State {
  // By user id. Show these to others, and not email addresses.
  pub names: store.Table<Text, UserName> = store.Table(),
  // A square that has no row is forest, and has no owner.
  pub plots: store.Table<Square, Plot> = store.Table(),
  // The map as it stood at the end of a day, by that day's number. A day only has a row if the map
  // was changed on the next.
  pub past_maps: store.Table<Int, Plots> = store.Table(),
  // By id. Each row's owner is the landowner who gave it.
  pub answers: store.Table<Text, Private<Answer>, store.InMemory, AnswerIndexes> = store.Table(),
  // By the permission's id. These are kept apart from it, since only its owner may edit an answer.
  pub endings: store.Table<Text, Endings> = store.Table(),
  pub courses: store.Table<Text, Course, store.InMemory, CourseIndexes> = store.Table(),
  pub events: store.Table<Text, Event, store.InMemory, EventIndexes> = store.Table(),
  // When each owner was last sent an Ask about each day. The saved rows need this old name.
  pub reminders: store.Table<(Text, Date), Moment> = store.Table(),
}

pub State is store.Tables

pub const database = saved_state.Database<State>.new()

// Users sign in with an email address that they've shown is theirs. Their session is in a cookie.
pub const store_options: saved_state.Options = saved_state.Options {
  members: members.Options {
    token_transport: :cookie,
    names: :confirmed_emails,
    // So that an admin who leaves can be removed by another. Any admin can then demote or disable
    // the rest.
    top_role: Role.admin.rank(),
  },
}

pub State is saved_state.Stored {
  keeps_members = true
  keeps_jobs = true
  staff_role = Role.planner.rank()  // The lowest rank for an export that takes `Staff`.

  fn add_to_change(before: State, edit after: State, edit tx: saved_state.Tx) {
    // What's saved is what the mutation left, and any history that a change to the map calls for.
    claim if after.map() == before.map() { identical(after, old after) }
    claim identical(after, State {
      ..old after,
      past_maps: after.past_maps,
      endings: after.endings,
    })

    // A square that has changed hands stays closed until its new owner gives a new permission.
    claim every square: Square {
      every day: Date {
        if handovers.has_changed_hands(before, after, square) and day >= calendar.today(tx.now) {
          not permissions.owner_has_said(after, square, day, true)
        }
      }
    }

    // Each day that has passed keeps its map. A rule stops the mutation from editing one itself.
    claim if identical((old after).past_maps, before.past_maps) {
      have_same_maps_through(before, after, calendar.yesterday(tx.now))
    }

    if after.map() != before.map() {
      after.keep_map_of(calendar.yesterday(tx.now), before)
      handovers.end_permissions(before, edit after, calendar.today(tx.now))
      losses.queue(before, after, edit tx)
    }

    warnings.queue(before, after, edit tx)
  }

  // This runs after every change, whichever mutation, job or sign-up made it. If a rule is broken,
  // nothing is saved.
  fn rules(before: State, after: State, edit tx: saved_state.Tx) {
    State { names, plots, past_maps, answers, endings, courses, events, reminders } = after
    is_planner = tx.role >= Role.planner.rank()
    yesterday = calendar.yesterday(tx.now)

    only_own_name = names.all_changes(before.names, (member_id, _, _) => member_id == tx.user_id)
    kept = tx.keeps_rule("only a planner can set someone else's name", only_own_name or is_planner)
    proved require kept

    // A name is all that the map says of who an owner is.
    owners_keep_names = names.all_changes(before.names, (member_id, old_name, new_name) => {
      old_name is none or new_name == old_name or before.squares_of(member_id).is_empty()
    })

    kept_names = tx.keeps_rule("whoever has land keeps their name", owners_keep_names)
    proved require kept_names

    is_same_map = plots.all_changes(before.plots, (_, _, _) => false)
    kept_map = tx.keeps_rule("only a planner changes the map", is_planner or is_same_map)
    proved require kept_map

    is_for_others =
      plots.all_new_values(before.plots, plot => plot.owner_id, id => id != tx.user_id)
    kept_for_others = tx.keeps_rule("nobody gives a square to themselves", is_for_others)
    proved require kept_for_others

    is_same_history = after.map_on(yesterday) == before.map_on(yesterday)
      and past_maps.all_changes(before.past_maps, (number, old_map, _) => {
        number == yesterday.day_number() and old_map is none
      })

    kept_history = tx.keeps_rule("the map of a day that has passed isn't changed", is_same_history)
    proved require kept_history

    is_own_answer = answers.all_old_rows(before.answers, row => row.owner == tx.user_id)
      and answers.all_new_values(before.answers, row => row.owner, id => id == tx.user_id)
    kept_own_answer = tx.keeps_rule("nobody gives or takes back another's answer", is_own_answer)
    proved require kept_own_answer

    // Cutting an answer back to the past opens and closes nothing, so a former owner may do that.
    // Nor does keeping a part of one.
    is_own_land = answers.all_changes(before.answers, (id, _, new_row) => {
      row = new_row else return true
      contents(row).last_day <= yesterday
        or before.owns_all(tx.user_id, contents(row).squares)
        or is_kept_part(before, after, id)
    })

    kept_own_land = tx.keeps_rule("only a square's owner can open or close it", is_own_land)
    proved require kept_own_land

    is_same_past = answers.all_changes(before.answers, (_, old_row, new_row) => {
      agree_through(old_row, new_row, yesterday)
    })

    kept_past = tx.keeps_rule("an answer about a day that has passed isn't changed", is_same_past)
    proved require kept_past

    // An ending only goes with its answer, which can't be removed if it covers a day that has
    // passed. A part that's split off an answer starts out with that one's endings.
    today = calendar.today(tx.now)
    stay_ended = endings.all_changes(before.endings, (id, _, _) => {
      not answers.has(id)
        or only_end_today(before.endings_of(id), after.endings_of(id), today)
        or (not before.answers.has(id) and is_kept_part(before, after, id))
    })

    kept_ended = tx.keeps_rule("a permission ends from today on, and for good", stay_ended)
    proved require kept_ended

    // Someone who has more, from before there was a limit, can still take theirs back, or a day
    // of one, if that doesn't add to them.
    is_within_limit = answers.all_changes(before.answers, (_, _, new_row) => {
      row = new_row else return true
      contents(row).last_day <= yesterday
        or is_within_answer_limit(before, after, row.owner, yesterday)
    })

    tx.guard_rule("an owner has a limited number of answers that aren't over", is_within_limit)

    are_same_courses = courses.all_changes(before.courses, (_, _, _) => false)
    kept_courses = tx.keeps_rule("only a planner changes a course", is_planner or are_same_courses)
    proved require kept_courses

    are_coming = courses.all_old_rows(before.courses, course => course.date > yesterday)
      and courses.all_new_values(before.courses, course => course.date, date => date > yesterday)
    kept_coming = tx.keeps_rule("the courses of a day that has passed aren't changed", are_coming)
    proved require kept_coming

    are_same_events =
      events.all_changes(before.events, (_, was, now) => as_planned(was) == as_planned(now))
    kept_events = tx.keeps_rule("only a planner changes an event", is_planner or are_same_events)
    proved require kept_events

    are_coming_events = events.all_changes(before.events, (_, was, now) => {
      is_past = (was is some(old_row) and old_row.date <= yesterday)
        or (now is some(new_row) and new_row.date <= yesterday)
      not is_past or as_planned(was) == as_planned(now)
    })

    kept_past_events =
      tx.keeps_rule("the events of a day that has passed aren't changed", are_coming_events)
    proved require kept_past_events

    go_forward = events.all_changes(before.events, (_, old_row, new_row) => {
      (some(was), some(now)) = (old_row?.answer_by, new_row?.answer_by) else return true
      now.day != was.day or Int(now.next) >= Int(was.next)
    })

    kept_forward = tx.keeps_rule("the chase for an answer-by day never starts over", go_forward)
    proved require kept_forward

    is_patient = reminders.all_old_rows(before.reminders, asked_at => asked_at + 24h <= tx.now)
    kept_patient =
      tx.keeps_rule("an owner is asked about a day at most once in 24 hours", is_patient)
    proved require kept_patient

    // The invariants would refuse a change that broke this, and no mutation or job ever tries to.
    if not tx.skips_proof {
      proved require if before.are_events_whole() { after.are_events_whole() }
    }
  }

  // These are true of all the rows, and a new release also tests them as it starts.
  fn invariants(before: State, after: State, edit checks: saved_state.Checks) {
    State { courses, events, .. } = after

    // This takes two rules, since either a course or its event could be moved alone.
    is_on_its_day = courses.all_new_values(
      before.courses,
      course => (course.event_id, course.date),
      ((event_id, date)) => if event_id is some(id) { events.get(id)?.date == date } else { true },
    )

    checks.guard_rule("a course that's in an event is on its day", is_on_its_day)

    are_on_its_day = events.all_changes(before.events, (id, _, event) => {
      after.courses_in(id).all(((_, course)) => event?.date == course.date)
    })

    checks.guard_rule("all of an event's courses are on its day", are_on_its_day)

    // Those two guards are enough, so a release doesn't start on rows that aren't whole.
    proved require if before.are_events_whole()
        and checks.have_passed()
        and is_on_its_day
        and are_on_its_day {
      after.are_events_whole()
    }

    are_right_sizes = events.all_changes(before.events, (id, _, _) => after.has_right_size(id))
      and courses.all_changes(before.courses, (_, old_row, new_row) => {
        after.has_right_size(old_row?.event_id) and after.has_right_size(new_row?.event_id)
      })

    checks.guard_rule("an event has 1 to 20 courses", are_right_sizes)
  }
}

// Each course that has an event's id is on that event's day.
pub spec fn State.are_events_whole(self) -> Bool {
  every id: Text {
    if @courses.row(id) is some(course) and course.event_id is some(event_id) {
      @events.row(event_id)?.date == course.date
    }
  }
}

pub proof fn new_state_has_whole_events() { claim State {}.are_events_whole() }

spec fn have_same_maps_through(before: State, after: State, last_day: Date) -> Bool {
  every day: Date {
    if day <= last_day and before.map_on(day) returns was and after.map_on(day) returns now {
      now == was
    }
  }
}

// Whether the answer with this id is part of one that its owner had, and has ended where that had.
fn is_kept_part(before: State, after: State, id: Str) -> Bool {
  part = after.answers.get(id) else return false
  before.answers_by(part.owner).any(((whole_id, whole)) => {
    contents(part).is_part_of(contents(whole))
      and after.endings_of(id) == before.endings_of(whole_id)
  })
}

fn is_within_answer_limit(before: State, after: State, owner_id: Str, yesterday: Date) -> Bool {
  count = after.count_answers_after(owner_id, yesterday)
  count <= max_current_answers or count <= before.count_answers_after(owner_id, yesterday)
}

fn State.count_answers_after(self, owner_id: Str, day: Date) -> Int {
  @answers_by(owner_id).count(((_, it)) => contents(it).last_day > day)
}

fn only_end_today(was: Endings, now: Endings, today: Date) -> Bool {
  claim if result {
    every square: Square {
      every day: Date {
        if day < today or has_ended(was, square, day) {
          has_ended(now, square, day) == has_ended(was, square, day)
        }
      }
    }
  }

  grid.squares().all(square => {
    now.get(square) == was.get(square)
      or (now.get(square) == today and not has_ended(was, square, today))
  })
}

// main.stet lists the few functions that may use this.
pub fn contents(row: Private<Answer>) -> read Answer {
  row.read(private_rows.read_as(row.owner)) else panic("that's its own owner")
}

pub fn agree_through(old_row: Private<Answer>?, new_row: Private<Answer>?, last_day: Date) -> Bool {
  claim if result {
    every day: Date {
      if day <= last_day { said_about(old_row, day) == said_about(new_row, day) }
    }
  }

  part_through(old_row, last_day) == part_through(new_row, last_day)
}

fn part_through(row: Private<Answer>?, day: Date) -> Answer? { contents(try row).through(day) }

// This doesn't use `Answer.through`, so a slip there can't change what the rule means.
spec fn said_about(row: Private<Answer>?, day: Date) -> (Choice, Squares, Note)? {
  Answer { choice, squares, first_day, last_day, note } = contents(try row)
  if first_day <= day <= last_day { (choice, squares, note) } else { none }
}

pub fn State.owns_all(self, user_id: Str, squares: [Square]) -> Bool {
  claim result == every square in squares { @plots.row(square)?.owner_id == user_id }

  squares.all(square => @plots.get(square)?.owner_id == user_id)
}

pub fn State.plot(self, square: Square) -> Plot { @plots.get(square) else Plot {} }

pub fn State.map(self) -> Plots {
  claim every square: Square { result[square] == @plot(square) }

  grid.squares().map(square => @plot(square))
}

// The map as it stood when the day ended, or today's if it hasn't been changed since.
pub fn State.map_on(self, day: Date) -> Plots {
  number = @first_kept_from(day) else return @map()
  @past_maps.get(number) else panic("that key was just found")
}

fn State.first_kept_from(self, day: Date) -> Int? {
  claim if result is some(found) {
    found >= day.day_number() and @past_maps.row(found) is not none
  }

  claim every number: Int {
    if number >= day.day_number() and @past_maps.row(number) is not none {
      result is some(found) and found <= number
    }
  }

  for row in @past_maps.all().from(day.day_number()) { return row.key() }
  none
}

fn State.keep_map_of(edit self, day: Date, before: State) {
  claim if identical(old @past_maps, before.past_maps) { have_same_maps_through(before, self, day) }

  if not @past_maps.has(day.day_number()) { @past_maps.put(day.day_number(), before.map_on(day)) }
  prove every earlier: Date {
    if earlier <= day and identical(old @past_maps, before.past_maps) {
      @map_on(earlier) == before.map_on(earlier)
    }
  } by {
    keeps_earlier_map(before, self, day, earlier)
  }
}

// An earlier day finds the row that it did, or else it shared this day's map, and finds that.
proof fn keeps_earlier_map(before: State, after: State, day: Date, earlier: Date) {
  require earlier <= day
  require after.past_maps.differs_only_at(before.past_maps, day.day_number())
  require after.past_maps.row(day.day_number()) == before.map_on(day)
  claim after.map_on(earlier) == before.map_on(earlier)

  (was, now) = (before.first_kept_from(earlier), after.first_kept_from(earlier))
  prove now is not none
  found = now else return
  if found < day.day_number() {
    prove identical(before.past_maps.row(found), after.past_maps.row(found))
    prove was is not none
    number = was else return
    prove identical(before.past_maps.row(number), after.past_maps.row(number))
    prove number == found
  } else {
    prove found == day.day_number()
    if was is some(number) {
      prove number >= found
      prove before.first_kept_from(day) == number
    } else {
      prove before.first_kept_from(day) is none
    }
  }
}

// What a course on this day is judged by. If the day has passed, it has the map of that day.
pub fn State.as_of(self, day: Date, today: Date) -> State {
  claim if day >= today { identical(result, self) }
  claim if day < today {
    identical(result, State { ..self, plots: result.plots })
      and every square: Square { result.plot(square) == @map_on(day)[square] }
  }

  var then = copy self
  if day < today {
    map = @map_on(day)
    for square in grid.squares() { then.plots.put(square, map[square]) }
  }

  then
}

// Whether they're on any of the past maps that have been kept.
pub fn State.had_land(self, user_id: Str) -> Bool {
  @past_maps.all().values().any(map => map.any(plot => plot.owner_id == user_id))
}

pub fn State.squares_of(self, owner_id: Str) -> List<Square> {
  claim every square: Square {
    result.has(square) == (@plots.row(square)?.owner_id == owner_id)
  }

  claim result.strictly_sorted((a, b) => a < b)

  grid.squares().filter(square => @plot(square).owner_id == owner_id)
}

// Each comes with its id, the oldest first.
pub fn State.answers_by(self, owner_id: Str) -> List<(Text, Private<Answer>)> {
  claim every row in result {
    identical(@answers.row(row.0), some(row.1)) and row.1.owner == owner_id
  }

  claim every id: Text {
    if @answers.row(id)?.owner == owner_id {
      any row in result { row.0 == id }
    }
  }

  claim result.strictly_sorted((a, b) => a.0 < b.0)

  @answers.all_with_key(it => it.owner, owner_id).to_list()
}

// The answers that reach this day or a later one, with their ids. Those that are over are kept for
// ever and have no limit, so this mustn't read them.
pub fn State.answers_from(self, day: Date) -> List<(Text, Private<Answer>)> {
  claim every row in result { identical(@answers.row(row.0), some(row.1)) }
  claim every id: Text {
    if @answers.row(id) is some(stored)
        and contents(stored).last_day.day_number() >= day.day_number() {
      any row in result { row.0 == id }
    }
  }

  @answers.all_by(it => it.last_day).from(day.day_number()).to_list()
}

pub fn State.endings_of(self, id: Str) -> Endings { @endings.get(id) else Map() }

// The courses of this day and later, with their ids, the soonest first.
pub fn State.courses_from(self, day: Date) -> List<(Text, Course)> {
  claim every row in result {
    identical(@courses.row(row.0), some(row.1)) and row.1.date >= day
  }

  claim every id: Text {
    if @courses.row(id) is some(saved) and saved.date >= day {
      any row in result { row.0 == id }
    }
  }

  claim every i in 1..result.size { result[i - 1].1.date <= result[i].1.date }

  @courses.all_by(it => it.date).from(day.day_number()).to_list()
}

pub fn State.events_on(self, day: Date) -> List<Event> {
  @events.all_with_key(it => it.date, day.day_number()).values()
}

// The event's courses with their ids, in the order that they were entered.
pub fn State.courses_in(self, event_id: Str) -> List<(Text, Course)> {
  claim every row in result {
    identical(@courses.row(row.0), some(row.1)) and row.1.event_id == event_id
  }

  claim every id: Text {
    if @courses.row(id)?.event_id == event_id {
      any row in result { row.0 == id }
    }
  }

  claim result.strictly_sorted((a, b) => a.0 < b.0)

  @courses.all_with_key(it => it.event, event_id).to_list()
}

pub fn State.course_count(self, event_id: Str) -> Int {
  @courses.count_by(it => it.event, event_id)
}

fn State.has_right_size(self, event_id: Text?) -> Bool {
  id = event_id else return true
  not @events.has(id) or 1 <= @course_count(id) <= max_courses
}

// An event goes when its last course does.
pub fn State.remove_event_if_empty(edit self, event_id: Str) {
  if @course_count(event_id) == 0 { @events.remove(event_id) }
}

pub fn State.may_ask(self, owner_id: Str, day: Date, now: Moment) -> Bool {
  asked_at = @reminders.get((owner_id, day)) else return true
  asked_at + 24h <= now
}
