// Events: who may change them and until when, and how they agree with their courses.
part of state

fn event_rules(before: State, after: State, edit tx: saved_state.Tx, yesterday: Date) {
  are_same_events =
    after.events.all_changes(before.events, (_, was, now) => as_planned(was) == as_planned(now))
  kept_planners_only =
    tx.keeps_rule("only a planner changes an event", is_planner(tx) or are_same_events)
  proved require kept_planners_only

  is_same_past = after.events.all_changes(before.events, (_, was, now) => {
    is_past = (was is some(old_row) and old_row.date <= yesterday)
      or (now is some(new_row) and new_row.date <= yesterday)
    not is_past or as_planned(was) == as_planned(now)
  })

  kept_past_events =
    tx.keeps_rule("the events of a day that has passed aren't changed", is_same_past)
  proved require kept_past_events

  goes_forward = after.events.all_changes(before.events, (_, old_row, new_row) => {
    (some(was), some(now)) = (old_row?.answer_by, new_row?.answer_by) else return true
    now.day != was.day or Int(now.next) >= Int(was.next)
  })

  kept_chase_order = tx.keeps_rule("the chase for an answer-by day never starts over", goes_forward)
  proved require kept_chase_order
}

// All that planners decide about it, which leaves out how far the app has got with its chase.
fn as_planned(event: Event?) -> (EventName, Date, Date?)? {
  Event { name, date, answer_by } = try event
  (name, date, answer_by?.day)
}

// This takes two guards, since either a course or its event could be moved alone. Returns whether
// both held.
fn event_day_invariants(before: State, after: State, edit checks: saved_state.Checks) -> Bool {
  State { courses, events, .. } = after
  courses_fit = courses.all_new_values(
    before.courses,
    course => (course.event_id, course.date),
    ((event_id, date)) => if event_id is some(id) { events.get(id)?.date == date } else { true },
  )

  checks.guard_rule("a course that's in an event is on its day", courses_fit)

  events_fit = events.all_changes(before.events, (id, _, event) => {
    after.courses_in(id).all(((_, course)) => event?.date == course.date)
  })

  checks.guard_rule("all of an event's courses are on its day", events_fit)
  courses_fit and events_fit
}

fn event_size_invariant(before: State, after: State, edit checks: saved_state.Checks) {
  are_right_sizes = after.events.all_changes(before.events, (id, _, _) => after.has_right_size(id))
    and after.courses.all_changes(before.courses, (_, old_row, new_row) => {
      after.has_right_size(old_row?.event_id) and after.has_right_size(new_row?.event_id)
    })

  checks.guard_rule("an event has 1 to 20 courses", are_right_sizes)
}

// Each course that has an event's id is on that event's day.
pub spec fn State.are_events_whole(self) -> Bool {
  every id: Text {
    if @courses.row(id) is some(course) and course.event_id is some(event_id) {
      @events.row(event_id)?.date == course.date
    }
  }
}

pub proof fn new_state_has_whole_events() { claim State {}.are_events_whole() }

fn State.has_right_size(self, event_id: Text?) -> Bool {
  id = event_id else return true
  not @events.has(id) or 1 <= @course_count(id) <= max_courses
}

// An event goes when its last course does.
pub fn State.remove_event_if_empty(edit self, event_id: Str) {
  if @course_count(event_id) == 0 { @events.remove(event_id) }
}

// ## Lookups

pub data EventIndexes { date: store.Index<Int>, chase: store.Due }

pub EventIndexes is store.Indexes<Text, Event> {
  fn add_keys(edit self, _id: Text, event: Event) {
    @date.add(event.date.day_number())
    answer_by = event.answer_by else return
    @chase.add(answer_by.not_before else answer_by.due_day().map(calendar.nine_in_the_morning))
  }
}

// The day on which `next` is to be done.
pub fn AnswerBy.due_day(self) -> Date? {
  match @next {
    :ask_owners => @day
    :tell_planners => @day.plus_days(1)
    :done => none
  }
}

pub fn State.events_on(self, day: Date) -> List<Event> {
  @events.all_with_key(it => it.date, day.day_number()).values()
}
