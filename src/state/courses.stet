// Courses: who may change them and until when, and finding them.
part of state

fn course_rules(before: State, after: State, edit tx: saved_state.Tx, yesterday: Date) {
  are_same_courses = after.courses.all_changes(before.courses, (_, _, _) => false)
  kept_planners_only =
    tx.keeps_rule("only a planner changes a course", is_planner(tx) or are_same_courses)
  proved require kept_planners_only

  is_same_past = after.courses.all_old_rows(before.courses, course => course.date > yesterday)
    and after.courses.all_new_values(
      before.courses,
      course => course.date,
      date => date > yesterday,
    )
  kept_past_courses =
    tx.keeps_rule("the courses of a day that has passed aren't changed", is_same_past)
  proved require kept_past_courses
}

// ## Lookups

// `date` is the day's number, since a proof can follow a range of those, and not a range of dates.
pub data CourseIndexes { date: store.Index<Int>, event: store.Index<Text> }

pub CourseIndexes is store.Indexes<Text, Course> {
  fn add_keys(edit self, _id: Text, course: Course) {
    @date.add(course.date.day_number())
    if course.event_id is some(event_id) { @event.add(event_id) }
  }
}

// The courses of this day and later, with their ids, the soonest first.
pub fn State.courses_from(self, day: Date) -> List<(Text, Course)> {
  claim every row in result {
    identical(@courses.row(row.0), some(row.1)) and row.1.date >= day
  }

  claim every id: Text {
    if @courses.row(id) is some(saved) and saved.date >= day {
      any row in result { row.0 == id }
    }
  }

  claim every i in 1..result.size { result[i - 1].1.date <= result[i].1.date }

  @courses.all_by(it => it.date).from(day.day_number()).to_list()
}

// The event's courses with their ids, in the order that they were entered.
pub fn State.courses_in(self, event_id: Str) -> List<(Text, Course)> {
  claim every row in result {
    identical(@courses.row(row.0), some(row.1)) and row.1.event_id == event_id
  }

  claim every id: Text {
    if @courses.row(id)?.event_id == event_id {
      any row in result { row.0 == id }
    }
  }

  claim result.strictly_sorted((a, b) => a.0 < b.0)

  @courses.all_with_key(it => it.event, event_id).to_list()
}

pub fn State.course_count(self, event_id: Str) -> Int {
  @courses.count_by(it => it.event, event_id)
}
