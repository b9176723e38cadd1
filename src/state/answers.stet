// The owners' permissions and closures: who may give them, how they may change, and finding them.
part of state

// How many answers that aren't over one owner may have. Every change to the land has to read them,
// so with no limit, one owner could keep the others from closing theirs.
pub const max_current_answers = 1000

fn answer_rules(before: State, after: State, edit tx: saved_state.Tx, yesterday: Date) {
  is_own_answer = after.answers.all_old_rows(before.answers, row => row.owner == tx.user_id)
    and after.answers.all_new_values(before.answers, row => row.owner, id => id == tx.user_id)
  kept_own_answer = tx.keeps_rule("nobody gives or takes back another's answer", is_own_answer)
  proved require kept_own_answer

  // Cutting an answer back to the past opens and closes nothing, so a former owner may do that.
  // Nor does keeping a part of one.
  is_own_land = after.answers.all_changes(before.answers, (id, _, new_row) => {
    row = new_row else return true
    contents(row).last_day <= yesterday
      or before.owns_all(tx.user_id, contents(row).squares)
      or is_kept_part(before, after, id)
  })

  kept_own_land = tx.keeps_rule("only a square's owner can open or close it", is_own_land)
  proved require kept_own_land

  is_same_past = after.answers.all_changes(before.answers, (_, old_row, new_row) => {
    agree_through(old_row, new_row, yesterday)
  })

  kept_past_answers =
    tx.keeps_rule("an answer about a day that has passed isn't changed", is_same_past)
  proved require kept_past_answers

  // Someone who has more, from before there was a limit, can still take theirs back, or a day of
  // one, if that doesn't add to them.
  is_within_limit = after.answers.all_changes(before.answers, (_, _, new_row) => {
    row = new_row else return true
    contents(row).last_day <= yesterday
      or is_within_answer_limit(before, after, row.owner, yesterday)
  })

  tx.guard_rule("an owner has a limited number of answers that aren't over", is_within_limit)
}

// Whether the answer with this id is part of one that its owner had, and has ended where that had.
fn is_kept_part(before: State, after: State, id: Str) -> Bool {
  part = after.answers.get(id) else return false
  before.answers_by(part.owner).any(((whole_id, whole)) => {
    contents(part).is_part_of(contents(whole))
      and after.endings_of(id) == before.endings_of(whole_id)
  })
}

pub fn agree_through(old_row: Private<Answer>?, new_row: Private<Answer>?, last_day: Date) -> Bool {
  claim if result {
    every day: Date {
      if day <= last_day { said_about(old_row, day) == said_about(new_row, day) }
    }
  }

  part_through(old_row, last_day) == part_through(new_row, last_day)
}

fn part_through(row: Private<Answer>?, day: Date) -> Answer? { contents(try row).through(day) }

// This doesn't use `Answer.through`, so a slip there can't change what the rule means.
spec fn said_about(row: Private<Answer>?, day: Date) -> (Choice, Squares, Note)? {
  Answer { choice, squares, first_day, last_day, note } = contents(try row)
  if first_day <= day <= last_day { (choice, squares, note) } else { none }
}

fn is_within_answer_limit(before: State, after: State, owner_id: Str, yesterday: Date) -> Bool {
  count = after.count_answers_after(owner_id, yesterday)
  count <= max_current_answers or count <= before.count_answers_after(owner_id, yesterday)
}

fn State.count_answers_after(self, owner_id: Str, day: Date) -> Int {
  @answers_by(owner_id).count(((_, it)) => contents(it).last_day > day)
}

// ## Lookups

// `last_day` is the day's number, as in CourseIndexes.
pub data AnswerIndexes { owner: store.Index<Text>, last_day: store.Index<Int> }

pub AnswerIndexes is store.Indexes<Text, Private<Answer>> {
  fn add_keys(edit self, _id: Text, row: Private<Answer>) {
    @owner.add(row.owner)
    last_day = row.read_for_index(@last_day).last_day.day_number()
    @last_day.add(last_day)
  }
}

// main.stet lists the few functions that may use this.
pub fn contents(row: Private<Answer>) -> read Answer {
  row.read(private_rows.read_as(row.owner)) else panic("that's its own owner")
}

// Each comes with its id, the oldest first.
pub fn State.answers_by(self, owner_id: Str) -> List<(Text, Private<Answer>)> {
  claim every row in result {
    identical(@answers.row(row.0), some(row.1)) and row.1.owner == owner_id
  }

  claim every id: Text {
    if @answers.row(id)?.owner == owner_id {
      any row in result { row.0 == id }
    }
  }

  claim result.strictly_sorted((a, b) => a.0 < b.0)

  @answers.all_with_key(it => it.owner, owner_id).to_list()
}

// The answers that reach this day or a later one, with their ids. Those that are over are kept for
// ever and have no limit, so this mustn't read them.
pub fn State.answers_from(self, day: Date) -> List<(Text, Private<Answer>)> {
  claim every row in result { identical(@answers.row(row.0), some(row.1)) }
  claim every id: Text {
    if @answers.row(id) is some(stored)
        and contents(stored).last_day.day_number() >= day.day_number() {
      any row in result { row.0 == id }
    }
  }

  @answers.all_by(it => it.last_day).from(day.day_number()).to_list()
}
