// What an owner says about their land: that some squares are open, or closed, for some days.
import bytes { Bytes }
import json { Json }
import time { Date }
import ./grid { Square, Squares }

// Every choice but `open` is a closure.
pub table Choice | label: Str {
  open           | "Open"
  crops          | "Closed for crops"
  hunting        | "Closed for hunting"
  closed         | "Closed"
}

pub type Note = Text where it.char_count() <= 500, "Keep this to 500 characters."

pub data Answer {
  choice: Choice,
  squares: Squares,
  first_day: Date,
  last_day: Date,
  note: Note = "",
} where first_day <= last_day

pub Answer is Json

pub Answer is Bytes<bytes.InStore> {
  version = 2

  fn upgrade(take saved: AnswerV1) -> Answer {
    claim every square: Square { result.squares.has(square) == saved.squares.has(square) }
    claim result.choice == saved.choice and result.note == saved.note
    claim result.first_day == saved.first_day and result.last_day == saved.last_day

    AnswerV1 { choice, squares, first_day, last_day, note } = saved
    Answer { choice, squares: Set.of(squares).keys(), first_day, last_day, note }
  }
}

// The first release saved an answer's squares as they were sent, even with repeats.
type SquaresV1 = List<Square> where 1 <= it.size <= grid.square_count

data AnswerV1 {
  choice: Choice,
  squares: SquaresV1,
  first_day: Date,
  last_day: Date,
  note: Note = "",
} where first_day <= last_day

pub AnswerV1 is Bytes<bytes.InStore>

pub fn Answer.is_for(self, day: Date) -> Bool { @first_day <= day <= @last_day }

// Whether this is a closure that covers some of the other's squares on some of its days.
pub fn Answer.overrules(self, other: Answer) -> Bool {
  @choice != :open
    and other.choice == :open
    and @first_day <= other.last_day
    and other.first_day <= @last_day
    and @squares.any(square => other.squares.has(square))
}

// The part of the answer that's about `day` and earlier, if there is one.
pub fn Answer.through(self, day: Date) -> Answer? {
  // It keeps each of the answer's days up to `day`, and has no other.
  claim every date: Date {
    (result is some(part) and part.first_day <= date <= part.last_day)
      == (@first_day <= date <= @last_day and date <= day)
  }

  // It says the same about those days.
  claim if result is some(part) {
    part.choice == @choice and part.squares == @squares and part.note == @note
  }

  if day < @first_day { return none }
  if @last_day <= day { self } else { Answer { ..self, last_day: day } }
}

// The part of the answer that's about the days before `day`, if there is one.
pub fn Answer.part_before(self, day: Date) -> Answer? {
  claim (result is none) == (day <= @first_day)
  claim if result is some(part) {
    identical(part, Answer { ..self, last_day: part.last_day })
      and part.last_day.day_number() == min(@last_day.day_number(), day.day_number() - 1)
  }

  @through(try day.plus_days(-1))
}

// The part of the answer that's about the days after `day`, if there is one.
pub fn Answer.part_after(self, day: Date) -> Answer? {
  claim (result is none) == (day >= @last_day)
  claim if result is some(part) {
    identical(part, Answer { ..self, first_day: part.first_day })
      and part.first_day.day_number() == max(@first_day.day_number(), day.day_number() + 1)
  }

  if @last_day <= day { return none }
  Answer { ..self, first_day: max(@first_day, try day.plus_days(1)) }
}

// Whether this says the same as `whole`, about some or all of its days.
pub fn Answer.is_part_of(self, whole: Answer) -> Bool {
  @choice == whole.choice
    and @squares == whole.squares
    and @note == whole.note
    and whole.first_day <= @first_day
    and @last_day <= whole.last_day
}
