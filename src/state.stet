// What the server saves. Rows are held in memory, and each change is synced to a log on disk before
// the reply is sent.
//
// Each table has a file in state/, with its rules first and then its lookups. state/changes.stet
// runs those rules after every change.
import time { Date }
import server/members
import server/private_rows { Private }
import server/saved_state
import server/store
import ../share/answer { Answer, Choice, Note }
import ../share/course { Checkpoints, CourseName }
import ../share/event { EventName, max_courses }
import ../share/grid { Square, Squares }
import ../share/land { Plot, Plots }
import ./calendar
import ./handovers
import ./losses
import ./permissions
import ./roles { Role }
import ./warnings

part state/names
part state/plots
part state/past_maps
part state/answers
part state/endings
part state/courses
part state/events
part state/asks
part state/changes

pub type State {
  // By user id. Show these to others, and not email addresses.
  pub names: store.Table<Text, UserName> = store.Table(),
  // A square that has no row is forest, and has no owner.
  pub plots: store.Table<Square, Plot> = store.Table(),
  // The map as it stood at the end of a day, by that day's number. A day only has a row if the map
  // was changed on the next.
  pub past_maps: store.Table<Int, Plots> = store.Table(),
  // By id. Each row's owner is the landowner who gave it.
  pub answers: store.Table<Text, Private<Answer>, store.InMemory, AnswerIndexes> = store.Table(),
  // By the permission's id. These are kept apart from it, since only its owner may edit an answer.
  pub endings: store.Table<Text, Endings> = store.Table(),
  pub courses: store.Table<Text, Course, store.InMemory, CourseIndexes> = store.Table(),
  pub events: store.Table<Text, Event, store.InMemory, EventIndexes> = store.Table(),
  // When each owner was last sent an Ask about each day. The saved rows need this old name.
  pub reminders: store.Table<(Text, Date), Moment> = store.Table(),
}

pub State is store.Tables

// A form shows the message that follows each `where`.
pub type UserName = Text
  where not it.is_blank() and it.char_count() <= 100, "Enter a name of up to 100 characters."

// For each square of a permission's that has changed hands since it was given, the day on which it
// ended there. handovers.stet tells how that makes an answer lapse.
pub type Endings = Map<Square, Date>

// `planner_id` is whoever entered it, though any planner may change it.
pub data Course {
  planner_id: Text,
  name: CourseName,
  date: Date,
  checkpoints: Checkpoints,
  message: Note,
  event_id: Text? = none,
}

// What the app has left to do about an answer-by day (answer_by.stet), in order.
pub type Chase = ask_owners | tell_planners | done

// `not_before` holds the asking back for a moment after 9:00.
pub data AnswerBy { day: Date, next: Chase = :ask_owners, not_before: Moment? = none }

// Its courses are those that have its id.
pub data Event { name: EventName, date: Date, answer_by: AnswerBy? = none }
  where answer_by is none or (answer_by is some(it) and it.day < date)
