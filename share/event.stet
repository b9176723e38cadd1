// What a planner may enter for an event. A form shows the message that follows each `where`.

pub const max_courses = 20

pub type EventName = Text
  where not it.is_blank() and it.char_count() <= 60, "Name the event, in up to 60 characters."

pub type CourseIds = List<Text>
  where 1 <= it.size <= max_courses, "Pick 1 to 20 courses that share a day."
