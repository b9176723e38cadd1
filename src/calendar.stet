// The club's days begin at midnight in Finland, wherever the server and the browser are.
import calls
import time { Date }
import tzdata
import zone

const finland = tzdata.load("Europe/Helsinki") else panic("tzdata has every zone")

pub fn today(now: Moment) -> Date { finland.to_local(now).date }

pub fn yesterday(now: Moment) -> Date {
  // A day has either passed, or is today or later.
  claim every day: Date { (day <= result) == (day < today(now)) }

  today(now).plus_days(-1) else panic("the clock is at the calendar's first day")
}

// Refuses a day that someone has entered, if it has passed. The form shows that at `field`.
pub fn check_not_passed(day: Date, now: Moment, field: Str) {
  if day <= yesterday(now) {
    fail calls.invalid("That day has already passed.", field: field)
  }
}

pub fn nine_in_the_morning(day: Date) -> Moment {
  nine = time.TimeOfDay { hour: 9, minute: 0, second: 0, ms: 0 }
  match finland.to_moment(zone.LocalTime { date: day, time: nine }) {
    :unique(moment) | :ambiguous(moment, _) | :skipped(_, moment) => moment
  }
}

// As it's written in Finland, such as 10.3.2027.
pub fn written(day: Date) -> Text { "{day.day}.{day.month}.{day.year}" }
