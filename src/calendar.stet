// The club's days begin at midnight in Finland, wherever the server and the browser are.
import time { Date }
import tzdata

const finland = tzdata.load("Europe/Helsinki") else panic("tzdata has every zone")

pub fn today(now: Moment) -> Date { finland.to_local(now).date }

pub fn yesterday(now: Moment) -> Date {
  // A day has either passed, or is today or later.
  claim every day: Date { (day <= result) == (day < today(now)) }

  today(now).plus_days(-1) else panic("the clock is at the calendar's first day")
}

// As it's written in Finland, such as 10.3.2027.
pub fn written(day: Date) -> Text { "{day.day}.{day.month}.{day.year}" }
