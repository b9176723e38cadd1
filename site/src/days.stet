// How days are written.
import locale
import time { Date }

pub fn with_weekday(day: Date) -> Text { "{locale.date(day, :short_weekday)}, {locale.date(day)}" }

pub fn span(first: Date, last: Date) -> Text {
  if first == last { return with_weekday(first) }
  start = locale.date(first, if first.year == last.year { :month_and_day } else { :medium })
  "{start} – {locale.date(last)}"
}
