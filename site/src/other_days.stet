// Whether a course or an event would be cleared on the days around its own.
import locale
import time { Date }
import ../../src/reports { OtherDay }
import ./days
import ./verdicts { VerdictIcon, tone_of }

// Each day leads to `link`, with its date. `hint` tells what can be done there.
pub view OtherDays(link: Href, hint: Str, own_date: Date, outlook: List<OtherDay>) {
  live span = if (outlook.first(), outlook.last()) is (some(first), some(last)) {
    ", {days.span(first.date, last.date)}"
  } else {
    ""
  }

  <section class="screen-only">
    <h2>"On another day"</h2>
    <p class="muted">"How the same checkpoints would fare{@span}. {hint}"</p>
    <div class="days">
      for day in outlook {
        words = "{days.with_weekday(day.date)}: {day.verdict.label}"
        <a
          class="badge {tone_of(day.verdict)}"
          href="{link}?date={day.date}"
          aria-label={words}
          aria-current={if day.date == own_date { "date" }}
          data-tip={words}
        >
          {locale.date(day.date, :short_weekday)}
          <strong>"{day.date.day}"</strong>
          <VerdictIcon verdict={day.verdict}/>
        </a>
      }
    </div>
  </section>
}
