// One event: whether it may be run, and how each of its courses stands.
import icons { Icon }
import ../../share/legs
import ../../src/clearance { JudgedCourse }
import ../../src/event_reports { EventReport }
import ./days
import ./layout { Shell }
import ./parts { VerdictBadge, VerdictIcon, tone_of }

view EventScreen(id: Text) at "/events/{id}" in Shell {
  live report = await Server.event_reports.of_event(id)
  live shown = @report.event

  <title>{@shown.details.name}</title>
  <header>
    <hgroup>
      <h1>{@shown.details.name}</h1>
      <p>{days.with_weekday(@shown.date)}</p>
    </hgroup>
  </header>
  <Summary report={@report}/>
  <div class="beside-map">
    <div class="panel">
      <h2>"Courses"</h2>
      <ul class="list event-courses">
        for course in @report.courses { <CourseRow course={course}/> }
      </ul>
    </div>
  </div>
}

view Summary(report: EventReport) {
  live cleared = report.courses.count(course => course.clearance.verdict == :cleared)
  live runnable = "{@cleared} of {report.courses.size.with_noun("course", "courses")} can be run."

  if report.is_past {
    <p class="alert">"This event's day has passed. It's shown with that day's map and answers."</p>
  }
  <div class="alert summary {tone_of(report.verdict)}" role="status">
    <VerdictIcon verdict={report.verdict}/>
    match report.verdict {
      :cleared => <p><strong>"Cleared."</strong>" Every course can be run."</p>
      :waiting => <p><strong>"Not cleared yet."</strong>" {@runnable} It's waiting for answers."</p>
      :blocked => {
        <p><strong>"Blocked."</strong>" {@runnable} Change a course, or try another day."</p>
      }
    }
  </div>
}

view CourseRow(course: JudgedCourse) {
  live all_legs = course.clearance.legs

  <li>
    <div>
      <a href="/courses/{course.id}">{course.name}</a>
      <small>
        if course.clearance.verdict == :cleared {
          "{@all_legs.sum(leg => leg.steps()).with_noun("step", "steps")}"
        } else {
          "{@all_legs.count(leg => leg.verdict == :cleared)} of {@all_legs.size.with_noun("leg", "legs")} can be run"
        }
      </small>
    </div>
    <VerdictBadge verdict={course.clearance.verdict}/>
  </li>
}
