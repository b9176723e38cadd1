// One event: whether it may be run, how each of its courses stands, and whom to ask.
import calls
import icons { Icon }
import router
import time { Date }
import widgets/dialog
import ../../src/asks { Outcome }
import ../../src/chasing
import ../../src/clearance { JudgedCourse }
import ../../src/event_reports { EventReport }
import ../../src/events { ShownEvent }
import ./days
import ./event_forms { AddCourse, EditDialog, MoveDialog }
import ./layout { Shell }
import ./other_days { OtherDays }
import ./owners { names_of }
import ./replies { SilentOwners }
import ./verdicts { Summary, VerdictBadge, runnable_count, runnable_legs, step_count }

// `date` suggests a day to move the event to.
view EventScreen(id: Text, edit date: Date? = none) at "/events/{id}" in Shell {
  live report = await Server.event_reports.of_event(id)
  live outlook = await Server.event_reports.other_days(id)
  live shown = @report.event

  <title>{@shown.details.name}</title>
  <header>
    <hgroup>
      <h1>{@shown.details.name}</h1>
      <p>
        {days.with_weekday(@shown.date)}
        if @shown.details.answer_by is some(day) { " · Answer by {days.with_weekday(day)}" }
      </p>
    </hgroup>
    if not @report.is_past { <Actions shown={@shown} on.move={@date = @shown.date}/> }
  </header>
  <EventSummary report={@report}/>
  <div class="beside-map">
    <CourseList report={@report}/>
    <Owners report={@report} key={@shown.date}/>
  </div>
  if not @report.is_past {
    <OtherDays
      link="/events/{id}"
      hint="Pick a day to move the event there."
      own_date={@shown.date}
      outlook={@outlook}
    />
    if @date is some(day) {
      <MoveDialog shown={@shown} suggested={day} on.close={@date = none}/>
    }
  }
}

view Actions(shown: ShownEvent, on.move) {
  live decision = calls.deciding_on(shown)
  var is_editing = false

  fn delete() {
    is_confirmed = await dialog.confirm(
      "Delete {shown.details.name}?",
      detail: "Its courses will stay, each on its own.",
      accept: "Delete event",
      is_destructive: true,
    )

    if is_confirmed {
      await Server.events.delete(@decision.seen)
      router.replace("/courses")
    }
  }

  <div class="row screen-only">
    <button class="ghost" on.click={await delete()}><Icon name={icons.trash}/>"Delete"</button>
    <button on.click={on.move()}><Icon name={icons.calendar_days}/>"Move"</button>
    <button on.click={@is_editing = true}><Icon name={icons.pencil}/>"Edit"</button>
  </div>
  if @is_editing {
    <EditDialog shown={shown} on.close={@is_editing = false}/>
  }
}

view EventSummary(report: EventReport) {
  live verdicts = report.clearance.courses.map(course => course.clearance.verdict)
  live needed = names_of(report.clearance.needed_ids, report.replies.map(reply => reply.owner))

  <Summary
    noun="event"
    verdict={report.clearance.verdict}
    is_past={report.is_past}
    runnable={runnable_count(@verdicts, "course", "courses")}
    if_cleared="Every course can be run."
    if_waiting="It needs a yes from {@needed}."
    if_blocked="Change a course, or try another day."
  />
}

view CourseList(report: EventReport) {
  live decision = calls.deciding_on(report.event)

  fn take_out(course: JudgedCourse) {
    if report.clearance.courses.size > 1 {
      await Server.events.take_out(@decision.seen, course.id)
      return
    }

    is_confirmed = await dialog.confirm(
      "Take out {course.name}?",
      detail: "It's the last course, so the event will go too.",
      accept: "Take it out",
      is_destructive: true,
    )

    if is_confirmed {
      await Server.events.take_out(@decision.seen, course.id)
      router.replace("/courses")
    }
  }

  <div class="stack panel">
    <div>
      <h2>"Courses"</h2>
      <ul class="list event-courses">
        for course in report.clearance.courses {
          <CourseRow course={course}>
            if not report.is_past {
              <button
                class="ghost icon small screen-only"
                aria-label="Take out {course.name}"
                data-tip="Take out of the event"
                on.click={await take_out(course)}
              >
                <Icon name={icons.x}/>
              </button>
            }
          </CourseRow>
        }
      </ul>
    </div>
    if not report.is_past { <AddCourse shown={report.event}/> }
  </div>
}

view CourseRow(course: JudgedCourse, children: view()) {
  live all_legs = course.clearance.legs

  <li tabindex="-1">
    <div>
      <a href="/courses/{course.id}">{course.name}</a>
      <small>
        if course.clearance.verdict == :cleared {
          "{step_count(@all_legs)}"
        } else {
          "{runnable_legs(@all_legs)}"
        }
      </small>
    </div>
    <VerdictBadge verdict={course.clearance.verdict}/>
    children()
  </li>
}

view Owners(report: EventReport) {
  live id = report.event.id
  var outcomes: List<Outcome> = []

  <div class="stack panel">
    <SilentOwners
      replies={report.replies}
      needed_ids={report.clearance.needed_ids}
      on.ask={await Server.chasing.ask(@id, value)}
    />
    if not report.is_past and not report.clearance.needed_ids.is_empty() {
      <button
        class="primary screen-only"
        on.click={@outcomes = await Server.chasing.ask_needed(@id)}
      >
        <Icon name={icons.mail}/>"Ask everyone who's Needed"
      </button>
    }
    <div class="stack tight outcomes" role="status">
      for outcome in @outcomes {
        match outcome.refusal {
          none => <p class="alert success">"{outcome.name} was asked."</p>
          some(why) => <p class="alert warning">"{outcome.name} wasn't asked. {why}"</p>
        }
      }
    </div>
  </div>
}
