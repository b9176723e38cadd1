// The planners' first screen, which has every event and course, and how it stands.
import icons { Icon }
import extra/data_table { DataTable }
import widgets/tabs
import ../../share/legs { Verdict }
import ../../src/courses { ComingCourse, PastCourse }
import ../../src/event_reports { ListedEvent }
import ./days
import ./layout { Shell }
import ./verdicts { VerdictBadge }

table Period | label: Str {
  coming     | "Coming"
  past       | "Past"
}

view CoursesScreen(edit period: Period = :coming) at "/courses" in Shell {
  live coming = await Server.courses.coming()
  live past = await Server.courses.past()
  live coming_events = await Server.event_reports.coming()

  <title>"Courses"</title>
  <header>
    <hgroup>
      <h1>"Courses"</h1>
      <p>"A course is cleared once every leg has a route over land that's open on its day."</p>
    </hgroup>
    <div class="row">
      if not @coming.is_empty() {
        <a class="button" href="/events/new"><Icon name={icons.calendar_plus}/>"New event"</a>
      }
      <a class="button primary" href="/courses/new"><Icon name={icons.plus}/>"New course"</a>
    </div>
  </header>
  if @coming.is_empty() and @past.is_empty() {
    <FirstSteps/>
  } else {
    <dl class="stats">
      for verdict in Verdict.all {
        <div>
          <dt>{verdict.label}</dt><dd>"{@coming.count(course => course.verdict == verdict)}"</dd>
        </div>
      }
    </dl>
    <tabs.Tabs
      id="period"
      aria-label="Courses"
      items={Period.all}
      selected={@period}
      on.select={@period = value}
    >
      view label(tab) { {tab.label} }
    </tabs.Tabs>
    <tabs.Panel id="period">
      match @period {
        :coming => {
          <EventsAbove events={@coming_events} label="Coming events">
            <ComingTable courses={@coming}/>
          </EventsAbove>
        }
        :past => <Past courses={@past}/>
      }
    </tabs.Panel>
  }
}

// Past events pile up, and each has to be judged, so they're only fetched for this tab.
view Past(courses: List<PastCourse>) {
  live events = Server.event_reports.past()

  <EventsAbove events={@events else []} label="Past events">
    <PastTable courses={courses}/>
  </EventsAbove>
}

// `children` has the table of courses.
view EventsAbove(events: List<ListedEvent>, label: Str, children: view()) {
  <div class="stack">
    if not events.is_empty() {
      <h2>"Events"</h2>
      <div class="events"><EventTable events={events} label={label}/></div>
      <h2>"Courses"</h2>
    }
    children()
  </div>
}

view EventTable(events: List<ListedEvent>, label: Str) {
  live columns = [
    data_table.column("name", "Event"),
    data_table.column("date", "Date"),
    data_table.column("verdict", "Status", filter: true),
    data_table.column("course_count", "Courses", numeric: true),
  ]
  live table = data_table.table(events, listed => listed.id, @columns)

  <DataTable table={@table} label={label}>
    view cell(listed, field) {
      match field {
        "name" => <a class="row-link" href="/events/{listed.id}">{listed.name}</a>
        "date" => "{days.with_weekday(listed.date)}"
        "verdict" => <VerdictBadge verdict={listed.verdict}/>
        else => "{listed.course_count}"
      }
    }
  </DataTable>
}

view ComingTable(courses: List<ComingCourse>) {
  live columns = [
    data_table.column("name", "Course"),
    data_table.column("date", "Date"),
    data_table.column("verdict", "Status", filter: true),
    data_table.column("leg_verdicts", "Legs cleared", sortable: false, searchable: false),
    data_table.column("awaited_names", "Waiting for", sortable: false),
  ]
  live table = data_table.table(courses, course => course.id, @columns, default_sort: "date")

  <DataTable table={@table} label="Coming courses" empty="No courses are coming.">
    view cell(course, field) {
      match field {
        "name" => <a class="row-link" href="/courses/{course.id}">{course.name}</a>
        "date" => "{days.with_weekday(course.date)}"
        "verdict" => <VerdictBadge verdict={course.verdict}/>
        "leg_verdicts" => <LegBar verdicts={course.leg_verdicts}/>
        else => "{course.awaited_names.join(", ")}"
      }
    }
  </DataTable>
}

view LegBar(verdicts: List<Verdict>) {
  <span class="row">
    <span class="leg-bar">
      for index, verdict in verdicts key index { <span class={verdict.name}></span> }
    </span>
    "{verdicts.count(verdict => verdict == :cleared)} of {verdicts.size}"
  </span>
}

view PastTable(courses: List<PastCourse>) {
  live columns = [data_table.column("name", "Course"), data_table.column("date", "Date")]
  live table = data_table.table(courses, course => course.id, @columns)

  <DataTable table={@table} label="Past courses" empty="No course's day has passed yet.">
    view cell(course, field) {
      match field {
        "name" => <a class="row-link" href="/courses/{course.id}">{course.name}</a>
        else => "{days.with_weekday(course.date)}"
      }
    }
  </DataTable>
}

view FirstSteps() {
  <div class="columns">
    <Step number={1} title="Invite the landowners" href="/people">
      "Each gets an email, and answers for their own land."
    </Step>
    <Step number={2} title="Draw the map" href="/map">
      "Give each square to its owner, and mark the fields and lakes."
    </Step>
    <Step number={3} title="Plan a course" href="/courses/new">
      "Pick a date and checkpoints, and see whose permission you need."
    </Step>
  </div>
}

view Step(number: Int, title: Str, href: Href, children: view()) {
  <div class="card stack tight">
    <small class="muted">"Step {number}"</small>
    <h2><a href={href}>{title}</a></h2>
    <p>children()</p>
  </div>
}
