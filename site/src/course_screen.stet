// One course: whether it may be run, its routes, and who has yet to answer.
import calls
import icons { Icon }
import router
import widgets/dialog
import ../../share/legs
import ../../src/courses { ShownCourse }
import ../../src/reminders
import ../../src/reports { Report }
import ./days
import ./layout { Shell }
import ./leg_list { LegList }
import ./map { LandMap }
import ./other_days { OtherDays }
import ./overprint { CourseKeyItems, Overprint }
import ./owners { names_of }
import ./parts { StatusKey }
import ./replies { GivenAnswers, SilentOwners }
import ./tiles
import ./verdicts { Summary, runnable_legs, step_count }

view CourseScreen(id: Text) at "/courses/{id}" in Shell {
  live report = await Server.reports.of_course(id)
  live outlook = await Server.reports.other_days(id)
  live details = @report.course.details
  var singled_out: Int? = none

  <title>{@details.name}</title>
  <header>
    <hgroup>
      <h1>{@details.name}</h1>
      <p>"{days.with_weekday(@details.date)} · Planned by {@report.planner_name}"</p>
      if @report.event is some(link) {
        <p>"Part of " <a href="/events/{link.id}">{link.name}</a></p>
      }
    </hgroup>
    <Actions course={@report.course} is_past={@report.is_past}/>
  </header>
  <CourseSummary report={@report}/>
  <div class="beside-map">
    <div class="stack map-column">
      <LandMap
        tiles={tiles.by_status(@report.estates, @report.land)}
        checkpoints={@details.checkpoints}
      >
        <Overprint
          checkpoints={@details.checkpoints}
          legs={@report.clearance.legs}
          singled_out={@singled_out}
        />
      </LandMap>
      <StatusKey><CourseKeyItems/></StatusKey>
    </div>
    <div class="stack panel">
      <div>
        <h2>"Legs"</h2>
        <LegList
          legs={@report.clearance.legs}
          land={@report.land}
          owners={@report.estates.owners}
          singled_out={edit @singled_out}
        />
      </div>
      <SilentOwners
        replies={@report.replies}
        needed_ids={legs.awaited_owners(@report.clearance.legs)}
        on.ask={await Server.reminders.send(id, value)}
      />
    </div>
  </div>
  if not @report.is_past {
    hint = if @report.event is none {
      "Pick a day to see its routes, and to move the course there."
    } else {
      "Pick a day to see its routes. This course only moves with its event."
    }

    <OtherDays link="/courses/{id}/edit" hint={hint} own_date={@details.date} outlook={@outlook}/>
  }
  <GivenAnswers replies={@report.replies}/>
}

view Actions(course: ShownCourse, is_past: Bool) {
  live decision = calls.deciding_on(course)

  fn delete() {
    question = "Delete {course.details.name}?"
    if await dialog.confirm(question, accept: "Delete course", is_destructive: true) {
      await Server.courses.delete(@decision.seen)
      router.replace("/courses")
    }
  }

  <div class="row screen-only">
    <button class="ghost" on.click={Window.print()}><Icon name={icons.printer}/>"Print"</button>
    <a class="button ghost" href="/courses/{course.id}/copy">
      <Icon name={icons.copy_plus}/>"Copy"
    </a>
    if not is_past {
      <button class="ghost" on.click={await delete()}><Icon name={icons.trash}/>"Delete"</button>
      <a class="button" href="/courses/{course.id}/edit"><Icon name={icons.pencil}/>"Edit"</a>
    }
  </div>
}

view CourseSummary(report: Report) {
  live all_legs = report.clearance.legs
  live awaited = names_of(legs.awaited_owners(@all_legs), report.estates.owners)

  <Summary
    noun="course"
    verdict={report.clearance.verdict}
    is_past={report.is_past}
    runnable={runnable_legs(@all_legs)}
    if_cleared="Every leg has a permitted route, {step_count(@all_legs)} in all."
    if_waiting="It's waiting for {@awaited}."
    if_blocked="Move a checkpoint, or try another day."
  />
}
