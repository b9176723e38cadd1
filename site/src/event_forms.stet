// Making an event, and changing one.
import calls
import editing { Draft }
import router
import text_search
import time { Date }
import widgets/combobox { Option }
import widgets/dialog
import widgets/toasts
import ../../src/events { ShownEvent }
import ./days
import ./layout { Field, Shell }

view NewEvent() at "/events/new" in Shell {
  live free = await Server.events.free_courses()
  var chosen: List<Option> = []
  var search = ""

  // The first course that's picked settles the day.
  live day = @free.first_where(course => course.id == @chosen.first()?.value)?.date
  live options = @free
    .filter(course => @day is none or course.date == @day)
    .map(it => Option { value: it.id, label: "{it.name} · {days.with_weekday(it.date)}" })
    .filter(option => text_search.contains(option.label, @search))

  <title>"New event"</title>
  <header>
    <hgroup>
      <h1>"New event"</h1>
      <p>"Gather courses that share a day, to check, move and ask for them together."</p>
    </hgroup>
  </header>

  // allow(unchecked-edit): This only adds an event, and shows nothing that it replaces.
  <form class="short-form" on.submit={router.push("/events/{await Server.events.add(form)}")}>
    <Field label="Name" name="name" required autocomplete="off"/>
    <div class="stack tight">
      <label for="event-courses">"Its courses"</label>
      <combobox.MultiSelect
        id="event-courses"
        name="course_ids"
        chosen={@chosen}
        options={@options}
        no_options="No other coming course fits."
        on.search={@search = value}
        on.change={@chosen = value}
      />
      <small class="muted">"A course can be in only one event."</small>
    </div>
    <div class="row">
      <button class="primary">"Save event"</button>
      <button type="button" on.click={router.push("/courses")}>"Cancel"</button>
    </div>
  </form>
}

pub view EditDialog(shown: ShownEvent, on.close) {
  var draft = Draft.of(shown.details)

  <dialog.Dialog aria-label="Edit the event" on.close={on.close()}>
    <form
      edits={edit @draft}
      key={shown.id}
      on.submit={
        await Server.events.change(shown.id, form)
        await on.close()
      }
    >
      <h2>"Edit the event"</h2>
      <Field label="Name" value={edit @draft.name} required autocomplete="off"/>
      <Field label="Answer by" type="date" value={edit @draft.answer_by}/>
      <p class="muted">
        "Optional. Owners see this day. At 9:00 on it, whoever is Needed is asked by email. If the event isn't cleared by 9:00 the next day, the planners are told."
      </p>
      <footer>
        <button type="button" on.click={on.close()}>"Cancel"</button>
        <button class="primary">"Save event"</button>
      </footer>
    </form>
  </dialog.Dialog>
}

pub view MoveDialog(shown: ShownEvent, suggested: Date, on.close) {
  live decision = calls.deciding_on(shown)

  fn move(date: Date) {
    is_answer_by_dropped = await Server.events.move(@decision.seen, date)
    if is_answer_by_dropped {
      toasts.show(
        "The answer-by day was dropped, since it would have been today or earlier.",
        kind: :warning,
        duration: 0s,
      )
    }

    await on.close()
  }

  <dialog.Dialog aria-label="Move the event" on.close={on.close()}>
    // allow(unchecked-edit): The date is only a suggestion, and the server checks what they saw.
    <form data-never-store="" on.submit={await move(form)}>
      <h2>"Move {shown.details.name}"</h2>
      <p class="muted">
        "All its courses move with it. Answers stay with their days, and nobody is emailed."
      </p>
      <Field label="New date" name="date" type="date" value="{suggested}" required/>
      <footer>
        <button type="button" on.click={on.close()}>"Cancel"</button>
        <button class="primary">"Move event"</button>
      </footer>
    </form>
  </dialog.Dialog>
}

// It's only drawn if the event's day has a course that's in no event.
pub view AddCourse(shown: ShownEvent) {
  live free = Server.events.free_courses()
  live candidates = @free?.filter(course => course.date == shown.date) else []

  if not @candidates.is_empty() {
    <form class="short-form screen-only" on.submit={await Server.events.add_course(shown.id, form)}>
      <label>
        "Another course of this day"
        <select name="course_id" required data-never-store="">
          <option value="">"Choose…"</option>
          for course in @candidates { <option value={course.id}>{course.name}</option> }
        </select>
      </label>
      <div class="row"><button>"Add to the event"</button></div>
    </form>
  }
}
