// Where an owner sees their land, and opens or closes it.
import calls
import time { Date }
import widgets/dialog
import widgets/toasts
import ../../share/grid { Square }
import ../../src/answers { OwnAnswer, OwnLand }
import ./answer_form { AnswerForm }
import ./days
import ./layout { Field, Shell }
import ./map { LandMap }
import ./parts { ChoiceBadge, NoLandYet, StatusKey }
import ./selection
import ./tiles

view LandScreen(day: Date? = none) at "/land" in Shell {
  live land = await Server.answers.my_land()

  <title>"My land"</title>
  <header>
    <hgroup>
      <h1>"My land"</h1>
      <p>"Runners stay off your land unless you open it. A closure always beats a permission."</p>
    </hgroup>
  </header>
  if @land.squares.is_empty() and @land.answers.is_empty() {
    <NoLandYet/>
  } else {
    <OwnEstate land={@land} first_shown={day else @land.today}/>
  }
}

view OwnEstate(land: OwnLand, first_shown: Date) {
  var day = first_shown
  var picked: List<Square> = []
  var splitting: OwnAnswer? = none
  live selected = @picked.filter(square => land.squares.has(square))
  live latest = Server.answers.my_statuses(@day)
  live statuses = calls.keep_previous(@latest)

  fn toggle(squares: List<Square>) {
    selection.toggle(edit @picked, squares.filter(square => land.squares.has(square)))
  }

  <div class="beside-map">
    <div class="stack map-column" aria-busy={@statuses.is_stale}>
      <label class="day-picker">
        "Showing" <input type="date" value={edit @day} data-never-store=""/>
      </label>
      <LandMap
        tiles={tiles.own_land(land.terrain, @statuses.value else [])}
        selected={@selected}
        on.pick={toggle([value])}
        on.sweep={toggle(value)}
      />
      <StatusKey><li><span class="swatch foreign forest"></span>"Not yours"</li></StatusKey>
    </div>
    <div class="stack panel">
      <AnswerForm
        land={land}
        selected={@selected}
        shown_day={@day}
        on.select={@picked = value}
        on.save={(@day, @picked) = (value, [])}
      />
      <div>
        <h2>"Your answers"</h2>
        if land.answers.is_empty() {
          <p class="muted">"You have none for the days ahead, so all your land is closed."</p>
        }
        <ul class="list answers" tabindex="-1">
          for own in land.answers {
            <AnswerRow
              own={own}
              land={land}
              on.show={
                (@day, @picked) = (max(own.answer.first_day, land.today), own.answer.squares)
              }
              on.split={@splitting = own}
            />
          }
        </ul>
      </div>
    </div>
  </div>
  if @splitting is some(own) { <OneDayDialog own={own} on.close={@splitting = none}/> }
}

view AnswerRow(own: OwnAnswer, land: OwnLand, on.show, on.split) {
  live answer = own.answer
  live span = days.span(@answer.first_day, @answer.last_day)

  // The answer has lapsed on these squares, and on `own.ended` (src/handovers.stet).
  live lost = @answer.squares.filter(square => not land.squares.has(square))

  fn take_back() {
    seen_last_day = @answer.last_day  // It may change while the question is on the screen.
    detail = if @answer.choice == :open {
      "From today on, this land is closed unless another of your permissions covers it."
    } else {
      "From today on, any permission that you've given for this land can count again."
    }

    if await dialog.confirm(
      "Take back your answer for {@span}?",
      detail: detail,
      accept: "Take it back",
    ) {
      await Server.answers.take_back(own.id, seen_last_day)
    }
  }

  <li>
    <div>
      <p><strong>{@span}</strong></p>
      <p class="row">
        <ChoiceBadge choice={@answer.choice}/>
        <button class="link" data-tip="Show on the map" on.click={on.show()}>
          {grid.names(@answer.squares)}
        </button>
      </p>
      if not @answer.note.is_blank() { <small>"“{@answer.note}”"</small> }
      if land.answers.any(other => other.answer.overrules(@answer)) {
        <small class="warning">"A closure of yours wins where it overlaps this."</small>
      }
      if not @lost.is_empty() {
        <small class="warning">"No longer yours: {grid.all_names(@lost)}."</small>
      }
      if not own.ended.is_empty() {
        <small class="warning">
          "This permission no longer counts for {grid.all_names(own.ended)}, since that land has changed hands."
        </small>
      }
    </div>
    <span class="taking-back">
      <button
        class="ghost small"
        aria-label="Take back: {@answer.choice.label}, {@span}"
        on.click={await take_back()}
      >
        "Take back"
      </button>
      <button
        class="ghost small"
        aria-label="Take back a day: {@answer.choice.label}, {@span}"
        on.click={on.split()}
      >
        "Take back a day"
      </button>
    </span>
  </li>
}

// `own` is the answer as it was when this opened, so the server refuses if it has changed since.
view OneDayDialog(own: OwnAnswer, on.close) {
  live answer = own.answer

  fn take_back(day: Date) {
    await Server.answers.take_back_day(own.id, @answer.last_day, day)
    toasts.show("Took back {days.with_weekday(day)}.", kind: :success)
    await on.close()
  }

  <dialog.Dialog aria-label="Take back a day" on.close={on.close()}>
    <form data-never-store="" on.submit={await take_back(form)}>
      <h2>"Take back a day of {days.span(@answer.first_day, @answer.last_day)}"</h2>
      <p class="row"><ChoiceBadge choice={@answer.choice}/>{grid.names(@answer.squares)}</p>
      <p class="muted">
        if @answer.choice == :open {
          "On that day, this land is closed unless another of your permissions covers it."
        } else {
          "On that day, any permission that you've given for this land can count again. Without one, it stays closed."
        }
        " The other days stay as they are."
      </p>
      <Field label="Day to take back" name="day" type="date" required/>
      <footer>
        <button type="button" on.click={on.close()}>"Cancel"</button>
        <button class="primary">"Take that day back"</button>
      </footer>
    </form>
  </dialog.Dialog>
}
