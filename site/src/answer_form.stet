// The form by which an owner opens or closes the squares that they've picked.
import calls
import time { Date }
import widgets/toasts
import ../../share/answer { Choice, Note }
import ../../share/grid { Square, Squares }
import ../../src/answers { OwnLand }
import ./days
import ./layout { Field }

// First day follows `shown_day`, until the owner types in it. `on.save` is given the first day of
// the answer that was saved.
pub view AnswerForm(
  land: OwnLand,
  selected: List<Square>,
  shown_day: Date,
  on.select: List<Square>,
  on.save: Date,
) {
  live fields = land.squares.filter(square => land.terrain[square] == :field)
  live forest = land.squares.filter(square => land.terrain[square] == :forest)

  // After a reload or Back, the page would put back what was entered, but not a First day that was
  // only suggested. With a new key at each visit, it leaves the form empty and quotes the text.
  // `autocomplete` keeps the browser from filling it in instead.
  var opened_at = Clock.now()

  fn save(choice: Choice, first_day: Date, last_day: Date?, note: Note) {
    squares =
      Squares.of(selected) else fail calls.invalid("Pick some of your squares on the map first.")
    await Server.answers.give(squares, choice, first_day, last_day else first_day, note)
    span = days.span(first_day, last_day else first_day)
    toasts.show("Saved your answer for {grid.names(squares)}, {span}.", kind: :success)
    await on.save(first_day)
  }

  // allow(unchecked-edit): This only adds an answer, and its date is just a suggestion.
  <form
    class="card"
    key={@opened_at.ms()}
    autocomplete="off"
    on.submit={
      await save(form)
      form.reset()
    }
  >
    <h2>"Open or close land"</h2>
    <div class="stack tight">
      <p role="status">
        if selected.is_empty() {
          <span class="muted">"Pick squares on the map, or choose:"</span>
        } else {
          <strong>"Selected: {grid.names(selected)}"</strong>
        }
      </p>
      <div class="row">
        <button type="button" class="small" on.click={on.select(land.squares)}>
          "All my land"
        </button>
        if not @fields.is_empty() and not @forest.is_empty() {
          <button type="button" class="small" on.click={on.select(@fields)}>"My fields"</button>
          <button type="button" class="small" on.click={on.select(@forest)}>"My forest"</button>
        }
      </div>
    </div>
    <div class="choices" role="radiogroup" aria-label="Answer">
      for choice in Choice.all {
        <label>
          <input type="radio" name="choice" value={choice.name} required/>{choice.label}
        </label>
      }
    </div>
    <div class="pair">
      <Field label="First day" name="first_day" type="date" value="{shown_day}" required/>
      <Field label="Last day, if later" name="last_day" type="date"/>
    </div>
    <label>
      "Note to the planners"
      <textarea name="note" placeholder="Optional, such as “Please shut the gate.”"></textarea>
    </label>
    <button class="primary">"Save my answer"</button>
  </form>
}
