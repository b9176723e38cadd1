// An owner's first screen, where one press answers for a course's day.
import icons { Icon }
import widgets/toasts
import ../../share/answer { Choice }
import ../../share/grid { Square, Squares }
import ../../share/land { Status, Terrain }
import ../../src/answers
import ../../src/requests { Request }
import ./days
import ./layout { Shell }
import ./parts { NoLandYet }
import ./thumbnail { Thumbnail }

view RequestsScreen() at "/requests" in Shell {
  live requests = await Server.requests.mine()
  live land = await Server.answers.my_land()
  live to_answer = @requests.count(request => not squares_with(request, :unanswered).is_empty())

  <title>"Requests"</title>
  <header>
    <hgroup>
      <h1>"May we run on your land?"</h1>
      <p>
        "Until you answer, your land counts as closed. A route may move to any square that you open."
      </p>
    </hgroup>
  </header>
  if @land.squares.is_empty() {
    <NoLandYet/>
  } else if @requests.is_empty() {
    <p class="empty">
      "No courses are planned. You can still "
      <a href="/land">"open or close your land ahead of time."</a>
    </p>
  } else if @to_answer == 0 {
    <p class="alert success" role="status">"You've answered for every day. Thank you!"</p>
  } else {
    <p class="alert warning" role="status">
      "{@to_answer.with_noun("day needs", "days need")} your answer."
    </p>
  }
  <div class="requests">
    for request in @requests { <RequestCard request={request} terrain={@land.terrain}/> }
  </div>
}

fn squares_with(request: Request, status: Status) -> List<Square> {
  grid.squares().filter(square => request.statuses[square] == status)
}

view RequestCard(request: Request, terrain: List<Terrain>) {
  <article class="card request" tabindex="-1">
    <Thumbnail
      terrain={terrain}
      statuses={request.statuses}
      crossed={request.courses.flat_map(course => course.crossed)}
    />
    <div class="stack">
      <div class="stack tight">
        <h2>{days.with_weekday(request.date)}</h2>
        for index, notice in request.events key index {
          <p class="event-notice">
            <strong>{notice.name}</strong>
            if notice.answer_by is some(day) { " · Please answer by {days.with_weekday(day)}" }
          </p>
        }
        <p class="row tally">
          <Tally count={squares_with(request, :open).size} words="open" class="success"/>
          <Tally count={squares_with(request, :closed).size} words="closed" class="danger"/>
          <Tally
            count={squares_with(request, :unanswered).size}
            words="not answered"
            class="warning"
          />
        </p>
      </div>
      for index, course in request.courses key index {
        <div class="announcement">
          <p>
            <strong>{course.name}</strong>
            <span class="muted">", planned by {course.planner_name}"</span>
          </p>
          if not course.message.is_blank() { <p>"“{course.message}”"</p> }
          <p class="muted">
            if course.crossed.is_empty() {
              "As things stand, it doesn't cross your land."
            } else {
              "It would cross {course.crossed.size} of your squares, marked with dots."
            }
            if course.needs_answer { " " <strong class="warning">"It's waiting for you."</strong> }
          </p>
        </div>
      }
      <AnswerButtons request={request}/>
    </div>
  </article>
}

view Tally(count: Int, words: Str, ...span) {
  if count > 0 { <span class="badge" ...>"{grid.count(count)} {words}"</span> }
}

// These answer only for the squares that have no answer yet, so they never undo an earlier one.
view AnswerButtons(request: Request) {
  live day = days.with_weekday(request.date)
  live has_answered = request.statuses.any(status => status is some(:open | :closed))
  live what = if @has_answered { "the rest" } else { "my land" }

  fn answer(squares: Squares, choice: Choice) {
    await Server.answers.give(squares, choice, request.date, request.date, "")
    toasts.show("Saved your answer for {@day}.", kind: :success)
  }

  <div class="row">
    if Squares.of(squares_with(request, :unanswered)) is some(squares) {
      <button
        class="primary"
        aria-label="Open {@what} on {@day}"
        on.click={await answer(squares, :open)}
      >
        <Icon name={icons.check}/>"Open {@what}"
      </button>
      <button aria-label="Keep {@what} closed on {@day}" on.click={await answer(squares, :closed)}>
        "Keep {@what} closed"
      </button>
    }
    <a href="/land?day={request.date}">
      if @has_answered { "Change my answer" } else { "Choose squares" }
    </a>
  </div>
}
