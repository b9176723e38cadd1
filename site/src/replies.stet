// Who has answered for a course's day, and who hasn't.
import ../../share/grid
import ../../share/legs
import ../../src/reports { Reply, Report }
import ./parts { ChoiceBadge }

pub view SilentOwners(report: Report) {
  live awaited = legs.awaited_owners(report.clearance.legs)
  live silent = report.replies
    .filter(reply => reply.unanswered > 0)
    .sorted_by(reply => not @awaited.has(reply.owner.id))

  <div>
    <h2>"Haven't answered"</h2>
    if @silent.is_empty() { <p class="muted">"No answers are missing for this day."</p> }
    <ul class="list silent">
      for reply in @silent key reply.owner.id {
        <li>
          <div>
            <p class="row">
              {reply.owner.name}
              if @awaited.has(reply.owner.id) { <span class="badge warning">"Needed"</span> }
            </p>
            <small>
              "No answer for {reply.unanswered} of {grid.count(reply.owner.square_count)}"
            </small>
          </div>
        </li>
      }
    </ul>
  </div>
}

pub view GivenAnswers(replies: List<Reply>) {
  live given = replies.filter(reply => not reply.answers.is_empty())

  <section>
    <h2>"Answers for this day"</h2>
    if @given.is_empty() { <p class="muted">"Nobody has answered yet."</p> }
    <ul class="given">
      for reply in @given key reply.owner.id {
        <li class="card stack tight">
          <strong>{reply.owner.name}</strong>
          for index, answer in reply.answers key index {
            <p class="row">
              <ChoiceBadge choice={answer.choice}/>
              <span class="muted">{grid.names(answer.squares)}</span>
            </p>
            if not answer.note.is_blank() { <p>"“{answer.note}”"</p> }
          }
        </li>
      }
    </ul>
  </section>
}
