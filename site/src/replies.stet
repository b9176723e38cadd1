// Who has answered for a day, and who hasn't.
import icons { Icon }
import widgets/relative_time { RelativeTime }
import ../../share/grid
import ../../src/reports { Reply }
import ./parts { ChoiceBadge }

// `on.ask` hears the id of the owner to ask.
pub view SilentOwners(replies: List<Reply>, needed_ids: List<Text>, on.ask: Text) {
  live silent = replies
    .filter(reply => reply.unanswered > 0)
    .sorted_by(reply => not needed_ids.has(reply.owner.id))

  <div>
    <h2>"Haven't answered"</h2>
    if @silent.is_empty() { <p class="muted">"No answers are missing for this day."</p> }
    <ul class="list silent">
      for reply in @silent key reply.owner.id {
        <SilentOwner
          reply={reply}
          is_needed={needed_ids.has(reply.owner.id)}
          on.ask={await on.ask(reply.owner.id)}
        />
      }
    </ul>
  </div>
}

view SilentOwner(reply: Reply, is_needed: Bool, on.ask) {
  <li tabindex="-1">
    <div>
      <p class="row">
        {reply.owner.name} if is_needed { <span class="badge warning">"Needed"</span> }
      </p>
      <small>"No answer for {reply.unanswered} of {grid.count(reply.owner.square_count)}"</small>
      if reply.asked_at is some(moment) {
        <small>"Asked " <RelativeTime at={moment} is_past={true}/></small>
      }
    </div>
    if reply.may_remind {
      <button
        class="small screen-only"
        aria-label="Ask {reply.owner.name} by email"
        on.click={await on.ask()}
      >
        <Icon name={icons.mail}/>"Ask"
      </button>
    }
  </li>
}

pub view GivenAnswers(replies: List<Reply>) {
  live given = replies.filter(reply => not reply.answers.is_empty())

  <section>
    <h2>"Answers for this day"</h2>
    if @given.is_empty() { <p class="muted">"Nobody has answered yet."</p> }
    <ul class="given">
      for reply in @given key reply.owner.id {
        <li class="card stack tight">
          <strong>{reply.owner.name}</strong>
          for index, answer in reply.answers key index {
            <p class="row">
              <ChoiceBadge choice={answer.choice}/>
              <span class="muted">{grid.names(answer.squares)}</span>
            </p>
            if not answer.note.is_blank() { <p>"“{answer.note}”"</p> }
          }
        </li>
      }
    </ul>
  </section>
}
