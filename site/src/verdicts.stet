// How a verdict is drawn, and summed up in words.
import icons { Icon }
import ../../share/legs { Leg, Verdict }

pub table tone_of(verdict: Verdict) -> Literal {
  :cleared => "success"
  :waiting => "warning"
  :blocked => "danger"
}

pub view VerdictBadge(verdict: Verdict) {
  <span class="badge {tone_of(verdict)}">{verdict.label}</span>
}

pub view VerdictIcon(verdict: Verdict) {
  match verdict {
    :cleared => <Icon name={icons.circle_check}/>
    :waiting => <Icon name={icons.hourglass}/>
    :blocked => <Icon name={icons.ban}/>
  }
}

// The box at the top of a course's page or an event's. `runnable` counts its legs or its courses,
// and each `if_` is the sentence that ends the summary for that verdict.
pub view Summary(
  noun: Str,
  verdict: Verdict,
  is_past: Bool,
  runnable: Str,
  if_cleared: Str,
  if_waiting: Str,
  if_blocked: Str,
) {
  if is_past {
    <p class="alert">"This {noun}'s day has passed. It's shown with that day's map and answers."</p>
  }
  <div class="alert summary {tone_of(verdict)}" role="status">
    <VerdictIcon verdict={verdict}/>
    match verdict {
      :cleared => <p><strong>"Cleared."</strong>" {if_cleared}"</p>
      :waiting => <p><strong>"Not cleared yet."</strong>" {runnable}. {if_waiting}"</p>
      :blocked => {
        <p>
          <strong>"Blocked."</strong>
          " {runnable}."
          // That's advice, which nobody can follow once the day has passed.
          if not is_past { " {if_blocked}" }
        </p>
      }
    }
  </div>
}

// As in "1 of 2 courses can be run".
pub fn runnable_count(verdicts: [Verdict], one: Str, several: Str) -> Text {
  "{verdicts.count(it => it == :cleared)} of {verdicts.size.with_noun(one, several)} can be run"
}

pub fn runnable_legs(legs: [Leg]) -> Text {
  runnable_count(legs.map(leg => leg.verdict), "leg", "legs")
}

// As in "5 steps".
pub fn step_count(legs: [Leg]) -> Text { legs.sum(leg => leg.steps()).with_noun("step", "steps") }
