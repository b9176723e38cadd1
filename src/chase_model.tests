// Plays generated weeks of one event on the server, and on a plain model that goes hour by hour.
// Nobody answers, so Sari is always Needed.
import time
import server/scenarios { checkpoint, kill, start, wait }
import ./chasing
import ./courses
import ./events
import ./mailbox { mail_to }
import ./main { play }
import ./village { Meet, Village, march, seen_event, set_answer_by }

type Offset = Int where -1 <= it <= 4
type Hours = Int where 1 <= it <= 40

// Each day is counted from today.
type Step = move(to: Offset) | answer_by(day: Offset?) | press | pass(Hours) | outage(Hours)

type Steps = List<Step> where 4 <= it.size <= 10

// Days are counted from March 1, and hours from the midnight that began it.
data Model {
  hour: Int = 11,
  date: Int = 3,
  answer_by: Int? = some(1),
  asked_for: List<Int> = [],
  told_for: List<Int> = [],
  // by the event's day: the hour, and if it was on the dot
  last_asked: Map<Int, (Int, Bool)> = Map(),
  mails_to_sari: Int = 0,
}

fn Model.today(self) -> Int { @hour / 24 }

// All that the scene does is a few minutes after its hour, and a little later at each step.
// Only the server's own 9:00 is on the dot.
fn Model.ask_sari(edit self, is_on_the_dot: Bool = false) {
  if @last_asked.get(@date) is some((then, was_on_the_dot)) {
    if @hour - then < 24 or (@hour - then == 24 and is_on_the_dot and not was_on_the_dot) { return }
  }

  @last_asked[@date] = (@hour, is_on_the_dot)
  @mails_to_sari += 1
}

// What the server does in an hour when it's up.
fn Model.tick(edit self, has_just_started: Bool = false) {
  day = @answer_by else return
  if @hour % 24 < 9 { return }
  if @today() == day and not @asked_for.has(day) {
    @asked_for.push(day)
    @ask_sari(is_on_the_dot: not has_just_started)
  }

  if @today() == day + 1 and not @told_for.has(day) { @told_for.push(day) }
}

fn date_of(day: Int) -> time.Date { march(1).plus_days(day) else panic("that's this year") }

// A long wait moves the clock in jumps, which would make the server minutes late.
fn wait_through_nine(day: Int) {
  wait(date_of(day).start_of_day() + 7h - 2m - Clock.now())
  wait(2m + 30s)
}

fn take_step(edit model: Model, people: Village, meet: Meet, step: Step) {
  (pia, is_coming) = (people.pia, model.date >= model.today())
  match step {
    :move(offset) => {
      to = model.today() + offset
      reply = pia.post_call(Server.events.move(seen_event(pia, meet.id), date_of(to)))
      expect (reply.status() == 200) == (is_coming and offset >= 0)
      if reply.status() != 200 or to == model.date { return }
      shifted = model.answer_by.map(day => day + to - model.date)
      model.answer_by = if shifted is some(day) and day > model.today() { shifted } else { none }
      model.date = to
    }
    :answer_by(offset) => {
      day = offset.map(it => model.today() + it)
      is_allowed = is_coming
        and (day == model.answer_by or (day.map(it => model.today() < it < model.date) else true))
      if is_allowed {
        set_answer_by(pia, meet.id, day.map(date_of))
        model.answer_by = day
      } else {
        expect set_answer_by(pia, meet.id, day.map(date_of)) fails e and e.kind is :invalid
      }
    }
    :press => {
      expect (pia.post_call(Server.chasing.ask_needed(meet.id)).status() == 200) == is_coming
      if is_coming { model.ask_sari() }
    }
    :pass(hours) => {
      end = Clock.now() + 1h * hours
      for _ in 0..hours {
        model.hour += 1
        model.tick()
        if model.hour % 24 == 9 { wait_through_nine(model.today()) }
      }

      wait(end - Clock.now())
    }
    :outage(hours) => {
      kill()
      wait(1h * hours)
      start([])
      model.hour += hours
      model.tick(has_just_started: true)
    }
  }
}

fn play_weeks(steps: [Step]) {
  play(() => {
    (people, meet) = village.with_an_event()
    _ = people.pia.send(Server.events.move(seen_event(people.pia, meet.id), date_of(3)))
    set_answer_by(people.pia, meet.id, date_of(1))
    wait(1m)
    var model = Model {}
    since = checkpoint()
    for step in steps {
      take_step(edit model, people, meet, step)
      wait(20s)
      shown = people.pia.send(Server.events.one(meet.id))
      expect shown.date == date_of(model.date)
      expect shown.details.answer_by == model.answer_by.map(date_of)
      for id in [copy meet.short, copy meet.long] {
        expect people.pia.send(Server.courses.one(id)).details.date == shown.date
      }

      expect mail_to("sari", since).size == model.mails_to_sari
      expect mail_to("pia", since).size == model.told_for.size
    }
  })
}

test "an event's days and mail agree with a plain model" (steps: Steps) with scenarios {
  set_time_limit(5m)
  play_weeks(steps)
}

test "an answer-by day that's put off by a day has its owners asked again" with scenarios {
  play_weeks([:pass(23), :answer_by(some(1)), :pass(24), :pass(24)])
}
