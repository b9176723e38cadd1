// How often an owner may be asked about a day.
part of state

fn ask_rules(before: State, after: State, edit tx: saved_state.Tx) {
  is_patient = after.reminders.all_old_rows(before.reminders, asked_at => asked_at + 24h <= tx.now)
  kept_24_hours =
    tx.keeps_rule("an owner is asked about a day at most once in 24 hours", is_patient)
  proved require kept_24_hours
}

pub fn State.may_ask(self, owner_id: Str, day: Date, now: Moment) -> Bool {
  asked_at = @reminders.get((owner_id, day)) else return true
  asked_at + 24h <= now
}
