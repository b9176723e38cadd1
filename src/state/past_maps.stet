// The map of each day that has passed, which that day's courses are still judged by.
part of state

fn past_map_rules(before: State, after: State, edit tx: saved_state.Tx, yesterday: Date) {
  is_same_history = after.map_on(yesterday) == before.map_on(yesterday)
    and after.past_maps.all_changes(before.past_maps, (number, old_map, _) => {
      number == yesterday.day_number() and old_map is none
    })

  kept_history = tx.keeps_rule("the map of a day that has passed isn't changed", is_same_history)
  proved require kept_history
}

// ## Lookups

// What a course on this day is judged by. If the day has passed, it has the map of that day.
pub fn State.as_of(self, day: Date, today: Date) -> State {
  claim if day >= today { identical(result, self) }
  claim if day < today {
    identical(result, State { ..self, plots: result.plots })
      and every square: Square { result.plot(square) == @map_on(day)[square] }
  }

  var then = copy self
  if day < today {
    map = @map_on(day)
    for square in grid.squares() { then.plots.put(square, map[square]) }
  }

  then
}

// The map as it stood when the day ended, or today's if it hasn't been changed since.
pub fn State.map_on(self, day: Date) -> Plots {
  number = @first_kept_from(day) else return @map()
  @past_maps.get(number) else panic("that key was just found")
}

fn State.first_kept_from(self, day: Date) -> Int? {
  claim if result is some(found) {
    found >= day.day_number() and @past_maps.row(found) is not none
  }

  claim every number: Int {
    if number >= day.day_number() and @past_maps.row(number) is not none {
      result is some(found) and found <= number
    }
  }

  for row in @past_maps.all().from(day.day_number()) { return row.key() }
  none
}

// Whether they're on any of the past maps that have been kept.
pub fn State.had_land(self, user_id: Str) -> Bool {
  @past_maps.all().values().any(map => map.any(plot => plot.owner_id == user_id))
}

// ## Keeping yesterday's map when today's changes

fn State.keep_map_of(edit self, day: Date, before: State) {
  claim if identical(old @past_maps, before.past_maps) { have_same_maps_through(before, self, day) }

  if not @past_maps.has(day.day_number()) { @past_maps.put(day.day_number(), before.map_on(day)) }
  prove every earlier: Date {
    if earlier <= day and identical(old @past_maps, before.past_maps) {
      @map_on(earlier) == before.map_on(earlier)
    }
  } by {
    keeps_earlier_map(before, self, day, earlier)
  }
}

spec fn have_same_maps_through(before: State, after: State, last_day: Date) -> Bool {
  every day: Date {
    if day <= last_day and before.map_on(day) returns was and after.map_on(day) returns now {
      now == was
    }
  }
}

// An earlier day finds the row that it did, or else it shared this day's map, and finds that.
proof fn keeps_earlier_map(before: State, after: State, day: Date, earlier: Date) {
  require earlier <= day
  require after.past_maps.differs_only_at(before.past_maps, day.day_number())
  require after.past_maps.row(day.day_number()) == before.map_on(day)
  claim after.map_on(earlier) == before.map_on(earlier)

  (was, now) = (before.first_kept_from(earlier), after.first_kept_from(earlier))
  prove now is not none
  found = now else return
  if found < day.day_number() {
    prove identical(before.past_maps.row(found), after.past_maps.row(found))
    prove was is not none
    number = was else return
    prove identical(before.past_maps.row(number), after.past_maps.row(number))
    prove number == found
  } else {
    prove found == day.day_number()
    if was is some(number) {
      prove number >= found
      prove before.first_kept_from(day) == number
    } else {
      prove before.first_kept_from(day) is none
    }
  }
}
