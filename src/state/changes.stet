// How the store is opened, and what's done in every change to it.
part of state

pub const database = saved_state.Database<State>.new()

// Users sign in with an email address that they've shown is theirs. Their session is in a cookie.
pub const store_options: saved_state.Options = saved_state.Options {
  members: members.Options {
    token_transport: :cookie,
    names: :confirmed_emails,
    // So that an admin who leaves can be removed by another. Any admin can then demote or disable
    // the rest.
    top_role: Role.admin.rank(),
  },
}

pub State is saved_state.Stored {
  keeps_members = true
  keeps_jobs = true
  staff_role = Role.planner.rank()  // The lowest rank for an export that takes `Staff`.

  fn add_to_change(before: State, edit after: State, edit tx: saved_state.Tx) {
    // What's saved is what the mutation left, and any history that a change to the map calls for.
    claim if after.map() == before.map() { identical(after, old after) }
    claim identical(after, State {
      ..old after,
      past_maps: after.past_maps,
      endings: after.endings,
    })

    // A square that has changed hands stays closed until its new owner gives a new permission.
    claim every square: Square {
      every day: Date {
        if handovers.has_changed_hands(before, after, square) and day >= calendar.today(tx.now) {
          not permissions.owner_has_said(after, square, day, true)
        }
      }
    }

    // Each day that has passed keeps its map. A rule stops the mutation from editing one itself.
    claim if identical((old after).past_maps, before.past_maps) {
      have_same_maps_through(before, after, calendar.yesterday(tx.now))
    }

    if after.map() != before.map() {
      after.keep_map_of(calendar.yesterday(tx.now), before)
      handovers.end_permissions(before, edit after, calendar.today(tx.now))
      losses.queue(before, after, edit tx)
    }

    warnings.queue(before, after, edit tx)
  }

  // This runs after every change, whichever mutation, job or sign-up made it. If a rule is broken,
  // nothing is saved.
  fn rules(before: State, after: State, edit tx: saved_state.Tx) {
    // A new table won't compile until it's listed here, so that its rules aren't forgotten.
    State {
      names: _,
      plots: _,
      past_maps: _,
      answers: _,
      endings: _,
      courses: _,
      events: _,
      reminders: _,
    } = after

    yesterday = calendar.yesterday(tx.now)
    name_rules(before, after, edit tx)
    plot_rules(before, after, edit tx)
    past_map_rules(before, after, edit tx, yesterday)
    answer_rules(before, after, edit tx, yesterday)
    ending_rules(before, after, edit tx, calendar.today(tx.now))
    course_rules(before, after, edit tx, yesterday)
    event_rules(before, after, edit tx, yesterday)
    ask_rules(before, after, edit tx)

    // The invariants would refuse a change that broke this, and no mutation or job ever tries to.
    // It has to stay here, since only a function that has a `proved require` of its own passes its
    // helpers' on to the mutations and jobs.
    if not tx.skips_proof {
      proved require if before.are_events_whole() { after.are_events_whole() }
    }
  }

  // These are true of all the rows, and a new release also tests them as it starts.
  fn invariants(before: State, after: State, edit checks: saved_state.Checks) {
    share_their_days = event_day_invariants(before, after, edit checks)

    // Those guards are enough, so a release doesn't start on rows that aren't whole.
    proved require if before.are_events_whole() and checks.have_passed() and share_their_days {
      after.are_events_whole()
    }

    event_size_invariant(before, after, edit checks)
  }
}

fn is_planner(tx: saved_state.Tx) -> Bool { tx.role >= Role.planner.rank() }
