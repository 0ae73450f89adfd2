// Keeps agents signed in through the desk's own trouble, whether that's an outage or a backlog.
import ./cairo { ClockTime }
import ./grace_rule
import ./length_rule
import ./names { Name }
import ./protected_rule
import ./rest_rule
import ./settling
import ./state { State }

// Gives the terminals time to reconnect, and settles the desk. Call it as an outage ends, which is
// when the desk starts or can save again.
pub fn resume(edit state: State, now: ClockTime) {
  claim rest_rule.new_rests_fit(old state, state, now) and rest_rule.running_rests_fit(state, now)
  claim rest_rule.limits_hold(old state, state, now)
  claim state.lengths == (old state).lengths and length_rule.all_start_as_set(old state, state, now)
  claim every name: Name {
    grace_rule.rides_out((old state).shifts.row(name), state.shifts.row(name), now)
  }

  names = state.shifts.all().keys()
  for done, name in names {
    invariant every other: Name {
      protected_rule.has_same_breaks((old state).shifts.row(other), state.shifts.row(other))
    }

    invariant every i in done..names.size {
      state.shifts.row(names[i]) == (old state).shifts.row(names[i])
    }

    invariant every i in 0..done {
      grace_rule.rides_out((old state).shifts.row(names[i]), state.shifts.row(names[i]), now)
    }

    _ = state.shifts.update(name, shift => shift.excuse_outage(now))
  }

  settling.settle(edit state, now)
}

// Keeps in those who may only seem silent because the desk is that far behind with its lines.
pub fn hold_shifts(edit state: State, lag: Duration, now: ClockTime) {
  claim every name: Name {
    grace_rule.is_kept_in((old state).shifts.row(name), state.shifts.row(name), lag, now)
  }

  shifts = state.shifts.all().to_list()
  for done, (name, shift) in shifts {
    invariant every other: Name {
      grace_rule.has_only_gained_time((old state).shifts.row(other), state.shifts.row(other))
    }

    invariant every i in 0..done {
      grace_rule.is_kept_in(shifts[i].1, state.shifts.row(shifts[i].0), lag, now)
    }

    if shift.is_abandoned(now) and now - lag < shift.silence().send_by {
      _ = state.shifts.update(name, edited => edited.hold(now))
    }
  }
}

// Counts each of these agents' silence from when the desk answered them, and settles it.
pub fn excuse_waits(edit state: State, late_answers: Map<Name, Moment>, now: ClockTime) {
  claim rest_rule.new_rests_fit(old state, state, now) and rest_rule.running_rests_fit(state, now)
  claim rest_rule.limits_hold(old state, state, now)
  claim protected_rule.all_are_kept(old state, state, now)
  claim protected_rule.all_offers_stand(old state, state, now)
  claim state.lengths == (old state).lengths and length_rule.all_start_as_set(old state, state, now)
  claim every name, answered_at in late_answers {
    grace_rule.is_excused((old state).shifts.row(name), state.shifts.row(name), answered_at, now)
  }

  for name, answered_at in late_answers {
    invariant every other: Name {
      grace_rule.has_only_gained_time((old state).shifts.row(other), state.shifts.row(other))
    }

    // Each agent so far has five minutes from their answer.
    invariant every other, at in late_answers {
      _rest.has(other)
        or grace_rule.is_excused((old state).shifts.row(other), state.shifts.row(other), at, now)
    }

    _ = state.shifts.update(name, shift => shift.excuse_wait(answered_at, now))
  }

  settling.settle(edit state, now)
}
