// Settles the desk, which is to do all that time or a change in staffing has made due.
import ./cairo { ClockTime }
import ./floor { Floor }
import ./names { Name }
import ./protected_rule
import ./rest_rule
import ./rests
import ./state { State }

// Does all that's due. Call it after any change that may affect staffing.
pub fn settle(edit state: State, now: ClockTime) {
  claim rest_rule.new_rests_fit(old state, state, now) and rest_rule.running_rests_fit(state, now)
  claim rest_rule.limits_hold(old state, state, now)
  claim protected_rule.all_are_settled_fairly(old state, state, now)
  claim every name: Name { not protected_rule.is_overdue(state.shifts.row(name), now) }

  drop_expired(edit state, now)
  start_protected(edit state, now)
  rests.settle_rests(edit state, now)
  state.shortfalls.record(Floor(state, now).gaps(state.demand), now)
}

// Ends the shifts whose terminals have gone silent, and the offers that have lapsed.
pub fn drop_expired(edit state: State, now: ClockTime) {
  claim rest_rule.has_no_new_rest(old state, state)
  claim protected_rule.all_are_settled_fairly(old state, state, now)
  claim every name: Name {
    protected_rule.has_same_breaks((old state).shifts.row(name), state.shifts.row(name))
  }

  claim protected_rule.offers_only_lapse(old state, state)

  shifts = state.shifts.all().to_list()
  for done, (name, shift) in shifts {
    invariant protected_rule.offers_only_lapse(old state, state)
    invariant protected_rule.all_are_settled_fairly(old state, state, now)
    invariant every i in done..shifts.size { state.shifts.row(shifts[i].0) == shifts[i].1 }

    if shift.has_future_contact(now) {
      _ = state.shifts.update(name, edited => edited.set_contact_back(now))
    }

    if shift.is_abandoned(now) {
      state.end_shift(name, shift.silence().present_until)
    } else if shift.has_lapsed_offer(now) {
      _ = state.shifts.update(name, edited => edited.withdraw_lapsed_offer(now))
    }
  }
}

// Starts the meals and prayers that are due, whatever the staffing.
fn start_protected(edit state: State, now: ClockTime) {
  claim rest_rule.has_no_new_rest(old state, state)
  claim protected_rule.all_are_settled_fairly(old state, state, now)
  claim every name: Name { not protected_rule.is_overdue(state.shifts.row(name), now) }

  shifts = state.shifts.all().to_list()
  for done, (name, shift) in shifts {
    invariant protected_rule.all_are_settled_fairly(old state, state, now)
    invariant every i in done..shifts.size { state.shifts.row(shifts[i].0) == shifts[i].1 }
    invariant every i in 0..done {
      not protected_rule.is_overdue(state.shifts.row(shifts[i].0), now)
    }

    if shift.due_break(now) is some(due) and due.kind.is_protected {
      _ = state.shifts.update(name, edited => edited.start_break(state.lengths, now))
    }
  }
}
