// Carries out a leader's LENGTH.
import ./breaks { Length }
import ./cairo { ClockTime }
import ./length_rule
import ./names { Name }
import ./rest_rule
import ./state { State }

// Sets the length of meals or prayers. One that's running, on offer or near gets any extra time,
// but isn't cut short.
pub fn set_length(edit state: State, length: Length, now: ClockTime) {
  claim rest_rule.has_no_new_rest(old state, state)
  claim every name: Name { length_rule.follows_lengths(old state, state, name, now) }

  before = state.lengths
  state.lengths.set(length)
  names = state.shifts.all().keys()
  for done, name in names {
    invariant every other: Name {
      if names[..done].has(other) {
        length_rule.follows_lengths(old state, state, other, now)
      } else {
        state.shifts.row(other) == (old state).shifts.row(other)
      }
    }

    _ = state.shifts.update(name, shift => {
      shift.keep_lengths(before, state.lengths, now)
      shift.lengthen_break(state.lengths, now)
    })
  }
}
