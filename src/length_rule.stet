// The rules that a meal or a prayer has the length that a leader set, and that a new length
// shortens none that's running or near, in the terms that claims use.
import ./breaks { Kind, Lengths, Running }
import ./names { Name }
import ./protected_rule { goes_on, has_granted }
import ./shift { Shift }
import ./state { State }

// ## When a break starts

// Each meal or prayer that has just begun has the length that's set, or a longer one that it
// kept, to the nearest minute.
pub spec fn all_start_as_set(before: State, after: State, now: Moment) -> Bool {
  every name: Name {
    starts_as_set(before.shifts.row(name), after.shifts.row(name), after.lengths, now)
  }
}

spec fn starts_as_set(before: Shift?, after: Shift?, lengths: Lengths, now: Moment) -> Bool {
  begun = after?.running else return true
  if begun.booking.kind is :rest or before?.running?.booking == begun.booking { return true }

  length = max(length_in_force(lengths, begun.booking.kind), begun.booking.kept_length else 0s)
  begun.length == length and length - 30s < begun.ends - now <= length + 30s
}

spec fn length_in_force(lengths: Lengths, kind: Kind) -> Duration {
  1m * if kind is :meal { lengths.meal } else { lengths.prayer }
}

// ## When a leader sets a length

// A running meal or prayer goes on, and gains just the time that it lacks of the length that's set.
// Whatever that is, it ends no sooner.
pub spec fn is_lengthened(before: Shift?, after: Shift?, lengths: Lengths, now: Moment) -> Bool {
  was = before else return true
  running = was.running else return true
  if running.booking.kind is :rest or now >= was.silence().deadline { return true }

  length = max(running.length, length_in_force(lengths, running.booking.kind))
  goes_on(was, after, min(was.silence().deadline, now + 5m))
    and after?.running is some(longer)
    and longer == Running { ..running, length, ends: longer.ends }
    and longer.ends == running.ends + (length - running.length)
    and longer.ends >= running.ends
}

// As the lengths change, the offer and each booking keep their times. Only a booking that's over an
// hour ahead may be shortened, and `Booking.keeping_length` says what the others last.
pub spec fn keeps_lengths(before: State, after: State, name: Name, now: Moment) -> Bool {
  was = before.shifts.row(name) else return true
  if now >= was.silence().deadline { return true }

  kept = after.shifts.row(name) else return false
  (every booking in was.bookings {
    unshortened = booking.keeping_length(before.lengths, after.lengths)
    has_granted(kept, if booking.start <= now + 60m { unshortened } else { booking }, now)
  })
    and if was.offer is some(:open(offered, accept_by)) and now < accept_by {
      kept.offer == :open(offered.keeping_length(before.lengths, after.lengths), accept_by)
    }
}

// Both of those, and the shift goes on with no break started and no rest changed.
pub spec fn follows_lengths(before: State, after: State, name: Name, now: Moment) -> Bool {
  was = before.shifts.row(name) else return after.shifts.row(name) is none
  kept = after.shifts.row(name) else return false
  is_lengthened(was, kept, after.lengths, now)
    and keeps_lengths(before, after, name, now)
    and goes_on(was, kept, was.silence().deadline)
    and kept.running?.booking == was.running?.booking
    and kept.running_rest() == was.running_rest()
}
