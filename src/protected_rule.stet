// The rules that a booking is kept, and that a meal or a prayer is never refused, canceled or cut
// short, in the terms that claims use.
import ./breaks { Booking, Kind, Lengths, Running }
import ./names { Name }
import ./shift { Shift }
import ./state { State }

// The agent stays signed in and keeps all their breaks, unless their terminal has gone silent.
pub spec fn is_kept(before: Shift?, after: Shift?, now: Moment) -> Bool {
  was = before else return true
  now >= was.silence().deadline
    or (goes_on(was, after, min(was.silence().deadline, now + 5m)) and keeps_all(was, after, now))
}

// The same, for just one of their breaks.
pub spec fn is_break_kept(before: Shift?, after: Shift?, booking: Booking, now: Moment) -> Bool {
  was = before else return true
  now >= was.silence().deadline
    or (goes_on(was, after, min(was.silence().deadline, now + 5m))
      and keeps(was, after, booking, now))
}

// When an outage ends, whether the desk was stopped or couldn't save, one who has been silent for
// under 30 minutes has five more.
pub spec fn rides_out(before: Shift?, after: Shift?, now: Moment) -> Bool {
  was = before else return true
  now >= was.silence().since + 30m or (goes_on(was, after, now + 5m) and keeps_all(was, after, now))
}

// One who still had time when the desk fell behind isn't signed out yet.
pub spec fn is_kept_in(before: Shift?, after: Shift?, lag: Duration, now: Moment) -> Bool {
  has_only_gained_time(before, after)
    and if before is some(was) and now - lag < was.silence().send_by { goes_on_past(after, now) }
}

// One who's still signed in has five minutes from their answer.
pub spec fn is_excused(before: Shift?, after: Shift?, answered_at: Moment, now: Moment) -> Bool {
  was = before else return true
  now >= was.silence().deadline or goes_on(was, after, min(answered_at, now) + 5m)
}

spec fn goes_on_past(current: Shift?, moment: Moment) -> Bool {
  current is some(kept) and moment < kept.silence().deadline
}

// Silence may end the shift later than it would have, but still as of the same time.
pub spec fn has_only_gained_time(before: Shift?, after: Shift?) -> Bool {
  was = before else return after is none
  goes_on(was, after, was.silence().deadline)
    and has_same_breaks(before, after)
    and after?.offer == was.offer
    and after?.silence().present_until == was.silence().present_until
}

// It's the same shift, and silence can't end it before `deadline`.
spec fn goes_on(was: Shift, after: Shift?, deadline: Moment) -> Bool {
  after is some(kept) and kept.began_with(was) and kept.silence().deadline >= deadline
}

// A booking keeps its time until it starts. A running break goes on, and only a rest's end changes.
spec fn keeps(was: Shift, after: Shift?, booking: Booking, now: Moment) -> Bool {
  kept = after else return false
  (if was.bookings.has(booking) { has_granted(kept, booking, now) })
    and if was.running?.booking == booking {
      kept.running?.booking == booking and (booking.kind is :rest or kept.running == was.running)
    }
}

spec fn keeps_all(was: Shift, after: Shift?, now: Moment) -> Bool {
  every booking: Booking { keeps(was, after, booking, now) }
}

// If the agent is still signed in, no break of theirs has been booked, started or ended.
pub spec fn has_same_breaks(before: Shift?, after: Shift?) -> Bool {
  kept = after else return true
  before is some(was) and kept.running == was.running and kept.bookings == was.bookings
}

// It's the first of its kind that the agent has booked, and they aren't on a break.
pub spec fn is_next_of_kind(current: Shift?, booking: Booking) -> Bool {
  agent = current else return false
  not agent.is_on_break()
    and every other in agent.bookings { other.kind != booking.kind or booking.start <= other.start }
}

pub spec fn is_brought_forward(
  before: Shift?,
  after: Shift?,
  booking: Booking,
  now: Moment,
) -> Bool {
  is_next_of_kind(before, booking)
    and now < booking.start
    and after is some(kept)
    and has_granted(kept, Booking { ..booking, start: now }, now)
}

pub spec fn all_are_kept(before: State, after: State, now: Moment) -> Bool {
  every name: Name {
    is_kept(before.shifts.row(name), after.shifts.row(name), now)
  }
}

// A meal or a prayer that's on offer stays so until the offer lapses, unless it's granted, and for
// no later.
pub spec fn offer_stands(before: Shift?, after: Shift?, now: Moment) -> Bool {
  was = before else return true
  some(:open(offered, accept_by)) = was.offer else return true
  if offered.kind is :rest or accept_by <= now or was.is_abandoned(now) { return true }

  kept = after else return false
  kept.offer == was.offer
    or has_granted(kept, offered, now)
    or has_granted(kept, Booking { ..offered, start: now }, now)
}

pub spec fn all_offers_stand(before: State, after: State, now: Moment) -> Bool {
  every name: Name {
    offer_stands(before.shifts.row(name), after.shifts.row(name), now)
  }
}

// Each agent who's still signed in has the offer that they had, unless it has been withdrawn.
pub spec fn offers_only_lapse(before: State, after: State) -> Bool {
  every name: Name {
    if after.shifts.row(name) is some(kept) {
      kept.offer == before.shifts.row(name)?.offer or kept.offer == :withdrawn
    }
  }
}

// The break is booked, or has just begun.
spec fn has_granted(current: Shift, booking: Booking, now: Moment) -> Bool {
  current.bookings.has(booking)
    or (current.running?.booking == booking
      and booking.start <= now
      and (booking.kind is :rest or has_full_length(current.running, now)))
}

// All of it is still to come, apart from rounding to the nearest minute.
spec fn has_full_length(running: Running?, now: Moment) -> Bool {
  running is some(begun) and begun.recall is none and begun.ends - now > length_of(begun) - 30s
}

spec fn length_of(running: Running) -> Duration {
  running.booking.kind.usual_length + running.extra
}

// Each meal or prayer that has just begun has the length that's set, or a longer one that it
// kept, to the nearest minute.
pub spec fn all_start_as_set(before: State, after: State, now: Moment) -> Bool {
  every name: Name {
    starts_as_set(before.shifts.row(name), after.shifts.row(name), after.lengths, now)
  }
}

spec fn starts_as_set(before: Shift?, after: Shift?, lengths: Lengths, now: Moment) -> Bool {
  begun = after?.running else return true
  if begun.booking.kind is :rest or before?.running?.booking == begun.booking { return true }

  length = max(length_in_force(lengths, begun.booking.kind), 1m * begun.booking.kept_minutes)
  length_of(begun) == length and length - 30s < begun.ends - now <= length + 30s
}

spec fn length_in_force(lengths: Lengths, kind: Kind) -> Duration {
  1m * if kind is :meal { lengths.meal } else { lengths.prayer }
}

// A running meal or prayer goes on, and gains just the time that it lacks of the length that's set.
// Whatever that is, it ends no sooner.
pub spec fn is_lengthened(before: Shift?, after: Shift?, lengths: Lengths, now: Moment) -> Bool {
  was = before else return true
  running = was.running else return true
  if running.booking.kind is :rest or now >= was.silence().deadline { return true }

  length = max(length_of(running), length_in_force(lengths, running.booking.kind))
  goes_on(was, after, min(was.silence().deadline, now + 5m))
    and after?.running is some(longer)
    and longer == Running { ..running, ends: longer.ends, extra: longer.extra }
    and length_of(longer) == length
    and longer.ends == running.ends + (length - length_of(running))
    and longer.ends >= running.ends
}

// As the lengths change, the offer and each booking keep their times. Only a booking that's over an
// hour ahead may be shortened, and `Booking.keeping_length` says what the others last.
pub spec fn keeps_lengths(before: State, after: State, name: Name, now: Moment) -> Bool {
  was = before.shifts.row(name) else return true
  if now >= was.silence().deadline { return true }

  kept = after.shifts.row(name) else return false
  (every booking in was.bookings {
    unshortened = booking.keeping_length(before.lengths, after.lengths)
    has_granted(kept, if booking.start <= now + 60m { unshortened } else { booking }, now)
  })
    and if was.offer is some(:open(offered, accept_by)) and now < accept_by {
      kept.offer == :open(offered.keeping_length(before.lengths, after.lengths), accept_by)
    }
}

// Both of those, and the shift goes on with no break started and no rest changed.
pub spec fn follows_lengths(before: State, after: State, name: Name, now: Moment) -> Bool {
  was = before.shifts.row(name) else return after.shifts.row(name) is none
  kept = after.shifts.row(name) else return false
  is_lengthened(was, kept, after.lengths, now)
    and keeps_lengths(before, after, name, now)
    and goes_on(was, kept, was.silence().deadline)
    and kept.running?.booking == was.running?.booking
    and kept.running_rest() == was.running_rest()
}

// The agent is ready and the time of their meal or prayer has come, but it hasn't started.
pub spec fn is_overdue(current: Shift?, now: Moment) -> Bool {
  waiting = current else return false
  waiting.work is :ready
    and not waiting.is_missing_or_held(now)
    and not waiting.is_on_break()
    and any booking in waiting.bookings { booking.kind is :meal | :prayer and booking.start <= now }
}

pub spec fn none_became_overdue(before: State, after: State, now: Moment) -> Bool {
  every name: Name {
    if is_overdue(after.shifts.row(name), now) { is_overdue(before.shifts.row(name), now) }
  }
}

// The agent is present, and has no break under way. They have no meal or prayer booked that this
// one would run into if it began now, and none of this kind on offer or booked within its longest
// wait.
pub spec fn is_free_for(state: State, name: Name, kind: Kind, now: Moment) -> Bool {
  asking = state.shifts.row(name) else return false
  not asking.is_abandoned(now)
    and not asking.is_on_break()
    and asking.offered()?.kind != kind
    and every booking in asking.bookings {
      (booking.kind is :rest or booking.start >= state.lengths.end_of(kind, now))
        and (booking.kind != kind or booking.start.round_down(1m) > now + kind.max_wait)
    }
}

// The agent has that kind of break, at its full length and within its longest wait.
pub spec fn is_granted(current: Shift?, kind: Kind, now: Moment) -> Bool {
  granted = current else return false
  has_granted(granted, Booking { kind, start: now }, now)
    or (granted.offer is some(:open(booking, accept_by))
      and booking.kind == kind
      and booking.start <= now + kind.max_wait
      and accept_by > now + 90s)
}

// An agent who's missing stays so, and no break of theirs starts.
spec fn stays_missing(was: Shift, after: Shift?, now: Moment) -> Bool {
  not was.is_missing(now)
    or (after is some(kept) and kept.is_missing(now) and kept.is_on_break() == was.is_on_break())
}

// No break has come or gone, and one that was running still is.
spec fn no_break_came_or_went(was: Shift, kept: Shift) -> Bool {
  (not was.is_on_break() or kept.running?.booking == was.running?.booking)
    and every booking: Booking { kept.has_break(booking) == was.has_break(booking) }
}

// What settling the desk keeps to. Unlike a command, it can't replace an offer either.
pub spec fn is_settled_fairly(before: Shift?, after: Shift?, now: Moment) -> Bool {
  was = before else return after is none
  if after is some(settled) and not no_break_came_or_went(was, settled) { return false }
  if was.is_abandoned(now) { return true }

  is_kept(before, after, now)
    and stays_missing(was, after, now)
    and (after?.offer == was.offer or (was.has_lapsed_offer(now) and after?.offer == :withdrawn))
}

pub spec fn all_are_settled_fairly(before: State, after: State, now: Moment) -> Bool {
  after.lengths == before.lengths and all_start_as_set(before, after, now) and every name: Name {
    is_settled_fairly(before.shifts.row(name), after.shifts.row(name), now)
  }
}
