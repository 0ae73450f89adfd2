// The rules that a booking is kept, and that a meal or a prayer is never refused, canceled or cut
// short, in the terms that claims use.
import ./breaks { Booking, Kind, Running }
import ./length_rule
import ./names { Name }
import ./shift { Shift }
import ./state { State }

// ## A booking is kept

// The agent stays signed in and keeps all their breaks, unless their terminal has gone silent.
pub spec fn is_kept(before: Shift?, after: Shift?, now: Moment) -> Bool {
  was = before else return true
  now >= was.silence().deadline
    or (goes_on(was, after, min(was.silence().deadline, now + 5m)) and keeps_all(was, after, now))
}

pub spec fn all_are_kept(before: State, after: State, now: Moment) -> Bool {
  every name: Name {
    is_kept(before.shifts.row(name), after.shifts.row(name), now)
  }
}

// Like `is_kept`, for just one of their breaks.
pub spec fn is_break_kept(before: Shift?, after: Shift?, booking: Booking, now: Moment) -> Bool {
  was = before else return true
  now >= was.silence().deadline
    or (goes_on(was, after, min(was.silence().deadline, now + 5m))
      and keeps(was, after, booking, now))
}

// It's the same shift, and silence can't end it before `deadline`.
pub spec fn goes_on(was: Shift, after: Shift?, deadline: Moment) -> Bool {
  after is some(kept) and kept.began_with(was) and kept.silence().deadline >= deadline
}

pub spec fn keeps_all(was: Shift, after: Shift?, now: Moment) -> Bool {
  every booking: Booking { keeps(was, after, booking, now) }
}

// A booking keeps its time until it starts. A running break goes on, and only a rest's end changes.
spec fn keeps(was: Shift, after: Shift?, booking: Booking, now: Moment) -> Bool {
  kept = after else return false
  (if was.bookings.has(booking) { has_granted(kept, booking, now) })
    and if was.running?.booking == booking {
      kept.running?.booking == booking and (booking.kind is :rest or kept.running == was.running)
    }
}

// The break is booked, or has just begun.
pub spec fn has_granted(current: Shift, booking: Booking, now: Moment) -> Bool {
  current.bookings.has(booking)
    or (current.running?.booking == booking
      and booking.start <= now
      and (booking.kind is :rest or has_full_length(current.running, now)))
}

// All of it is still to come, apart from rounding to the nearest minute.
spec fn has_full_length(running: Running?, now: Moment) -> Bool {
  running is some(begun) and begun.recall is none and begun.ends - now > begun.length - 30s
}

// If the agent is still signed in, no break of theirs has been booked, started or ended.
pub spec fn has_same_breaks(before: Shift?, after: Shift?) -> Bool {
  kept = after else return true
  before is some(was) and kept.running == was.running and kept.bookings == was.bookings
}

// It's the first of its kind that the agent has booked, and they aren't on a break.
pub spec fn is_next_of_kind(current: Shift?, booking: Booking) -> Bool {
  agent = current else return false
  not agent.is_on_break()
    and every other in agent.bookings { other.kind != booking.kind or booking.start <= other.start }
}

pub spec fn is_brought_forward(
  before: Shift?,
  after: Shift?,
  booking: Booking,
  now: Moment,
) -> Bool {
  is_next_of_kind(before, booking)
    and now < booking.start
    and after is some(kept)
    and has_granted(kept, Booking { ..booking, start: now }, now)
}

// ## An offer stands

// A meal or a prayer that's on offer stays so until the offer lapses, unless it's granted, and for
// no later.
pub spec fn offer_stands(before: Shift?, after: Shift?, now: Moment) -> Bool {
  was = before else return true
  some(:open(offered, accept_by)) = was.offer else return true
  if offered.kind is :rest or accept_by <= now or was.is_abandoned(now) { return true }

  kept = after else return false
  kept.offer == was.offer
    or has_granted(kept, offered, now)
    or has_granted(kept, Booking { ..offered, start: now }, now)
}

pub spec fn all_offers_stand(before: State, after: State, now: Moment) -> Bool {
  every name: Name {
    offer_stands(before.shifts.row(name), after.shifts.row(name), now)
  }
}

// Each agent who's still signed in has the offer that they had, unless it has been withdrawn.
pub spec fn offers_only_lapse(before: State, after: State) -> Bool {
  every name: Name {
    if after.shifts.row(name) is some(kept) {
      kept.offer == before.shifts.row(name)?.offer or kept.offer == :withdrawn
    }
  }
}

// ## A meal or a prayer that's asked for is granted

// The agent is present, and has no break under way. They have no meal or prayer booked that this
// one would run into if it began now, and none of this kind on offer or booked within its longest
// wait.
pub spec fn is_free_for(state: State, name: Name, kind: Kind, now: Moment) -> Bool {
  asking = state.shifts.row(name) else return false
  not asking.is_abandoned(now)
    and not asking.is_on_break()
    and asking.offered()?.kind != kind
    and every booking in asking.bookings {
      (booking.kind is :rest
          or booking.start >= Booking { kind, start: now }.end_from(state.lengths, now))
        and (booking.kind != kind or booking.start.round_down(1m) > now + kind.max_wait)
    }
}

// The agent has that kind of break, at its full length and within its longest wait.
pub spec fn is_granted(current: Shift?, kind: Kind, now: Moment) -> Bool {
  granted = current else return false
  has_granted(granted, Booking { kind, start: now }, now)
    or (granted.offer is some(:open(booking, accept_by))
      and booking.kind == kind
      and booking.start <= now + kind.max_wait
      and accept_by > now + 90s)
}

// ## One that's due starts

// The agent is ready and the time of their meal or prayer has come, but it hasn't started.
pub spec fn is_overdue(current: Shift?, now: Moment) -> Bool {
  waiting = current else return false
  waiting.work is :ready
    and not waiting.is_missing_or_held(now)
    and not waiting.is_on_break()
    and any booking in waiting.bookings { booking.kind is :meal | :prayer and booking.start <= now }
}

pub spec fn none_became_overdue(before: State, after: State, now: Moment) -> Bool {
  every name: Name {
    if is_overdue(after.shifts.row(name), now) { is_overdue(before.shifts.row(name), now) }
  }
}

// ## What settling the desk keeps to

pub spec fn all_are_settled_fairly(before: State, after: State, now: Moment) -> Bool {
  after.lengths == before.lengths
    and length_rule.all_start_as_set(before, after, now)
    and every name: Name {
      is_settled_fairly(before.shifts.row(name), after.shifts.row(name), now)
    }
}

// Unlike a command, settling can't replace an offer either.
pub spec fn is_settled_fairly(before: Shift?, after: Shift?, now: Moment) -> Bool {
  was = before else return after is none
  if after is some(settled) and not no_break_came_or_went(was, settled) { return false }
  if was.is_abandoned(now) { return true }

  is_kept(before, after, now)
    and stays_missing(was, after, now)
    and (after?.offer == was.offer or (was.has_lapsed_offer(now) and after?.offer == :withdrawn))
}

// No break has come or gone, and one that was running still is.
spec fn no_break_came_or_went(was: Shift, kept: Shift) -> Bool {
  (not was.is_on_break() or kept.running?.booking == was.running?.booking)
    and every booking: Booking { kept.has_break(booking) == was.has_break(booking) }
}

// An agent who's missing stays so, and no break of theirs starts.
spec fn stays_missing(was: Shift, after: Shift?, now: Moment) -> Bool {
  not was.is_missing(now)
    or (after is some(kept) and kept.is_missing(now) and kept.is_on_break() == was.is_on_break())
}
