// The rule that a meal or a prayer is never refused, canceled or cut short, in the terms that
// claims use.
import ./breaks { Booking, Kind, Running }
import ./names { Name }
import ./shift { Shift }
import ./state { State }

// The agent stays signed in and keeps their meal or prayer, unless their terminal has gone silent.
pub spec fn is_kept(before: Shift?, after: Shift?, now: Moment) -> Bool {
  was = before else return true
  now >= was.deadline() or goes_on(was, after, min(was.deadline(), now + 5m), now)
}

// When the desk starts, one who has been silent for under 30 minutes has five more.
pub spec fn rides_out(before: Shift?, after: Shift?, now: Moment) -> Bool {
  was = before else return true
  now >= was.present_until() + 30m or goes_on(was, after, now + 5m, now)
}

// It's the same shift, with its meal or prayer, and silence can't end it before `deadline`.
spec fn goes_on(was: Shift, after: Shift?, deadline: Moment, now: Moment) -> Bool {
  kept = after else return false
  kept.began_with(was)
    and kept.deadline() >= deadline
    and shift.keeps_protected(was, kept)
    and (not is_booked(was) or kept.running == was.running or has_full_length(kept.running, now))
}

pub spec fn all_are_kept(before: State, after: State, now: Moment) -> Bool {
  every name: Name {
    is_kept(before.shifts.row(name), after.shifts.row(name), now)
  }
}

// A meal or a prayer that's on offer stays so until the offer lapses, unless it's granted, and for
// no later.
pub spec fn offer_stands(before: Shift?, after: Shift?, now: Moment) -> Bool {
  was = before else return true
  some(:open(Booking { kind, start: promised }, accept_by)) = was.offer else return true
  if kind is :rest or accept_by <= now or was.is_abandoned(now) { return true }

  kept = after else return false
  kept.offer == was.offer
    or has_granted(kept, Booking { kind, start: promised }, now)
    or has_granted(kept, Booking { kind, start: now }, now)
}

pub spec fn all_offers_stand(before: State, after: State, now: Moment) -> Bool {
  every name: Name {
    offer_stands(before.shifts.row(name), after.shifts.row(name), now)
  }
}

spec fn is_booked(current: Shift) -> Bool {
  any booking in current.bookings { booking.kind is :meal | :prayer }
}

// The break is booked, or has just begun.
spec fn has_granted(current: Shift, booking: Booking, now: Moment) -> Bool {
  current.bookings.has(booking)
    or (current.running?.booking == booking and has_full_length(current.running, now))
}

// All of it is still to come, apart from rounding to the nearest minute.
spec fn has_full_length(running: Running?, now: Moment) -> Bool {
  running is some(Running { booking, ends, recall: none })
    and ends - now > booking.kind.length - 30s
}

// The agent is ready and the time of their meal or prayer has come, but it hasn't started.
pub spec fn is_overdue(current: Shift?, now: Moment) -> Bool {
  waiting = current else return false
  waiting.work is :ready
    and not waiting.is_missing(now)
    and not waiting.is_on_break()
    and any booking in waiting.bookings { booking.kind is :meal | :prayer and booking.start <= now }
}

pub spec fn none_became_overdue(before: State, after: State, now: Moment) -> Bool {
  every name: Name {
    if is_overdue(after.shifts.row(name), now) { is_overdue(before.shifts.row(name), now) }
  }
}

// The agent is present, and has no break under way, no meal or prayer booked, and no offer of this
// kind already.
pub spec fn is_free_for(current: Shift?, kind: Kind, now: Moment) -> Bool {
  asking = current else return false
  not asking.is_abandoned(now)
    and not asking.is_on_break()
    and not is_booked(asking)
    and asking.offered()?.kind != kind
}

// The agent has that kind of break, at its full length and within its longest wait.
pub spec fn is_granted(current: Shift?, kind: Kind, now: Moment) -> Bool {
  granted = current else return false
  has_granted(granted, Booking { kind, start: now }, now)
    or (granted.offer is some(:open(booking, accept_by))
      and booking.kind == kind
      and booking.start <= now + kind.max_wait
      and accept_by > now + 90s)
}

// An agent who's missing stays so, and no break of theirs starts.
spec fn stays_missing(was: Shift, after: Shift?, now: Moment) -> Bool {
  not was.is_missing(now)
    or (after is some(kept) and kept.is_missing(now) and kept.is_on_break() == was.is_on_break())
}

// What settling the desk keeps to. Unlike a command, it can't replace an offer either.
pub spec fn is_settled_fairly(before: Shift?, after: Shift?, now: Moment) -> Bool {
  was = before else return after is none
  if was.is_abandoned(now) { return true }

  is_kept(before, after, now)
    and stays_missing(was, after, now)
    and (after?.offer == was.offer or (was.has_lapsed_offer(now) and after?.offer == :withdrawn))
    and after is some(kept)
    and every booking: Booking {
      (kept.bookings.has(booking) or kept.running?.booking == booking)
        == (was.bookings.has(booking) or was.running?.booking == booking)
    }
}

pub spec fn all_are_settled_fairly(before: State, after: State, now: Moment) -> Bool {
  every name: Name {
    is_settled_fairly(before.shifts.row(name), after.shifts.row(name), now)
  }
}
