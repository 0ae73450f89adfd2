// The rule that a meal or a prayer is never refused, canceled or cut short, in the terms that
// claims use.
import ./breaks { Break, Kind }
import ./names { Name }
import ./shift { Shift }
import ./state { State }

// The agent stays signed in and keeps their meal or prayer, unless their terminal has gone silent.
pub spec fn is_kept(before: Shift?, after: Shift?, now: Moment) -> Bool {
  was = before else return true
  now >= was.deadline() or goes_on(was, after, min(was.deadline(), now + 5m), now)
}

// When the desk starts, one who has been silent for under 30 minutes has five more.
pub spec fn rides_out(before: Shift?, after: Shift?, now: Moment) -> Bool {
  was = before else return true
  now >= was.present_until() + 30m or goes_on(was, after, now + 5m, now)
}

// It's the same shift, with its meal or prayer, and silence can't end it before `deadline`.
spec fn goes_on(was: Shift, after: Shift?, deadline: Moment, now: Moment) -> Bool {
  kept = after else return false
  kept.began_with(was)
    and kept.deadline() >= deadline
    and shift.keeps_protected(was.time_off, kept.time_off)
    and (not is_booked(was.time_off) or has_full_length(kept.time_off, now))
}

pub spec fn all_are_kept(before: State, after: State, now: Moment) -> Bool {
  every name: Name {
    is_kept(before.shifts.row(name), after.shifts.row(name), now)
  }
}

// A meal or a prayer that's on offer stays so until the offer lapses, unless it's granted, and for
// no later.
pub spec fn offer_stands(before: Shift?, after: Shift?, now: Moment) -> Bool {
  was = before else return true
  some(Break { kind, stage: :offered(promised, accept_by) }) = was.time_off else return true
  if kind is :rest or accept_by <= now or was.is_abandoned(now) { return true }

  kept = after?.time_off else return false
  kept.kind == kind and match kept.stage {
    :offered(_, _) => was.time_off == kept
    :booked(start) => start <= max(promised, now)
    :running(_, recall) => recall is none and has_full_length(kept, now)
  }
}

pub spec fn all_offers_stand(before: State, after: State, now: Moment) -> Bool {
  every name: Name {
    offer_stands(before.shifts.row(name), after.shifts.row(name), now)
  }
}

spec fn is_booked(time_off: Break?) -> Bool {
  time_off is some(Break { kind: :meal | :prayer, stage: :booked(_) })
}

// If it's running, all of it is still to come, apart from rounding to the nearest minute.
spec fn has_full_length(time_off: Break?, now: Moment) -> Bool {
  some(Break { kind, stage: :running(ends, _) }) = time_off else return true
  ends - now > kind.length - 30s
}

// The agent is ready and the time of their meal or prayer has come, but it hasn't started.
pub spec fn is_overdue(current: Shift?, now: Moment) -> Bool {
  waiting = current else return false
  waiting.work is :ready
    and not waiting.is_missing(now)
    and waiting.time_off is some(Break { kind: :meal | :prayer, stage: :booked(start) })
    and start <= now
}

pub spec fn none_became_overdue(before: State, after: State, now: Moment) -> Bool {
  every name: Name {
    if is_overdue(after.shifts.row(name), now) { is_overdue(before.shifts.row(name), now) }
  }
}

// The agent is present, and has no break under way, no meal or prayer booked, and no offer of this
// kind already.
pub spec fn is_free_for(current: Shift?, kind: Kind, now: Moment) -> Bool {
  asking = current else return false
  not asking.is_abandoned(now)
    and asking.time_off?.stage is not some(:running(_, _))
    and not is_booked(asking.time_off)
    and asking.time_off?.kind != kind
}

// The agent has that kind of break, at its full length and within its longest wait.
pub spec fn is_granted(current: Shift?, kind: Kind, now: Moment) -> Bool {
  granted = current?.time_off else return false
  granted.kind == kind and match granted.stage {
    :offered(start, accept_by) => start <= now + kind.max_wait and accept_by > now + 90s
    :booked(start) => start <= now
    :running(_, recall) => recall is none and has_full_length(granted, now)
  }
}

// An agent who's missing stays so, and no break of theirs starts.
spec fn stays_missing(was: Shift, after: Shift?, now: Moment) -> Bool {
  not was.is_missing(now)
    or (after is some(kept) and kept.is_missing(now) and kept.is_on_break() == was.is_on_break())
}

// What settling the desk keeps to. Unlike a command, it can't replace an offer either.
pub spec fn is_settled_fairly(before: Shift?, after: Shift?, now: Moment) -> Bool {
  was = before else return after is none
  if was.is_abandoned(now) { return true }

  is_kept(before, after, now) and stays_missing(was, after, now) and match was.time_off?.stage {
    some(:offered(_, accept_by)) =>
      after?.time_off == was.time_off or (accept_by <= now and after?.time_off is none)
    some(_) => after?.time_off?.kind == was.time_off?.kind
      and after?.time_off?.stage is not some(:offered(_, _))
    none => after?.time_off is none
  }
}

pub spec fn all_are_settled_fairly(before: State, after: State, now: Moment) -> Bool {
  every name: Name {
    is_settled_fairly(before.shifts.row(name), after.shifts.row(name), now)
  }
}
