// The rule that neither a short outage nor a busy desk costs an agent their shift or their breaks,
// in the terms that claims use.
import ./protected_rule { goes_on, has_same_breaks, keeps_all }
import ./shift { Shift }

// When an outage ends, whether the desk was stopped or couldn't save, one who has been silent for
// under 30 minutes has five more.
pub spec fn rides_out(before: Shift?, after: Shift?, now: Moment) -> Bool {
  was = before else return true
  now >= was.silence().since + 30m or (goes_on(was, after, now + 5m) and keeps_all(was, after, now))
}

// One who still had time when the desk fell behind isn't signed out yet.
pub spec fn is_kept_in(before: Shift?, after: Shift?, lag: Duration, now: Moment) -> Bool {
  has_only_gained_time(before, after)
    and if before is some(was) and now - lag < was.silence().send_by { goes_on_past(after, now) }
}

spec fn goes_on_past(current: Shift?, moment: Moment) -> Bool {
  current is some(kept) and moment < kept.silence().deadline
}

// One who's still signed in has five minutes from their answer.
pub spec fn is_excused(before: Shift?, after: Shift?, answered_at: Moment, now: Moment) -> Bool {
  was = before else return true
  now >= was.silence().deadline or goes_on(was, after, min(answered_at, now) + 5m)
}

// Silence may end the shift later than it would have, but still as of the same time.
pub spec fn has_only_gained_time(before: Shift?, after: Shift?) -> Bool {
  was = before else return after is none
  goes_on(was, after, was.silence().deadline)
    and has_same_breaks(before, after)
    and after?.offer == was.offer
    and after?.silence().present_until == was.silence().present_until
}
