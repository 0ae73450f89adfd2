// The kinds of break, and the stages that one goes through.
import ./cairo { ClockTime }
import ./timesheet { Activity }

// `max_wait` is how much later than its request a break may be offered.
pub table Kind | length: Duration | max_wait: Duration | is_protected: Bool | activity: Activity {
  meal         | 30m              | 1h                 | true               | :meal
  rest         | 15m              | 4h                 | false              | :rest
  prayer       | 10m              | 15m                | true               | :prayer
}

pub type Stage =
  | offered(start: Moment, accept_by: Moment)  // Its slot is held meanwhile.
  | booked(start: Moment)
  | running(ends: Moment, is_recalled: Bool)

pub data Break { kind: Kind, stage: Stage }

pub fn nearest_minute(moment: Moment) -> Moment { (moment + 30s).round_down(1m) }

// A break that starts a few seconds late still ends in time for the one that's booked after it.
pub fn Kind.end_from(self, start: Moment) -> Moment {
  claim if ClockTime.of(start) is not none { @length - 30s < result - start <= @length + 30s }

  nearest_minute(start + @length)
}

// An agent who's recalled needs two minutes to get back to their seat.
pub fn earliest_return(now: Moment) -> Moment { nearest_minute(now + 2m) }

// When the agent is expected to leave and to be back. One who's late is expected to stay away for
// the length of a rest, so that no rest starts in the hope of their return.
pub fn Break.time_away(self, now: Moment) -> (Moment, Moment) {
  match @stage {
    :offered(start, _) | :booked(start) => (max(start, now), @kind.end_from(max(start, now)))
    :running(ends, _) => (now, if now < ends { ends } else { Kind.rest.end_from(now) })
  }
}
