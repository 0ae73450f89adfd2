// The kinds of break and their lengths, and a break as it's offered, booked and running.
part old_breaks

import server/store
import ./cairo { ClockTime }
import ./timesheet { Activity }

// A break has its `usual_length` unless a leader has set a longer one. `max_wait` is how much later
// than its request it may be offered.
pub table Kind | usual_length: Duration | max_wait: Duration | is_protected: Bool
    | activity: Activity {
  meal   | 30m | 1h  | true  | :meal
  rest   | 15m | 4h  | false | :rest
  prayer | 10m | 15m | true  | :prayer
}

pub type MealMinutes = Int where 30 <= it <= 60
pub type PrayerMinutes = Int where 10 <= it <= 60
pub type KeptLength = Duration where 0s <= it <= 1h

// What a leader can set.
pub type Length = meal(MealMinutes) | prayer(PrayerMinutes)

// How long the breaks that have yet to start will last, unless they've kept a longer length.
pub data Lengths { meal: MealMinutes = 30, prayer: PrayerMinutes = 10 }

pub Lengths is store.Row

pub fn Lengths.of(self, kind: Kind) -> Duration {
  match kind {
    :meal => 1m * @meal
    :prayer => 1m * @prayer
    :rest => kind.usual_length
  }
}

expect Kind.all.all(kind => Lengths {}.of(kind) == kind.usual_length)

pub fn Lengths.set(edit self, length: Length) {
  match length {
    :meal(minutes) => @meal = minutes
    :prayer(minutes) => @prayer = minutes
  }
}

// A break is known by its kind and the time that it's booked for, from its offer to its end.
pub data Booking {
  kind: Kind,
  start: Moment,
  kept_length: KeptLength? = none,  // the length that it had when a leader set a shorter one
}

// Code always compares bookings by this, since a copy from before a LENGTH, such as the one in an
// accepted offer, may have another `kept_length`. Claims use `==`, to say that the length is the
// same too.
pub fn Booking.is_same_break(self, other: Booking?) -> Bool {
  other?.kind == @kind and other?.start == @start
}

// How long it would last, if it started under those lengths.
pub fn Booking.length(self, lengths: Lengths) -> Duration {
  if @kind.is_protected and @kept_length is some(kept) {
    max(kept, lengths.of(@kind))
  } else {
    lengths.of(@kind)
  }
}

// When it would end, if it started then. That's rounded, so that a break which starts a few seconds
// late still ends in time for the one that's booked after it.
pub fn Booking.end_from(self, lengths: Lengths, start: Moment) -> Moment {
  claim if ClockTime.of(start) is not none {
    @length(lengths) - 30s < result - start <= @length(lengths) + 30s
  }

  nearest_minute(start + @length(lengths))
}

// The booking as it is once the lengths have changed, if that mustn't shorten it.
pub fn Booking.keeping_length(self, before: Lengths, after: Lengths) -> Booking {
  claim @is_same_break(result)
  claim result.length(after) == max(@length(before), after.of(@kind))

  if @length(after) >= @length(before) { return self }
  Booking { ..self, kept_length: @length(before) }
}

// What became of an agent's latest offer. Its slot is held while it's open.
pub type Offer =
  | open(booking: Booking, accept_by: Moment)
  | accepted(booking: Booking)
  | withdrawn  // It lapsed, or was declined or recalled.
  | displaced  // A leader granted another kind of break.

pub data Running {
  booking: Booking,
  length: Duration,  // what it began with, or was lengthened to. A recall only changes `ends`.
  ends: Moment,
  recall: Recall? = none,
}

pub fn Running.new(booking: Booking, lengths: Lengths, now: Moment) -> Running {
  Running { booking, length: booking.length(lengths), ends: booking.end_from(lengths, now) }
}

// The first and the last minute in which a break may start.
pub data Window { from: Moment, to: Moment }

pub fn Window.from_now(length: Duration, now: Moment) -> Window {
  Window { from: now.round_down(1m), to: now.round_down(1m) + length }
}

pub fn Window.has(self, moment: Moment) -> Bool { @from <= moment.round_down(1m) <= @to }

// A rest has this for as long as it's shorter than it began.
pub data Recall {
  original_end: Moment,
  latest_end: Moment,  // It can be given back up to then, which is sooner if a leader recalled it.
}

pub fn nearest_minute(moment: Moment) -> Moment { (moment + 30s).round_down(1m) }

// No leader can change a rest's length.
pub fn rest_end(start: Moment) -> Moment { nearest_minute(start + Kind.rest.usual_length) }

// An agent who's recalled needs two minutes to get back to their seat.
pub fn earliest_return(now: Moment) -> Moment { nearest_minute(now + 2m) }

// An agent who's late is expected to stay away for the length of a rest, so that no rest starts in
// the hope of their return.
pub fn Running.expected_end(self, now: Moment) -> Moment {
  if now < @ends { @ends } else { rest_end(now) }
}

// A rest is last in a tie.
pub fn earliest(bookings: [Booking]) -> Booking? {
  claim (result is none) == bookings.is_empty()
  claim if result is some(first) {
    bookings.has(first) and every booking in bookings { first.start <= booking.start }
  }

  bookings.min_by(booking => (booking.start, booking.kind is :rest))
}

pub fn in_order(bookings: [Booking]) -> List<Booking> {
  claim is_permutation(result, bookings)
    and every i in 1..result.size { result[i - 1].start <= result[i].start }
  claim every booking in result { bookings.has(booking) }
  claim every booking in bookings { result.has(booking) }

  bookings.sorted_by(booking => booking.start)
}

pub spec fn protected_in(bookings: [Booking]) -> List<Booking> {
  bookings.filter(booking => booking.kind.is_protected)
}

pub proof fn dropping_rest_keeps_protected(bookings: [Booking], rest: Booking) {
  claim if rest.kind is :rest {
    protected_in(bookings.filter(other => not other.is_same_break(rest))) == protected_in(bookings)
  }
}
