// One agent's state, from when they sign in until they sign out.
import server/store
import ./breaks { Booking, Break, Kind, Offer, Recall, Running }
import ./cairo { ClockTime }
import ./rejection { Rejection }
import ./timesheet { Activity, Timesheet }

const time_to_accept = 2m

// A terminal that's silent for this long is taken for dead, so that it isn't counted as staff.
const max_silence = 5m

// When the desk starts, a silence that's shorter than this is put down to the desk's own outage.
const max_outage = 30m

// The states that a terminal reports.
pub table Work | activity: Activity {
  ready        | :ready
  call         | :call
  wrap         | :wrap
}

// A terminal may repeat a report, since it may have lost the reply.
table can_follow(from: Work, to: Work) -> Bool {
  _               | :ready => true
  :ready or :call | :call  => true
  :call or :wrap  | :wrap  => true
  _               | _      => false
}

pub type Shift {
  pub readonly work: Work,  // It stays ready during a break.
  pub readonly running: Running? = none,
  pub readonly offer: Offer? = none,
  pub readonly bookings: List<Booking> = [],  // those that have yet to start, in no order
  sheet: Timesheet,
  heard_at: Moment,
  awaited_since: Moment? = none,  // when the desk started, if it has yet to hear the terminal
}
  // Only the agent can end or give up a meal or a prayer that has been granted.
  claim every method except [give_up_break, give_up_booking, come_back] {
    keeps_protected(old self, self)
  }

  // Only these change what the agent is doing, and each first counts the time up to then.
  claim every method except [report, come_back, start_break] {
    @activity() == (old self).activity() and identical(@sheet, old @sheet)
  }

spec fn Shift.has_counted(self, before: Shift, now: Moment) -> Bool {
  identical(self, before) or identical(@sheet, before.timesheet_at(now))
}

pub spec fn Shift.began_with(self, other: Shift) -> Bool {
  @sheet.signed_in_at == other.sheet.signed_in_at
}

// A booked meal or prayer is never put off, and a running one doesn't change at all.
pub spec fn keeps_protected(before: Shift, after: Shift) -> Bool {
  (before.running?.booking.kind is not some(:meal | :prayer) or after.running == before.running)
    and every promised in before.bookings {
      promised.kind is :rest
        or (after.running is some(Running { booking, recall: none, .. })
          and booking.kind == promised.kind)
        or any kept in after.bookings {
          kept.kind == promised.kind and kept.start <= promised.start
        }
    }
}

pub Shift is store.Row {
  version = 2

  fn upgrade(take old: ShiftV1) -> Shift {
    var running: Running? = none, offer: Offer? = none, bookings = List<Booking>()
    if old.time_off is some(Break { kind, stage }) {
      match stage {
        :offered(start, accept_by) => offer = :open(Booking { kind, start }, accept_by)
        :booked(start) => {
          bookings = [Booking { kind, start }]
          offer = :accepted(Booking { kind, start })
        }

        // Its booked time wasn't kept, and only serves to tell it from the agent's other breaks.
        :running(ends, recall) => running = Running {
          booking: Booking { kind, start: ends - kind.length },
          ends,
          recall,
        }
      }
    }

    Shift {
      work: old.work,
      running,
      offer,
      bookings,
      sheet: old.sheet,
      heard_at: old.heard_at,
      awaited_since: old.awaited_since,
    }
  }
}

data ShiftV1 {
  work: Work,
  time_off: Break? = none,
  sheet: Timesheet,
  heard_at: Moment,
  awaited_since: Moment? = none,
}

pub ShiftV1 is store.Row

pub fn Shift.new(now: Moment) -> Shift {
  Shift { work: :ready, sheet: Timesheet(now), heard_at: now }
}

pub fn Shift.is_on_break(self) -> Bool { @running is not none }

fn Shift.activity(self) -> Activity { @running?.booking.kind.activity else @work.activity }

pub fn Shift.timesheet_at(self, now: Moment) -> Timesheet {
  // All the time since the last count goes to what the agent is doing.
  claim result.signed_in_at == @sheet.signed_in_at
    and result.counted_to == max(@sheet.counted_to, now)
  claim every other: Activity {
    if other != @activity() { result.time_in(other) == @sheet.time_in(other) }
  }

  var sheet = @sheet
  sheet.count(@activity(), now)
  sheet
}

// The break whose time has come, if the agent is free to take it.
pub fn Shift.due_break(self, now: Moment) -> Booking? {
  if @is_on_break() or @work is not :ready or @is_missing(now) { return none }
  breaks.earliest(@bookings.filter(booking => booking.start <= now))
}

// The last time at which the agent is known to be present. A terminal may sleep through a break.
pub fn Shift.present_until(self) -> Moment { max(@running?.ends else @heard_at, @heard_at) }

// The shift ends unless the terminal is heard before then.
pub fn Shift.deadline(self) -> Moment {
  max(@present_until(), @awaited_since else @heard_at) + max_silence
}

pub fn Shift.is_abandoned(self, now: Moment) -> Bool { now >= @deadline() }

// The agent is only still signed in because the desk was down, so nothing may rely on them.
pub fn Shift.is_missing(self, now: Moment) -> Bool {
  @awaited_since is not none and now >= @present_until() + max_silence
}

pub fn Shift.is_ahead_of(self, now: Moment) -> Bool {
  max(@heard_at, @awaited_since else now) > now
}

pub fn Shift.has_lapsed_offer(self, now: Moment) -> Bool {
  @offer is some(:open(_, accept_by)) and now >= accept_by
}

pub fn Shift.offered(self) -> Booking? {
  if @offer is some(:open(booking, _)) { booking } else { none }
}

// The breaks that are booked or on offer.
pub fn Shift.planned(self) -> List<Booking> {
  if @offered() is some(booking) { @bookings + [booking] } else { @bookings }
}

// The break that the agent's status shows.
pub fn Shift.foremost(self) -> Booking? {
  @running?.booking else @offered() else breaks.earliest(@bookings)
}

pub fn Shift.running_rest(self) -> Running? {
  if @running?.booking.kind == :rest { @running } else { none }
}

// The end of a rest that could still be given back, and its recall.
pub fn Shift.owed_rest(self, now: Moment) -> (Moment, Recall)? {
  some(Running { ends, recall: some(recall), .. }) = @running_rest() else return none
  if now < ends < recall.latest_end { (ends, recall) } else { none }
}

// ## What the agent does

pub fn Shift.hear(edit self, now: Moment) {
  @heard_at = now
  @awaited_since = none
}

pub fn Shift.report(edit self, work: Work, now: Moment) {
  claim @has_counted(old self, now)

  if @is_on_break() { fail Rejection.on_break }
  if not can_follow(@work, work) { fail Rejection.order }
  @sheet = @timesheet_at(now)
  @work = work
}

pub fn Shift.accept_offer(edit self, now: Moment) {
  if @foremost() is none or @has_lapsed_offer(now) { fail Rejection.no_offer }
  booking = @offered() else return  // It has been accepted already.
  @bookings.push(booking)
  @offer = :accepted(booking)
}

pub fn Shift.give_up_break(edit self) {
  if @is_on_break() { fail Rejection.on_break }
  if @offered() is not none { @withdraw_offer() } else { @bookings.clear() }
}

pub fn Shift.give_up_booking(edit self, kind: Kind, minute: Moment) {
  booking = @bookings.first_where(each => each.kind == kind and each.start.round_down(1m) == minute)
    else fail Rejection.no_booking
  @bookings.retain(other => other != booking)
}

pub fn Shift.come_back(edit self, now: Moment) {
  claim @has_counted(old self, now)

  if not @is_on_break() { return }
  @sheet = @timesheet_at(now)
  @running = none
}

// ## What the desk does

pub fn Shift.await_terminal(edit self, now: Moment) {
  @awaited_since = if now < @present_until() + max_outage { now } else { none }
}

// If the clock has been set back, silence is counted from now.
pub fn Shift.set_back(edit self, now: Moment) {
  @heard_at = min(@heard_at, now)
  if @awaited_since is some(start) { @awaited_since = min(start, now) }
}

// Makes way for a new request, by dropping an offer or a rest that hasn't begun.
pub fn Shift.make_way(edit self) {
  if @is_on_break() { fail Rejection.on_break }
  if @bookings.any(booking => booking.kind.is_protected) { fail Rejection.has_booking }
  @offer = none
  @bookings.clear()
}

pub fn Shift.make_offer(edit self, booking: Booking, now: Moment) {
  require not @is_on_break()

  @offer = :open(booking, breaks.nearest_minute(now + time_to_accept))
}

pub fn Shift.withdraw_offer(edit self) {
  require @offered() is not none

  @offer = :withdrawn
}

pub fn Shift.book(edit self, booking: Booking) {
  require not @is_on_break()

  @bookings.push(booking)
}

// Returns false if no break of that kind is booked.
pub fn Shift.bring_forward(edit self, kind: Kind, now: Moment) -> Bool {
  edit booked = @bookings.first_where(booking => booking.kind == kind) else return false
  booked.start = min(booked.start, now)
  true
}

pub fn Shift.start_break(edit self, now: ClockTime) {
  claim (old self).due_break(now) is some(booking)
    and @running == Running { booking, ends: booking.kind.end_from(now) }
    and booking.kind.end_from(now) - now > booking.kind.length - 30s
  claim not @is_abandoned(now)
  claim @has_counted(old self, now)

  booking = @due_break(now) else panic("only a break that's due is started")
  @sheet = @timesheet_at(now)
  @bookings.retain(other => other != booking)
  @running = Running { booking, ends: booking.kind.end_from(now) }
}

// Cuts a rest short, unless it would be over by then anyway.
pub fn Shift.recall(edit self, back_by: Moment) {
  if @running_rest() is some(rest) and back_by < rest.ends {
    recall = rest.recall else Recall { original_end: rest.ends, latest_end: rest.ends }
    @running = Running { ..rest, ends: back_by, recall }
  }
}

// Lets a recalled rest go on until then, unless it would anyway.
pub fn Shift.give_back(edit self, until: Moment) {
  some(Running { booking, ends, recall: some(recall) }) = @running_rest() else return
  if until <= ends { return }

  is_whole = until == recall.original_end
  @running = Running { booking, ends: until, recall: if is_whole { none } else { recall } }
}

// A leader's recall, which is never given back.
pub fn Shift.cancel_rest(edit self, now: Moment) {
  kind = @foremost()?.kind else fail Rejection.no_rest
  if kind.is_protected { fail Rejection.protected }
  if @is_on_break() { @recall(breaks.earliest_return(now)) } else { @make_way() }

  if @running is some(Running { booking, ends, recall: some(recall) }) {
    @running = Running { booking, ends, recall: Recall { ..recall, latest_end: ends } }
  }
}
