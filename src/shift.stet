// One agent's state, from when they sign in until they sign out. This file has their work and their
// breaks, and silence.stet says whether their terminal is still there.
part silence, old_shifts

import server/store
import ./breaks { Booking, Kind, Lengths, Offer, Recall, Running, Window }
import ./cairo { ClockTime }
import ./rejection { Rejection }
import ./timesheet { Activity, Timesheet }

const time_to_accept = 2m

// A meal or a prayer that's due within this time isn't shortened.
const length_notice = 1h

// The states that a terminal reports.
pub table Work | activity: Activity {
  ready        | :ready
  call         | :call
  wrap         | :wrap
}

// A terminal may repeat a report, since it may have lost the reply.
table can_follow(from: Work, to: Work) -> Bool {
  _               | :ready => true
  :ready or :call | :call  => true
  :call or :wrap  | :wrap  => true
  _               | _      => false
}

pub type Shift {
  pub readonly work: Work,  // It stays ready during a break.
  pub readonly running: Running? = none,
  pub readonly offer: Offer? = none,
  pub readonly bookings: List<Booking> = [],  // those that have yet to start, in no order
  sheet: Timesheet,

  // These belong to silence.stet, which says how they combine.
  heard_at: Moment,
  outage_ended_at: Moment? = none,
  answered_at: Moment? = none,
  held_at: Moment? = none,
}
  // No two of an agent's breaks have the same kind and time.
  // allow(slow-guard): an agent has only a few bookings.
  claim every i, booking in @bookings {
    not booking.is_same_break(@running?.booking)
      and every earlier in 0..i { not booking.is_same_break(@bookings[earlier]) }
  }

  claim if @offer is some(:open(booking, _)) {
    not booking.is_same_break(@running?.booking)
      and every other in @bookings { not booking.is_same_break(other) }
  }

  // A rest never runs into its agent's meal or prayer, even if it's given back.
  claim if @running is some(rest) and rest.booking.kind is :rest {
    (every booking in @bookings { ends_before(rest, booking) })
      and if @offer is some(:open(booking, _)) { ends_before(rest, booking) }
  }

  // An offer that's lost stays so until there's a new one.
  claim every method except [make_offer] {
    if (old self).has_lost_offer() { @has_lost_offer() }
  }

  // Only these change what the agent is doing, and each first counts the time up to then.
  claim every method except [report, come_back, start_break] {
    @activity() == (old self).activity() and identical(@sheet, old @sheet)
  }

spec fn ends_before(rest: Running, other: Booking) -> Bool {
  other.kind is :rest or max(rest.ends, rest.recall?.latest_end else rest.ends) <= other.start
}

spec fn Shift.has_counted(self, before: Shift, now: Moment) -> Bool {
  identical(self, before) or identical(@sheet, before.timesheet_at(now))
}

pub spec fn Shift.began_with(self, other: Shift) -> Bool {
  @sheet.signed_in_at == other.sheet.signed_in_at
}

// The same meal or prayer is running, and ends no sooner. The shifts are otherwise the same.
pub spec fn Shift.has_longer_break_than(self, before: Shift) -> Bool {
  before.running is some(was)
    and was.booking.kind is not :rest
    and @running is some(longer)
    and longer.booking == was.booking
    and longer.ends >= was.ends
    and identical(self, Shift { ..before, running: longer })
}

pub fn Shift.new(now: Moment) -> Shift {
  Shift { work: :ready, sheet: Timesheet(now), heard_at: now }
}

pub fn Shift.is_on_break(self) -> Bool { @running is not none }

fn Shift.activity(self) -> Activity { @running?.booking.kind.activity else @work.activity }

pub fn Shift.timesheet_at(self, now: Moment) -> Timesheet {
  // All the time since the last count goes to what the agent is doing.
  claim result.signed_in_at == @sheet.signed_in_at
    and result.counted_to == max(@sheet.counted_to, now)
  claim every other: Activity {
    if other != @activity() { result.time_in(other) == @sheet.time_in(other) }
  }

  var sheet = @sheet
  sheet.count(@activity(), now)
  sheet
}

// The break that's next, if its time has come and the agent is free to take it. A rest waits for
// any meal or prayer that it would run into.
pub fn Shift.due_break(self, now: Moment) -> Booking? {
  claim if result is some(due) {
    @bookings.has(due) and due.start <= now and @running is none and not @is_missing_or_held(now)
  }

  // Meals and prayers go first, by booked time.
  claim every booking in @bookings {
    if booking.kind is not :rest
        and booking.start <= now
        and @running is none
        and @work is :ready
        and not @is_missing_or_held(now)
        and ClockTime.of(now) is not none {
      result is some(due) and due.kind is not :rest and due.start <= booking.start
    }
  }

  if @is_on_break() or @work is not :ready or @is_missing_or_held(now) { return none }

  can_rest = @planned().all(each => each.kind is :rest or each.start >= breaks.rest_end(now))
  breaks.earliest(
    @bookings.filter(each => each.start <= now and (can_rest or each.kind.is_protected))
  )
}

pub fn Shift.has_lapsed_offer(self, now: Moment) -> Bool {
  @offer is some(:open(_, accept_by)) and now >= accept_by
}

// Plain CANCEL may still be meant for such an offer, so it gives up no booking.
pub fn Shift.has_lost_offer(self) -> Bool { @offer is some(:withdrawn | :displaced) }

pub fn Shift.offered(self) -> Booking? {
  if @offer is some(:open(booking, _)) { booking } else { none }
}

// The breaks that are booked or on offer.
pub fn Shift.planned(self) -> List<Booking> {
  claim breaks.protected_in(result) == @protected()

  if @offered() is some(booking) { @bookings + [booking] } else { @bookings }
}

// The meals and prayers that are booked or on offer.
pub spec fn Shift.protected(self) -> List<Booking> {
  booked = breaks.protected_in(@bookings)
  if @offer is some(:open(booking, _)) and booking.kind is not :rest {
    booked + [booking]
  } else {
    booked
  }
}

// The agent's booked or running break of that kind and time, with any length that it has kept.
fn Shift.find(self, booking: Booking) -> Booking? {
  if booking.is_same_break(@running?.booking) { return @running?.booking }
  @bookings.first_where(each => booking.is_same_break(each))
}

pub spec fn Shift.has_break(self, booking: Booking) -> Bool {
  @bookings.has(booking) or @running?.booking == booking
}

// The first of that kind that's booked for a minute of the window. An overdue one counts as for
// now.
pub fn Shift.booked_in(self, window: Window, kind: Kind, now: Moment) -> Booking? {
  claim if result is some(first) {
    @bookings.has(first) and first.kind == kind and window.has(max(first.start, now))
  }

  claim every booking in @bookings {
    if booking.kind == kind and window.has(max(booking.start, now)) {
      result is some(first) and first.start <= booking.start
    }
  }

  breaks.earliest(@bookings.filter(each => each.kind == kind and window.has(max(each.start, now))))
}

// The break that the agent's status shows.
pub fn Shift.foremost(self) -> Booking? {
  @running?.booking else @offered() else breaks.earliest(@bookings)
}

pub fn Shift.running_rest(self) -> Running? {
  if @running?.booking.kind == :rest { @running } else { none }
}

// The end of a rest that could still be given back, and its recall.
pub fn Shift.owed_rest(self, now: Moment) -> (Moment, Recall)? {
  some(Running { ends, recall: some(recall), .. }) = @running_rest() else return none
  if now < ends < recall.latest_end { (ends, recall) } else { none }
}

// ## What the agent does

pub fn Shift.report(edit self, work: Work, now: Moment) {
  claim @has_counted(old self, now)

  if @is_on_break() { fail Rejection.on_break }
  if not can_follow(@work, work) { fail Rejection.order }
  @sheet = @timesheet_at(now)
  @work = work
}

// Returns the break that's accepted, or that was already.
pub fn Shift.accept_offer(edit self, now: Moment) -> Booking {
  // A displaced offer is lost too, but isn't refused: the reply can show what was granted instead.
  if @offer == :withdrawn or @has_lapsed_offer(now) { fail Rejection.no_offer }
  if @offered() is some(booking) {
    @bookings.push(booking)
    @offer = :accepted(booking)
  }

  if @offer is some(:accepted(booking)) and @find(booking) is some(accepted) { return accepted }

  // A break that was granted at once needed no offer.
  @running?.booking
    else breaks.earliest(@bookings.filter(each => each.start <= now))
    else fail Rejection.no_offer
}

// Gives up the offer, or else the only booking, unless the agent may mean an offer that's gone.
pub fn Shift.give_up_break(edit self) {
  if @is_on_break() { fail Rejection.on_break }

  if @offered() is not none {
    @offer = :withdrawn
  } else if @bookings.size > 1 or (@bookings.size == 1 and @has_lost_offer()) {
    fail Rejection.several
  } else {
    @bookings.clear()
  }
}

pub fn Shift.give_up_booking(edit self, kind: Kind, minute: Moment) {
  booking = @bookings.first_where(each => each.kind == kind and each.start.round_down(1m) == minute)
    else fail Rejection.no_booking
  @bookings.retain(other => not other.is_same_break(booking))
}

pub fn Shift.come_back(edit self, now: Moment) {
  claim @has_counted(old self, now)

  if not @is_on_break() { return }
  @sheet = @timesheet_at(now)
  @running = none
}

// ## What the desk does

// allow(slow-guard): an agent has only a few bookings.
pub fn Shift.make_offer(edit self, booking: Booking, now: Moment) {
  require not @is_on_break() and @find(booking) is none

  @offer = :open(booking, breaks.nearest_minute(now + time_to_accept))
}

pub fn Shift.withdraw_lapsed_offer(edit self, now: Moment) {
  if @has_lapsed_offer(now) { @offer = :withdrawn }
}

// allow(slow-guard): an agent has only a few bookings.
pub fn Shift.book(edit self, booking: Booking) {
  require not @is_on_break() and @find(booking) is none and not booking.is_same_break(@offered())

  @bookings.push(booking)
}

pub fn Shift.replace_offer(edit self, booking: Booking) {
  claim @bookings.has(booking)

  if @offered() is some(offered) {
    @offer = if offered.kind == booking.kind { none } else { :displaced }
  }

  @book(booking)
}

pub fn Shift.bring_forward(edit self, booking: Booking, now: Moment) {
  claim @offer == old @offer
  claim every other in old @bookings { other.is_same_break(booking) or @bookings.has(other) }
  claim @bookings.has(Booking { ..booking, start: min(booking.start, now) })

  @bookings.retain(other => not other.is_same_break(booking))
  @book(Booking { ..booking, start: min(booking.start, now) })
}

pub fn Shift.start_break(edit self, lengths: Lengths, now: ClockTime) {
  claim (old self).due_break(now) is some(booking)
    and @running == Running(booking, lengths, now)
    and booking.end_from(lengths, now) - now > booking.length(lengths) - 30s
  claim not @is_abandoned(now)
  claim @offer == old @offer
    and every other: Booking { @has_break(other) == (old @bookings).has(other) }
  claim if @running_rest() is not none { @protected() == (old self).protected() }
  claim @has_counted(old self, now)

  booking = @due_break(now) else panic("only a break that's due is started")
  proof breaks.dropping_rest_keeps_protected(@bookings, booking)
  @sheet = @timesheet_at(now)
  @bookings.retain(other => not other.is_same_break(booking))
  @running = Running(booking, lengths, now)
}

// The offer, and each booking that's near or overdue, loses no time as the lengths change.
pub fn Shift.keep_lengths(edit self, before: Lengths, after: Lengths, now: Moment) {
  if @offer is some(:open(booking, accept_by)) {
    @offer = :open(booking.keeping_length(before, after), accept_by)
  }

  @bookings = @bookings.map(each => {
    if each.start <= now + length_notice { each.keeping_length(before, after) } else { each }
  })
}

// Gives a running break any extra time that it doesn't have yet. That doesn't save a shift which
// silence has already ended, though the timer has yet to notice.
pub fn Shift.lengthen_break(edit self, lengths: Lengths, now: Moment) {
  claim identical(self, old self) or @has_longer_break_than(old self)

  running = @running else return
  length = lengths.of(running.booking.kind)
  if running.booking.kind.is_protected and length > running.length and not @is_abandoned(now) {
    @running = Running { ..running, length, ends: running.ends + (length - running.length) }
  }
}

// Cuts a rest short, unless it would be over by then anyway.
pub fn Shift.recall(edit self, back_by: Moment) {
  if @running_rest() is some(rest) and back_by < rest.ends {
    recall = rest.recall else Recall { original_end: rest.ends, latest_end: rest.ends }
    @running = Running { ..rest, ends: back_by, recall }
  }
}

// Lets a recalled rest go on until then, unless it would anyway.
pub fn Shift.give_back(edit self, until: Moment) {
  proved require if @running is some(Running { ends, recall: some(recall), .. }) {
    until <= max(ends, recall.latest_end)
  }

  rest = @running_rest() else return
  recall = rest.recall else return
  if until <= rest.ends { return }

  is_whole = until == recall.original_end
  @running = Running { ..rest, ends: until, recall: if is_whole { none } else { recall } }
}

// A leader's recall, of the running break or else the earliest rest. It's never given back.
pub fn Shift.cancel_rest(edit self, now: Moment) {
  @withdraw_lapsed_offer(now)
  if @is_on_break() { @recall_for_good(now) } else { @drop_earliest_rest() }
}

fn Shift.drop_earliest_rest(edit self) {
  if @foremost() is none { fail Rejection.no_rest }

  rest =
    breaks.earliest(@planned().filter(each => each.kind is :rest)) else fail Rejection.protected
  if rest.is_same_break(@offered()) {
    @offer = :withdrawn
  } else {
    @bookings.retain(other => not other.is_same_break(rest))
  }
}

fn Shift.recall_for_good(edit self, now: Moment) {
  if @running_rest() is none { fail Rejection.protected }

  @recall(breaks.earliest_return(now))
  if @running is some(rest) and rest.recall is some(recall) {
    @running = Running { ..rest, recall: Recall { ..recall, latest_end: rest.ends } }
  }
}
