// One agent's state, from when they sign in until they sign out.
import server/store
import ./breaks { Break, Kind, Recall }
import ./cairo { ClockTime }
import ./rejection { Rejection }
import ./timesheet { Activity, Timesheet }

const time_to_accept = 2m

// A terminal that's silent for this long is taken for dead, so that it isn't counted as staff.
const max_silence = 5m

// When the desk starts, a silence that's shorter than this is put down to the desk's own outage.
const max_outage = 30m

// The states that a terminal reports.
pub table Work | activity: Activity {
  ready        | :ready
  call         | :call
  wrap         | :wrap
}

// A terminal may repeat a report, since it may have lost the reply.
table can_follow(from: Work, to: Work) -> Bool {
  _               | :ready => true
  :ready or :call | :call  => true
  :call or :wrap  | :wrap  => true
  _               | _      => false
}

pub type Shift {
  pub readonly work: Work,  // It stays ready during a break.
  pub readonly time_off: Break? = none,
  sheet: Timesheet,
  heard_at: Moment,
  awaited_since: Moment? = none,  // when the desk started, if it has yet to hear the terminal
}
  // Only the agent can end or give up a meal or a prayer that has been granted.
  claim every method except [give_up_break, come_back] { keeps_protected(old @time_off, @time_off) }

  // Only these change what the agent is doing, and each first counts the time up to then.
  claim every method except [report, come_back, start_break] {
    @activity() == (old self).activity() and identical(@sheet, old @sheet)
  }

spec fn Shift.has_counted(self, before: Shift, now: Moment) -> Bool {
  identical(self, before) or identical(@sheet, before.timesheet_at(now))
}

pub spec fn Shift.began_with(self, other: Shift) -> Bool {
  @sheet.signed_in_at == other.sheet.signed_in_at
}

// A booked meal or prayer is never put off, and a running one doesn't change at all.
pub spec fn keeps_protected(before: Break?, after: Break?) -> Bool {
  Break { kind, stage } = before else return true
  if kind is :rest or stage is :offered(_, _) { return true }

  kept = after else return false
  kept.kind == kind and match (stage, kept.stage) {
    (:booked(promised), :booked(start)) => start <= promised
    (:booked(_), :running(_, recall)) => recall is none
    else => kept.stage == stage
  }
}

pub Shift is store.Row

pub fn Shift.new(now: Moment) -> Shift {
  Shift { work: :ready, sheet: Timesheet(now), heard_at: now }
}

pub fn Shift.is_on_break(self) -> Bool { @time_off?.stage is some(:running(_, _)) }

fn Shift.activity(self) -> Activity {
  if @time_off is some(Break { kind, stage: :running(_, _) }) {
    kind.activity
  } else {
    @work.activity
  }
}

pub fn Shift.timesheet_at(self, now: Moment) -> Timesheet {
  // All the time since the last count goes to what the agent is doing.
  claim result.signed_in_at == @sheet.signed_in_at
    and result.counted_to == max(@sheet.counted_to, now)
  claim every other: Activity {
    if other != @activity() { result.time_in(other) == @sheet.time_in(other) }
  }

  var sheet = @sheet
  sheet.count(@activity(), now)
  sheet
}

// The kind of break whose time has come, if the agent is free to take it.
pub fn Shift.due_break(self, now: Moment) -> Kind? {
  some(Break { kind, stage: :booked(start) }) = @time_off else return none
  if start <= now and @work is :ready and not @is_missing(now) { kind } else { none }
}

// The last time at which the agent is known to be present. A terminal may sleep through a break.
pub fn Shift.present_until(self) -> Moment {
  if @time_off?.stage is some(:running(ends, _)) { max(ends, @heard_at) } else { @heard_at }
}

// The shift ends unless the terminal is heard before then.
pub fn Shift.deadline(self) -> Moment {
  max(@present_until(), @awaited_since else @heard_at) + max_silence
}

pub fn Shift.is_abandoned(self, now: Moment) -> Bool { now >= @deadline() }

// The agent is only still signed in because the desk was down, so nothing may rely on them.
pub fn Shift.is_missing(self, now: Moment) -> Bool {
  @awaited_since is not none and now >= @present_until() + max_silence
}

pub fn Shift.is_ahead_of(self, now: Moment) -> Bool {
  max(@heard_at, @awaited_since else now) > now
}

pub fn Shift.has_lapsed_offer(self, now: Moment) -> Bool {
  @time_off?.stage is some(:offered(_, accept_by)) and now >= accept_by
}

// The kind of break that's on offer, if it can still be accepted.
pub fn Shift.open_offer(self, now: Moment) -> Kind? {
  some(Break { kind, stage: :offered(_, accept_by) }) = @time_off else return none
  if now < accept_by { kind } else { none }
}

// The end of a rest that could still be given back, and its recall.
pub fn Shift.owed_rest(self, now: Moment) -> (Moment, Recall)? {
  some(Break { kind: :rest, stage: :running(ends, some(recall)) }) = @time_off else return none
  if now < ends < recall.latest_end { (ends, recall) } else { none }
}

// ## What the agent does

pub fn Shift.hear(edit self, now: Moment) {
  @heard_at = now
  @awaited_since = none
}

pub fn Shift.report(edit self, work: Work, now: Moment) {
  claim @has_counted(old self, now)

  if @is_on_break() { fail Rejection.on_break }
  if not can_follow(@work, work) { fail Rejection.order }
  @sheet = @timesheet_at(now)
  @work = work
}

pub fn Shift.accept_offer(edit self, now: Moment) {
  Break { kind, stage } = @time_off else fail Rejection.no_offer
  :offered(start, _) = stage else return  // It has been accepted already.
  if @has_lapsed_offer(now) { fail Rejection.no_offer }
  @time_off = Break { kind, stage: :booked(start) }
}

pub fn Shift.give_up_break(edit self) {
  if @is_on_break() { fail Rejection.on_break }
  @time_off = none
}

pub fn Shift.come_back(edit self, now: Moment) {
  claim @has_counted(old self, now)

  if not @is_on_break() { return }
  @sheet = @timesheet_at(now)
  @time_off = none
}

// ## What the desk does

pub fn Shift.await_terminal(edit self, now: Moment) {
  @awaited_since = if now < @present_until() + max_outage { now } else { none }
}

// If the clock has been set back, silence is counted from now.
pub fn Shift.set_back(edit self, now: Moment) {
  @heard_at = min(@heard_at, now)
  if @awaited_since is some(start) { @awaited_since = min(start, now) }
}

// Makes way for a new request, by dropping an offer or a rest that hasn't begun.
pub fn Shift.make_way(edit self) {
  match @time_off {
    some(Break { stage: :running(_, _), .. }) => fail Rejection.on_break
    some(Break { kind, stage: :booked(_) }) if kind.is_protected => fail Rejection.has_booking
    else => @time_off = none
  }
}

pub fn Shift.offer(edit self, kind: Kind, start: Moment, now: Moment) {
  require @time_off is none

  @time_off = Break { kind, stage: :offered(start, breaks.nearest_minute(now + time_to_accept)) }
}

pub fn Shift.withdraw_offer(edit self) {
  require @time_off?.stage is some(:offered(_, _))

  @time_off = none
}

pub fn Shift.book(edit self, kind: Kind, start: Moment) {
  require @time_off is none

  @time_off = Break { kind, stage: :booked(start) }
}

// Returns false if no break of that kind is booked.
pub fn Shift.bring_forward(edit self, kind: Kind, now: Moment) -> Bool {
  some(Break { kind: booked, stage: :booked(start) }) = @time_off else return false
  if booked != kind { return false }
  @time_off = Break { kind, stage: :booked(min(start, now)) }
  true
}

pub fn Shift.start_break(edit self, now: ClockTime) {
  claim (old @time_off) is some(Break { kind, stage: :booked(_) })
    and @time_off == Break { kind, stage: :running(kind.end_from(now), none) }
    and kind.end_from(now) - now > kind.length - 30s
  claim not @is_abandoned(now)
  claim @has_counted(old self, now)

  kind = @due_break(now) else panic("only a break that's due is started")
  @sheet = @timesheet_at(now)
  @time_off = Break { kind, stage: :running(kind.end_from(now), none) }
}

// Cuts a rest short, unless it would be over by then anyway.
pub fn Shift.recall(edit self, back_by: Moment) {
  if @time_off is some(Break { kind: :rest, stage: :running(ends, earlier) }) and back_by < ends {
    recall = earlier else Recall { original_end: ends, latest_end: ends }
    @time_off = Break { kind: :rest, stage: :running(back_by, recall) }
  }
}

// Lets a recalled rest go on until then, unless it would anyway.
pub fn Shift.give_back(edit self, until: Moment) {
  some(Break { kind: :rest, stage: :running(ends, some(recall)) }) = @time_off else return
  if until <= ends { return }

  is_whole = until == recall.original_end
  @time_off = Break { kind: :rest, stage: :running(until, if is_whole { none } else { recall }) }
}

// A leader's recall, which is never given back.
pub fn Shift.cancel_rest(edit self, now: Moment) {
  kind = @time_off?.kind else fail Rejection.no_rest
  if kind.is_protected { fail Rejection.protected }
  if @is_on_break() { @recall(breaks.earliest_return(now)) } else { @time_off = none }

  if @time_off?.stage is some(:running(ends, some(recall))) {
    @time_off = Break { kind, stage: :running(ends, Recall { ..recall, latest_end: ends }) }
  }
}
