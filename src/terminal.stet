// A terminal's commands. Each edits a draft of the State, which is discarded if it's rejected.
import ./breaks { Booking, Kind, Window }
import ./cairo { ClockTime }
import ./length_rule
import ./names { Name }
import ./protected_rule
import ./protocol { TerminalCommand }
import ./rejection { Rejection }
import ./reports
import ./rest_rule
import ./schedule
import ./settling
import ./shift { Shift }
import ./state { State }

pub type Reply = status(Text) | listing(Text)

pub fn Reply.text(self) -> Text {
  match self {
    :status(status) => "OK {status}"
    :listing(text) => text
  }
}

pub fn run(edit state: State, name: Name, command: TerminalCommand, now: ClockTime) -> Reply {
  // A rest that starts or is given back fits, and keeps to its limit.
  claim if succeeds { rest_rule.limits_hold(old state, state, now) }
  claim if succeeds { rest_rule.new_rests_fit(old state, state, now) }

  // If the agent is leaving, or has asked to, a rest that relied on them is recalled.
  claim if succeeds and command is :sign_out | :request(_) | :book(_, _, _) {
    rest_rule.running_rests_fit(state, now)
  }

  // A break is only given up or ended by its own agent, and only the one that they mean.
  claim every agent: Name {
    every booking: Booking {
      if not (agent == name and may_end(command, (old state).shifts.row(name), booking, now)) {
        protected_rule.is_break_kept(
          (old state).shifts.row(agent),
          state.shifts.row(agent),
          booking,
          now,
        )
      }
    }
  }

  // An offer of a meal or a prayer is only ended by its own agent's SIGNOUT, CANCEL or REQUEST.
  claim every agent: Name {
    if not (agent == name and command is :sign_out | :cancel | :request(_)) {
      protected_rule.offer_stands((old state).shifts.row(agent), state.shifts.row(agent), now)
    }
  }

  // Declining an offer leaves it withdrawn, so a second CANCEL can't end a booking either.
  claim if succeeds and command is :cancel and (old state).shifts.row(name)?.offered() is not none {
    state.shifts.row(name)?.offer == :withdrawn
  }

  // A meal or a prayer that's asked for is granted, whatever the demand and the mode.
  claim if command is :request(kind)
      and kind is :meal | :prayer
      and protected_rule.is_free_for(old state, name, kind, now) {
    succeeds and protected_rule.is_granted(state.shifts.row(name), kind, now)
  }

  // Whatever else the agent holds, one isn't refused for demand or the mode.
  claim if command is :request(:meal | :prayer) | :book(:meal | :prayer, _, _) {
    not (fails Rejection.no_room) and not (fails Rejection.override)
  }

  // One that's due starts as soon as its agent is ready.
  claim if succeeds { not protected_rule.is_overdue(state.shifts.row(name), now) }

  // It has the length that a leader set, which no terminal can change.
  claim if succeeds { length_rule.all_start_as_set(old state, state, now) }
  claim state.lengths == (old state).lengths

  is_unsettled = hear(edit state, name, now)
  concerned = apply(edit state, name, command, now)
  is_break_due = state.shifts.get(name)?.due_break(now) is not none
  if is_unsettled or is_break_due or changes_staffing(command) { settling.settle(edit state, now) }

  if command is :times { return :listing(reports.times(state, name, now)) }
  if command is :plan { return :listing(reports.plan(state, [name])) }
  :status(reports.status(state, name, concerned))
}

// Returns the break that the reply should show, if the command asked for one.
fn apply(edit state: State, name: Name, command: TerminalCommand, now: ClockTime) -> Booking? {
  proved require if state.shifts.row(name) is some(shift) { shift.was_heard_at(now) }
  spec before = (old state).shifts.row(name)
  claim every other: Name {
    if other != name { state.shifts.row(other) == (old state).shifts.row(other) }
  }

  claim if command is :back {
    has_ended_break(before, state.shifts.row(name))
  } else {
    rest_rule.has_no_new_rest(old state, state)
  }

  claim every booking: Booking {
    may_end(command, before, booking, now)
      or protected_rule.is_break_kept(before, state.shifts.row(name), booking, now)
  }

  claim if succeeds and command is :cancel and before?.offer is some(:open(_, _) | :withdrawn) {
    state.shifts.row(name) is some(shift) and shift.offer == :withdrawn and shift.was_heard_at(now)
  }

  claim command is :sign_out | :cancel | :request(_)
    or protected_rule.offer_stands(before, state.shifts.row(name), now)
  claim if command is :request(kind)
      and kind.is_protected
      and protected_rule.is_free_for(old state, name, kind, now) {
    succeeds and protected_rule.is_granted(state.shifts.row(name), kind, now)
  }

  var concerned: Booking? = none
  match command {
    :sign_in => if not state.shifts.has(name) { state.shifts.insert(name, Shift(now)) }
    :sign_out => state.end_shift(name, now)
    :report(work) => state.edit_shift(name, shift => shift.report(work, now))
    :request(kind) => concerned = schedule.request(edit state, name, kind, now)
    :book(kind, from, to) => {
      window = Window { from: from.moment(now), to: to.moment(now) }
      concerned = schedule.book(edit state, name, kind, window, now)
    }
    :accept => state.edit_shift(name, shift => { concerned = shift.accept_offer(now) })
    :cancel => state.edit_shift(name, shift => shift.give_up_break())
    :cancel_booking(kind, start) =>
      state.edit_shift(name, shift => shift.give_up_booking(kind, start.moment(now)))
    :back => state.edit_shift(name, shift => shift.come_back(now))
    :status | :times | :plan => {}
  }

  concerned
}

spec fn has_ended_break(before: Shift?, after: Shift?) -> Bool {
  back = after else return true
  not back.is_on_break() and if before?.running is some(ended) { not back.has_break(ended.booking) }
}

// CANCEL gives up a break that hasn't begun, and BACK ends one that has. Plain CANCEL may be meant
// for the agent's latest offer, unless they took that.
spec fn may_end(command: TerminalCommand, current: Shift?, booking: Booking, now: Moment) -> Bool {
  match command {
    :sign_out => true
    :back => current?.running?.booking == booking
    :cancel => current is some(shift)
      and not shift.is_on_break()
      and shift.bookings.size == 1
      and shift.offer is none | some(:accepted(_))
    :cancel_booking(kind, minute) => current is some(shift)
      and shift.bookings.has(booking)
      and booking.kind == kind
      and booking.start.round_down(1m) == minute.moment(now)
    else => false
  }
}

// Returns whether staffing has changed, as it has if the agent was missing, or if their shift or
// their offer had expired and the timer had yet to notice.
fn hear(edit state: State, name: Name, now: ClockTime) -> Bool {
  claim rest_rule.has_no_new_rest(old state, state)
  claim protected_rule.all_are_kept(old state, state, now)
  claim protected_rule.all_offers_stand(old state, state, now)
  claim protected_rule.has_same_breaks((old state).shifts.row(name), state.shifts.row(name))
  claim protected_rule.offers_only_lapse(old state, state)
  claim every kind: Kind {
    if protected_rule.is_free_for(old state, name, kind, now) {
      protected_rule.is_free_for(state, name, kind, now)
    }
  }

  shift = state.shifts.get(name) else return false

  was_missing = shift.is_missing(now)
  has_expired = shift.is_abandoned(now) or shift.has_lapsed_offer(now)

  // No break may start yet, or a BACK or a CANCEL would find one that its agent hasn't seen begin.
  if has_expired { settling.drop_expired(edit state, now) }
  _ = state.shifts.update(name, current => current.hear(now))
  was_missing or has_expired
}

// Settling looks at the whole floor, so the commonest commands skip it.
table changes_staffing(command: TerminalCommand) -> Bool {
  :report(_) or :status or :times or :plan => false
  _                                        => true
}
