// Decides when breaks are taken.
import ./breaks { Booking, KeptMinutes, Kind, Length, Window }
import ./cairo { ClockTime }
import ./cover { Cover }
import ./floor { Floor }
import ./names { Name }
import ./outlook { Slot, Span }
import ./protected_rule
import ./rejection { Rejection }
import ./rest_rule
import ./shift { Shift }
import ./state { State }

// These only limit BOOK.
const max_window = 4h
const max_ahead = 12h
const max_bookings = 6

// Books a break for now, or offers a later time. Breaks that others have been offered or have
// booked count as absences, so a slot is only given away to a meal or a prayer that fits nowhere.
// Returns the break that answers the request.
pub fn request(edit state: State, name: Name, kind: Kind, now: ClockTime) -> Booking {
  claim rest_rule.has_no_new_rest(old state, state)
  claim protected_rule.all_are_kept(old state, state, now)
  claim every other: Name {
    if other != name { state.shifts.row(other) == (old state).shifts.row(other) }
  }

  claim if kind.is_protected and protected_rule.is_free_for(old state, name, kind, now) {
    succeeds and protected_rule.is_granted(state.shifts.row(name), kind, now)
  }

  // Asking again for the same kind of break keeps the agent's place.
  window = Window.from_now(kind.max_wait, now)
  if state.shifts.get(name) is some(shift) {
    if shift.running?.booking is some(running) and running.kind == kind { return running }
    if shift.offered() is some(offered) and offered.kind == kind { return offered }
    if shift.booked_in(window, kind, now) is some(booked) { return booked }
  }

  asking = free_to_ask(state, name, kind)
  booking = choose_time(state, name, kind, window, asking.bookings, now)
  state.edit_shift(name, shift => {
    shift.make_offer(booking, now)
    if booking.start == now { _ = shift.accept_offer(now) }
  })

  booking
}

// Books a break to start in the window, and returns it.
pub fn book(edit state: State, name: Name, kind: Kind, window: Window, now: ClockTime) -> Booking {
  claim rest_rule.has_no_new_rest(old state, state)
  claim protected_rule.all_are_kept(old state, state, now)
  claim protected_rule.all_offers_stand(old state, state, now)

  Window { from, to } = window
  if not (now.round_down(1m) <= from <= to <= min(from + max_window, now + max_ahead)) {
    fail Rejection.bad_period
  }

  // A terminal that lost the reply may ask again, even if the break began at once.
  if state.shifts.get(name) is some(shift) {
    if shift.running?.booking is some(running) and running.kind == kind and window.has(now) {
      return running
    }

    if shift.booked_in(window, kind, now) is some(booked) { return booked }
  }

  asking = free_to_ask(state, name, kind)
  if asking.bookings.size >= max_bookings { fail Rejection.plan_full }

  booking = choose_time(state, name, kind, window, asking.planned(), now)
  state.edit_shift(name, shift => shift.book(booking))
  booking
}

// Returns the agent's shift, if they may ask for a new break of that kind.
fn free_to_ask(state: State, name: Name, kind: Kind) -> Shift {
  if state.demand.is_overridden and not kind.is_protected { fail Rejection.override }

  shift = state.shift_of(name)
  if shift.is_on_break() { fail Rejection.on_break }
  shift
}

// Books a break for now, on a leader's word. Even then, a rest has to fit.
pub fn grant(edit state: State, name: Name, kind: Kind, now: ClockTime) {
  claim rest_rule.has_no_new_rest(old state, state)
  claim protected_rule.all_offers_stand(old state, state, now)
  claim every other: Name {
    if other != name { state.shifts.row(other) == (old state).shifts.row(other) }
  }

  claim every booking: Booking {
    protected_rule.is_break_kept((old state).shifts.row(name), state.shifts.row(name), booking, now)
      or (booking.kind == kind
        and protected_rule.is_brought_forward(
          (old state).shifts.row(name),
          state.shifts.row(name),
          booking,
          now,
        ))
  }

  state.edit_shift(name, shift => shift.withdraw_lapsed_offer(now))
  current = state.shift_of(name)
  if current.is_on_break() { fail Rejection.on_break }
  if current.offered()?.kind is some(offered) and offered.is_protected and offered != kind {
    fail Rejection.has_offer
  }

  booked = current.booked_in(Window.from_now(kind.max_wait, now), kind, now)
  if kind.is_protected and booked?.start is some(start) and start <= now { return }

  prove if booked is some(first) { protected_rule.is_next_of_kind(current, first) }
  replaced = booked else current.offered()
  others = current.planned().filter(other => replaced != other)
  kept_minutes = if replaced is some(same) and same.kind == kind { same.kept_minutes } else { 0 }
  booking = choose_time(state, name, kind, Window.from_now(0s, now), others, now, kept_minutes)
  prove booking == Booking { kind, start: now, kept_minutes }
  state.edit_shift(name, shift => {
    if booked is some(later) {
      shift.bring_forward(later, now)
    } else {
      shift.replace_offer(booking)
    }
  })

  prove protected_rule.offer_stands((old state).shifts.row(name), state.shifts.row(name), now)
}

// Sets the length of meals or prayers. One that's running, on offer or near gets any extra time,
// but isn't cut short.
pub fn set_length(edit state: State, length: Length, now: ClockTime) {
  claim rest_rule.has_no_new_rest(old state, state)
  claim every name: Name { protected_rule.follows_lengths(old state, state, name, now) }

  before = state.lengths
  state.lengths.set(length)
  names = state.shifts.all().keys()
  for done, name in names {
    invariant every other: Name {
      if names[..done].has(other) {
        protected_rule.follows_lengths(old state, state, other, now)
      } else {
        state.shifts.row(other) == (old state).shifts.row(other)
      }
    }

    _ = state.shifts.update(name, shift => {
      shift.keep_lengths(before, state.lengths, now)
      shift.lengthen_break(state.lengths, now)
    })
  }
}

// Finds the best start in the window that's clear of `others`, which are the agent's own breaks.
fn choose_time(
  state: State,
  name: Name,
  kind: Kind,
  window: Window,
  others: [Booking],
  now: ClockTime,
  kept_minutes: KeptMinutes = 0,
) -> Booking {
  proved require now.round_down(1m) <= window.from <= window.to <= now + 24h
  claim if succeeds {
    result.kind == kind
      and result.kept_minutes == kept_minutes
      and now <= result.start <= max(window.to, now)
  }

  claim if kind.is_protected { succeeds or fails Rejection.has_booking }
  claim if kind.is_protected
      and window.from <= now
      and (every other in others {
        other.kind is :rest or other.start >= state.lengths.at_least(kept_minutes).end_of(kind, now)
      }) {
    succeeds
  }

  var taken = floor.protected_absences(others, now, state.lengths, now)
  if not kind.is_protected { taken += floor.rest_absences(others, now) }

  lengths = state.lengths.at_least(kept_minutes)
  var spans = List<Span>()
  for minute in floor.minute_of(window.from, now)..floor.minute_of(window.to, now) + 1 {
    invariant every clear in spans { 0 <= clear.from < minute }
    invariant if window.from <= now
        and minute > 0
        and (every own in taken { own.from >= floor.minute_of(lengths.end_of(kind, now), now) }) {
      not spans.is_empty()
    }

    span = Span {
      from: minute,
      to: floor.minute_of(lengths.end_of(kind, floor.start_of(minute, now)), now),
    }

    if not taken.any(own => own.overlaps(span)) { spans.push(span) }
  }

  if spans.is_empty() { fail Rejection.has_booking }
  slot = best_slot(state, name, kind, spans, now)
  if slot.harm > 0 and not kind.is_protected { fail Rejection.no_room }
  Booking { kind, start: floor.start_of(slot.start, now), kept_minutes }
}

fn best_slot(state: State, name: Name, kind: Kind, spans: [Span], now: ClockTime) -> Slot {
  require not spans.is_empty()
  claim any span in spans { span.from == result.start }

  present = Floor(state, now)
  agent =
    present.members.find_where(member => member.name == name) else panic("the agent is signed in")
  var firm = present.outlook(state.demand, floor.start_of(spans[spans.size - 1].to, now))
  firm.absences[agent].clear()
  var with_rests = copy firm
  for other, member in present.members {
    if other != agent {
      with_rests.absences[other] += floor.rest_absences(member.shift.planned(), now)
    }
  }

  slot = with_rests.best_slot(agent, spans)
  if slot.harm == 0 or not kind.is_protected { return slot }

  // The break goes ahead anyway, and a rest that hasn't begun would wait for it.
  firm.best_slot(agent, spans)
}

// Gives the terminals time to reconnect, and settles the desk. Call it as an outage ends, which is
// when the desk starts or can save again.
pub fn resume(edit state: State, now: ClockTime) {
  claim rest_rule.new_rests_fit(old state, state, now) and rest_rule.running_rests_fit(state, now)
  claim rest_rule.limits_hold(old state, state, now)
  claim state.lengths == (old state).lengths
    and protected_rule.all_start_as_set(old state, state, now)
  claim every name: Name {
    protected_rule.rides_out((old state).shifts.row(name), state.shifts.row(name), now)
  }

  names = state.shifts.all().keys()
  for done, name in names {
    invariant every other: Name {
      protected_rule.has_same_breaks((old state).shifts.row(other), state.shifts.row(other))
    }

    invariant every i in done..names.size {
      state.shifts.row(names[i]) == (old state).shifts.row(names[i])
    }

    invariant every i in 0..done {
      protected_rule.rides_out((old state).shifts.row(names[i]), state.shifts.row(names[i]), now)
    }

    _ = state.shifts.update(name, shift => shift.excuse_outage(now))
  }

  settle(edit state, now)
}

// Keeps in those who may only seem silent because the desk is that far behind with its lines.
pub fn hold_shifts(edit state: State, lag: Duration, now: ClockTime) {
  claim every name: Name {
    protected_rule.is_kept_in((old state).shifts.row(name), state.shifts.row(name), lag, now)
  }

  shifts = state.shifts.all().to_list()
  for done, (name, shift) in shifts {
    invariant every other: Name {
      protected_rule.has_only_gained_time((old state).shifts.row(other), state.shifts.row(other))
    }

    invariant every i in done..shifts.size { state.shifts.row(shifts[i].0) == shifts[i].1 }
    invariant every i in 0..done {
      protected_rule.is_kept_in(shifts[i].1, state.shifts.row(shifts[i].0), lag, now)
    }

    if shift.is_abandoned(now) and now - lag < shift.silence().send_by {
      _ = state.shifts.update(name, edited => edited.hold(now))
    }
  }
}

// Counts each of these agents' silence from when the desk answered them, and settles it.
pub fn excuse_waits(edit state: State, late_answers: Map<Name, Moment>, now: ClockTime) {
  claim rest_rule.new_rests_fit(old state, state, now) and rest_rule.running_rests_fit(state, now)
  claim rest_rule.limits_hold(old state, state, now)
  claim protected_rule.all_are_kept(old state, state, now)
  claim protected_rule.all_offers_stand(old state, state, now)
  claim state.lengths == (old state).lengths
    and protected_rule.all_start_as_set(old state, state, now)
  claim every name, answered_at in late_answers {
    protected_rule.is_excused(
      (old state).shifts.row(name),
      state.shifts.row(name),
      answered_at,
      now,
    )
  }

  for name, answered_at in late_answers {
    invariant every other: Name {
      protected_rule.has_only_gained_time((old state).shifts.row(other), state.shifts.row(other))
    }

    invariant every other, at in late_answers {
      _rest.has(other)
        or protected_rule.is_excused(
          (old state).shifts.row(other),
          state.shifts.row(other),
          at,
          now,
        )
    }

    _ = state.shifts.update(name, shift => shift.excuse_wait(answered_at, now))
  }

  settle(edit state, now)
}

// Does all that's due. Call it after any change that may affect staffing.
pub fn settle(edit state: State, now: ClockTime) {
  claim rest_rule.new_rests_fit(old state, state, now) and rest_rule.running_rests_fit(state, now)
  claim rest_rule.limits_hold(old state, state, now)
  claim protected_rule.all_are_settled_fairly(old state, state, now)
  claim every name: Name { not protected_rule.is_overdue(state.shifts.row(name), now) }

  drop_expired(edit state, now)
  start_protected(edit state, now)
  settle_rests(edit state, now)
  state.shortfalls.record(Floor(state, now).gaps(state.demand), now)
}

// Ends the shifts whose terminals have gone silent, and the offers that have lapsed.
pub fn drop_expired(edit state: State, now: ClockTime) {
  claim rest_rule.has_no_new_rest(old state, state)
  claim protected_rule.all_are_settled_fairly(old state, state, now)
  claim every name: Name {
    protected_rule.has_same_breaks((old state).shifts.row(name), state.shifts.row(name))
  }

  claim protected_rule.offers_only_lapse(old state, state)

  shifts = state.shifts.all().to_list()
  for done, (name, shift) in shifts {
    invariant protected_rule.offers_only_lapse(old state, state)
    invariant protected_rule.all_are_settled_fairly(old state, state, now)
    invariant every i in done..shifts.size { state.shifts.row(shifts[i].0) == shifts[i].1 }

    if shift.has_future_contact(now) {
      _ = state.shifts.update(name, edited => edited.set_contact_back(now))
    }

    if shift.is_abandoned(now) {
      state.end_shift(name, shift.silence().present_until)
    } else if shift.has_lapsed_offer(now) {
      _ = state.shifts.update(name, edited => edited.withdraw_lapsed_offer(now))
    }
  }
}

// Starts the meals and prayers that are due, whatever the staffing.
fn start_protected(edit state: State, now: ClockTime) {
  claim rest_rule.has_no_new_rest(old state, state)
  claim protected_rule.all_are_settled_fairly(old state, state, now)
  claim every name: Name { not protected_rule.is_overdue(state.shifts.row(name), now) }

  shifts = state.shifts.all().to_list()
  for done, (name, shift) in shifts {
    invariant protected_rule.all_are_settled_fairly(old state, state, now)
    invariant every i in done..shifts.size { state.shifts.row(shifts[i].0) == shifts[i].1 }
    invariant every i in 0..done {
      not protected_rule.is_overdue(state.shifts.row(shifts[i].0), now)
    }

    if shift.due_break(now) is some(due) and due.kind.is_protected {
      _ = state.shifts.update(name, edited => edited.start_break(state.lengths, now))
    }
  }
}

// Gives out the room that protected breaks leave: first to the rests that are running, then to
// those that were cut short, and then to those that are due. It starts from an outlook that has as
// little rest in it as possible.
fn settle_rests(edit state: State, now: ClockTime) {
  claim rest_rule.new_rests_fit(old state, state, now) and rest_rule.running_rests_fit(state, now)
  claim rest_rule.limits_hold(old state, state, now)
  claim protected_rule.all_are_settled_fairly(old state, state, now)
  claim protected_rule.none_became_overdue(old state, state, now)

  present = Floor(state, now)
  earliest_return = breaks.earliest_return(now)
  var expected = present.outlook(state.demand, breaks.rest_end(now))
  spec planned = expected
  var running = List<(Moment, Size)>(), due = List<(Moment, Size)>()
  for agent, member in present.members {
    invariant rest_rule.has_least_rest(expected, planned, present, agent)
    invariant rest_rule.has_found_rests(running, due, present, agent)

    if member.shift.due_break(now) is some(Booking { kind: :rest, start, .. }) {
      due.push((start, agent))
    }

    if member.shift.running_rest() is some(rest) and rest.ends > earliest_return {
      var recalled = copy member.shift
      recalled.recall(earliest_return)
      expected.absences[agent] = floor.firm_absences(recalled, present.lengths, now)
      running.push((rest.ends, agent))
    }
  }

  owed = owed_in_order(present)
  if running.is_empty() and owed.is_empty() and due.is_empty() { return }
  var covers = expected.covers()
  spec best = covers
  prove rest_rule.are_best(best, expected, present, state.demand)

  // If someone has to be recalled, it's whoever has the least of their rest left.
  running.sort()
  for left, (_, agent) in reverse running {
    invariant protected_rule.all_are_settled_fairly(old state, state, now)
    invariant protected_rule.none_became_overdue(old state, state, now)
    invariant rest_rule.has_same_agents_and_demand(old state, state)
    invariant rest_rule.only_rests_changed(present, state) and rest_rule.lose_nothing(covers, best)
    invariant every other, member in present.members {
      rest_rule.leave_out(covers, other, member.name, state, now)
        or any i in 0..left { running[i].1 == other }
    }

    name = present.members[agent].name
    proof rest_rule.notice_is_left_out(state, present, expected, best, covers, agent)
    keep_or_recall(edit state, edit covers, agent, name, now)
  }

  for agent in owed {
    invariant protected_rule.all_are_settled_fairly(old state, state, now)
    invariant protected_rule.none_became_overdue(old state, state, now)
    invariant rest_rule.has_same_agents_and_demand(old state, state)
    invariant rest_rule.only_rests_changed(present, state) and rest_rule.lose_nothing(covers, best)
    invariant every other, member in present.members {
      rest_rule.leave_out(covers, other, member.name, state, now)
    }

    give_back(edit state, edit covers, agent, present.members[agent].name, now)
  }

  for (_, agent) in due.sorted() {
    invariant protected_rule.all_are_settled_fairly(old state, state, now)
    invariant protected_rule.none_became_overdue(old state, state, now)
    invariant rest_rule.has_same_agents_and_demand(old state, state)
    invariant rest_rule.only_rests_changed(present, state) and rest_rule.lose_nothing(covers, best)
    invariant every other, member in present.members {
      rest_rule.leave_out(covers, other, member.name, state, now)
    }

    start_rest(edit state, edit covers, agent, present.members[agent].name, now)
  }

  proof rest_rule.rests_fit(old state, state, present, expected, best, covers)
}

// Lets a rest run past a recall's notice, up to the first minute in which its agent is needed.
fn keep_or_recall(
  edit state: State,
  edit covers: [Cover],
  agent: Size,
  name: Name,
  now: ClockTime,
) {
  proved require rest_rule.are_outlook_for(covers, agent, now)
  claim protected_rule.all_are_settled_fairly(old state, state, now)
  claim rest_rule.only_one_rest_changed(old state, state, name, now)
  claim rest_rule.lose_nothing(covers, old covers)
  claim if rest_rule.leave_out_notice(old covers, agent, name, old state, now) {
    rest_rule.leave_out(covers, agent, name, state, now)
  }

  ends = state.shifts.get(name)?.running_rest()?.ends else panic("the agent is on a rest")
  span = span_in_outlook(breaks.earliest_return(now), ends, now)
  if outlook.keep_away(edit covers, agent, span) is some(needed) {
    _ = state.shifts.update(name, shift => shift.recall(floor.start_of(needed, now)))
  }
}

// Lengthens a recalled rest, up to the first minute in which its agent is needed.
fn give_back(edit state: State, edit covers: [Cover], agent: Size, name: Name, now: ClockTime) {
  proved require rest_rule.are_outlook_for(covers, agent, now)
  claim protected_rule.all_are_settled_fairly(old state, state, now)
  claim rest_rule.only_one_rest_changed(old state, state, name, now)
  claim rest_rule.lose_nothing(covers, old covers)
  claim if rest_rule.leave_out(old covers, agent, name, old state, now) {
    rest_rule.leave_out(covers, agent, name, state, now)
  }

  (ends, recall) = state.shifts.get(name)?.owed_rest(now) else return
  span = span_in_outlook(ends, recall.latest_end, now)
  until = outlook.keep_away(edit covers, agent, span) else span.to
  _ = state.shifts.update(name, shift => shift.give_back(floor.start_of(until, now)))
}

// This is the only place where a rest starts. Its booking may be hours old, so staffing is
// checked again, and the rest stays booked until the agent can be spared.
fn start_rest(edit state: State, edit covers: [Cover], agent: Size, name: Name, now: ClockTime) {
  proved require rest_rule.are_outlook_for(covers, agent, now)
  proved require state.shifts.row(name)?.due_break(now)?.kind is not some(:meal | :prayer)
  claim protected_rule.all_are_settled_fairly(old state, state, now)
  claim rest_rule.only_one_rest_changed(old state, state, name, now)
  claim rest_rule.lose_nothing(covers, old covers)
  claim if rest_rule.leave_out(old covers, agent, name, old state, now) {
    rest_rule.leave_out(covers, agent, name, state, now)
  }

  if outlook.send_away(edit covers, agent) {
    _ = state.shifts.update(name, shift => shift.start_break(state.lengths, now))
  }
}

// A rest can end beyond the outlook if the clock has been set back.
fn span_in_outlook(from: Moment, to: Moment, now: ClockTime) -> Span {
  floor.span_of(from, min(to, breaks.rest_end(now)), now)
}

// The agents who could get some of their rest back, by the latest original end and then by name.
fn owed_in_order(present: Floor) -> List<Size> {
  var owed = List<(Duration, Name, Size)>()
  for agent, member in present.members {
    (_, recall) = member.shift.owed_rest(present.now) else continue
    owed.push((present.now - recall.original_end, member.name, agent))
  }

  owed.sorted().map(((_, _, agent)) => agent)
}
