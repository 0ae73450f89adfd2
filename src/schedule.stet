// Chooses the time of a break that's requested, booked or granted. It starts when the desk settles.
import ./breaks { Booking, Kind, Window }
import ./cairo { ClockTime }
import ./floor { Floor }
import ./names { Name }
import ./outlook { Slot, Span }
import ./protected_rule
import ./rejection { Rejection }
import ./rest_rule
import ./shift { Shift }
import ./state { State }

// These only limit BOOK.
const max_window = 4h
const max_ahead = 12h
const max_bookings = 6

// Books a break for now, or offers a later time. Breaks that others have been offered or have
// booked count as absences, so a slot is only given away to a meal or a prayer that fits nowhere.
// Returns the break that answers the request.
pub fn request(edit state: State, name: Name, kind: Kind, now: ClockTime) -> Booking {
  claim rest_rule.has_no_new_rest(old state, state)
  claim protected_rule.all_are_kept(old state, state, now)
  claim every other: Name {
    if other != name { state.shifts.row(other) == (old state).shifts.row(other) }
  }

  claim if kind.is_protected and protected_rule.is_free_for(old state, name, kind, now) {
    succeeds and protected_rule.is_granted(state.shifts.row(name), kind, now)
  }

  // Asking again for the same kind of break keeps the agent's place.
  window = Window.from_now(kind.max_wait, now)
  if state.shifts.get(name) is some(shift) {
    if shift.running?.booking is some(running) and running.kind == kind { return running }
    if shift.offered() is some(offered) and offered.kind == kind { return offered }
    if shift.booked_in(window, kind, now) is some(booked) { return booked }
  }

  asking = free_to_ask(state, name, kind)
  booking = choose_time(state, name, Booking { kind, start: now }, window.to, asking.bookings, now)
  state.edit_shift(name, shift => {
    shift.make_offer(booking, now)
    if booking.start == now { _ = shift.accept_offer(now) }
  })

  booking
}

// Books a break to start in the window, and returns it.
pub fn book(edit state: State, name: Name, kind: Kind, window: Window, now: ClockTime) -> Booking {
  claim rest_rule.has_no_new_rest(old state, state)
  claim protected_rule.all_are_kept(old state, state, now)
  claim protected_rule.all_offers_stand(old state, state, now)

  Window { from, to } = window
  if not (now.round_down(1m) <= from <= to <= min(from + max_window, now + max_ahead)) {
    fail Rejection.bad_period
  }

  // A terminal that lost the reply may ask again, even if the break began at once.
  if state.shifts.get(name) is some(shift) {
    if shift.running?.booking is some(running) and running.kind == kind and window.has(now) {
      return running
    }

    if shift.booked_in(window, kind, now) is some(booked) { return booked }
  }

  asking = free_to_ask(state, name, kind)
  if asking.bookings.size >= max_bookings { fail Rejection.plan_full }

  booking = choose_time(state, name, Booking { kind, start: from }, to, asking.planned(), now)
  state.edit_shift(name, shift => shift.book(booking))
  booking
}

// Returns the agent's shift, if they may ask for a new break of that kind.
fn free_to_ask(state: State, name: Name, kind: Kind) -> Shift {
  if state.demand.is_overridden and not kind.is_protected { fail Rejection.override }

  shift = state.shift_of(name)
  if shift.is_on_break() { fail Rejection.on_break }
  shift
}

// Books a break for now, on a leader's word. Even then, a rest has to fit.
pub fn grant(edit state: State, name: Name, kind: Kind, now: ClockTime) {
  claim rest_rule.has_no_new_rest(old state, state)
  claim protected_rule.all_offers_stand(old state, state, now)
  claim every other: Name {
    if other != name { state.shifts.row(other) == (old state).shifts.row(other) }
  }

  claim every booking: Booking {
    protected_rule.is_break_kept((old state).shifts.row(name), state.shifts.row(name), booking, now)
      or (booking.kind == kind
        and protected_rule.is_brought_forward(
          (old state).shifts.row(name),
          state.shifts.row(name),
          booking,
          now,
        ))
  }

  state.edit_shift(name, shift => shift.withdraw_lapsed_offer(now))
  current = state.shift_of(name)
  if current.is_on_break() { fail Rejection.on_break }
  if current.offered()?.kind is some(offered) and offered.is_protected and offered != kind {
    fail Rejection.has_offer
  }

  booked = current.booked_in(Window.from_now(kind.max_wait, now), kind, now)
  if kind.is_protected and booked?.start is some(start) and start <= now { return }

  prove if booked is some(first) { protected_rule.is_next_of_kind(current, first) }
  replaced = booked else current.offered()
  others = current.planned().filter(other => not other.is_same_break(replaced))
  kept_length = if replaced is some(same) and same.kind == kind { same.kept_length } else { none }
  wanted = Booking { kind, start: now, kept_length }
  booking = choose_time(state, name, wanted, now, others, now)
  prove booking == wanted
  state.edit_shift(name, shift => {
    if booked is some(later) {
      shift.bring_forward(later, now)
    } else {
      shift.replace_offer(booking)
    }
  })

  prove protected_rule.offer_stands((old state).shifts.row(name), state.shifts.row(name), now)
}

// Puts `wanted` off to its best start, which is in the minute of `latest` at most. It keeps clear
// of `others`, which are the agent's own breaks.
fn choose_time(
  state: State,
  name: Name,
  wanted: Booking,
  latest: Moment,
  others: [Booking],
  now: ClockTime,
) -> Booking {
  proved require now.round_down(1m) <= wanted.start <= latest <= now + 24h
  claim if succeeds {
    result == Booking { ..wanted, start: result.start } and now <= result.start <= max(latest, now)
  }

  claim if wanted.kind.is_protected { succeeds or fails Rejection.has_booking }
  claim if wanted.kind.is_protected
      and wanted.start <= now
      and (every other in others {
        other.kind is :rest or other.start >= wanted.end_from(state.lengths, now)
      }) {
    succeeds
  }

  kind = wanted.kind
  var taken = floor.protected_absences(others, now, state.lengths, now)
  if not kind.is_protected { taken += floor.rest_absences(others, now) }

  var spans = List<Span>()
  for minute in floor.minute_of(wanted.start, now)..floor.minute_of(latest, now) + 1 {
    invariant every clear in spans { 0 <= clear.from < minute }
    invariant if wanted.start <= now
        and minute > 0
        and (every own in taken {
          own.from >= floor.minute_of(wanted.end_from(state.lengths, now), now)
        }) {
      not spans.is_empty()
    }

    span = Span {
      from: minute,
      to: floor.minute_of(wanted.end_from(state.lengths, floor.start_of(minute, now)), now),
    }

    if not taken.any(own => own.overlaps(span)) { spans.push(span) }
  }

  if spans.is_empty() { fail Rejection.has_booking }
  slot = best_slot(state, name, kind, spans, now)
  if slot.harm > 0 and not kind.is_protected { fail Rejection.no_room }
  Booking { ..wanted, start: floor.start_of(slot.start, now) }
}

fn best_slot(state: State, name: Name, kind: Kind, spans: [Span], now: ClockTime) -> Slot {
  require not spans.is_empty()
  claim any span in spans { span.from == result.start }

  present = Floor(state, now)
  agent =
    present.members.find_where(member => member.name == name) else panic("the agent is signed in")
  var firm = present.outlook(state.demand, floor.start_of(spans[spans.size - 1].to, now))
  firm.absences[agent].clear()
  var with_rests = copy firm
  for other, member in present.members {
    if other != agent {
      with_rests.absences[other] += floor.rest_absences(member.shift.planned(), now)
    }
  }

  slot = with_rests.best_slot(agent, spans)
  if slot.harm == 0 or not kind.is_protected { return slot }

  // The break goes ahead anyway, and a rest that hasn't begun would wait for it.
  firm.best_slot(agent, spans)
}
