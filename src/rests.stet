// Recalls, gives back and starts rests, as the desk settles. rest_proof.stet says why they fit.
import ./breaks { Booking }
import ./cairo { ClockTime }
import ./cover { Cover }
import ./floor { Floor }
import ./names { Name }
import ./outlook { Span }
import ./protected_rule
import ./rest_rule
import ./state { State }

// Gives out the room that meals and prayers leave, in three steps. It starts from an outlook that
// has as little rest in it as possible.
pub fn settle_rests(edit state: State, now: ClockTime) {
  claim rest_rule.new_rests_fit(old state, state, now) and rest_rule.running_rests_fit(state, now)
  claim rest_rule.limits_hold(old state, state, now)
  claim protected_rule.all_are_settled_fairly(old state, state, now)
  claim protected_rule.none_became_overdue(old state, state, now)

  present = Floor(state, now)
  earliest_return = breaks.earliest_return(now)
  var expected = present.outlook(state.demand, breaks.rest_end(now))
  spec planned = expected
  var running = List<(Moment, Size)>(), due = List<(Moment, Size)>()
  for agent, member in present.members {
    invariant rest_rule.has_least_rest(expected, planned, present, agent)
    invariant rest_rule.has_found_rests(running, due, present, agent)

    if member.shift.due_break(now) is some(Booking { kind: :rest, start, .. }) {
      due.push((start, agent))
    }

    if member.shift.running_rest() is some(rest) and rest.ends > earliest_return {
      var recalled = copy member.shift
      recalled.recall(earliest_return)
      expected.absences[agent] = floor.firm_absences(recalled, present.lengths, now)
      running.push((rest.ends, agent))
    }
  }

  owed = owed_in_order(present)
  if running.is_empty() and owed.is_empty() and due.is_empty() { return }
  var covers = expected.covers()
  spec best = covers
  prove rest_rule.are_best(best, expected, present, state.demand)

  // First, the rests that are running. If one has to be recalled, it's the one with the least left.
  running.sort()
  for left, (_, agent) in reverse running {
    invariant rest_rule.is_fair_so_far(old state, state, present, covers, best)
    invariant every other, member in present.members {
      rest_rule.leave_out(covers, other, member.name, state, now)
        or any i in 0..left { running[i].1 == other }
    }

    name = present.members[agent].name
    proof rest_rule.notice_is_left_out(state, present, expected, best, covers, agent)
    keep_or_recall(edit state, edit covers, agent, name, now)
  }

  // Then those that were cut short.
  for agent in owed {
    invariant rest_rule.is_fair_so_far(old state, state, present, covers, best)
    invariant rest_rule.leave_all_out(covers, present, state)

    give_back(edit state, edit covers, agent, present.members[agent].name, now)
  }

  // Then those that are due, by their booked times.
  for (_, agent) in due.sorted() {
    invariant rest_rule.is_fair_so_far(old state, state, present, covers, best)
    invariant rest_rule.leave_all_out(covers, present, state)

    start_rest(edit state, edit covers, agent, present.members[agent].name, now)
  }

  proof rest_rule.rests_fit(old state, state, present, expected, best, covers)
}

// Lets a rest run past a recall's notice, up to the first minute in which its agent is needed.
fn keep_or_recall(
  edit state: State,
  edit covers: [Cover],
  agent: Size,
  name: Name,
  now: ClockTime,
) {
  proved require rest_rule.are_outlook_for(covers, agent, now)
  claim protected_rule.all_are_settled_fairly(old state, state, now)
  claim rest_rule.only_one_rest_changed(old state, state, name, now)
  claim rest_rule.lose_nothing(covers, old covers)
  claim if rest_rule.leave_out_notice(old covers, agent, name, old state, now) {
    rest_rule.leave_out(covers, agent, name, state, now)
  }

  ends = state.shifts.get(name)?.running_rest()?.ends else panic("the agent is on a rest")
  span = span_in_outlook(breaks.earliest_return(now), ends, now)
  if outlook.keep_away(edit covers, agent, span) is some(needed) {
    _ = state.shifts.update(name, shift => shift.recall(floor.start_of(needed, now)))
  }
}

// Lengthens a recalled rest, up to the first minute in which its agent is needed.
fn give_back(edit state: State, edit covers: [Cover], agent: Size, name: Name, now: ClockTime) {
  proved require rest_rule.are_outlook_for(covers, agent, now)
  claim protected_rule.all_are_settled_fairly(old state, state, now)
  claim rest_rule.only_one_rest_changed(old state, state, name, now)
  claim rest_rule.lose_nothing(covers, old covers)
  claim if rest_rule.leave_out(old covers, agent, name, old state, now) {
    rest_rule.leave_out(covers, agent, name, state, now)
  }

  (ends, recall) = state.shifts.get(name)?.owed_rest(now) else return
  span = span_in_outlook(ends, recall.latest_end, now)
  until = outlook.keep_away(edit covers, agent, span) else span.to
  _ = state.shifts.update(name, shift => shift.give_back(floor.start_of(until, now)))
}

// This is the only place where a rest starts. Its booking may be hours old, so staffing is
// checked again, and the rest stays booked until the agent can be spared.
fn start_rest(edit state: State, edit covers: [Cover], agent: Size, name: Name, now: ClockTime) {
  proved require rest_rule.are_outlook_for(covers, agent, now)
  proved require state.shifts.row(name)?.due_break(now)?.kind is not some(:meal | :prayer)
  claim protected_rule.all_are_settled_fairly(old state, state, now)
  claim rest_rule.only_one_rest_changed(old state, state, name, now)
  claim rest_rule.lose_nothing(covers, old covers)
  claim if rest_rule.leave_out(old covers, agent, name, old state, now) {
    rest_rule.leave_out(covers, agent, name, state, now)
  }

  if outlook.send_away(edit covers, agent) {
    _ = state.shifts.update(name, shift => shift.start_break(state.lengths, now))
  }
}

// A rest can end beyond the outlook if the clock has been set back.
fn span_in_outlook(from: Moment, to: Moment, now: ClockTime) -> Span {
  floor.span_of(from, min(to, breaks.rest_end(now)), now)
}

// The agents who could get some of their rest back, by the latest original end and then by name.
fn owed_in_order(present: Floor) -> List<Size> {
  var owed = List<(Duration, Name, Size)>()
  for agent, member in present.members {
    (_, recall) = member.shift.owed_rest(present.now) else continue
    owed.push((present.now - recall.original_end, member.name, agent))
  }

  owed.sorted().map(((_, _, agent)) => agent)
}
