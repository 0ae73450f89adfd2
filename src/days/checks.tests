// Checks the rules in NOTES.md, by comparing the desk's replies with the model.
import ./model { Day, Rest, empty_places }
import ./replies { Lengths, Seen, end_of_break, look, number, rows, team }

// `seen` has to include what the last command did to its agent's breaks. `excused` is an agent who
// has just signed out or been removed.
pub fn check_rules(edit day: Day, excused: Int? = none) {
  before = replace(edit day.seen, look(edit day.desk))
  for agent, was in before {
    if day.seen[agent].status == "out" { continue }

    // A running break hides the offer.
    if day.seen[agent].is_on_break()
        and was.offer is some((_, accept_by))
        and day.desk.now < accept_by {
      day.seen[agent].offer = was.offer
    }

    has_lapsed = was.offer is not none and day.seen[agent].offer is none
    day.seen[agent].has_lost_offer = was.has_lost_offer or has_lapsed
    day.seen[agent].kept = was.kept.filter(((planned, _)) => day.seen[agent].planned().has(planned))
    day.seen[agent].is_missing = day.is_missing(agent, was)
    if day.seen[agent].is_missing {
      expect day.seen[agent].activity() == was.activity()
    } else if was.is_missing {
      day.shifts_resumed += 1
    }
  }

  check_rests(edit day, before)
  check_ends_of_rests(edit day, before)
  check_counts(edit day)
  for agent in 0..team.size {
    check_start_of_break(edit day, agent, before[agent])
    if excused == agent { continue }

    if before[agent].status != "out" and day.seen[agent].status == "out" {
      check_silent_sign_out(edit day, agent, before[agent])
    } else {
      check_bookings(before[agent], day.seen[agent], day.lengths, day.desk.now)
    }
  }
}

fn check_rests(edit day: Day, before: [Seen]) {
  now = day.desk.now
  var leaving = List<Seen>()
  for agent, seen in day.seen {
    if seen.is_resting() and not before[agent].is_resting() { leaving.push(seen) }
  }

  day.rests += leaving.size
  at_work = day.seen.filter(seen => seen.is_at_work())
  expect empty_places(at_work, day.needs_at(now))
    == empty_places(at_work + leaving, day.needs_at(now))

  // Beyond the time that a recall takes, no rest is due to leave a place empty.
  for later in [now + 3m, now + 8m, now + 14m] {
    back = day.seen.filter(
      seen => seen.is_on_break() and seen.is_after(now) and not seen.is_after(later)
    )
    resting = day.seen.filter(seen => seen.is_resting() and seen.is_after(later))
    needs = day.needs_at(later)
    expect empty_places(at_work + back, needs) == empty_places(at_work + back + resting, needs)
  }
}

// A rest only loses minutes in which its agent is needed, and gets back all that it can.
fn check_ends_of_rests(edit day: Day, before: [Seen]) {
  now = day.desk.now
  day.running.retain((agent, _) => day.seen[agent].is_resting())
  queue = day.running.entry_list().sorted_by(entry => (now - entry.value.original_end, entry.key))

  // Nobody may lose a minute to a rest that has just begun, or been given back.
  var agents = copy day.seen
  for agent, seen in day.seen {
    if not seen.is_resting() { continue }
    if before[agent].is_resting() {
      agents[agent].time = min(seen.end(), before[agent].end())
    } else {
      agents[agent] = Seen { ..seen, status: "ready", time: none }
      day.running[agent] = Rest { original_end: seen.end(), latest_end: seen.end() }
    }
  }

  for MapEntry { key: agent, value: rest } in queue {
    end = day.seen[agent].end()
    expect end <= rest.latest_end
    expect day.seen[agent].status.ends_with(" recalled") == (end < rest.original_end)
    if end < min(before[agent].end(), rest.latest_end) {
      expect end >= end_of_break(now, 2m) and not day.can_spare(agents, agent, end)
    }
  }

  for MapEntry { key: agent, value: rest } in queue {
    var end = agents[agent].end()
    while end < day.seen[agent].end() {
      expect end > now and day.can_spare(agents, agent, end)
      end += 1m
      day.minutes_given_back += 1
    }

    // Only a clock that's set back can put an end more than 15 minutes ahead.
    if now < end < min(rest.latest_end, now.round_down(1m) + 15m) {
      expect not day.can_spare(agents, agent, end)
    }

    agents[agent] = day.seen[agent]
  }
}

fn check_counts(edit day: Day) {
  for seen in day.seen {
    expect seen.speaks.split(',').has(seen.counts) == seen.is_at_work()
  }

  at_work = day.seen.filter(seen => seen.is_at_work())
  expect rows(edit day.desk, "FLOOR").sum(row => number(row, "staffed")) == at_work.size

  open =
    rows(edit day.desk, "REPORT now 2028-01-01T00:00:00Z").filter(row => row.contains(" open "))
  expect open.sum(row => number(row, "required") - number(row, "staffed"))
    == empty_places(at_work, day.needs_at(day.desk.now))
}

// A break starts at its full length, and a rest only if it fits. No other break that's due waits.
fn check_start_of_break(edit day: Day, agent: Int, before: Seen) {
  (seen, now) = (day.seen[agent], day.desk.now)
  if seen.is_on_break() and not before.is_on_break() {
    started =
      before.bookings.first_where(each => not seen.bookings.has(each)) else panic("it was booked")
    length = before.length_of(started, day.lengths)
    expect seen.time == end_of_break(now, length)
    if length > day.lengths.of(seen.activity()) { day.lengths_kept += 1 }
    day.started_at[agent] = now
    if seen.is_resting() {
      expect day.does_rest_fit(agent)
      expect seen.planned().all(each => each.kind == "rest" or each.start >= seen.end())
    }
  }

  if seen.first_due(day.lengths, now) is some(due) {
    // If the clock has been set back, a ready agent's break can fall due between the timer's turns.
    waits_for_timer = seen.status == before.status and due.start > now.round_down(1m)
    expect waits_for_timer or (due.kind == "rest" and not day.does_rest_fit(agent))
  }
}

// The silence isn't counted as signed-in time.
fn check_silent_sign_out(edit day: Day, agent: Int, before: Seen) {
  end = day.present_until(agent, before)
  expect day.desk.now >= day.deadline(agent, before)
  day.terminals[agent].half_minutes.retain(((start, _)) => start < end)
  day.silent_sign_outs += 1
}

// A booking only goes by starting, in its turn, and a running meal or prayer doesn't change.
fn check_bookings(before: Seen, after: Seen, lengths: Lengths, now: Moment) {
  if before.is_on_break() and not before.is_resting() { expect after.status == before.status }

  var expected = Seen { ..before, status: "ready", offer: after.offer, is_missing: false }
  if after.is_on_break() and not before.is_on_break() {
    started = expected.first_due(lengths, now) else panic("only a break that's due starts")
    expect started.kind == after.activity()
    expected.drop(started)
  }

  expect after.bookings == expected.bookings
  expect after.offer
    == if before.offer is some((_, lapses)) and now < lapses { before.offer } else { none }
  if not after.is_on_break() and after.offer is none {
    first = after.bookings.min_by(each => (each.start, each.kind == "rest"))
    expect after.status
      == after.activity() + (first.map(booking => " {booking.as_booked()}") else "")
  }
}

pub fn check_timesheets(edit day: Day) {
  for agent in 0..team.size {
    sheets = rows(edit day.desk, "TIMES a{agent}")
    var total = 0
    for activity in ["ready", "call", "wrap", "meal", "rest", "prayer"] {
      seconds = 30 * day.terminals[agent].half_minutes.count(((_, doing)) => doing == activity)
      expect sheets.sum(sheet => number(sheet, activity)) == seconds
      total += seconds
    }

    expect sheets.sum(sheet => number(sheet, "total")) == total
  }
}
