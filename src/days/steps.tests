// The things that can happen in a day. Each is done to both the desk and the model, and then the
// rules are checked.
import random
import ../names { Name }
import ./checks { check_rules }
import ./model { Day }
import ./replies { Seen, clock, end_of_break, languages, offer_in, team }

// ## Time

pub fn wait_half_a_minute(edit day: Day) {
  var silent = List<Name>()
  for agent, seen in day.seen {
    day.terminals[agent].half_minutes.push((day.desk.now, seen.activity()))
    if day.terminals[agent].is_silent { silent.push("a{agent}") }
  }

  day.desk.wait(30s, silent)
  minute = day.desk.now.round_down(1m)
  for edit terminal in day.terminals {
    // Whatever the clock has done, nobody was last heard in the future.
    if day.desk.now == minute and (not terminal.is_silent or terminal.heard_at > minute) {
      terminal.heard_at = minute
    }

    if day.desk.now == minute and terminal.restarted_at is some(restart) {
      terminal.restarted_at = if terminal.is_silent { min(restart, minute) } else { none }
    }
  }

  // Silence is acted on when the desk next settles, which any command of a leader's makes it do.
  if day.desk.now != minute
      and List.filled_by(team.size, agent => day.is_missing(agent, day.seen[agent]))
        != day.seen.map(seen => seen.is_missing) {
    expect day.desk.leader(if day.overrides is none { "OVERRIDE off" } else { "OVERRIDE on" })
      == "OK"
  }

  check_rules(edit day)
  for agent, seen in day.seen {
    if seen.status != "out" { expect minute < day.deadline(agent, seen) }
  }
}

// The clock's jump lands just before the timer's next turn.
pub fn jump(edit day: Day, edit rng: random.Rng) {
  day.desk.now = day.desk.now.round_down(1m) + 1m * (rng.below(41) - 20) - 30s
  wait_half_a_minute(edit day)
}

pub fn restart_after(edit day: Day, half_minutes: Int) {
  down_at = day.desk.now
  day.desk.restart_after(30s * half_minutes)
  for agent, seen in day.seen {
    is_in_time = day.desk.now < day.present_until(agent, seen) + 30m
    edit terminal = day.terminals[agent]
    terminal.restarted_at = if is_in_time { day.desk.now } else { none }
    for i in 0..half_minutes {
      terminal.half_minutes.push((down_at + 30s * i, seen.activity()))
    }
  }

  check_rules(edit day)
  for agent, seen in day.seen {
    if seen.status != "out" { expect day.desk.now < day.deadline(agent, seen) }
  }
}

// ## A terminal's commands

pub fn act_as_agent(edit day: Day, agent: Int, line: Str) {
  // A removed agent's token no longer works, which scenes/tokens.tests checks.
  if day.terminals[agent].is_silent or not day.seen[agent].is_enrolled() { return }

  reply = day.desk.agent("a{agent}", line)
  concerned = day.follow(agent, line) catch refusal {
    expect reply == "ERR {refusal.code}"
    none
  }

  if reply.starts_with("OK ") and reply != "OK out" { day.terminals[agent].restarted_at = none }
  check_rules(edit day, excused: if line == "SIGNOUT" { agent } else { none })
  if reply.starts_with("OK ") { day.terminals[agent].heard_at = day.desk.now }

  seen = day.seen[agent]
  if line == "BACK" and seen.is_on_break() { day.starts_at_back += 1 }
  if concerned is some(planned) {
    if seen.bookings.has(planned) {
      expect reply.ends_with(planned.as_booked())
    } else if seen.planned().has(planned) {
      expect offer_in(reply.trim_prefix("OK ")) == seen.offer
    } else {
      expect reply == "OK {seen.status}"
    }
  }
}

pub fn set_silent(edit day: Day, agent: Int, is_silent: Bool) {
  day.terminals[agent].is_silent = is_silent
  act_as_agent(edit day, agent, "STATUS")
}

// ## A leader's commands

pub fn set_forecast(edit day: Day, language: Int, start: Moment, required: Size) {
  expect day.desk.leader("FORECAST {languages[language]} {start} {[0, 1, 10][required]} 180")
    == "OK {required}"
  day.forecasts[(language, start)] = required
  check_rules(edit day)
}

pub fn remove_forecast(edit day: Day, language: Int, start: Moment) {
  expect day.desk.leader("UNFORECAST {languages[language]} {start}") == "OK"
  day.forecasts.swap_remove((language, start))
  check_rules(edit day)
}

pub fn set_override_mode(edit day: Day, is_on: Bool) {
  expect day.desk.leader(if is_on { "OVERRIDE on" } else { "OVERRIDE off" }) == "OK"
  day.overrides = if is_on { day.overrides else Map() } else { none }
  check_rules(edit day)
}

pub fn set_required(edit day: Day, language: Int, required: Int) {
  expect day.desk.leader("REQUIRE {languages[language]} {required}")
    == if day.overrides is none { "ERR no_override" } else { "OK" }
  if edit day.overrides is some(numbers) { numbers[language] = required }
  check_rules(edit day)
}

pub fn set_length(edit day: Day, kind: Str, minutes: Int) {
  expect day.desk.leader("LENGTH {kind} {minutes}") == "OK"
  for edit seen in day.seen {
    for each in seen.planned() {
      is_near = seen.offer?.0 == each or each.start <= day.desk.now + 60m
      if each.kind == kind and is_near and 1m * minutes < day.lengths.of(kind) {
        seen.kept.push((each, seen.length_of(each, day.lengths)))
      }
    }
  }

  if kind == "meal" { day.lengths.meal = 1m * minutes } else { day.lengths.prayer = 1m * minutes }

  for agent, start in day.started_at {
    seen = day.seen[agent]
    end = end_of_break(start, 1m * minutes)
    if seen.activity() == kind and end > seen.end() and day.desk.now < day.deadline(agent, seen) {
      day.seen[agent] = Seen { ..seen, status: "break {kind} until={clock(end)}", time: end }
      day.breaks_lengthened += 1
    }
  }

  check_rules(edit day)
}

// Enrolls the agent again if they've been removed.
pub fn set_languages(edit day: Day, agent: Int, speaks: Str) {
  command = if day.seen[agent].is_enrolled() { "SPEAKS" } else { "ENROLL" }
  expect day.desk.leader("{command} a{agent} {speaks}").starts_with("OK")
  check_rules(edit day)
  expect day.seen[agent].speaks == speaks
}

pub fn remove(edit day: Day, agent: Int) {
  expect day.desk.leader("REMOVE a{agent}")
    == if day.seen[agent].is_enrolled() { "OK" } else { "ERR missing" }
  check_rules(edit day, excused: agent)
  expect not day.seen[agent].is_enrolled()
}

pub fn recall(edit day: Day, agent: Int) {
  seen = day.seen[agent]
  first = seen.planned().filter(each => each.kind == "rest").min_by(each => each.start)
  has_rest = if seen.is_on_break() { seen.is_resting() } else { first is not none }
  is_done = day.desk.leader("RECALL a{agent}") == "OK"
  expect is_done == (has_rest and day.overrides is not none)

  if is_done and edit day.running.get(agent) is some(rest) {
    rest.latest_end = min(seen.end(), end_of_break(day.desk.now, 2m))
  } else if is_done and first is some(rest) {
    if seen.bookings.has(rest) {
      day.seen[agent].drop(rest)
    } else {
      day.seen[agent] = Seen { ..seen, offer: none, has_lost_offer: true }
    }
  }

  check_rules(edit day)
}

pub fn grant(edit day: Day, agent: Int, kind: Str) {
  var expected: Text = "OK"
  day.follow_grant(agent, kind) catch refusal { expected = "ERR {refusal.code}" }
  expect day.desk.leader("GRANT a{agent} {kind}") == expected
  check_rules(edit day)
}
