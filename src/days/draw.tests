// Draws a day's steps at random.
import random
import ./model { Day }
import ./replies { clock, team }
import ./steps

const agent_lines: [Str; 16] = [
  "SIGNIN", "SIGNIN", "SIGNIN", "SIGNOUT", "STATE ready", "STATE ready", "STATE call", "STATE wrap",
  "REQUEST rest", "REQUEST rest", "REQUEST rest", "REQUEST meal", "REQUEST prayer", "CANCEL",
  "BACK", "BACK",
]

pub fn take_random_step(edit day: Day, edit rng: random.Rng) {
  agent = rng.below(team.size)
  match rng.below(13) {
    0 => {
      steps.set_silent(edit day, agent, rng.below(4) == 0)
      for _ in 0..=rng.below(8) { steps.wait_half_a_minute(edit day) }
    }
    1..=3 => take_leaders_step(edit day, edit rng)
    else => {
      steps.act_as_agent(edit day, agent, agent_lines[rng.below(agent_lines.size)])
      if day.seen[agent].status.contains("offered") and rng.below(4) > 0 {
        steps.act_as_agent(edit day, agent, "ACCEPT")
      }
    }
  }
}

fn take_leaders_step(edit day: Day, edit rng: random.Rng) {
  agent = rng.below(team.size)
  required = [0, 0, 0, 1, 1, 1, 2][rng.below(7)]  // mostly low, or few rests would fit
  match rng.below(24) {
    0..=5 => steps.set_forecast(
      edit day,
      rng.below(3),
      day.desk.now.round_down(1m) + 1m * rng.below(17),
      required,
    )
    6..=7 => if rng.choice(day.forecasts.keys()) is some((language, start)) {
      steps.remove_forecast(edit day, language, start)
    }
    8..=11 => steps.set_override_mode(edit day, rng.below(3) == 0)
    12..=14 => steps.set_required(edit day, rng.below(3), required)
    15..=18 => steps.set_languages(edit day, agent, team[rng.below(team.size)])
    19 => steps.remove(edit day, agent)
    else => match rng.below(4) {
      0 => steps.recall(edit day, agent)
      kind => steps.grant(edit day, agent, ["rest", "meal", "prayer"][kind - 1])
    }
  }
}

// Most windows are short and soon, so that an agent's breaks crowd one another.
pub fn take_booking_step(edit day: Day, edit rng: random.Rng) {
  (agent, kind) = (rng.below(team.size), ["rest", "meal", "prayer"][rng.below(3)])
  match rng.below(20) {
    0..=4 => {
      from = day.desk.now + 1m * rng.below([2, 20, 40, 120][rng.below(4)])
      to = from + 1m * rng.below([1, 15, 60][rng.below(3)])
      steps.act_as_agent(edit day, agent, "SIGNIN")
      steps.act_as_agent(edit day, agent, "BOOK {kind} {clock(from)[..5]} {clock(to)[..5]}")
    }
    5 => if rng.choice(day.seen[agent].bookings)?.start is some(start) {
      steps.act_as_agent(edit day, agent, "CANCEL {kind} {clock(start)[..5]}")
    }
    6 => {
      steps.set_override_mode(edit day, true)
      if rng.below(3) == 0 {
        steps.recall(edit day, agent)
      } else {
        steps.grant(edit day, agent, kind)
      }

      steps.set_override_mode(edit day, false)
    }
    7..=11 => if not day.seen[agent].is_after(day.desk.now) {
      steps.act_as_agent(
        edit day,
        agent,
        if day.seen[agent].is_on_break() { "BACK" } else { "STATE ready" },
      )
    }
    12..=14 => for _ in 0..=rng.below(5) { steps.wait_half_a_minute(edit day) }
    else => take_random_step(edit day, edit rng)
  }
}

pub fn change_a_length(edit day: Day, edit rng: random.Rng) {
  (kind, least) = [("meal", 30), ("prayer", 10)][rng.below(2)]
  steps.set_length(edit day, kind, [least, 60, least + rng.below(61 - least)][rng.below(3)])
}
