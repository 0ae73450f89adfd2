// Plays random days, and checks the rules in NOTES.md after every step. The model, the checks and
// the steps are in days/.
import random
import ./days/checks { check_timesheets }
import ./days/draw
import ./days/model { Day }
import ./days/replies { team }
import ./days/steps

fn random_day(seed: Int) -> Day {
  var rng = random.new(u64(seed)), day = Day()
  for _ in 0..900 { draw.take_random_step(edit day, edit rng) }
  day
}

test "the rules hold through a random day" {
  set_time_limit(120s)
  seed = each(0..24)
  var day = random_day(seed)
  expect day.rests > 0

  // A day may happen to have no silent sign-out, but not two days in a row.
  expect day.silent_sign_outs > 0 or random_day(seed + 1).silent_sign_outs > 0
  check_timesheets(edit day)
}

test "the rules hold through a day of outages" {
  set_time_limit(120s)
  var rng = random.new(u64(each(0..12))), day = Day()
  for _ in 0..30 {
    for _ in 0..rng.below(50) { draw.take_random_step(edit day, edit rng) }
    steps.restart_after(edit day, rng.below([4, 16, 16, 66][rng.below(4)]))
  }

  expect day.shifts_resumed > 0
  check_timesheets(edit day)
}

test "the rules on breaks hold through a day in which the clock jumps" {
  set_time_limit(120s)
  var rng = random.new(u64(each(0..8))), day = Day()
  for _ in 0..15 {
    for _ in 0..40 { draw.take_random_step(edit day, edit rng) }
    steps.jump(edit day, edit rng)
  }

  expect day.rests > 0
}

test "the rules hold through a day of rests, in which the forecast keeps changing" {
  set_time_limit(120s)
  var rng = random.new(u64(each(0..8))), day = Day()
  for _ in 0..600 {
    agent = rng.below(team.size)
    match rng.below(12) {
      0..=2 => {
        if not day.seen[agent].is_after(day.desk.now) {
          steps.act_as_agent(edit day, agent, "BACK")
        }

        for line in ["SIGNIN", "REQUEST rest", "ACCEPT"] {
          steps.act_as_agent(edit day, agent, line)
        }
      }
      3..=5 => {
        (language, start) = (rng.below(3), day.desk.now.round_down(1m) + 1m * rng.below(8))
        for required in [2, 1, 0] {
          steps.set_forecast(edit day, language, start, required)
          draw.take_random_step(edit day, edit rng)
        }
      }
      6 => {
        steps.set_override_mode(edit day, true)
        steps.set_required(edit day, rng.below(3), 3)
        steps.recall(edit day, agent)
        steps.set_override_mode(edit day, false)
      }
      else => steps.wait_half_a_minute(edit day)
    }
  }

  expect day.minutes_given_back > 0
}

// The day has eight spells of 120 steps, and an outage or a jump of the clock after each.
fn day_of_bookings(seed: Int, does_clock_jump: Bool, do_lengths_change: Bool) -> Day {
  var rng = random.new(u64(seed)), day = Day()
  for _ in 0..8 {
    for step in 1..=120 {
      draw.take_booking_step(edit day, edit rng)
      if do_lengths_change and step % 15 == 0 { draw.change_a_length(edit day, edit rng) }
    }

    if does_clock_jump {
      steps.jump(edit day, edit rng)
    } else {
      steps.restart_after(edit day, rng.below(24))
    }
  }

  if not does_clock_jump { check_timesheets(edit day) }
  day
}

test "the rules hold through a day of bookings, with outages or a clock that jumps" {
  set_time_limit(120s)
  day = day_of_bookings(each(0..6), does_clock_jump: each(false, true), do_lengths_change: false)
  expect day.starts_at_back > 0
}

test "the rules hold through a day of bookings, in which the lengths keep changing" {
  set_time_limit(120s)
  day = day_of_bookings(each(0..6), does_clock_jump: each(false, true), do_lengths_change: true)
  expect day.breaks_lengthened > 0 and day.lengths_kept > 0
}

test "a break that falls due mid-minute after a clock jump may wait for the timer" {
  kind = each("meal", "rest", "prayer")
  var day = Day()
  steps.wait_half_a_minute(edit day)
  steps.act_as_agent(edit day, 0, "STATE call")
  steps.act_as_agent(edit day, 0, "REQUEST {kind}")
  day.desk.now -= 1m
  steps.wait_half_a_minute(edit day)
  steps.act_as_agent(edit day, 0, "STATE ready")

  steps.wait_half_a_minute(edit day)
  expect day.seen[0].status == "ready booked {kind} at=09:00:30"
  steps.wait_half_a_minute(edit day)
  expect day.seen[0].is_on_break()
}
