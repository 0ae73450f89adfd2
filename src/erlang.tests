// These answers come from the textbook formula, worked out to 60 digits.
test "staffing matches known answers, from the smallest load to the largest" {
  for (calls, handle, percent, seconds, agents) in [
    (0, 180, 80, 20, 0),
    (1, 1, 80, 20, 1),
    (1, 180, 80, 20, 1),
    (10, 180, 80, 20, 2),
    (20, 180, 80, 20, 3),
    (200, 180, 80, 20, 14),
    (200, 180, 95, 10, 16),
    (720, 240, 80, 15, 55),
    (6_000, 300, 80, 20, 513),
    (30_000, 210, 99, 0, 1_851),
    (100_000, 7_200, 1, 3_600, 200_001),
    (100_000, 7_200, 99, 0, 201_064),
  ] {
    expect required_agents(calls, handle, Target { percent, seconds }) == agents
  }
}

// The percentage of calls that are answered in time, by the textbook formula.
fn service_level(agents: Int, calls: Int, handle: Int, seconds: Int) -> F64 {
  (load, staff) = (F64(calls * handle) / 3_600.0, F64(agents))
  if staff <= load { return 0.0 }

  var sum = 0.0, term = 1.0
  for k in 1..=agents {
    sum += term
    term *= load / F64(k)
  }

  waiting = term * staff / (staff - load)
  100.0 * (1.0 - waiting / (sum + waiting) * (-(staff - load) * F64(seconds) / F64(handle)).exp())
}

// A u8 of calls keeps the textbook formula from overflowing. The margin is for exact ties.
test "the staffing meets the target, and one agent fewer doesn't" (
  calls: u8,
  handle: HandleSeconds,
  target: Target,
) {
  if calls == 0 { return }
  agents = required_agents(calls, handle, target)
  expect service_level(agents, calls, handle, target.seconds) >= F64(target.percent) - 1e-9
  expect service_level(agents - 1, calls, handle, target.seconds) < F64(target.percent) + 1e-9
}
