// Estimates staffing with the Erlang C formula.

pub type CallsPerHour = Int where 0 <= it <= 100_000
pub type HandleSeconds = Int where 1 <= it <= 7_200  // a call and its wrap-up, on average
pub type Percent = Int where 1 <= it <= 99           // No staffing answers every call in time.
pub type AnswerSeconds = Int where 0 <= it <= 3_600

// The share of calls that should be answered within some time.
pub data Target { percent: Percent = 80, seconds: AnswerSeconds = 20 }

// Returns the fewest agents who meet the target.
pub fn required_agents(calls: CallsPerHour, handle: HandleSeconds, target: Target) -> Size {
  claim (result == 0) == (calls == 0)

  // Whatever the floats do, the agents have more time than the calls take, so the queue can't grow
  // without end.
  claim if calls > 0 { result * 3_600 > calls * handle }

  if calls == 0 { return 0 }
  load = F64(calls * handle) / 3_600.0  // in erlangs

  // The textbook form's powers and factorials overflow at about 150 agents. Erlang B's recurrence
  // stays between 0 and 1, and Erlang C follows from it.
  var agents: Size = 0, erlang_b = 1.0
  loop {
    agents += 1
    staff = F64(agents)
    erlang_b = load * erlang_b / (staff + load * erlang_b)
    if agents * 3_600 <= calls * handle { continue }

    chance_of_waiting = staff * erlang_b / (staff - load * (1.0 - erlang_b))
    chance_of_late_answer =
      chance_of_waiting * ((load - staff) * F64(target.seconds) / F64(handle)).exp()
    if 100.0 * (1.0 - chance_of_late_answer) >= F64(target.percent) { return agents }
  }
}
