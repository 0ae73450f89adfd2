// A leader's commands. Each edits a draft of the State, which is discarded if it's rejected.
import ./breaks { Booking, Lengths }
import ./cairo { ClockTime }
import ./length_rule
import ./lengths
import ./names { Name }
import ./protected_rule
import ./protocol { LeaderCommand, Override }
import ./rejection { Rejection }
import ./rest_rule
import ./schedule
import ./settling
import ./shift { Shift }
import ./state { State }

// Returns the reply.
pub fn run(edit state: State, command: LeaderCommand, now: ClockTime) -> Text {
  // A rest that starts or is given back fits, and one that no longer does is recalled.
  claim if succeeds {
    rest_rule.new_rests_fit(old state, state, now) and rest_rule.running_rests_fit(state, now)
  }

  // RECALL brings a rest's limit forward to its end or the notice's, and nothing puts a limit back.
  claim if succeeds { rest_rule.limits_hold(old state, state, now) }
  claim if succeeds and command is :override(:recall(name)) {
    rest_rule.is_recalled_for_good(old state, state, name, now)
  }

  claim every name: Name {
    keeps_breaks(command, name, (old state).shifts.row(name), state.shifts.row(name), now)
  }

  // A meal or a prayer starts at the length that's set, and can then only gain time.
  claim if succeeds { sets_length(command, old state, state, now) }
  claim length_rule.all_start_as_set(old state, state, now)

  reply = apply(edit state, command, now)
  settling.settle(edit state, now)
  reply
}

// A leader can only end a booking, a running meal or prayer, or an offer of one, by removing its
// agent. But RECALL can drop their first rest, and GRANT can bring the first of a kind forward.
// `sets_length` says what LENGTH does to offers, meals and prayers.
spec fn keeps_breaks(
  command: LeaderCommand,
  name: Name,
  before: Shift?,
  after: Shift?,
  now: Moment,
) -> Bool {
  if command == :remove(name) { return true }

  (command is :set_length(_) or protected_rule.offer_stands(before, after, now))
    and every booking: Booking {
      protected_rule.is_break_kept(before, after, booking, now)
        or (command == :override(:recall(name))
          and booking.kind is :rest
          and protected_rule.is_next_of_kind(before, booking))
        or (command == :override(:grant(name, booking.kind))
          and protected_rule.is_brought_forward(before, after, booking, now))
        or (command is :set_length(_) and booking.kind is not :rest)
    }
}

// Only LENGTH changes a length, and only the one that it names. Running breaks get the extra time,
// and those that are near lose none.
spec fn sets_length(command: LeaderCommand, before: State, after: State, now: Moment) -> Bool {
  :set_length(length) = command else return after.lengths == before.lengths
  expected = match length {
    :meal(minutes) => Lengths { ..before.lengths, meal: minutes }
    :prayer(minutes) => Lengths { ..before.lengths, prayer: minutes }
  }

  after.lengths == expected and every name: Name {
    length_rule.is_lengthened(before.shifts.row(name), after.shifts.row(name), expected, now)
      and length_rule.keeps_lengths(before, after, name, now)
  }
}

fn apply(edit state: State, command: LeaderCommand, now: ClockTime) -> Text {
  claim rest_rule.has_no_new_rest(old state, state)
  claim if succeeds and command is :override(:recall(name)) {
    rest_rule.is_recalled_for_good(old state, state, name, now)
  }

  claim every name: Name {
    keeps_breaks(command, name, (old state).shifts.row(name), state.shifts.row(name), now)
  }

  claim if succeeds { sets_length(command, old state, state, now) }

  match command {
    :enroll(name, languages) => return "OK {state.roster.enroll(name, languages)}"
    :replace_token(name) => return "OK {state.roster.replace_token(name)}"
    :set_languages(name, languages) => state.roster.set_languages(name, languages)
    :remove(name) => {
      state.end_shift(name, now)
      state.roster.remove(name)
    }
    :set_forecast(language, start, forecast) => {
      state.demand.set_forecast(language, start, forecast, now)
      return "OK {forecast.required}"
    }
    :remove_forecast(language, start) => state.demand.remove_forecast(language, start)
    :set_length(length) => lengths.set_length(edit state, length, now)
    :set_override_mode(is_on) => state.demand.set_override_mode(is_on)
    :override(override) => apply_override(edit state, override, now)
  }

  "OK"
}

fn apply_override(edit state: State, override: Override, now: ClockTime) {
  if not state.demand.is_overridden { fail Rejection.no_override }

  match override {
    :set_required(language, required) => state.demand.override_required(language, required)
    :grant(name, kind) => schedule.grant(edit state, name, kind, now)
    :recall(name) => state.edit_shift(name, shift => shift.cancel_rest(now))
  }
}
