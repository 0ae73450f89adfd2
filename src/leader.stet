// A leader's commands. Each edits a draft of the State, which is discarded if it's rejected.
import ./protocol { LeaderCommand }
import ./schedule
import ./state { State }

// Returns the reply.
pub fn run(edit state: State, command: LeaderCommand, now: Moment) -> Text {
  reply = apply(edit state, command, now)
  schedule.settle(edit state, now)
  reply
}

fn apply(edit state: State, command: LeaderCommand, now: Moment) -> Text {
  match command {
    :enroll(name, languages) => return "OK {state.roster.enroll(name, languages)}"
    :replace_token(name) => return "OK {state.roster.replace_token(name)}"
    :set_languages(name, languages) => state.roster.set_languages(name, languages)
    :remove(name) => {
      state.end_shift(name, now)
      state.roster.remove(name)
    }
    :set_forecast(language, start, forecast) => {
      state.demand.set_forecast(language, start, forecast, now)
      return "OK {forecast.required}"
    }
    :remove_forecast(language, start) => state.demand.remove_forecast(language, start)
  }

  "OK"
}
