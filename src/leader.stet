// A leader's commands. Each edits a draft of the State, which is discarded if it's rejected.
import ./protocol { LeaderCommand }
import ./state { State }

// Returns the reply.
pub fn run(edit state: State, command: LeaderCommand) -> Text {
  match command {
    :enroll(name, languages) => "OK {state.roster.enroll(name, languages)}"
  }
}
