// A terminal's commands. Each edits a draft of the State, which is discarded if it's rejected.
import ./names { Name }
import ./protocol { TerminalCommand }
import ./reports
import ./shift { Shift }
import ./state { State }

// Returns the reply.
pub fn run(edit state: State, name: Name, command: TerminalCommand, now: Moment) -> Text {
  match command {
    :sign_in => if not state.shifts.has(name) { state.shifts.insert(name, Shift(now)) }
    :sign_out => state.end_shift(name, now)
    :report(work) => state.shift_to_edit(name).report(work, now)
    :status => {}
    :times => return reports.times(state, name, now)
  }

  "OK {reports.status(state, name)}"
}
