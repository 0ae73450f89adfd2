// A terminal's commands. Each edits a draft of the State, which is discarded if it's rejected.
import ./names { Name }
import ./protocol { TerminalCommand }
import ./reports
import ./schedule
import ./shift { Shift }
import ./state { State }

pub type Reply = status(Text) | listing(Text)

pub fn Reply.text(self) -> Text {
  match self {
    :status(status) => "OK {status}"
    :listing(text) => text
  }
}

pub fn run(edit state: State, name: Name, command: TerminalCommand, now: Moment) -> Reply {
  was_behind = hear(edit state, name, now)
  match command {
    :sign_in => if not state.shifts.has(name) { state.shifts.insert(name, Shift(now)) }
    :sign_out => state.end_shift(name, now)
    :report(work) => state.shift_to_edit(name).report(work, now)
    :request(kind) => schedule.request(edit state, name, kind, now)
    :accept => state.shift_to_edit(name).accept_offer(now)
    :cancel => state.shift_to_edit(name).give_up_break()
    :back => state.shift_to_edit(name).come_back(now)
    :status | :times => {}
  }

  is_break_due = state.shifts.get(name)?.due_break(now) is not none
  if was_behind or is_break_due or changes_staffing(command) { schedule.settle(edit state, now) }

  if command is :times { return :listing(reports.times(state, name, now)) }
  :status(reports.status(state, name))
}

// Returns whether the timer was behind with this agent's shift, as it is after a restart.
fn hear(edit state: State, name: Name, now: Moment) -> Bool {
  shift = state.shifts.get(name) else return false

  is_behind = shift.is_abandoned(now) or shift.has_lapsed_offer(now)
  if is_behind { schedule.settle_shifts(edit state, now) }
  if edit state.shifts.get_to_edit(name) is some(current) { current.hear(now) }
  is_behind
}

// Settling looks at the whole floor, so the commonest commands skip it.
table changes_staffing(command: TerminalCommand) -> Bool {
  :report(_) or :status or :times => false
  _                               => true
}
