// All that the desk saves.
import server/saved_state
import server/store
import ./cairo
import ./demand { Demand }
import ./names { Name }
import ./rejection { Rejection }
import ./rest_rule
import ./roster { Roster }
import ./shift { Shift }
import ./shortfalls { Shortfalls }
import ./timesheet { Timesheet }

// The oldest is dropped to make room, so that signing out always works.
const timesheets_per_agent = 200

pub data State {
  roster: Roster = Roster(),
  demand: Demand = Demand(),
  shortfalls: Shortfalls = Shortfalls(),
  shifts: store.Table<Name, Shift> = store.Table(),                 // the agents who are signed in
  timesheets: store.Table<(Name, Int), Timesheet> = store.Table(),  // their past shifts, numbered
}

pub State is store.Tables

pub const database = saved_state.Database<State>.new()

pub State is saved_state.Stored {
  fn rules(before: State, after: State, edit tx: saved_state.Tx) {
    // No change can start a rest that takes a language below its required staffing. This is proved
    // of each one, and costs nothing at run time.
    proved require rest_rule.new_rests_fit(before, after, cairo.to_second(tx.now))
  }
}

// This takes a closure since a proof can follow `update`, but not `get_to_edit`.
pub inline fn State.edit_shift(edit self, name: Name, change: fn(edit Shift) fails Rejection) {
  if not @shifts.update(name, change) { fail Rejection.signed_out }
}

// Signs an agent out, if they're signed in.
pub fn State.end_shift(edit self, name: Name, at: Moment) {
  claim every other: Name {
    @shifts.row(other) == if other == name { none } else { (old @shifts).row(other) }
  }

  shift = @shifts.get(name) else return
  @shifts.remove(name)

  latest = @timesheets.all().under(name).reversed().limit(1).keys()
  number = if latest is [(_, last_number)] { last_number + 1 } else { 1 }
  @timesheets.insert((name, number), shift.timesheet_at(at))
  @timesheets.remove((name, number - timesheets_per_agent))
}

pub fn State.past_timesheets(self, name: Name) -> List<Timesheet> {
  @timesheets.all().under(name).values()
}
