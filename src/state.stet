// All that the desk saves.
import server/saved_state
import server/store
import ./breaks { Lengths }
import ./cairo
import ./demand { Demand }
import ./names { Name }
import ./rejection { Rejection }
import ./rest_rule
import ./roster { Roster }
import ./shift { Shift }
import ./shortfalls { Shortfalls }
import ./timesheet { Timesheet }

// One is dropped to make room, so that signing out always works.
const timesheets_per_agent = 200

// Leaders may still need a shift this recent, for last month's hours.
const recent = 24h * 60

pub data State {
  roster: Roster = Roster(),
  demand: Demand = Demand(),
  lengths: Lengths = Lengths {},
  shortfalls: Shortfalls = Shortfalls(),
  shifts: store.Table<Name, Shift> = store.Table(),                 // the agents who are signed in
  timesheets: store.Table<(Name, Int), Timesheet> = store.Table(),  // their past shifts, numbered
}

pub State is store.Tables

pub const database = saved_state.Database<State>.new()

pub State is saved_state.Stored {
  fn rules(before: State, after: State, edit tx: saved_state.Tx) {
    // No change can give a rest time that takes a language below its required staffing, or that's
    // past its limit. This is proved of each one, and costs nothing at run time.
    proved require rest_rule.new_rests_fit(before, after, cairo.to_second(tx.now))
    proved require rest_rule.limits_hold(before, after, cairo.to_second(tx.now))
  }
}

pub fn State.shift_of(self, name: Name) -> Shift {
  @shifts.get(name) else fail Rejection.signed_out
}

// This takes a closure since a proof can follow `update`, but not `get_to_edit`.
pub inline fn State.edit_shift(edit self, name: Name, change: fn(edit Shift) fails Rejection) {
  if not @shifts.update(name, change) { fail Rejection.signed_out }
}

// Signs an agent out, if they're signed in.
pub fn State.end_shift(edit self, name: Name, at: Moment) {
  claim every other: Name {
    @shifts.row(other) == if other == name { none } else { (old @shifts).row(other) }
  }

  shift = @shifts.get(name) else return
  @shifts.remove(name)

  keys = @timesheets.all().under(name).keys()
  if keys.size >= timesheets_per_agent {
    @timesheets.remove(keys[least_needed(@past_timesheets(name), at)])
  }

  number = if keys.last() is some((_, last_number)) { last_number + 1 } else { 1 }
  @timesheets.insert((name, number), shift.timesheet_at(at))
}

// The position of the timesheet to drop. If that were always the oldest, a terminal could erase its
// agent's record by signing in and out.
fn least_needed(sheets: [Timesheet], now: Moment) -> Size {
  shortest = sheets.find_min_by(sheet => sheet.signed_in_time()) else panic("the record is full")
  is_oldest_recent = now - sheets[0].counted_to < recent
  if is_oldest_recent or sheets[shortest].signed_in_time() < 1m { shortest } else { 0 }
}

pub fn State.past_timesheets(self, name: Name) -> List<Timesheet> {
  @timesheets.all().under(name).values()
}
