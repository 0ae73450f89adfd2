// Puts the State into words. Nothing here changes it.
import ./cairo
import ./names { Name }
import ./state { State }
import ./timesheet { Activity, Timesheet }

fn listing(rows: [Text]) -> Text {
  var reply = "OK {rows.size}"
  for row in rows { reply.add("\n{row}") }
  reply
}

pub fn status(state: State, name: Name) -> Text {
  shift = state.shifts.get(name) else return "out"
  shift.work.name
}

// Lists an agent's shifts, oldest first.
pub fn times(state: State, name: Name, now: Moment) -> Text {
  var rows =
    state.past_timesheets(name).map(sheet => timesheet_row(sheet, cairo.format(sheet.counted_to)))
  if state.shifts.get(name) is some(shift) {
    rows.push(timesheet_row(shift.timesheet_at(now), "open"))
  }

  listing(rows)
}

fn timesheet_row(sheet: Timesheet, end: Str) -> Text {
  parts = Activity.all.map(activity => "{activity.name}={sheet.time_in(activity).seconds()}")
  "{cairo.format(sheet.signed_in_at)} {end} total={sheet.signed_in_time().seconds()} {parts.join(" ")}"
}
