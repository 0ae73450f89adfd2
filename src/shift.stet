// One agent's state, from when they sign in until they sign out.
import server/store
import ./rejection { Rejection }
import ./timesheet { Activity, Timesheet }

// The states that a terminal reports.
pub table Work | activity: Activity {
  ready        | :ready
  call         | :call
  wrap         | :wrap
}

// A terminal may repeat a report, since it may have lost the reply.
table can_follow(from: Work, to: Work) -> Bool {
  _               | :ready => true
  :ready or :call | :call  => true
  :call or :wrap  | :wrap  => true
  _               | _      => false
}

pub type Shift { pub readonly work: Work, sheet: Timesheet }

pub Shift is store.Row

pub fn Shift.new(now: Moment) -> Shift { Shift { work: :ready, sheet: Timesheet(now) } }

pub fn Shift.timesheet_at(self, now: Moment) -> Timesheet {
  var sheet = @sheet
  sheet.count(@work.activity, now)
  sheet
}

pub fn Shift.report(edit self, work: Work, now: Moment) {
  if not can_follow(@work, work) { fail Rejection.order }
  @sheet = @timesheet_at(now)
  @work = work
}
