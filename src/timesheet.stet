// How long an agent has spent in each state since they signed in.
import server/store

pub type Activity = ready | call | wrap | meal | rest | prayer

pub type Timesheet {
  pub readonly signed_in_at: Moment,
  pub readonly counted_to: Moment,
  ready: Duration = 0s,
  call: Duration = 0s,
  wrap: Duration = 0s,
  meal: Duration = 0s,
  rest: Duration = 0s,
  prayer: Duration = 0s,
}
  claim @ready >= 0s and @call >= 0s and @wrap >= 0s
  claim @meal >= 0s and @rest >= 0s and @prayer >= 0s

  // An agent's times in each state add up to the time that they've been signed in.
  claim @ready.micros()
      + @call.micros()
      + @wrap.micros()
      + @meal.micros()
      + @rest.micros()
      + @prayer.micros()
    == @counted_to.micros() - @signed_in_at.micros()

pub Timesheet is store.Row

pub fn Timesheet.new(now: Moment) -> Timesheet { Timesheet { signed_in_at: now, counted_to: now } }

pub fn Timesheet.signed_in_time(self) -> Duration { @counted_to - @signed_in_at }

pub fn Timesheet.time_in(self, activity: Activity) -> Duration {
  match activity {
    :ready => @ready
    :call => @call
    :wrap => @wrap
    :meal => @meal
    :rest => @rest
    :prayer => @prayer
  }
}

// Gives the time since the last count to one activity. If the clock was set back, no time passes
// until it has caught up.
pub fn Timesheet.count(edit self, activity: Activity, now: Moment) {
  claim @signed_in_at == old @signed_in_at and @counted_to == max(old @counted_to, now)
  claim every other: Activity {
    if other != activity { @time_in(other) == (old self).time_in(other) }
  }

  if now <= @counted_to { return }
  elapsed = now - @counted_to
  match activity {
    :ready => @ready += elapsed
    :call => @call += elapsed
    :wrap => @wrap += elapsed
    :meal => @meal += elapsed
    :rest => @rest += elapsed
    :prayer => @prayer += elapsed
  }

  @counted_to = now
}

// The times that are reported add up, as the fields do.
pub proof fn reported_times_add_up(sheet: Timesheet) {
  claim Activity.all.sum(activity => sheet.time_in(activity).micros())
    == sheet.signed_in_time().micros()
  claim every activity: Activity { sheet.time_in(activity) >= 0s }
}
