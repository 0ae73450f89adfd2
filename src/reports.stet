// Puts the State into words. Nothing here changes it.
import ./breaks { Booking, Kind }
import ./cairo
import ./floor { Floor }
import ./names { Language, Name }
import ./protocol { Query }
import ./rejection { Rejection }
import ./shortfalls { Shortfall }
import ./state { State }
import ./timesheet { Activity, Timesheet }

// Returns the reply to a leader's query.
pub fn run(state: State, query: Query, now: Moment) -> Text {
  match query {
    :agents => agents(state, now)
    :mode => "OK {on_or_off(state.demand.is_overridden)}"
    :lengths => lengths(state)
    :floor => staffing(state, now)
    :plan => plan(state, state.shifts.all().keys())
    :times(name) => times(state, name, now)
    :forecasts(language) => forecasts(state, language)
    :shortfalls(from, to) =>
      listing(state.shortfalls.during(from, to, now).map(found => shortfall_row(found, now)))
  }
}

fn listing(rows: [Text]) -> Text {
  var reply = "OK {rows.size}"
  for row in rows { reply.add("\n{row}") }
  reply
}

fn on_or_off(is_on: Bool) -> Str {
  if is_on { "on" } else { "off" }
}

// If a break is `concerned`, it's shown as though it were the agent's only one.
pub fn status(state: State, name: Name, concerned: Booking? = none) -> Text {
  shift = state.shifts.get(name) else return "out"
  booking = concerned else shift.foremost() else return shift.work.name
  if shift.running is some(running) and booking.is_same_break(running.booking) {
    mark = if running.recall is none { "" } else { " recalled" }
    return "break {booking.kind.name} until={cairo.format(running.ends)}{mark}"
  }

  terms = "{booking.kind.name} at={cairo.format(booking.start)}"
  if shift.offer is some(:open(offered, accept_by)) and booking.is_same_break(offered) {
    "{shift.work.name} offered {terms} accept_by={cairo.format(accept_by)}"
  } else {
    "{shift.work.name} booked {terms}"
  }
}

// Lists the bookings that these agents have waiting.
pub fn plan(state: State, names: [Name]) -> Text {
  var rows = List<(Moment, Str, Str)>()
  for name in names {
    shift = state.shifts.get(name) else continue
    for booking in shift.bookings { rows.push((booking.start, name, booking.kind.name)) }
  }

  listing(rows.sorted().map(((start, name, kind)) => "{cairo.format(start)} {name} {kind}"))
}

fn lengths(state: State) -> Text {
  listing(Kind.all.map(kind => "{kind.name} minutes={state.lengths.of(kind) / 1m}").sorted())
}

fn staffing(state: State, now: Moment) -> Text {
  rows = Floor(state, now).staffing(state.demand).map((language, level) => {
    "{language} required={level.required} staffed={level.staffed}"
  })

  listing(rows.sorted())
}

fn agents(state: State, now: Moment) -> Text {
  assignments = Floor(state, now).assignments(state.demand)
  listing(state.roster.names().map(name => {
    languages = state.roster.languages_of(name).join(",")
    counted: Str = if assignments.get(name) is some(language) { language } else { "" }
    "{name} {languages} counts={counted} {status(state, name)}"
  }))
}

// Lists an agent's shifts, oldest first. They're kept when the agent is removed.
pub fn times(state: State, name: Name, now: Moment) -> Text {
  var rows = state.past_timesheets(name).map(sheet => timesheet_row(sheet, sheet.counted_to))
  if state.shifts.get(name) is some(shift) {
    rows.push(timesheet_row(shift.timesheet_at(now), none))
  }

  if rows.is_empty() and not state.roster.has(name) { fail Rejection.missing }
  listing(rows)
}

fn timesheet_row(sheet: Timesheet, end: Moment?) -> Text {
  parts = Activity.all.map(activity => "{activity.name}={sheet.time_in(activity).seconds()}")
  "{period(sheet.signed_in_at, end)} total={sheet.signed_in_time().seconds()} {parts.join(" ")}"
}

fn forecasts(state: State, language: Language) -> Text {
  listing(state.demand.forecasts_for(language).map(((start, forecast)) => {
    load = "calls={forecast.calls} handle={forecast.handle}"
    target = "target={forecast.target.percent}/{forecast.target.seconds}"
    "{cairo.format(start)} {load} {target} required={forecast.required}"
  }))
}

fn shortfall_row(shortfall: Shortfall, now: Moment) -> Text {
  Shortfall { language, start, end, gap } = shortfall
  seconds = ((end else max(start, now)) - start).seconds()
  counts = "required={gap.required} staffed={gap.staffed} on_break={gap.on_break}"
  "{period(start, end)} {language} seconds={seconds} {counts} override={on_or_off(gap.is_overridden)}"
}

fn period(start: Moment, end: Moment?) -> Text {
  "{cairo.format(start)} {end.map(moment => cairo.format(moment)) else "open"}"
}
