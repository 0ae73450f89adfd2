const noon = Moment.epoch() + 12h

fn upgraded(stage: Stage?) -> Shift {
  time_off = stage.map(saved => Break { kind: :rest, stage: saved })
  sheet = Timesheet(noon - 1h)
  Shift.upgrade(ShiftV1 { work: :call, time_off, sheet, heard_at: noon, awaited_since: noon + 1m })
}

test "a shift that the first version saved keeps its break, at any stage" {
  plain = upgraded(none)
  expect plain == Shift {
    work: :call,
    sheet: Timesheet(noon - 1h),
    heard_at: noon,
    outage_ended_at: noon + 1m,
  }

  booking = Booking { kind: :rest, start: noon + 5m }
  expect upgraded(:offered(noon + 5m, noon + 2m))
    == Shift { ..plain, offer: :open(booking, noon + 2m) }
  expect upgraded(:booked(noon + 5m))
    == Shift { ..plain, offer: :accepted(booking), bookings: [booking] }

  recall = Recall { original_end: noon + 22m, latest_end: noon + 21m }
  expect upgraded(:running(noon + 20m, recall))
    == Shift { ..plain, running: Running { booking, length: 15m, ends: noon + 20m, recall } }
}

test "a break that the first version saved keeps its times, and a recalled rest is owed nothing" {
  (first, second) = (Moment.epoch() + 1h, Moment.epoch() + 2h)
  stages: [(StageV1, Stage); 4] = [
    (:offered(second, first), :offered(second, first)),
    (:booked(first), :booked(first)),
    (:running(first, false), :running(first, none)),
    (:running(first, true), :running(first, Recall { original_end: first, latest_end: first })),
  ]
  for (saved, stage) in stages {
    expect Break.upgrade(BreakV1 { kind: :rest, stage: saved }) == Break { kind: :rest, stage }
  }
}
