const noon = Moment.epoch() + 12h

test "a booked break is due once its time has come and the agent is ready" {
  var shift = Shift(noon)
  shift.book(:prayer, noon + 1m)
  expect shift.due_break(noon + 59s) is none
  expect shift.due_break(noon + 1m) == :prayer

  for work in [Work.call, :wrap] {
    shift.report(work, noon)
    expect shift.due_break(noon + 1h) is none
  }
}

test "a break is counted until the agent is back, and they can't work meanwhile" {
  kind = each(Kind.all)
  var shift = Shift(noon)
  shift.book(kind, noon)
  shift.start_break(noon + 1m)
  expect shift.report(:ready, noon + 2m) fails :on_break
  expect shift.give_up_break() fails :on_break
  expect shift.make_way() fails :on_break

  shift.come_back(noon + 41m)
  sheet = shift.timesheet_at(noon + 1h)
  expect sheet.time_in(kind.activity) == 40m and sheet.time_in(:ready) == 20m
  expect kind.activity.name == kind.name
}

test "an offer can be accepted for two minutes" {
  var shift = Shift(noon)
  expect shift.accept_offer(noon) fails :no_offer
  shift.offer(:meal, noon + 20m, noon)
  expect shift.accept_offer(noon + 2m) fails :no_offer

  shift.accept_offer(noon + 119s)
  expect shift.time_off == Break { kind: :meal, stage: :booked(noon + 20m) }
  expect shift.make_way() fails :has_booking
}

test "a break ends on the nearest minute" {
  expect Kind.rest.end_from(noon + 29s) == noon + 15m
  expect Kind.rest.end_from(noon + 30s) == noon + 16m
}
