const noon = Moment.epoch() + 12h

test "a booked break is due once its time has come and the agent is ready" {
  var shift = Shift(noon)
  prayer = Booking { kind: :prayer, start: noon + 1m }
  shift.book(prayer)
  expect shift.due_break(noon + 59s) is none
  expect shift.due_break(noon + 1m) == prayer

  for work in [Work.call, :wrap] {
    shift.report(work, noon)
    expect shift.due_break(noon + 1h) is none
  }
}

test "a break is counted until the agent is back, and they can't work meanwhile" {
  kind = each(Kind.all)
  var shift = Shift(noon)
  shift.book(Booking { kind, start: noon })
  shift.start_break(Lengths {}, noon + 1m)
  expect shift.report(:ready, noon + 2m) fails :on_break
  expect shift.give_up_break() fails :on_break

  shift.come_back(noon + 41m)
  sheet = shift.timesheet_at(noon + 1h)
  expect sheet.time_in(kind.activity) == 40m and sheet.time_in(:ready) == 20m
  expect kind.activity.name == kind.name
}

test "an offer can be accepted for two minutes" {
  var shift = Shift(noon)
  expect shift.accept_offer(noon) fails :no_offer
  meal = Booking { kind: :meal, start: noon + 20m }
  shift.make_offer(meal, noon)
  expect shift.accept_offer(noon + 2m) fails :no_offer

  expect shift.accept_offer(noon + 119s) == meal
  expect shift.bookings == [meal] and shift.offered() is none
}

test "a break ends on the nearest minute" {
  expect breaks.rest_end(noon + 29s) == noon + 15m
  expect breaks.rest_end(noon + 30s) == noon + 16m

  prayer = Booking { kind: :prayer, start: noon }
  expect prayer.end_from(Lengths { prayer: 45 }, noon + 29s) == noon + 45m
  expect prayer.end_from(Lengths { prayer: 45 }, noon + 30s) == noon + 46m
}
