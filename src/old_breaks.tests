const noon = Moment.epoch() + 12h

test "a booking that was saved with its minutes keeps that length, and 0 means none" {
  (kept_minutes, length) = each((0, 20m), (15, 20m), (45, 45m), (60, 1h))
  booking = Booking.upgrade(BookingV1 { kind: :prayer, start: noon, kept_minutes })
  expect booking.kind == :prayer and booking.start == noon
  expect booking.length(Lengths { prayer: 20 }) == length
  expect (booking.kept_length is none) == (kept_minutes == 0)
}

test "a running break that was saved with its extra time keeps its whole length" {
  (kind, extra, length) = each((Kind.meal, 0s, 30m), (Kind.prayer, 35m, 45m), (Kind.rest, 0s, 15m))
  (booking, ends) = (Booking { kind, start: noon }, noon + 7m)
  recall: Recall? = if kind is :rest {
    Recall { original_end: noon + 15m, latest_end: noon + 9m }
  } else {
    none
  }

  expect Running.upgrade(RunningV1 { booking, ends, recall, extra })
    == Running { booking, length, ends, recall }
}
