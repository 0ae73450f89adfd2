// Opens the breaks that were saved when a booking's own length was in minutes, and a running
// break's was the time beyond the usual one. An old type has to stay as it was saved.
part of breaks

pub Booking is store.Row {
  version = 2

  fn upgrade(take old: BookingV1) -> Booking {
    kept_length: KeptLength? = if old.kept_minutes == 0 { none } else { 1m * old.kept_minutes }
    Booking { kind: old.kind, start: old.start, kept_length }
  }
}

type KeptMinutes = Int where 0 <= it <= 60

data BookingV1 { kind: Kind, start: Moment, kept_minutes: KeptMinutes = 0 }
pub BookingV1 is store.Row

pub Running is store.Row {
  version = 2

  fn upgrade(take old: RunningV1) -> Running {
    length = old.booking.kind.usual_length + old.extra
    Running { booking: old.booking, length, ends: old.ends, recall: old.recall }
  }
}

data RunningV1 { booking: Booking, ends: Moment, recall: Recall? = none, extra: Duration = 0s }
pub RunningV1 is store.Row
