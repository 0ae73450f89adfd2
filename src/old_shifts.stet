// Opens the shifts that were saved when an agent could hold only one break. An old type has to stay
// as it was saved.
part of shift

pub Shift is store.Row {
  version = 2
  outage_ended_at as "awaited_since"

  fn upgrade(take old: ShiftV1) -> Shift {
    var running: Running? = none, offer: Offer? = none, bookings = List<Booking>()
    if old.time_off is some(Break { kind, stage }) {
      match stage {
        :offered(start, accept_by) => offer = :open(Booking { kind, start }, accept_by)
        :booked(start) => {
          bookings = [Booking { kind, start }]
          offer = :accepted(Booking { kind, start })
        }

        // Its booked time wasn't kept, and only serves to tell it from the agent's other breaks.
        :running(ends, recall) => running = Running {
          booking: Booking { kind, start: ends - kind.usual_length },
          length: kind.usual_length,
          ends,
          recall,
        }
      }
    }

    Shift {
      work: old.work,
      running,
      offer,
      bookings,
      sheet: old.sheet,
      heard_at: old.heard_at,
      outage_ended_at: old.awaited_since,
    }
  }
}

data ShiftV1 {
  work: Work,
  time_off: Break? = none,
  sheet: Timesheet,
  heard_at: Moment,
  awaited_since: Moment? = none,
}

pub ShiftV1 is store.Row

type Stage =
  | offered(start: Moment, accept_by: Moment)
  | booked(start: Moment)
  | running(ends: Moment, recall: Recall?)

data Break { kind: Kind, stage: Stage }

pub Break is store.Row {
  version = 2

  // The first version didn't keep a recalled rest's original end, so such a rest stays recalled.
  fn upgrade(take old: BreakV1) -> Break {
    stage: Stage = match old.stage {
      :offered(start, accept_by) => :offered(start, accept_by)
      :booked(start) => :booked(start)
      :running(ends, false) => :running(ends, none)
      :running(ends, true) => :running(ends, Recall { original_end: ends, latest_end: ends })
    }

    Break { kind: old.kind, stage }
  }
}

type StageV1 =
  | offered(start: Moment, accept_by: Moment)
  | booked(start: Moment)
  | running(ends: Moment, is_recalled: Bool)

data BreakV1 { kind: Kind, stage: StageV1 }
pub BreakV1 is store.Row
