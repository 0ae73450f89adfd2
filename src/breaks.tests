test "a break that the first version saved keeps its times, and a recalled rest is owed nothing" {
  (first, second) = (Moment.epoch() + 1h, Moment.epoch() + 2h)
  stages: [(StageV1, Stage); 4] = [
    (:offered(second, first), :offered(second, first)),
    (:booked(first), :booked(first)),
    (:running(first, false), :running(first, none)),
    (:running(first, true), :running(first, Recall { original_end: first, latest_end: first })),
  ]
  for (saved, stage) in stages {
    expect Break.upgrade(BreakV1 { kind: :rest, stage: saved }) == Break { kind: :rest, stage }
  }
}
