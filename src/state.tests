import random

// Signs Amr in for that long, from `now`.
fn State.work(edit self, edit now: Moment, length: Duration) -> Timesheet {
  shift = Shift(now)
  @shifts.insert("amr", shift)
  now += length
  @end_shift("amr", now)
  shift.timesheet_at(now)
}

test "no run of short shifts pushes out a recent full one" {
  var rng = random.new(u64(each(0..8))), state = State {}, now = Moment.epoch()
  var full_shifts = List<Timesheet>()
  for _ in 0..250 {
    full_shifts.push(state.work(edit now, 1h * (4 + rng.below(6))))
    if rng.below(20) == 0 {
      longest = [1, 60, 600][rng.below(3)]
      for _ in 0..rng.below(300) { _ = state.work(edit now, 1s * rng.below(longest)) }
    }

    kept = state.past_timesheets("amr")
    expect kept.size <= 200 and kept.map(sheet => sheet.signed_in_at).is_sorted()
    expect kept.last()?.counted_to == now
    expect full_shifts.all(sheet => kept.has(sheet) or now - sheet.counted_to >= 24h * 60)
    now += 16h
  }
}

test "a shift of under a minute makes room first, and then the oldest" {
  var state = State {}, now = Moment.epoch()
  for day in 0..210 {
    now = Moment.epoch() + 24h * day
    _ = state.work(edit now, 8h - 1m * day)
  }

  (length, first_day_kept) = each((59s, 11), (1m, 60))
  for _ in 0..50 { _ = state.work(edit now, length) }
  expect state.past_timesheets("amr")[0].signed_in_at == Moment.epoch() + 24h * first_day_kept
}
