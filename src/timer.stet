// Settles the desk on each minute, which is when forecasts start and breaks fall due, and watches
// its backlog.
import tasks
import ./backlog
import ./cairo
import ./grace
import ./names { Name }
import ./saving
import ./settling
import ./state { State }

const retry_delay = 5s

pub fn run() {
  _ = tasks.all(settle_each_minute, () => backlog.watch(save_late_answers))
}

fn settle_each_minute() {
  loop {
    next_minute = Clock.now().round_down(1m) + 1m
    pause = if try_to_settle() { next_minute - Clock.now() } else { retry_delay }

    // The limit keeps the desk going if the clock has just been set back.
    if tasks.sleep(pause.clamp(0s, 1m)) is not :woke { return }
  }
}

fn try_to_settle() -> Bool {
  claim before settle(_, _) { saving.end_outage returned _ }

  saving.change((state, tx) => settle(edit state, tx.now)) catch e {
    Log.line("can't settle the desk: {e}")
    return false
  }

  true
}

fn settle(edit state: State, now: Moment) { settling.settle(edit state, cairo.to_second(now)) }

// If this fails, there's an outage, which gives every terminal time anyway.
fn save_late_answers(answers: Map<Name, Moment>) {
  saving.change(
    (state, tx) => grace.excuse_waits(edit state, answers, cairo.to_second(tx.now))
  ) catch e {
    Log.line("can't save who was kept waiting: {e}")
  }
}
