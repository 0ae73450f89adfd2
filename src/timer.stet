// Settles the desk on each minute, which is when forecasts start and breaks fall due.
import tasks
import server/rules
import ./cairo
import ./schedule
import ./startup
import ./state { database }

const retry_delay = 5s

pub fn run() {
  loop {
    next_minute = Clock.now().round_down(1m) + 1m
    pause = if try_to_settle() { next_minute - Clock.now() } else { retry_delay }

    // The limit keeps the desk going if the clock has just been set back.
    if tasks.sleep(pause.clamp(0s, 1m)) is not :woke { return }
  }
}

fn try_to_settle() -> Bool {
  claim before settle() { startup.save returned _ }

  {
    startup.save()
    settle()
  } catch e {
    Log.line("can't settle the desk: {e}")
    return false
  }

  true
}

fn settle() {
  database.change(
    rules.no_caller(),
    (state, tx) => schedule.settle(edit state, cairo.to_second(tx.now)),
  )
}
