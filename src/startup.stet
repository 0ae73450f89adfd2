// The desk saves its start before any other change, which would take the outage for the terminals'
// silence. It may be serving by then, since it still answers queries if its disk is full.
import server/rules
import ./cairo
import ./schedule
import ./state { database }

pub type Progress { is_saved: Bool = false }

pub fn Progress.new() -> Progress { Progress {} }

fn Progress.is_done(self) -> Bool { @is_saved }
fn Progress.finish(edit self) { @is_saved = true }

pub shared port Startup = Progress { is_done, finish }

// Does nothing once it has succeeded.
pub fn save() {
  if Startup.is_done() { return }

  database.change(
    rules.no_caller(),
    (state, tx) => schedule.resume(edit state, cairo.to_second(tx.now)),
  )
  Startup.finish()
}
