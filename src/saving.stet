// Every change is saved from here, so that none takes the desk's own trouble for the terminals'
// silence.
import error
import server/rules
import server/saved_state
import ./backlog { Backlog }
import ./cairo
import ./grace
import ./rejection { Rejection }
import ./state { State, database }

// An outage is time in which the desk isn't running, or can't save. It lasts until its end has been
// saved, and the desk answers queries meanwhile.
pub type Health { is_in_outage: Bool = true }

pub fn Health.new() -> Health { Health {} }

fn Health.is_on(self) -> Bool { @is_in_outage }
fn Health.begin(edit self) { @is_in_outage = true }
fn Health.end(edit self) { @is_in_outage = false }

pub shared port Outage = Health { is_on, begin, end }

// Does nothing unless there's an outage.
pub fn end_outage() {
  if not Outage.is_on() { return }

  save((state, tx) => grace.resume(edit state, cairo.to_second(tx.now)))
  Outage.end()
}

// This and `save` are inline so that the State's rules can be proved of each caller's change.
pub inline fn change<T: Copy + Owned>(apply: saved_state.Edit<State, T, Rejection>) -> T {
  end_outage()
  save(apply)
}

inline fn save<T: Copy + Owned>(apply: saved_state.Edit<State, T, Rejection>) -> T {
  caught_up_at = Backlog.last_caught_up()
  database.change(rules.no_caller(), (state, tx) => {
    if backlog.lag_since(caught_up_at) is some(lag) {
      grace.hold_shifts(edit state, lag, cairo.to_second(tx.now))
    }

    apply(edit state, edit tx)
  }) catch error.Error(failure) {
    Outage.begin()
    fail failure
  }
}
