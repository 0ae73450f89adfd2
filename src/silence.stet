// Whether an agent's terminal is still there. A silence that goes on too long ends the shift, but
// the desk's own trouble mustn't be taken for one. README.md uses the same words:
// - An agent is *missing* if only an outage excuses their silence. Nothing may rely on them.
// - An agent is *held* if only the desk's backlog excuses it. They still count as staff.
// - A shift is *abandoned* once nothing excuses it, and ends when the desk next settles.
part of shift

// A terminal that's silent for this long is taken for dead, so that it isn't counted as staff.
const max_silence = 5m

// When an outage ends, a silence that's shorter than this is put down to it. An outage is time in
// which the desk was stopped, or couldn't save.
const max_outage = 30m

// A desk that's behind holds a shift for this long at a time.
const hold_length = 10s

// Each of these times is no earlier than the one above it.
pub data Silence {
  present_until: Moment,  // If silence ends the shift, its timesheet ends here.
  since: Moment,          // The silence is counted from here.
  send_by: Moment,        // The terminal has to send its next command before this.
  deadline: Moment,       // The desk has to get to that command before this.
}

// It starts from the terminal's last accepted command, and each step may put that off. The three
// optional times are none unless the desk has had that trouble since the command.
pub fn Shift.silence(self) -> Silence {
  // A terminal may sleep through a break.
  present_until = put_off(@heard_at, @running?.ends)

  // It isn't silent while it waits for the desk to answer.
  since = put_off(present_until, @answered_at)

  // After an outage, it has the whole time to reconnect.
  send_by = put_off(since, @outage_ended_at) + max_silence

  // While the desk is behind, a line that was sent in time may have yet to be read.
  deadline = put_off(send_by, @held_at.map(held_at => held_at + hold_length))

  Silence { present_until, since, send_by, deadline }
}

// Returns the later of the two times, if there's a second.
fn put_off(moment: Moment, until: Moment?) -> Moment {
  if until is some(later) { max(moment, later) } else { moment }
}

pub fn Shift.is_missing(self, now: Moment) -> Bool {
  @outage_ended_at is not none and now >= @silence().since + max_silence
}

fn Shift.is_held(self, now: Moment) -> Bool { @held_at is not none and now >= @silence().send_by }

pub fn Shift.is_abandoned(self, now: Moment) -> Bool { now >= @silence().deadline }

// The terminal may be dead, so no break starts, or its time would count as part of the shift.
pub fn Shift.is_missing_or_held(self, now: Moment) -> Bool { @is_missing(now) or @is_held(now) }

pub spec fn Shift.was_heard_at(self, now: Moment) -> Bool { @heard_at == now }

// ## What ends or excuses a silence

pub fn Shift.hear(edit self, now: Moment) {
  @heard_at = now
  @answered_at = none
  @outage_ended_at = none
  @held_at = none
}

// That doesn't save a shift which silence had ended before the terminal's line came.
pub fn Shift.excuse_wait(edit self, answered_at: Moment, now: Moment) {
  if not @is_abandoned(now) and answered_at > @silence().since { @answered_at = answered_at }
}

// Call it when an outage ends, as the desk starts or can save again.
pub fn Shift.excuse_outage(edit self, now: Moment) {
  @outage_ended_at = if now < @silence().since + max_outage { now } else { none }
}

// Call it when the desk is too far behind to tell whether the terminal is silent.
pub fn Shift.hold(edit self, now: Moment) { @held_at = now }

// ## A clock that has been set back

pub fn Shift.has_future_contact(self, now: Moment) -> Bool {
  @heard_at > now
    or is_after(@answered_at, now)
    or is_after(@outage_ended_at, now)
    or is_after(@held_at, now)
}

fn is_after(moment: Moment?, now: Moment) -> Bool { moment is some(known) and known > now }

// Counts the silence from now, in place of any time that's in the future.
pub fn Shift.set_contact_back(edit self, now: Moment) {
  @heard_at = min(@heard_at, now)
  if @answered_at is some(answered) { @answered_at = min(answered, now) }
  if @outage_ended_at is some(ended) { @outage_ended_at = min(ended, now) }

  // A hold mustn't last until the clock has caught up, so it's treated as an outage that ends now.
  if is_after(@held_at, now) {
    @outage_ended_at = now
    @held_at = none
  }
}
