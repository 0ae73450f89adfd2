// What the model knows of an agent, which it reads from the desk's replies.
import time
import ../desk { Desk }

pub const languages: [Str; 3] = ["ar", "en", "fr"]
pub const team: [Str; 7] = ["ar", "ar", "ar,en", "en", "en,fr", "fr,ar,en", "fr"]

pub data Refusal { code: Text }

// A break that's booked or on offer.
pub data Planned { start: Moment, kind: Text }

pub fn clock(moment: Moment) -> Text { time.format(moment + 2h)[11..19] }

pub fn Planned.as_booked(self) -> Text { "booked {@kind} at={clock(@start)}" }

pub data Lengths { meal: Duration = 30m, prayer: Duration = 10m }

pub fn Lengths.of(self, kind: Str) -> Duration {
  match kind {
    "meal" => @meal
    "rest" => 15m
    else => @prayer
  }
}

pub fn longest_wait(kind: Str) -> Duration {
  match kind {
    "meal" => 1h
    "rest" => 4h
    else => 15m
  }
}

// An agent's rows of AGENTS and PLAN.
pub data Seen {
  speaks: Text,
  counts: Text,
  status: Text,
  time: Moment?,  // when the running break ends
  bookings: List<Planned> = [],
  offer: (Planned, Moment)? = none,      // and when it lapses
  is_missing: Bool = false,              // silent for five minutes, and not heard since a restart
  has_lost_offer: Bool = false,          // since the last REQUEST that gave a new break
  kept: List<(Planned, Duration)> = [],  // the length that a break had when a leader lowered it
}

fn field(row: Str, name: Str) -> Str? {
  row.words().filter_map(word => word.strip_prefix("{name}=")).first()
}

pub fn number(row: Str, name: Str) -> Int {
  field(row, name)?.to_int() else panic("the row has that number")
}

pub fn moment_at(shown: Str) -> Moment {
  time.parse("2027-01-07T{shown}+02:00") else panic("the time is on the same day")
}

fn time_field(row: Str, name: Str) -> Moment? { moment_at(try field(row, name)) }

pub fn offer_in(status: Str) -> (Planned, Moment)? {
  accept_by = try time_field(status, "accept_by")
  (Planned { start: try time_field(status, "at"), kind: try status.words().get(2) }, accept_by)
}

pub fn rows(edit desk: Desk, query: Str) -> List<Text> {
  desk.leader(query).lines()[1..].map(row => "{row}")
}

fn number_of(name: Str) -> Int {
  name.trim_prefix("a").to_int() else panic("each name has a number")
}

// An agent who has been removed is out, and speaks nothing.
pub fn look(edit desk: Desk) -> List<Seen> {
  var seen = List.filled(team.size, Seen { speaks: "none", counts: "", status: "out", time: none })
  for row in rows(edit desk, "AGENTS") {
    words = row.words().list()
    status = words[3..].join(" ")
    seen[number_of(words[0])] = Seen {
      speaks: words[1],
      counts: words[2].trim_prefix("counts="),
      status,
      time: time_field(row, "until"),
      offer: offer_in(status),
    }
  }

  for row in rows(edit desk, "PLAN") {
    [start, name, kind] = row.words().list()[..] else panic("a row of PLAN has three words")
    seen[number_of(name)].bookings.push(Planned { start: moment_at(start), kind })
  }

  seen
}

pub fn Seen.is_enrolled(self) -> Bool { @speaks != "none" }
pub fn Seen.is_on_break(self) -> Bool { @status.starts_with("break") }
pub fn Seen.is_resting(self) -> Bool { @status.starts_with("break rest") }
pub fn Seen.is_at_work(self) -> Bool { @status != "out" and not @is_on_break() and not @is_missing }
pub fn Seen.is_after(self, moment: Moment) -> Bool { @time is some(own) and own > moment }
pub fn Seen.end(self) -> Moment { @time else panic("the agent is on a break") }

pub fn Seen.activity(self) -> Str {
  @status.words().list()[if @is_on_break() { 1 } else { 0 }]
}

pub fn end_of_break(start: Moment, length: Duration) -> Moment {
  (start + length + 30s).round_down(1m)
}

pub fn Seen.planned(self) -> List<Planned> {
  if @offer is some((offered, _)) { @bookings + [offered] } else { @bookings }
}

pub fn Seen.length_of(self, planned: Planned, lengths: Lengths) -> Duration {
  own = @kept.last_where(((which, _)) => which == planned)?.1 else 0s
  max(own, lengths.of(planned.kind))
}

pub fn Seen.add(edit self, booking: Planned) {
  @bookings.push(booking)
  @bookings.sort_by(each => (each.start, each.kind[..]))
}

pub fn Seen.drop(edit self, booking: Planned) {
  @bookings.remove(@bookings.find(booking) else panic("it's booked"))
}

pub fn Seen.has_rest_in(self, from: Moment, to: Moment, now: Moment) -> Bool {
  @planned().any(
    each => each.kind == "rest"
      and each.start < to
      and from < end_of_break(max(each.start, now), 15m)
  )
}

// Whether the agent's meals and prayers, taken one after another, reach into that time.
pub fn Seen.has_protected_in(
  self,
  from: Moment,
  to: Moment,
  lengths: Lengths,
  now: Moment,
) -> Bool {
  var end = @back_at(now)
  for each in @planned().sorted_by(planned => planned.start) {
    if each.kind == "rest" { continue }
    start = max(each.start, end)
    end = end_of_break(start, @length_of(each, lengths))
    if start < to and from < end { return true }
  }

  false
}

pub fn Seen.first_booked(self, kind: Str, from: Moment, to: Moment, now: Moment) -> Planned? {
  @bookings.first_where(
    each => each.kind == kind and from <= max(each.start, now) and each.start.round_down(1m) <= to
  )
}

// One who's late is expected in 15 minutes.
pub fn Seen.back_at(self, now: Moment) -> Moment {
  end = @time else return now
  if now < end { end } else { end_of_break(now, 15m) }
}

// The booking that starts next, unless it's a rest for which the agent can't be spared.
pub fn Seen.first_due(self, lengths: Lengths, now: Moment) -> Planned? {
  if not @status.starts_with("ready") or @is_missing { return none }

  first = try @bookings
    .filter(each => each.start <= now)
    .min_by(each => (each.kind == "rest", each.start))
  if first.kind == "rest" and @has_protected_in(now, end_of_break(now, 15m), lengths, now) {
    none
  } else {
    first
  }
}

// Whether the agent can be counted on in the minute that begins then. A rest that hasn't begun can
// wait, but a meal or a prayer can't.
pub fn Seen.is_expected(self, minute: Moment, lengths: Lengths, now: Moment) -> Bool {
  @status != "out"
    and not @is_missing
    and (not @is_on_break() or minute >= @back_at(now))
    and not @has_protected_in(minute, minute + 1m, lengths, now)
}

pub fn Seen.cancel(edit self, arguments: [Str]) {
  if @status == "out" { fail Refusal { code: "signed_out" } }

  if arguments is [kind, minute] {
    found =
      @bookings.find_where(each => each.kind == kind and clock(each.start).starts_with(minute))
    @bookings.remove(found else fail Refusal { code: "no_booking" })
  } else if @is_on_break() {
    fail Refusal { code: "on_break" }
  } else if @offer.take() is not none {
    @has_lost_offer = true
  } else if not @bookings.is_empty() {
    if @bookings.size > 1 or @has_lost_offer { fail Refusal { code: "several" } }
    @bookings.clear()
  }
}
