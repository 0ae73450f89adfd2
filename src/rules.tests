// Plays random days, and checks the rules in NOTES.md after every step. The checks only read the
// replies, and work out staffing in their own way.
import random
import time
import ./desk { Desk }
import ./names { Name }

const languages: [Str; 3] = ["ar", "en", "fr"]
const team: [Str; 7] = ["ar", "ar", "ar,en", "en", "en,fr", "fr,ar,en", "fr"]

// A break that's booked or on offer.
data Planned { start: Moment, kind: Text }

fn clock(moment: Moment) -> Text { time.format(moment + 2h)[11..19] }

fn Planned.as_booked(self) -> Text { "booked {@kind} at={clock(@start)}" }

data Lengths { meal: Duration = 30m, prayer: Duration = 10m }

fn Lengths.of(self, kind: Str) -> Duration {
  match kind {
    "meal" => @meal
    "rest" => 15m
    else => @prayer
  }
}

fn longest_wait(kind: Str) -> Duration {
  match kind {
    "meal" => 1h
    "rest" => 4h
    else => 15m
  }
}

// An agent's rows of AGENTS and PLAN.
data Seen {
  speaks: Text,
  counts: Text,
  status: Text,
  time: Moment?,  // when the running break ends
  bookings: List<Planned> = [],
  offer: (Planned, Moment)? = none,      // and when it lapses
  is_missing: Bool = false,              // silent for five minutes, and not heard since a restart
  has_lost_offer: Bool = false,          // since the last REQUEST that gave a new break
  kept: List<(Planned, Duration)> = [],  // the length that a break had when a leader lowered it
}

fn field(row: Str, name: Str) -> Str? {
  row.words().filter_map(word => word.strip_prefix("{name}=")).first()
}

fn number(row: Str, name: Str) -> Int {
  field(row, name)?.to_int() else panic("the row has that number")
}

fn moment_at(shown: Str) -> Moment {
  time.parse("2027-01-07T{shown}+02:00") else panic("the time is on the same day")
}

fn time_field(row: Str, name: Str) -> Moment? { moment_at(try field(row, name)) }

fn offer_in(status: Str) -> (Planned, Moment)? {
  accept_by = try time_field(status, "accept_by")
  (Planned { start: try time_field(status, "at"), kind: try status.words().get(2) }, accept_by)
}

fn rows(edit desk: Desk, query: Str) -> List<Text> {
  desk.leader(query).lines()[1..].map(row => "{row}")
}

fn number_of(name: Str) -> Int {
  name.trim_prefix("a").to_int() else panic("each name has a number")
}

// An agent who has been removed is out, and speaks nothing.
fn look(edit desk: Desk) -> List<Seen> {
  var seen = List.filled(team.size, Seen { speaks: "none", counts: "", status: "out", time: none })
  for row in rows(edit desk, "AGENTS") {
    words = row.words().list()
    status = words[3..].join(" ")
    seen[number_of(words[0])] = Seen {
      speaks: words[1],
      counts: words[2].trim_prefix("counts="),
      status,
      time: time_field(row, "until"),
      offer: offer_in(status),
    }
  }

  for row in rows(edit desk, "PLAN") {
    [start, name, kind] = row.words().list()[..] else panic("a row of PLAN has three words")
    seen[number_of(name)].bookings.push(Planned { start: moment_at(start), kind })
  }

  seen
}

fn Seen.is_enrolled(self) -> Bool { @speaks != "none" }
fn Seen.is_on_break(self) -> Bool { @status.starts_with("break") }
fn Seen.is_resting(self) -> Bool { @status.starts_with("break rest") }
fn Seen.is_at_work(self) -> Bool { @status != "out" and not @is_on_break() and not @is_missing }
fn Seen.is_after(self, moment: Moment) -> Bool { @time is some(own) and own > moment }
fn Seen.end(self) -> Moment { @time else panic("the agent is on a break") }

fn Seen.activity(self) -> Str {
  @status.words().list()[if @is_on_break() { 1 } else { 0 }]
}

fn end_of_break(start: Moment, length: Duration) -> Moment { (start + length + 30s).round_down(1m) }

fn Seen.planned(self) -> List<Planned> {
  if @offer is some((offered, _)) { @bookings + [offered] } else { @bookings }
}

fn Seen.length_of(self, planned: Planned, lengths: Lengths) -> Duration {
  own = @kept.last_where(((which, _)) => which == planned)?.1 else 0s
  max(own, lengths.of(planned.kind))
}

fn Seen.add(edit self, booking: Planned) {
  @bookings.push(booking)
  @bookings.sort_by(each => (each.start, each.kind[..]))
}

fn Seen.drop(edit self, booking: Planned) {
  @bookings.remove(@bookings.find(booking) else panic("it's booked"))
}

fn Seen.has_rest_in(self, from: Moment, to: Moment, now: Moment) -> Bool {
  @planned().any(
    each => each.kind == "rest"
      and each.start < to
      and from < end_of_break(max(each.start, now), 15m)
  )
}

// Whether the agent's meals and prayers, taken one after another, reach into that time.
fn Seen.has_protected_in(self, from: Moment, to: Moment, lengths: Lengths, now: Moment) -> Bool {
  var end = @back_at(now)
  for each in @planned().sorted_by(planned => planned.start) {
    if each.kind == "rest" { continue }
    start = max(each.start, end)
    end = end_of_break(start, @length_of(each, lengths))
    if start < to and from < end { return true }
  }

  false
}

fn Seen.first_booked(self, kind: Str, from: Moment, to: Moment, now: Moment) -> Planned? {
  @bookings.first_where(
    each => each.kind == kind and from <= max(each.start, now) and each.start.round_down(1m) <= to
  )
}

// One who's late is expected in 15 minutes.
fn Seen.back_at(self, now: Moment) -> Moment {
  end = @time else return now
  if now < end { end } else { end_of_break(now, 15m) }
}

// The booking that starts next, unless it's a rest for which the agent can't be spared.
fn Seen.first_due(self, lengths: Lengths, now: Moment) -> Planned? {
  if not @status.starts_with("ready") or @is_missing { return none }

  first = try @bookings
    .filter(each => each.start <= now)
    .min_by(each => (each.kind == "rest", each.start))
  if first.kind == "rest" and @has_protected_in(now, end_of_break(now, 15m), lengths, now) {
    none
  } else {
    first
  }
}

// Whether the agent can be counted on in the minute that begins then. A rest that hasn't begun can
// wait, but a meal or a prayer can't.
fn Seen.is_expected(self, minute: Moment, lengths: Lengths, now: Moment) -> Bool {
  @status != "out"
    and not @is_missing
    and (not @is_on_break() or minute >= @back_at(now))
    and not @has_protected_in(minute, minute + 1m, lengths, now)
}

// The fewest places that these agents must leave empty, by Hall's theorem.
fn empty_places(agents: [Seen], needs: [Int]) -> Int {
  var most = 0
  for bits in 0..8 {
    group = [0, 1, 2].filter(language => ((bits >> language) & 1) == 1)
    speakers =
      agents.count(agent => group.any(language => agent.speaks.contains(languages[language])))
    most = max(most, group.sum(language => needs[language]) - speakers)
  }

  most
}

// The end that a rest began with, and the one that a leader's RECALL left it with, if that's
// sooner.
data Rest { original_end: Moment, latest_end: Moment }

data Terminal {
  heard_at: Moment,
  restarted_at: Moment? = none,  // if it was given five minutes then, and hasn't been heard
  is_silent: Bool = false,
  half_minutes: List<(Moment, Text)> = [],  // when each began, and what the agent was doing
}

data Day {
  desk: Desk,
  seen: List<Seen>,
  terminals: List<Terminal>,
  forecasts: Map<(Int, Moment), Int> = Map(),
  overrides: Map<Int, Int>? = none,      // in override mode, the leaders' number for each language
  running: Map<Int, Rest> = Map(),       // by agent
  started_at: Map<Int, Moment> = Map(),  // when each agent's latest break began
  lengths: Lengths = Lengths {},
  rests: Int = 0,
  minutes_given_back: Int = 0,
  silent_sign_outs: Int = 0,
  shifts_resumed: Int = 0,
  starts_at_back: Int = 0,
  breaks_lengthened: Int = 0,
  lengths_kept: Int = 0,
}

fn Day.new() -> Day {
  var desk = Desk {}
  for agent, speaks in team { desk.sign_in("a{agent}", speaks) }
  terminals = List.filled(team.size, Terminal { heard_at: desk.now })
  Day { seen: look(edit desk), terminals, desk }
}

fn Day.needs_at(self, moment: Moment) -> List<Int> {
  [0, 1, 2].map(language => {
    begun =
      @forecasts.entry_list().filter(entry => entry.key.0 == language and entry.key.1 <= moment)
    @overrides?.get(language) else begun.max_by(entry => entry.key.1)?.value else 0
  })
}

// `seen` has to include what the last command did to its agent's breaks. `excused` is an agent who
// has just signed out or been removed.
fn Day.check(edit self, excused: Int? = none) {
  before = replace(edit @seen, look(edit @desk))
  for agent, was in before {
    if @seen[agent].status == "out" { continue }

    // A running break hides the offer.
    if @seen[agent].is_on_break() and was.offer is some((_, accept_by)) and @desk.now < accept_by {
      @seen[agent].offer = was.offer
    }

    has_lapsed = was.offer is not none and @seen[agent].offer is none
    @seen[agent].has_lost_offer = was.has_lost_offer or has_lapsed
    @seen[agent].kept = was.kept.filter(((planned, _)) => @seen[agent].planned().has(planned))
    @seen[agent].is_missing = @is_missing(agent, was)
    if @seen[agent].is_missing {
      expect @seen[agent].activity() == was.activity()
    } else if was.is_missing {
      @shifts_resumed += 1
    }
  }

  @check_rests(before)
  @check_ends_of_rests(before)
  @check_counts()
  for agent in 0..team.size {
    @check_start_of_break(agent, before[agent])
    if excused == agent { continue }

    if before[agent].status != "out" and @seen[agent].status == "out" {
      @check_silent_sign_out(agent, before[agent])
    } else {
      check_bookings(before[agent], @seen[agent], @lengths, @desk.now)
    }
  }
}

fn Day.can_spare(self, agents: [Seen], agent: Int, minute: Moment) -> Bool {
  others = agents[..agent] + agents[agent + 1..]
  staff = others.filter(other => other.is_expected(minute, @lengths, @desk.now))
  needs = @needs_at(minute)
  empty_places(staff, needs) == empty_places(staff + [agents[agent]], needs)
}

fn Day.does_rest_fit(self, agent: Int) -> Bool {
  now = @desk.now
  var minute = now.round_down(1m)
  while minute < end_of_break(now, 15m) {
    if not @can_spare(@seen, agent, minute) { return false }
    minute += 1m
  }

  true
}

// A break starts at its full length, and a rest only if it fits. No other break that's due waits.
fn Day.check_start_of_break(edit self, agent: Int, before: Seen) {
  (seen, now) = (@seen[agent], @desk.now)
  if seen.is_on_break() and not before.is_on_break() {
    started =
      before.bookings.first_where(each => not seen.bookings.has(each)) else panic("it was booked")
    length = before.length_of(started, @lengths)
    expect seen.time == end_of_break(now, length)
    if length > @lengths.of(seen.activity()) { @lengths_kept += 1 }
    @started_at[agent] = now
    if seen.is_resting() {
      expect @does_rest_fit(agent)
      expect seen.planned().all(each => each.kind == "rest" or each.start >= seen.end())
    }
  }

  if seen.first_due(@lengths, now) is some(due) {
    // If the clock has been set back, a ready agent's break can fall due between the timer's turns.
    waits_for_timer = seen.status == before.status and due.start > now.round_down(1m)
    expect waits_for_timer or (due.kind == "rest" and not @does_rest_fit(agent))
  }
}

fn Day.present_until(self, agent: Int, seen: Seen) -> Moment {
  heard_at = @terminals[agent].heard_at
  if seen.is_on_break() and seen.time is some(ends) { max(heard_at, ends) } else { heard_at }
}

fn Day.is_missing(self, agent: Int, seen: Seen) -> Bool {
  seen.status != "out"
    and @terminals[agent].restarted_at is not none
    and @desk.now >= @present_until(agent, seen) + 5m
}

fn Day.deadline(self, agent: Int, seen: Seen) -> Moment {
  end = @present_until(agent, seen)
  max(end, @terminals[agent].restarted_at else end) + 5m
}

// The silence isn't counted as signed-in time.
fn Day.check_silent_sign_out(edit self, agent: Int, before: Seen) {
  end = @present_until(agent, before)
  expect @desk.now >= @deadline(agent, before)
  @terminals[agent].half_minutes.retain(((start, _)) => start < end)
  @silent_sign_outs += 1
}

fn Day.check_rests(edit self, before: [Seen]) {
  now = @desk.now
  var leaving = List<Seen>()
  for agent, seen in @seen {
    if seen.is_resting() and not before[agent].is_resting() { leaving.push(seen) }
  }

  @rests += leaving.size
  at_work = @seen.filter(seen => seen.is_at_work())
  expect empty_places(at_work, @needs_at(now)) == empty_places(at_work + leaving, @needs_at(now))

  // Beyond the time that a recall takes, no rest is due to leave a place empty.
  for later in [now + 3m, now + 8m, now + 14m] {
    back =
      @seen.filter(seen => seen.is_on_break() and seen.is_after(now) and not seen.is_after(later))
    resting = @seen.filter(seen => seen.is_resting() and seen.is_after(later))
    needs = @needs_at(later)
    expect empty_places(at_work + back, needs) == empty_places(at_work + back + resting, needs)
  }
}

// A rest only loses minutes in which its agent is needed, and gets back all that it can.
fn Day.check_ends_of_rests(edit self, before: [Seen]) {
  now = @desk.now
  @running.retain((agent, _) => @seen[agent].is_resting())
  queue = @running.entry_list().sorted_by(entry => (now - entry.value.original_end, entry.key))

  // Nobody may lose a minute to a rest that has just begun, or been given back.
  var agents = copy @seen
  for agent, seen in @seen {
    if not seen.is_resting() { continue }
    if before[agent].is_resting() {
      agents[agent].time = min(seen.end(), before[agent].end())
    } else {
      agents[agent] = Seen { ..seen, status: "ready", time: none }
      @running[agent] = Rest { original_end: seen.end(), latest_end: seen.end() }
    }
  }

  for MapEntry { key: agent, value: rest } in queue {
    end = @seen[agent].end()
    expect end <= rest.latest_end
    expect @seen[agent].status.ends_with(" recalled") == (end < rest.original_end)
    if end < min(before[agent].end(), rest.latest_end) {
      expect end >= end_of_break(now, 2m) and not @can_spare(agents, agent, end)
    }
  }

  for MapEntry { key: agent, value: rest } in queue {
    var end = agents[agent].end()
    while end < @seen[agent].end() {
      expect end > now and @can_spare(agents, agent, end)
      end += 1m
      @minutes_given_back += 1
    }

    // Only a clock that's set back can put an end more than 15 minutes ahead.
    if now < end < min(rest.latest_end, now.round_down(1m) + 15m) {
      expect not @can_spare(agents, agent, end)
    }

    agents[agent] = @seen[agent]
  }
}

// A booking only goes by starting, in its turn, and a running meal or prayer doesn't change.
fn check_bookings(before: Seen, after: Seen, lengths: Lengths, now: Moment) {
  if before.is_on_break() and not before.is_resting() { expect after.status == before.status }

  var expected = Seen { ..before, status: "ready", offer: after.offer, is_missing: false }
  if after.is_on_break() and not before.is_on_break() {
    started = expected.first_due(lengths, now) else panic("only a break that's due starts")
    expect started.kind == after.activity()
    expected.drop(started)
  }

  expect after.bookings == expected.bookings
  expect after.offer
    == if before.offer is some((_, lapses)) and now < lapses { before.offer } else { none }
  if not after.is_on_break() and after.offer is none {
    first = after.bookings.min_by(each => (each.start, each.kind == "rest"))
    expect after.status
      == after.activity() + (first.map(booking => " {booking.as_booked()}") else "")
  }
}

// Keeps the needs of the languages that are in the agent's pool. Those are linked to the agent by
// languages that couldn't fill one more place, and by the staff who speak two of them.
fn needs_in_pool(agent: Seen, staff: [Seen], needs: [Int]) -> List<Int> {
  tight = [0, 1, 2].filter(language => {
    more = [0, 1, 2].map(other => needs[other] + if other == language { 1 } else { 0 })
    empty_places(staff, more) > empty_places(staff, needs)
  })

  var pool = tight.filter(language => agent.speaks.contains(languages[language]))
  for _ in 0..2 {
    linked = staff.filter(seen => pool.any(language => seen.speaks.contains(languages[language])))
    pool = tight.filter(language => linked.any(seen => seen.speaks.contains(languages[language])))
  }

  [0, 1, 2].map(language => if pool.has(language) { needs[language] } else { 0 })
}

// The places in the agent's pool that would be empty in that minute, or 0 if they can be spared.
fn Day.harm_in(self, minute: Moment, agent: Int, do_rests_wait: Bool) -> Int {
  others = @seen[..agent] + @seen[agent + 1..]
  staff = others.filter(
    other => other.is_expected(minute, @lengths, @desk.now)
      and (do_rests_wait or not other.has_rest_in(minute, minute + 1m, @desk.now))
  )
  with_agent = staff + [@seen[agent]]
  needs = @needs_at(minute)
  if empty_places(staff, needs) == empty_places(with_agent, needs) { return 0 }
  empty_places(staff, needs_in_pool(@seen[agent], with_agent, needs))
}

data Refusal { code: Text }

// A break gets the first time that's clear of those in `own`, and does no harm. If there's none, a
// meal or a prayer gets the first that does the least, supposing that booked rests wait.
fn Day.time_for(self, agent: Int, own: Seen, kind: Str, from: Moment, to: Moment) -> Planned {
  (now, first) = (@desk.now, from.round_down(1m))
  var clear = List<(Planned, List<Moment>)>(), harms = Map<Moment, Int>()
  for wait in 0..=(to - first) / 1m {
    start = max(now, first + 1m * wait)
    end = end_of_break(start, own.length_of(Planned { start, kind }, @lengths))
    if own.has_protected_in(start, end, @lengths, now) { continue }
    if kind == "rest" and own.has_rest_in(start, end, now) { continue }

    // A leader can grant a break to an agent who's missing, and so counts toward nothing.
    if own.is_missing { return Planned { start, kind } }

    minutes = List.filled_by((end - first) / 1m - wait, i => first + 1m * (wait + i))
    if minutes.all(
      minute => harms.get_or_insert_by(minute, () => @harm_in(minute, agent, false)) == 0
    ) {
      return Planned { start, kind }
    }

    clear.push((Planned { start, kind }, minutes))
  }

  if clear.is_empty() { fail Refusal { code: "has_booking" } }
  if kind == "rest" { fail Refusal { code: "no_room" } }

  harms.clear()
  averages = clear.map(((_, minutes)) => {
    total =
      minutes.sum(minute => harms.get_or_insert_by(minute, () => @harm_in(minute, agent, true)))
    F64(total) / F64(minutes.size)
  })

  clear[averages.find_min_by(harm => harm) else panic("a time is clear")].0
}

fn Day.check_counts(edit self) {
  for seen in @seen {
    expect seen.speaks.split(',').has(seen.counts) == seen.is_at_work()
  }

  at_work = @seen.filter(seen => seen.is_at_work())
  expect rows(edit @desk, "FLOOR").sum(row => number(row, "staffed")) == at_work.size

  open = rows(edit @desk, "REPORT now 2028-01-01T00:00:00Z").filter(row => row.contains(" open "))
  expect open.sum(row => number(row, "required") - number(row, "staffed"))
    == empty_places(at_work, @needs_at(@desk.now))
}

fn Day.wait_half_a_minute(edit self) {
  var silent = List<Name>()
  for agent, seen in @seen {
    @terminals[agent].half_minutes.push((@desk.now, seen.activity()))
    if @terminals[agent].is_silent { silent.push("a{agent}") }
  }

  @desk.wait(30s, silent)
  minute = @desk.now.round_down(1m)
  for edit terminal in @terminals {
    // Whatever the clock has done, nobody was last heard in the future.
    if @desk.now == minute and (not terminal.is_silent or terminal.heard_at > minute) {
      terminal.heard_at = minute
    }

    if @desk.now == minute and terminal.restarted_at is some(restart) {
      terminal.restarted_at = if terminal.is_silent { min(restart, minute) } else { none }
    }
  }

  // Silence is acted on when the desk next settles, which any command of a leader's makes it do.
  if @desk.now != minute
      and List.filled_by(team.size, agent => @is_missing(agent, @seen[agent]))
        != @seen.map(seen => seen.is_missing) {
    expect @desk.leader(if @overrides is none { "OVERRIDE off" } else { "OVERRIDE on" }) == "OK"
  }

  @check()
  for agent, seen in @seen {
    if seen.status != "out" { expect minute < @deadline(agent, seen) }
  }
}

// The clock's jump lands just before the timer's next turn.
fn Day.jump(edit self, edit rng: random.Rng) {
  @desk.now = @desk.now.round_down(1m) + 1m * (rng.below(41) - 20) - 30s
  @wait_half_a_minute()
}

fn Day.restart_after(edit self, half_minutes: Int) {
  down_at = @desk.now
  @desk.restart_after(30s * half_minutes)
  for agent, seen in @seen {
    is_in_time = @desk.now < @present_until(agent, seen) + 30m
    edit terminal = @terminals[agent]
    terminal.restarted_at = if is_in_time { @desk.now } else { none }
    for i in 0..half_minutes {
      terminal.half_minutes.push((down_at + 30s * i, seen.activity()))
    }
  }

  @check()
  for agent, seen in @seen {
    if seen.status != "out" { expect @desk.now < @deadline(agent, seen) }
  }
}

// Does what a BOOK would to `seen`, or a REQUEST if there's no window. Returns the break that the
// reply shows, unless that was running already.
fn Day.ask(edit self, agent: Int, kind: Str, window: (Moment, Moment)?) -> Planned? {
  (own, now) = (@seen[agent], @desk.now)
  (from, to) = window else (now, now + longest_wait(kind))
  if own.activity() == kind and from <= now { return none }
  if window is none and own.offer is some((offered, _)) and offered.kind == kind { return offered }
  if own.first_booked(kind, from, to, now) is some(booked) { return booked }

  if kind == "rest" and @overrides is not none { fail Refusal { code: "override" } }
  if own.status == "out" { fail Refusal { code: "signed_out" } }
  if own.is_on_break() { fail Refusal { code: "on_break" } }
  if window is not none and own.bookings.size >= 6 { fail Refusal { code: "plan_full" } }

  var after = if window is none { Seen { ..own, offer: none, has_lost_offer: false } } else { own }
  given = @time_for(agent, Seen { ..after, is_missing: false }, kind, from, to)
  if window is none and given.start > now {
    after.offer = (given, end_of_break(now, 2m))
  } else {
    after.add(given)
  }

  @seen[agent] = after
  given
}

// Does what the line would to the agent's breaks in `seen`, and returns any that it asks for.
fn Day.follow(edit self, agent: Int, line: Str) -> Planned? {
  words = line.words().list()
  match words[..] {
    ["REQUEST", kind] => return @ask(agent, kind, none)
    ["BOOK", kind, from, to] =>
      return @ask(agent, kind, (moment_at("{from}:00"), moment_at("{to}:00")))
    ["CANCEL", ..] => @seen[agent].cancel(words[1..])
    ["ACCEPT"] => if @seen[agent].offer.take() is some((offered, _)) {
      @seen[agent].add(offered)
      return offered
    }
    ["BACK"] => if @seen[agent].is_on_break() {
      @seen[agent] = Seen { ..@seen[agent], status: "ready", time: none }
      @running.swap_remove(agent)
    }
    else => {}
  }

  none
}

fn Seen.cancel(edit self, arguments: [Str]) {
  if @status == "out" { fail Refusal { code: "signed_out" } }

  if arguments is [kind, minute] {
    found =
      @bookings.find_where(each => each.kind == kind and clock(each.start).starts_with(minute))
    @bookings.remove(found else fail Refusal { code: "no_booking" })
  } else if @is_on_break() {
    fail Refusal { code: "on_break" }
  } else if @offer.take() is not none {
    @has_lost_offer = true
  } else if not @bookings.is_empty() {
    if @bookings.size > 1 or @has_lost_offer { fail Refusal { code: "several" } }
    @bookings.clear()
  }
}

fn Day.act_as_agent(edit self, agent: Int, line: Str) {
  // A removed agent's token no longer works, which main.tests checks.
  if @terminals[agent].is_silent or not @seen[agent].is_enrolled() { return }

  reply = @desk.agent("a{agent}", line)
  concerned = @follow(agent, line) catch refusal {
    expect reply == "ERR {refusal.code}"
    none
  }

  if reply.starts_with("OK ") and reply != "OK out" { @terminals[agent].restarted_at = none }
  @check(excused: if line == "SIGNOUT" { agent } else { none })
  if reply.starts_with("OK ") { @terminals[agent].heard_at = @desk.now }

  seen = @seen[agent]
  if line == "BACK" and seen.is_on_break() { @starts_at_back += 1 }
  if concerned is some(planned) {
    if seen.bookings.has(planned) {
      expect reply.ends_with(planned.as_booked())
    } else if seen.planned().has(planned) {
      expect offer_in(reply.trim_prefix("OK ")) == seen.offer
    } else {
      expect reply == "OK {seen.status}"
    }
  }
}

fn Day.set_silent(edit self, agent: Int, is_silent: Bool) {
  @terminals[agent].is_silent = is_silent
  @act_as_agent(agent, "STATUS")
}

fn Day.set_forecast(edit self, language: Int, start: Moment, required: Size) {
  expect @desk.leader("FORECAST {languages[language]} {start} {[0, 1, 10][required]} 180")
    == "OK {required}"
  @forecasts[(language, start)] = required
  @check()
}

fn Day.remove_forecast(edit self, language: Int, start: Moment) {
  expect @desk.leader("UNFORECAST {languages[language]} {start}") == "OK"
  @forecasts.swap_remove((language, start))
  @check()
}

fn Day.set_override_mode(edit self, is_on: Bool) {
  expect @desk.leader(if is_on { "OVERRIDE on" } else { "OVERRIDE off" }) == "OK"
  @overrides = if is_on { @overrides else Map() } else { none }
  @check()
}

fn Day.set_required(edit self, language: Int, required: Int) {
  expect @desk.leader("REQUIRE {languages[language]} {required}")
    == if @overrides is none { "ERR no_override" } else { "OK" }
  if edit @overrides is some(numbers) { numbers[language] = required }
  @check()
}

fn Day.set_length(edit self, kind: Str, minutes: Int) {
  expect @desk.leader("LENGTH {kind} {minutes}") == "OK"
  for edit seen in @seen {
    for each in seen.planned() {
      is_near = seen.offer?.0 == each or each.start <= @desk.now + 60m
      if each.kind == kind and is_near and 1m * minutes < @lengths.of(kind) {
        seen.kept.push((each, seen.length_of(each, @lengths)))
      }
    }
  }

  if kind == "meal" { @lengths.meal = 1m * minutes } else { @lengths.prayer = 1m * minutes }

  for agent, start in @started_at {
    seen = @seen[agent]
    end = end_of_break(start, 1m * minutes)
    if seen.activity() == kind and end > seen.end() and @desk.now < @deadline(agent, seen) {
      @seen[agent] = Seen { ..seen, status: "break {kind} until={clock(end)}", time: end }
      @breaks_lengthened += 1
    }
  }

  @check()
}

// Enrolls the agent again if they've been removed.
fn Day.set_languages(edit self, agent: Int, speaks: Str) {
  command = if @seen[agent].is_enrolled() { "SPEAKS" } else { "ENROLL" }
  expect @desk.leader("{command} a{agent} {speaks}").starts_with("OK")
  @check()
  expect @seen[agent].speaks == speaks
}

fn Day.remove(edit self, agent: Int) {
  expect @desk.leader("REMOVE a{agent}")
    == if @seen[agent].is_enrolled() { "OK" } else { "ERR missing" }
  @check(excused: agent)
  expect not @seen[agent].is_enrolled()
}

fn Day.recall(edit self, agent: Int) {
  seen = @seen[agent]
  first = seen.planned().filter(each => each.kind == "rest").min_by(each => each.start)
  has_rest = if seen.is_on_break() { seen.is_resting() } else { first is not none }
  is_done = @desk.leader("RECALL a{agent}") == "OK"
  expect is_done == (has_rest and @overrides is not none)

  if is_done and edit @running.get(agent) is some(rest) {
    rest.latest_end = min(seen.end(), end_of_break(@desk.now, 2m))
  } else if is_done and first is some(rest) {
    if seen.bookings.has(rest) {
      @seen[agent].drop(rest)
    } else {
      @seen[agent] = Seen { ..seen, offer: none, has_lost_offer: true }
    }
  }

  @check()
}

fn Day.follow_grant(edit self, agent: Int, kind: Str) {
  now = @desk.now
  var own = @seen[agent]
  if @overrides is none { fail Refusal { code: "no_override" } }
  if own.status == "out" { fail Refusal { code: "signed_out" } }
  if own.is_on_break() { fail Refusal { code: "on_break" } }
  if own.offer is some((offered, _)) and offered.kind != "rest" and offered.kind != kind {
    fail Refusal { code: "has_offer" }
  }

  booked = own.first_booked(kind, now, now + longest_wait(kind), now)
  granted = Planned { start: min(booked?.start else now, now), kind }
  if (booked else own.offer?.0) is some(earlier) and earlier.kind == kind {
    for edit kept in own.kept {
      if kept.0 == earlier { kept.0 = granted }
    }
  }

  if booked is some(moved) {
    own.drop(moved)
  } else if own.offer.take() is some((offered, _)) {
    own.has_lost_offer = offered.kind != kind
  }

  if kind == "rest" or booked != granted { _ = @time_for(agent, own, kind, now, now) }
  own.add(granted)
  @seen[agent] = own
}

fn Day.grant(edit self, agent: Int, kind: Str) {
  var expected: Text = "OK"
  @follow_grant(agent, kind) catch refusal { expected = "ERR {refusal.code}" }
  expect @desk.leader("GRANT a{agent} {kind}") == expected
  @check()
}

const agent_lines: [Str; 16] = [
  "SIGNIN", "SIGNIN", "SIGNIN", "SIGNOUT", "STATE ready", "STATE ready", "STATE call", "STATE wrap",
  "REQUEST rest", "REQUEST rest", "REQUEST rest", "REQUEST meal", "REQUEST prayer", "CANCEL",
  "BACK", "BACK",
]

fn Day.take_leaders_step(edit self, edit rng: random.Rng) {
  agent = rng.below(team.size)
  required = [0, 0, 0, 1, 1, 1, 2][rng.below(7)]  // mostly low, or few rests would fit
  match rng.below(24) {
    0..=5 => @set_forecast(rng.below(3), @desk.now.round_down(1m) + 1m * rng.below(17), required)
    6..=7 => if rng.choice(@forecasts.keys()) is some((language, start)) {
      @remove_forecast(language, start)
    }
    8..=11 => @set_override_mode(rng.below(3) == 0)
    12..=14 => @set_required(rng.below(3), required)
    15..=18 => @set_languages(agent, team[rng.below(team.size)])
    19 => @remove(agent)
    else => match rng.below(4) {
      0 => @recall(agent)
      kind => @grant(agent, ["rest", "meal", "prayer"][kind - 1])
    }
  }
}

fn Day.take_random_step(edit self, edit rng: random.Rng) {
  agent = rng.below(team.size)
  match rng.below(13) {
    0 => {
      @set_silent(agent, rng.below(4) == 0)
      for _ in 0..=rng.below(8) { @wait_half_a_minute() }
    }
    1..=3 => @take_leaders_step(edit rng)
    else => {
      @act_as_agent(agent, agent_lines[rng.below(agent_lines.size)])
      if @seen[agent].status.contains("offered") and rng.below(4) > 0 {
        @act_as_agent(agent, "ACCEPT")
      }
    }
  }
}

// Most windows are short and soon, so that an agent's breaks crowd one another.
fn Day.take_booking_step(edit self, edit rng: random.Rng) {
  (agent, kind) = (rng.below(team.size), ["rest", "meal", "prayer"][rng.below(3)])
  match rng.below(20) {
    0..=4 => {
      from = @desk.now + 1m * rng.below([2, 20, 40, 120][rng.below(4)])
      to = from + 1m * rng.below([1, 15, 60][rng.below(3)])
      @act_as_agent(agent, "SIGNIN")
      @act_as_agent(agent, "BOOK {kind} {clock(from)[..5]} {clock(to)[..5]}")
    }
    5 => if rng.choice(@seen[agent].bookings)?.start is some(start) {
      @act_as_agent(agent, "CANCEL {kind} {clock(start)[..5]}")
    }
    6 => {
      @set_override_mode(true)
      if rng.below(3) == 0 { @recall(agent) } else { @grant(agent, kind) }
      @set_override_mode(false)
    }
    7..=11 => if not @seen[agent].is_after(@desk.now) {
      @act_as_agent(agent, if @seen[agent].is_on_break() { "BACK" } else { "STATE ready" })
    }
    12..=14 => for _ in 0..=rng.below(5) { @wait_half_a_minute() }
    else => @take_random_step(edit rng)
  }
}

fn Day.check_timesheets(edit self) {
  for agent in 0..team.size {
    sheets = rows(edit @desk, "TIMES a{agent}")
    var total = 0
    for activity in ["ready", "call", "wrap", "meal", "rest", "prayer"] {
      seconds = 30 * @terminals[agent].half_minutes.count(((_, doing)) => doing == activity)
      expect sheets.sum(sheet => number(sheet, activity)) == seconds
      total += seconds
    }

    expect sheets.sum(sheet => number(sheet, "total")) == total
  }
}

fn random_day(seed: Int) -> Day {
  var rng = random.new(u64(seed)), day = Day()
  for _ in 0..900 { day.take_random_step(edit rng) }
  day
}

test "the rules hold through a random day" {
  set_time_limit(120s)
  seed = each(0..24)
  var day = random_day(seed)
  expect day.rests > 0

  // A day may happen to have no silent sign-out, but not two days in a row.
  expect day.silent_sign_outs > 0 or random_day(seed + 1).silent_sign_outs > 0
  day.check_timesheets()
}

test "the rules hold through a day of outages" {
  set_time_limit(120s)
  var rng = random.new(u64(each(0..12))), day = Day()
  for _ in 0..30 {
    for _ in 0..rng.below(50) { day.take_random_step(edit rng) }
    day.restart_after(rng.below([4, 16, 16, 66][rng.below(4)]))
  }

  expect day.shifts_resumed > 0
  day.check_timesheets()
}

test "the rules on breaks hold through a day in which the clock jumps" {
  set_time_limit(120s)
  var rng = random.new(u64(each(0..8))), day = Day()
  for _ in 0..15 {
    for _ in 0..40 { day.take_random_step(edit rng) }
    day.jump(edit rng)
  }

  expect day.rests > 0
}

test "the rules hold through a day of rests, in which the forecast keeps changing" {
  set_time_limit(120s)
  var rng = random.new(u64(each(0..8))), day = Day()
  for _ in 0..600 {
    agent = rng.below(team.size)
    match rng.below(12) {
      0..=2 => {
        if not day.seen[agent].is_after(day.desk.now) { day.act_as_agent(agent, "BACK") }
        for line in ["SIGNIN", "REQUEST rest", "ACCEPT"] { day.act_as_agent(agent, line) }
      }
      3..=5 => {
        (language, start) = (rng.below(3), day.desk.now.round_down(1m) + 1m * rng.below(8))
        for required in [2, 1, 0] {
          day.set_forecast(language, start, required)
          day.take_random_step(edit rng)
        }
      }
      6 => {
        day.set_override_mode(true)
        day.set_required(rng.below(3), 3)
        day.recall(agent)
        day.set_override_mode(false)
      }
      else => day.wait_half_a_minute()
    }
  }

  expect day.minutes_given_back > 0
}

test "the rules hold through a day of bookings, with outages or a clock that jumps" {
  set_time_limit(120s)
  var rng = random.new(u64(each(0..6))), day = Day()
  does_clock_jump = each(false, true)
  for _ in 0..8 {
    for _ in 0..120 { day.take_booking_step(edit rng) }
    if does_clock_jump { day.jump(edit rng) } else { day.restart_after(rng.below(24)) }
  }

  expect day.starts_at_back > 0
  if not does_clock_jump { day.check_timesheets() }
}

test "the rules hold through a day of bookings, in which the lengths keep changing" {
  set_time_limit(120s)
  var rng = random.new(u64(each(0..6))), day = Day()
  does_clock_jump = each(false, true)
  for _ in 0..8 {
    for _ in 0..8 {
      for _ in 0..15 { day.take_booking_step(edit rng) }
      (kind, least) = [("meal", 30), ("prayer", 10)][rng.below(2)]
      day.set_length(kind, [least, 60, least + rng.below(61 - least)][rng.below(3)])
    }

    if does_clock_jump { day.jump(edit rng) } else { day.restart_after(rng.below(24)) }
  }

  expect day.breaks_lengthened > 0 and day.lengths_kept > 0
  if not does_clock_jump { day.check_timesheets() }
}

test "a break that falls due mid-minute after a clock jump may wait for the timer" {
  kind = each("meal", "rest", "prayer")
  var day = Day()
  day.wait_half_a_minute()
  day.act_as_agent(0, "STATE call")
  day.act_as_agent(0, "REQUEST {kind}")
  day.desk.now -= 1m
  day.wait_half_a_minute()
  day.act_as_agent(0, "STATE ready")

  day.wait_half_a_minute()
  expect day.seen[0].status == "ready booked {kind} at=09:00:30"
  day.wait_half_a_minute()
  expect day.seen[0].is_on_break()
}
