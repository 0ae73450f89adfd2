// A slow model of the desk's day. It works out staffing, silence and times in its own way, so it
// mustn't share code with the desk.
import ../desk { Desk }
import ./replies {
  Lengths, Planned, Refusal, Seen, end_of_break, languages, longest_wait, look, moment_at, team,
}

// The end that a rest began with, and the one that a leader's RECALL left it with, if that's
// sooner.
pub data Rest { original_end: Moment, latest_end: Moment }

pub data Terminal {
  heard_at: Moment,
  restarted_at: Moment? = none,  // if it was given five minutes then, and hasn't been heard
  is_silent: Bool = false,
  half_minutes: List<(Moment, Text)> = [],  // when each began, and what the agent was doing
}

pub data Day {
  desk: Desk,
  seen: List<Seen>,
  terminals: List<Terminal>,
  forecasts: Map<(Int, Moment), Int> = Map(),
  overrides: Map<Int, Int>? = none,      // in override mode, the leaders' number for each language
  running: Map<Int, Rest> = Map(),       // by agent
  started_at: Map<Int, Moment> = Map(),  // when each agent's latest break began
  lengths: Lengths = Lengths {},
  rests: Int = 0,
  minutes_given_back: Int = 0,
  silent_sign_outs: Int = 0,
  shifts_resumed: Int = 0,
  starts_at_back: Int = 0,
  breaks_lengthened: Int = 0,
  lengths_kept: Int = 0,
}

pub fn Day.new() -> Day {
  var desk = Desk {}
  for agent, speaks in team { desk.sign_in("a{agent}", speaks) }
  terminals = List.filled(team.size, Terminal { heard_at: desk.now })
  Day { seen: look(edit desk), terminals, desk }
}

// ## Staffing

pub fn Day.needs_at(self, moment: Moment) -> List<Int> {
  [0, 1, 2].map(language => {
    begun =
      @forecasts.entry_list().filter(entry => entry.key.0 == language and entry.key.1 <= moment)
    @overrides?.get(language) else begun.max_by(entry => entry.key.1)?.value else 0
  })
}

// The fewest places that these agents must leave empty, by Hall's theorem.
pub fn empty_places(agents: [Seen], needs: [Int]) -> Int {
  var most = 0
  for bits in 0..8 {
    group = [0, 1, 2].filter(language => ((bits >> language) & 1) == 1)
    speakers =
      agents.count(agent => group.any(language => agent.speaks.contains(languages[language])))
    most = max(most, group.sum(language => needs[language]) - speakers)
  }

  most
}

pub fn Day.can_spare(self, agents: [Seen], agent: Int, minute: Moment) -> Bool {
  others = agents[..agent] + agents[agent + 1..]
  staff = others.filter(other => other.is_expected(minute, @lengths, @desk.now))
  needs = @needs_at(minute)
  empty_places(staff, needs) == empty_places(staff + [agents[agent]], needs)
}

pub fn Day.does_rest_fit(self, agent: Int) -> Bool {
  now = @desk.now
  var minute = now.round_down(1m)
  while minute < end_of_break(now, 15m) {
    if not @can_spare(@seen, agent, minute) { return false }
    minute += 1m
  }

  true
}

// ## Silence

pub fn Day.present_until(self, agent: Int, seen: Seen) -> Moment {
  heard_at = @terminals[agent].heard_at
  if seen.is_on_break() and seen.time is some(ends) { max(heard_at, ends) } else { heard_at }
}

pub fn Day.is_missing(self, agent: Int, seen: Seen) -> Bool {
  seen.status != "out"
    and @terminals[agent].restarted_at is not none
    and @desk.now >= @present_until(agent, seen) + 5m
}

pub fn Day.deadline(self, agent: Int, seen: Seen) -> Moment {
  end = @present_until(agent, seen)
  max(end, @terminals[agent].restarted_at else end) + 5m
}

// ## The time that a break should get

// A break gets the first time that's clear of those in `own`, and does no harm. If there's none, a
// meal or a prayer gets the first that does the least, supposing that booked rests wait.
fn Day.time_for(self, agent: Int, own: Seen, kind: Str, from: Moment, to: Moment) -> Planned {
  (now, first) = (@desk.now, from.round_down(1m))
  var clear = List<(Planned, List<Moment>)>(), harms = Map<Moment, Int>()
  for wait in 0..=(to - first) / 1m {
    start = max(now, first + 1m * wait)
    end = end_of_break(start, own.length_of(Planned { start, kind }, @lengths))
    if own.has_protected_in(start, end, @lengths, now) { continue }
    if kind == "rest" and own.has_rest_in(start, end, now) { continue }

    // A leader can grant a break to an agent who's missing, and so counts toward nothing.
    if own.is_missing { return Planned { start, kind } }

    minutes = List.filled_by((end - first) / 1m - wait, i => first + 1m * (wait + i))
    if minutes.all(
      minute => harms.get_or_insert_by(minute, () => @harm_in(minute, agent, false)) == 0
    ) {
      return Planned { start, kind }
    }

    clear.push((Planned { start, kind }, minutes))
  }

  if clear.is_empty() { fail Refusal { code: "has_booking" } }
  if kind == "rest" { fail Refusal { code: "no_room" } }

  harms.clear()
  averages = clear.map(((_, minutes)) => {
    total =
      minutes.sum(minute => harms.get_or_insert_by(minute, () => @harm_in(minute, agent, true)))
    F64(total) / F64(minutes.size)
  })

  clear[averages.find_min_by(harm => harm) else panic("a time is clear")].0
}

// The places in the agent's pool that would be empty in that minute, or 0 if they can be spared.
fn Day.harm_in(self, minute: Moment, agent: Int, do_rests_wait: Bool) -> Int {
  others = @seen[..agent] + @seen[agent + 1..]
  staff = others.filter(
    other => other.is_expected(minute, @lengths, @desk.now)
      and (do_rests_wait or not other.has_rest_in(minute, minute + 1m, @desk.now))
  )
  with_agent = staff + [@seen[agent]]
  needs = @needs_at(minute)
  if empty_places(staff, needs) == empty_places(with_agent, needs) { return 0 }
  empty_places(staff, needs_in_pool(@seen[agent], with_agent, needs))
}

// Keeps the needs of the languages that are in the agent's pool. Those are linked to the agent by
// languages that couldn't fill one more place, and by the staff who speak two of them.
fn needs_in_pool(agent: Seen, staff: [Seen], needs: [Int]) -> List<Int> {
  tight = [0, 1, 2].filter(language => {
    more = [0, 1, 2].map(other => needs[other] + if other == language { 1 } else { 0 })
    empty_places(staff, more) > empty_places(staff, needs)
  })

  var pool = tight.filter(language => agent.speaks.contains(languages[language]))
  for _ in 0..2 {
    linked = staff.filter(seen => pool.any(language => seen.speaks.contains(languages[language])))
    pool = tight.filter(language => linked.any(seen => seen.speaks.contains(languages[language])))
  }

  [0, 1, 2].map(language => if pool.has(language) { needs[language] } else { 0 })
}

// ## What a command should do to its agent's breaks

// Does what the line would to the agent's breaks in `seen`, and returns any that it asks for.
pub fn Day.follow(edit self, agent: Int, line: Str) -> Planned? {
  words = line.words().list()
  match words[..] {
    ["REQUEST", kind] => return @ask(agent, kind, none)
    ["BOOK", kind, from, to] =>
      return @ask(agent, kind, (moment_at("{from}:00"), moment_at("{to}:00")))
    ["CANCEL", ..] => @seen[agent].cancel(words[1..])
    ["ACCEPT"] => if @seen[agent].offer.take() is some((offered, _)) {
      @seen[agent].add(offered)
      return offered
    }
    ["BACK"] => if @seen[agent].is_on_break() {
      @seen[agent] = Seen { ..@seen[agent], status: "ready", time: none }
      @running.swap_remove(agent)
    }
    else => {}
  }

  none
}

// Does what a BOOK would to `seen`, or a REQUEST if there's no window. Returns the break that the
// reply shows, unless that was running already.
fn Day.ask(edit self, agent: Int, kind: Str, window: (Moment, Moment)?) -> Planned? {
  (own, now) = (@seen[agent], @desk.now)
  (from, to) = window else (now, now + longest_wait(kind))
  if own.activity() == kind and from <= now { return none }
  if window is none and own.offer is some((offered, _)) and offered.kind == kind { return offered }
  if own.first_booked(kind, from, to, now) is some(booked) { return booked }

  if kind == "rest" and @overrides is not none { fail Refusal { code: "override" } }
  if own.status == "out" { fail Refusal { code: "signed_out" } }
  if own.is_on_break() { fail Refusal { code: "on_break" } }
  if window is not none and own.bookings.size >= 6 { fail Refusal { code: "plan_full" } }

  var after = if window is none { Seen { ..own, offer: none, has_lost_offer: false } } else { own }
  given = @time_for(agent, Seen { ..after, is_missing: false }, kind, from, to)
  if window is none and given.start > now {
    after.offer = (given, end_of_break(now, 2m))
  } else {
    after.add(given)
  }

  @seen[agent] = after
  given
}

pub fn Day.follow_grant(edit self, agent: Int, kind: Str) {
  now = @desk.now
  var own = @seen[agent]
  if @overrides is none { fail Refusal { code: "no_override" } }
  if own.status == "out" { fail Refusal { code: "signed_out" } }
  if own.is_on_break() { fail Refusal { code: "on_break" } }
  if own.offer is some((offered, _)) and offered.kind != "rest" and offered.kind != kind {
    fail Refusal { code: "has_offer" }
  }

  booked = own.first_booked(kind, now, now + longest_wait(kind), now)
  granted = Planned { start: min(booked?.start else now, now), kind }
  if (booked else own.offer?.0) is some(earlier) and earlier.kind == kind {
    for edit kept in own.kept {
      if kept.0 == earlier { kept.0 = granted }
    }
  }

  if booked is some(moved) {
    own.drop(moved)
  } else if own.offer.take() is some((offered, _)) {
    own.has_lost_offer = offered.kind != kind
  }

  if kind == "rest" or booked != granted { _ = @time_for(agent, own, kind, now, now) }
  own.add(granted)
  @seen[agent] = own
}
