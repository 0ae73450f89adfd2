// Plays random days, and checks the rules in NOTES.md after every step. The checks only read the
// replies, and work out staffing in their own way.
import random
import time
import ./desk { Desk }

const languages: [Str; 3] = ["ar", "en", "fr"]
const team: [Str; 7] = ["ar", "ar", "ar,en", "en", "en,fr", "fr,ar,en", "fr"]

// One row of AGENTS. `time` is when the break is booked for, or when it ends.
data Seen { speaks: Text, counts: Text, status: Text, time: Moment? }

fn field(row: Str, name: Str) -> Str? {
  row.words().filter_map(word => word.strip_prefix("{name}=")).first()
}

fn number(row: Str, name: Str) -> Int {
  field(row, name)?.to_int() else panic("the row has that number")
}

fn rows(edit desk: Desk, query: Str) -> List<Text> {
  desk.leader(query).lines()[1..].map(row => "{row}")
}

fn look(edit desk: Desk) -> List<Seen> {
  rows(edit desk, "AGENTS").map(row => {
    words = row.words().list()
    clock = field(row, "at") else field(row, "until") else ""
    Seen {
      speaks: words[1],
      counts: words[2].trim_prefix("counts="),
      status: words[3..].join(" "),
      time: time.parse("2027-01-07T{clock}+02:00"),
    }
  })
}

fn Seen.is_on_break(self) -> Bool { @status.starts_with("break") }
fn Seen.is_resting(self) -> Bool { @status.starts_with("break rest") }
fn Seen.is_at_work(self) -> Bool { @status != "out" and not @is_on_break() }
fn Seen.is_after(self, moment: Moment) -> Bool { @time is some(own) and own > moment }

fn Seen.activity(self) -> Str {
  @status.words().list()[if @is_on_break() { 1 } else { 0 }]
}

// The fewest places that these agents must leave empty, by Hall's theorem.
fn empty_places(agents: [Seen], needs: [Int]) -> Int {
  var most = 0
  for bits in 0..8 {
    group = [0, 1, 2].filter(language => ((bits >> language) & 1) == 1)
    speakers =
      agents.count(agent => group.any(language => agent.speaks.contains(languages[language])))
    most = max(most, group.sum(language => needs[language]) - speakers)
  }

  most
}

data Day {
  desk: Desk,
  seen: List<Seen>,
  forecasts: Map<(Int, Moment), Int> = Map(),
  seconds: Map<(Int, Text), Int> = Map(),  // by agent and activity
  rests: Int = 0,
}

fn Day.needs_at(self, moment: Moment) -> List<Int> {
  [0, 1, 2].map(language => {
    begun =
      @forecasts.entry_list().filter(entry => entry.key.0 == language and entry.key.1 <= moment)
    begun.max_by(entry => entry.key.1)?.value else 0
  })
}

// `excused` is an agent who has just given up their own break.
fn Day.check(edit self, excused: Int? = none) {
  before = replace(edit @seen, look(edit @desk))
  @check_rests(before)
  @check_counts()
  for agent, seen in @seen {
    if excused != agent { check_protected(before[agent], seen, @desk.now) }
  }
}

fn Day.check_rests(edit self, before: [Seen]) {
  now = @desk.now
  var leaving = List<Seen>()
  for agent, seen in @seen {
    if seen.is_resting() and not before[agent].is_resting() { leaving.push(seen) }
  }

  @rests += leaving.size
  at_work = @seen.filter(seen => seen.is_at_work())
  expect empty_places(at_work, @needs_at(now)) == empty_places(at_work + leaving, @needs_at(now))

  // Beyond the time that a recall takes, no rest is due to leave a place empty.
  for later in [now + 3m, now + 8m, now + 14m] {
    back =
      @seen.filter(seen => seen.is_on_break() and seen.is_after(now) and not seen.is_after(later))
    resting = @seen.filter(seen => seen.is_resting() and seen.is_after(later))
    needs = @needs_at(later)
    expect empty_places(at_work + back, needs) == empty_places(at_work + back + resting, needs)
  }
}

fn check_protected(before: Seen, after: Seen, now: Moment) {
  for kind in ["meal", "prayer"] {
    if before.status.starts_with("break {kind}") { expect after.status == before.status }
    if after.status.starts_with("ready booked {kind}") { expect after.is_after(now) }
    if before.status.contains("booked {kind}") and not after.status.starts_with("break {kind}") {
      expect after.status.contains("booked {kind}")
      expect before.time is some(promised) and not after.is_after(promised)
    }
  }
}

fn Day.check_counts(edit self) {
  for seen in @seen {
    expect seen.speaks.split(',').has(seen.counts) == seen.is_at_work()
  }

  at_work = @seen.filter(seen => seen.is_at_work())
  expect rows(edit @desk, "FLOOR").sum(row => number(row, "staffed")) == at_work.size

  open = rows(edit @desk, "REPORT now 2028-01-01T00:00:00Z").filter(row => row.contains(" open "))
  expect open.sum(row => number(row, "required") - number(row, "staffed"))
    == empty_places(at_work, @needs_at(@desk.now))
}

fn Day.wait_half_a_minute(edit self) {
  for agent, seen in @seen { @seconds.get_or_insert((agent, seen.activity()), 0) += 30 }
  @desk.wait(30s)
  @check()
}

fn Day.act_as_agent(edit self, agent: Int, line: Str) {
  reply = @desk.agent("a{agent}", line)
  if line is "REQUEST meal" | "REQUEST prayer" and not reply.starts_with("OK ") {
    expect reply is "ERR signed_out" | "ERR on_break" | "ERR has_booking"
  }

  @check(excused: if line is "SIGNOUT" | "CANCEL" | "BACK" { agent } else { none })
}

fn Day.set_forecast(edit self, language: Int, start: Moment, required: Size) {
  expect @desk.leader("FORECAST {languages[language]} {start} {[0, 1, 10][required]} 180")
    == "OK {required}"
  @forecasts[(language, start)] = required
  @check()
}

const agent_lines: [Str; 16] = [
  "SIGNIN", "SIGNIN", "SIGNIN", "SIGNOUT", "STATE ready", "STATE ready", "STATE call", "STATE wrap",
  "REQUEST rest", "REQUEST rest", "REQUEST rest", "REQUEST meal", "REQUEST prayer", "CANCEL",
  "BACK", "BACK",
]

fn Day.take_random_step(edit self, edit rng: random.Rng) {
  agent = rng.below(team.size)
  match rng.below(12) {
    0 => for _ in 0..=rng.below(8) { @wait_half_a_minute() }
    1 => @set_forecast(rng.below(3), @desk.now.round_down(1m) + 4m * rng.below(5), rng.below(3))
    2 => {
      lines: [Text; 6] = [
        "OVERRIDE on",
        "OVERRIDE off",
        "OVERRIDE off",
        "RECALL a{agent}",
        "GRANT a{agent} rest",
        "GRANT a{agent} meal",
      ]
      _ = @desk.leader(lines[rng.below(lines.size)])
      @check()
    }
    else => {
      @act_as_agent(agent, agent_lines[rng.below(agent_lines.size)])
      if @seen[agent].status.contains("offered") and rng.below(4) > 0 {
        @act_as_agent(agent, "ACCEPT")
      }
    }
  }
}

test "the rules hold through a random day" {
  var rng = random.new(u64(each(0..24))), desk = Desk {}
  for agent, speaks in team { desk.sign_in("a{agent}", speaks) }

  var day = Day { seen: look(edit desk), desk }
  for _ in 0..600 { day.take_random_step(edit rng) }
  expect day.rests > 0

  for agent in 0..team.size {
    sheets = rows(edit day.desk, "TIMES a{agent}")
    var total = 0
    for activity in ["ready", "call", "wrap", "meal", "rest", "prayer"] {
      seconds = day.seconds.get((agent, activity)) else 0
      expect sheets.sum(sheet => number(sheet, activity)) == seconds
      total += seconds
    }

    expect sheets.sum(sheet => number(sheet, "total")) == total
  }
}
