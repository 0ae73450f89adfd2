// A desk for tests, which handles lines as talk.stet does, but with no network, disk or clock.
import ./grace
import ./leader
import ./names { Name }
import ./protocol
import ./rejection { Rejection }
import ./reports
import ./settling
import ./state { State }
import ./terminal

// It starts at 09:00 on 2027-01-07 in Cairo.
pub data Desk { state: State = State {}, now: Moment = Moment.from_seconds(1_799_305_200) }

// Returns the reply without that day's date and offset, and without a rejection's message.
fn Desk.answer(edit self, run: fn(edit State, Moment) -> Text fails Rejection) -> Text {
  var draft = copy @state
  reply = run(edit draft, @now) catch reason { return "ERR {reason.name}" }
  @state = draft
  shorten_times(reply)
}

fn shorten_times(reply: Str) -> Text { reply.replace("2027-01-07T", "").replace("+02:00", "") }

// A line may give a time of that day as "09:30".
fn expand_times(line: Str) -> Text {
  line.split(' ')
    .map(word => {
      if word.size == 5 and word[2] == ':' { "2027-01-07T{word}:00+02:00" } else { "{word}" }
    })
    .join(" ")
}

pub fn Desk.leader(edit self, line: Str) -> Text { @leader_verbatim(expand_times(line)) }

pub fn Desk.leader_verbatim(edit self, line: Str) -> Text {
  @answer((state, now) => match protocol.parse_leader_request(line, now) {
    :query(query) => reports.run(state, query, now)
    :command(command) => leader.run(edit state, command, now)
  })
}

pub fn Desk.agent(edit self, name: Name, line: Str) -> Text {
  @answer(
    (state, now) => terminal.run(
      edit state,
      name,
      protocol.parse_terminal_command(expand_times(line)),
      now,
    ).text()
  )
}

// Unlike STATUS, this doesn't give the desk a chance to do what it should have done already.
pub fn Desk.status(self, name: Name) -> Text { shorten_times(reports.status(@state, name)) }

// Lets time pass, and does the timer's work. Terminals keep in touch, apart from the silent ones.
pub fn Desk.wait(edit self, duration: Duration, silent: [Name] = []) {
  end = @now + duration
  while @now.round_down(1m) + 1m <= end {
    @now = @now.round_down(1m) + 1m
    for name in @state.shifts.all().keys() {
      if not silent.has(name) { _ = @state.shifts.update(name, shift => shift.hear(@now)) }
    }

    settling.settle(edit @state, @now)
  }

  @now = end
}

// The desk is down for that long, and then starts.
pub fn Desk.restart_after(edit self, outage: Duration) {
  @now += outage
  grace.resume(edit @state, @now)
}

pub fn Desk.sign_in(edit self, name: Name, languages: Str) {
  expect @leader("ENROLL {name} {languages}").starts_with("OK ")
  expect @agent(name, "SIGNIN") == "OK ready"
}

// Sets a forecast that needs from 0 to 3 agents. `start` is "now", or a time such as "09:30".
pub fn Desk.forecast(edit self, language: Str, start: Str, required: Size) {
  expect @leader("FORECAST {language} {start} {[0, 1, 10, 20][required]} 180") == "OK {required}"
}

// Books each kind for just that time.
pub fn Desk.book(edit self, name: Name, wanted: [(Str, Str)]) {
  for (kind, time) in wanted {
    expect @agent(name, "BOOK {kind} {time} {time}") == "OK ready booked {kind} at={time}:00"
  }
}

// Returns a desk where these agents speak Arabic, which needs that many of them.
pub fn arabic_desk(agents: [Name], required: Size) -> Desk {
  var desk = Desk {}
  for name in agents { desk.sign_in(name, "ar") }
  desk.forecast("ar", "now", required)
  desk
}

// Returns a desk where Amr and Dina speak Arabic, which needs one of them.
pub fn new_desk() -> Desk { arabic_desk(["amr", "dina"], 1) }
