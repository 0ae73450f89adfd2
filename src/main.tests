// Helpers for the tests in scenes/, which run the real main on a simulated network, disk and clock.
// It starts on 2027-03-01, just after 11:00 in Cairo.
import server/scenarios { close, power_loss, start, wait, write_bytes }

pub const leader_token: Str = "0123456789abcdef0123456789abcdef"
pub const second_leader_token: Str = "fedcba9876543210fedcba9876543210"

// The scene's day at a time such as "11:30", as it is on the wire.
pub fn today_at(time: Str) -> Text { "2027-03-01T{time}:00+02:00" }

// Starts the server, with a leader on the connection "leader".
pub fn with_server(scenario: fn()) {
  scenarios.run(
    main,
    settings: [
      "--listen",
      "127.0.0.1:8090",
      "LEADERS=mona:{leader_token},hany:{second_leader_token}",
    ],
    () => {
      connect_leader("leader")
      scenario()
    },
  )
}

// Sends a line on the named connection, which stays open, and returns what comes back.
pub fn send(connection: Str, line: Str) -> Text {
  write_bytes(connection, "{line}\n", 10s).bytes().utf8_lossy().trim_end()
}

pub fn receive(connection: Str) -> Text {
  write_bytes(connection, "", 1s).bytes().utf8_lossy().trim_end()
}

pub fn connect_leader(connection: Str) {
  expect send(connection, "LEADER {leader_token}") == "OK mona"
}

pub fn reconnect_leader() {
  close("leader")
  connect_leader("leader")
}

// The power fails, and the desk starts again after that long, with no connections.
pub fn restart(outage: Duration = 0s) {
  power_loss()
  if outage > 0s { wait(outage) }
  start([])
}

pub fn restart_with_leader() {
  restart()
  reconnect_leader()
}

// Returns the new agent's token.
pub fn enroll(name: Str, languages: Str) -> Text {
  send("leader", "ENROLL {name} {languages}").strip_prefix("OK ") else panic("not enrolled")
}

// Enrolls an agent, signs them in on a connection with their name, and returns their token.
pub fn sign_in(name: Str, languages: Str) -> Text {
  token = enroll(name, languages)
  expect send(name, "AGENT {name} {token}\nSIGNIN") == "OK out\nOK ready"
  token
}

// ## Floors that several scenes start from

// Books Amr a prayer for 11:01, and returns his token.
pub fn book_prayer() -> Text {
  token = sign_in("amr", "ar")
  expect send("leader", "FORECAST ar now 1 180") == "OK 1"
  expect send("leader", "FORECAST ar {today_at("11:01")} 0 180") == "OK 0"
  expect send("amr", "REQUEST prayer").starts_with("OK ready offered prayer ")
  expect send("amr", "ACCEPT") == "OK ready booked prayer at={today_at("11:01")}"
  token
}

// Amr and Dina speak Arabic, which needs one of them. He books a prayer for 12:00 and a meal for
// 13:00. Omar signs in too, and is never heard again. Returns the first two's names and tokens.
pub fn floor_with_bookings() -> List<(Text, Text)> {
  terminals = ["amr", "dina"].map(name => ("{name}", sign_in(name, "ar")))
  expect send("leader", "FORECAST ar now 2 180") == "OK 1"
  for (kind, time) in [("prayer", today_at("12:00")), ("meal", today_at("13:00"))] {
    expect send("amr", "BOOK {kind} {time} {time}").starts_with("OK ready booked {kind} at={time}")
  }

  _ = sign_in("omar", "ar")
  terminals
}

pub fn expect_nothing_lost() {
  expect send("leader", "PLAN")
    == "OK 2\n{today_at("12:00")} amr prayer\n{today_at("13:00")} amr meal"
  for name in ["amr", "dina"] { expect_one_open_shift(name) }
}

pub fn expect_one_open_shift(name: Str) {
  times = send("leader", "TIMES {name}")
  expect times.starts_with("OK 1\n2027-03-01T11:00:0") and times.contains(" open ")
}

pub fn omars_row() -> Text { send("leader", "AGENTS").lines()[3] }

pub fn expect_omar_out_as_of_sign_in() {
  expect omars_row() == "omar ar counts= out"
  expect send("leader", "TIMES omar").contains(" total=0 ")
}
