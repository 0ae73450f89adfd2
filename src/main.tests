// These tests run the real main on a simulated network, disk and clock. It starts on 2027-03-01,
// just after 11:00 in Cairo.
import random
import tasks
import server/scenarios {
  becomes_true, checkpoint, close, count_files_containing, main_host, move_clock, power_loss,
  send_sigterm, set_disk_fault, start, wait, write_bytes,
}

with scenarios

const leader_token: Str = "0123456789abcdef0123456789abcdef"
const second_leader_token: Str = "fedcba9876543210fedcba9876543210"

// The scene's day at a time such as "11:30", as it is on the wire.
fn today_at(time: Str) -> Text { "2027-03-01T{time}:00+02:00" }

// Starts the server, with a leader on the connection "leader".
fn with_server(scenario: fn()) {
  scenarios.run(
    main,
    settings: [
      "--listen",
      "127.0.0.1:8090",
      "LEADERS=mona:{leader_token},hany:{second_leader_token}",
    ],
    () => {
      connect_leader("leader")
      scenario()
    },
  )
}

// Sends a line on the named connection, which stays open, and returns what comes back.
fn send(connection: Str, line: Str) -> Text {
  write_bytes(connection, "{line}\n", 10s).bytes().utf8_lossy().trim_end()
}

fn receive(connection: Str) -> Text {
  write_bytes(connection, "", 1s).bytes().utf8_lossy().trim_end()
}

fn connect_leader(connection: Str) {
  expect send(connection, "LEADER {leader_token}") == "OK mona"
}

fn reconnect_leader() {
  close("leader")
  connect_leader("leader")
}

// The power fails, and the desk starts again after that long, with no connections.
fn restart(outage: Duration = 0s) {
  power_loss()
  if outage > 0s { wait(outage) }
  start([])
}

fn restart_with_leader() {
  restart()
  reconnect_leader()
}

// Returns the new agent's token.
fn enroll(name: Str, languages: Str) -> Text {
  send("leader", "ENROLL {name} {languages}").strip_prefix("OK ") else panic("not enrolled")
}

// Enrolls an agent, signs them in on a connection with their name, and returns their token.
fn sign_in(name: Str, languages: Str) -> Text {
  token = enroll(name, languages)
  expect send(name, "AGENT {name} {token}\nSIGNIN") == "OK out\nOK ready"
  token
}

test "an enrolled agent survives a power failure" {
  with_server(() => {
    expect send("leader", "ENROLL amr ar,en").starts_with("OK ")
    restart_with_leader()
    expect send("leader", "ENROLL amr ar") == "ERR exists an agent already has that name"
  })
}

test "a stranger is disconnected, and their later lines aren't run" {
  with_server(() => {
    for (line, error) in [("LEADER guess", "denied"), ("ENROLL amr ar", "unknown")] {
      reply = write_bytes(error, "{line}\nENROLL amr ar\n", 1s)
      expect reply.bytes().starts_with("ERR {error} ") and reply.is_closed()
    }

    expect send("leader", "ENROLL amr ar").starts_with("OK ")
  })
}

test "a leader's typo doesn't end the connection, but a terminal's does" {
  with_server(() => {
    token = enroll("amr", "ar")
    lines: [[u8]; 6] = ["FLOR".bytes, "floor".bytes, [], " \r".bytes, "LEADER".bytes, [0xff]]
    unknown = "ERR unknown that isn't a command that you can send\n"
    for i, line in lines {
      reply = write_bytes("leader", concat([line, "\n"]), 1s)
      expect reply.bytes().utf8_lossy() == unknown and not reply.is_closed()

      expect send("amr{i}", "AGENT amr {token}") == "OK out"
      for connection in ["amr{i}", "stranger{i}"] {
        last = write_bytes(connection, concat([line, "\n"]), 1s)
        expect last.bytes().utf8_lossy() == unknown and last.is_closed()
      }
    }

    expect send("leader", "FLOOR") == "OK 0"
  })
}

test "a line that's too long ends the connection" {
  with_server(() => {
    reply = write_bytes("leader", "x".repeat(3_000), 1s)
    expect reply.bytes().starts_with("ERR too_long ") and reply.is_closed()
  })
}

test "when two leaders enroll the same name at once, only one gets a token" {
  with_server(() => {
    connect_leader("other")
    replies =
      simulate(only: [], () => tasks.map(["leader", "other"], who => send(who, "ENROLL amr ar")))
    expect replies.count(reply => reply.starts_with("OK ")) == 1
    expect replies.count(reply => reply.starts_with("ERR exists ")) == 1
  })
}

test "a terminal can't speak for another agent, or do a leader's work" {
  with_server(() => {
    token = sign_in("amr", "ar")
    _ = enroll("dina", "ar")
    expect send("as-dina", "AGENT dina {token}").starts_with("ERR denied ")
    expect send("as-nobody", "AGENT nobody {token}").starts_with("ERR denied ")
    expect send("as-leader", "LEADER {token}").starts_with("ERR denied ")
    reply = write_bytes("amr", "ENROLL friend ar\n", 1s)
    expect reply.bytes().starts_with("ERR unknown ") and reply.is_closed()
  })
}

test "a token that's replaced or removed stops working, even on an open connection" {
  with_server(() => {
    token = sign_in("amr", "ar")
    reply = send("leader", each("TOKEN amr", "REMOVE amr"))
    expect send("amr", "SIGNIN").starts_with("ERR denied ")
    expect send("old", "AGENT amr {token}").starts_with("ERR denied ")
    if reply.strip_prefix("OK ") is some(new_token) {
      expect send("new", "AGENT amr {new_token}") == "OK ready"
    }
  })
}

test "a token is refused even while the change that ends it is still being saved" {
  with_server(() => {
    _ = sign_in("amr", "ar")
    (line, agents) = each(("TOKEN amr", "OK 1\namr ar counts=ar ready"), ("REMOVE amr", "OK 0"))
    set_disk_fault(:slow(1s))
    expect write_bytes("leader", "{line}\n", 100ms).bytes().is_empty()
    expect send("amr", "SIGNOUT").starts_with("ERR denied ")

    expect receive("leader").starts_with("OK")
    expect send("leader", "AGENTS") == agents
  })
}

test "no token reaches the log or the disk, and a refusal doesn't say who's on the roster" {
  with_server(() => {
    since = checkpoint()
    first = sign_in("amr-saleh", "ar")
    second = send("leader", "TOKEN amr-saleh").strip_prefix("OK ") else panic("not replaced")
    for i, line in ["AGENT amr-saleh {first}", "AGENT nobody {second}", "LEADER {second}"] {
      expect send("stranger{i}", line) == "ERR denied that token isn't valid"
    }

    expect count_files_containing("amr-saleh") > 0
    for token in [first[..], second, leader_token] {
      expect count_files_containing(token) == 0 and since.places_reached(token).is_empty()
    }
  })
}

test "the log says which leader did what in override mode, and leaves out what was rejected" {
  with_server(() => {
    _ = sign_in("amr", "ar")
    connect_leader("mona")
    expect send("hany", "LEADER {second_leader_token}") == "OK hany"

    for (name, line) in [
      ("mona", "OVERRIDE on"),
      ("hany", "REQUIRE ar 0"),
      ("mona", "GRANT amr rest"),
      ("hany", "RECALL amr"),
      ("hany", "OVERRIDE off"),
    ] {
      since = checkpoint()
      expect send(name, line) == "OK"
      expect since.log_lines() == ["the leader {name} sent \"{line}\""]
    }

    since = checkpoint()
    expect send("mona", "RECALL amr").starts_with("ERR no_override ")
    expect since.log_lines().is_empty()
  })
}

test "the log says which leader removed an agent, in either mode" {
  with_server(() => {
    _ = sign_in("amr", "ar")
    expect send("amr", "REQUEST prayer").starts_with("OK break prayer ")
    expect send("leader", each("OVERRIDE off", "OVERRIDE on")) == "OK"

    since = checkpoint()
    for line in ["FLOR", "floor", ""] { expect send("leader", line).starts_with("ERR unknown ") }
    expect send("leader", "REMOVE amr") == "OK"
    expect send("leader", "REMOVE amr").starts_with("ERR missing ")
    expect since.log_lines() == ["the leader mona sent \"REMOVE amr\""]
  })
}

test "the timer signs out a terminal that has gone silent" {
  with_server(() => {
    _ = sign_in("amr", "ar")
    wait(4m)
    expect send("leader", "AGENTS") == "OK 1\namr ar counts=ar ready"
    wait(2m)
    expect send("leader", "AGENTS") == "OK 1\namr ar counts= out"
  })
}

test "a terminal is told when its rest is recalled, and only then" {
  with_server(() => {
    for name in ["amr", "dina"] { _ = sign_in(name, "ar") }
    expect send("leader", "FORECAST ar now 1 180") == "OK 1"
    expect send("amr", "REQUEST rest") == "OK break rest until={today_at("11:15")}"
    expect send("dina", "STATE call") == "OK call"
    expect receive("amr") == ""

    expect send("dina", "SIGNOUT") == "OK out"
    expect receive("amr") == "NOW break rest until={today_at("11:02")} recalled"
  })
}

test "a terminal is told when its rest is given back, even after a restart" {
  with_server(() => {
    token = sign_in("amr", "ar")
    expect send("amr", "REQUEST rest") == "OK break rest until={today_at("11:15")}"
    expect send("leader", "FORECAST ar now 1 180") == "OK 1"
    restart()

    expect send("again", "AGENT amr {token}") == "OK break rest until={today_at("11:02")} recalled"
    reconnect_leader()
    expect send("leader", "UNFORECAST ar now") == "OK"
    expect receive("again") == "NOW break rest until={today_at("11:15")}"
  })
}

// Books Amr a prayer for 11:01, and returns his token.
fn book_prayer() -> Text {
  token = sign_in("amr", "ar")
  expect send("leader", "FORECAST ar now 1 180") == "OK 1"
  expect send("leader", "FORECAST ar {today_at("11:01")} 0 180") == "OK 0"
  expect send("amr", "REQUEST prayer").starts_with("OK ready offered prayer ")
  expect send("amr", "ACCEPT") == "OK ready booked prayer at={today_at("11:01")}"
  token
}

test "a booked break survives a power failure, and the timer starts it" {
  with_server(() => {
    token = book_prayer()
    restart()
    expect send("again", "AGENT amr {token}").starts_with("OK ready booked prayer ")
    wait(1m)
    expect receive("again") == "NOW break prayer until={today_at("11:11")}"
  })
}

test "terminals that come back together after a short outage keep their shifts and bookings" {
  with_server(() => {
    terminals = [("amr", book_prayer()), ("dina", sign_in("dina", "ar"))]
    expect send("dina", "STATE call") == "OK call"
    restart(outage: 6m)

    replies = simulate(only: [], () => tasks.map(terminals, ((name, token)) => {
      send("{name}-again", "AGENT {name} {token}\nSTATUS")
    }))

    expect replies[0].lines() == [
      "OK ready booked prayer at={today_at("11:01")}",
      "OK break prayer until={today_at("11:16")}",
    ]
    expect replies[1] == "OK call\nOK call"
  })
}

test "an outage costs no shift though the disk is full when the desk starts" {
  with_server(() => {
    token = sign_in("amr", "ar")
    power_loss()
    wait(6m)
    set_disk_fault(:full)
    start([])
    wait(6m)
    reconnect_leader()
    expect send("leader", "OVERRIDE") == "OK off"

    set_disk_fault(:ok)
    wait(70s)  // The store is read-only until it next tries to copy its log.
    expect send("again", "AGENT amr {token}\nSTATUS") == "OK ready\nOK ready"
  })
}

test "whatever fails as the desk starts, a short outage costs no shift" {
  with_server(() => {
    token = sign_in("amr", "ar")
    power_loss()
    move_clock(6m)
    simulate(() => {
      start([])
      wait(1s)
    })

    wait(6s)
    expect send("again", "AGENT amr {token}\nSTATUS") == "OK ready\nOK ready"
  })
}

test "a break that falls due while the disk is full starts once there's room" {
  with_server(() => {
    _ = book_prayer()
    set_disk_fault(:full)
    wait(65s)
    expect receive("amr") == ""
    set_disk_fault(:ok)
    wait(6s)
    expect receive("amr") == "NOW break prayer until={today_at("11:11")}"
  })
}

test "when three agents ask for the one spare place at once, each gets a different time" {
  with_server(() => {
    agents = ["amr", "dina", "omar"]
    for name in agents { _ = sign_in(name, "ar") }
    expect send("leader", "FORECAST ar now 10 180") == "OK 2"

    replies =
      simulate(only: [], () => tasks.map(agents, name => send(name, "REQUEST rest"))).sorted()
    expect replies[0] == "OK break rest until={today_at("11:15")}"
    expect replies[1].starts_with("OK ready offered rest at={today_at("11:15")} ")
    expect replies[2].starts_with("OK ready offered rest at={today_at("11:30")} ")
  })
}

test "whatever fails, a meal that was granted is still running" {
  with_server(() => {
    token = sign_in("amr", "ar")
    reply = simulate(() => send("amr", "REQUEST meal"))

    status = send("again", "AGENT amr {token}")
    if reply.starts_with("OK ") { expect status == reply }
    expect status == "OK ready"
      or status.starts_with("OK break meal ")
      or status.starts_with("OK ready\nNOW break meal ")  // It was still being saved.
  })
}

test "a terminal that reconnects while its request is being saved is told the outcome" {
  with_server(() => {
    token = sign_in("amr", "ar")
    set_disk_fault(:slow(1s))
    expect write_bytes("amr", "REQUEST meal\n", 100ms).bytes().is_empty()
    close("amr")

    expect send("again", "AGENT amr {token}") == "OK ready"
    expect receive("again") == "NOW break meal until={today_at("11:30")}"
  })
}

test "a shutdown doesn't wait for idle clients" {
  with_server(() => {
    _ = sign_in("amr", "ar")
    since = checkpoint()
    send_sigterm()
    expect since.exit_codes() == [0]
    expect checkpoint().at - since.at < 1_000
  })
}

test "a terminal that floods the desk is held off for a while, and others aren't" {
  with_server(() => {
    for name in ["amr", "dina"] { _ = sign_in(name, "ar") }
    replies = send("amr", List.filled(120, "STATUS").join("\n")).lines()
    expect replies[118] == "OK ready" and replies[119].starts_with("ERR slow_down ")
    expect send("dina", "STATUS") == "OK ready"
    wait(2m)
    expect send("amr", "STATUS") == "OK ready"
  })
}

test "a terminal that's quiet during a rest still hears that it's recalled" {
  with_server(() => {
    _ = sign_in("amr", "ar")
    expect send("amr", "REQUEST rest").starts_with("OK break rest ")
    wait(7m)
    expect send("leader", "FORECAST ar now 1 180") == "OK 1"
    expect receive("amr") == "NOW break rest until={today_at("11:09")} recalled"
  })
}

test "a prayer is granted after the clock has been set back during a colleague's rest" {
  with_server(() => {
    for name in ["amr", "dina"] { _ = sign_in(name, "ar") }
    expect send("amr", "REQUEST rest").starts_with("OK break rest ")
    move_clock(-each(5m, 24h * 365))
    wait(1m)
    expect send("dina", "REQUEST prayer").starts_with("OK break prayer ")
  })
}

test "the seconds that are reported add up, though commands come between whole seconds" {
  with_server(() => {
    _ = sign_in("amr", "ar")
    for line in ["STATE call", "STATE wrap", "STATE ready", "REQUEST prayer", "BACK"] {
      wait(600ms)
      expect send("amr", line).starts_with("OK ")
    }

    for line in ["OVERRIDE on", "GRANT amr meal"] { expect send("leader", line) == "OK" }
    wait(2s)

    seconds = send("leader", "TIMES amr").words().filter_map(word => word.cut('=').1?.to_int())
    expect seconds.size == 7 and seconds[0] > 0 and seconds[0] == seconds[1..].sum()
  })
}

test "a break starts on the minute, whenever the desk was started" {
  with_server(() => {
    token = book_prayer()
    wait(25s)
    restart()
    wait(36s)
    expect send("again", "AGENT amr {token}") == "OK break prayer until={today_at("11:11")}"
  })
}

test "whatever fails, what a leader was told is done stays done" {
  with_server(() => {
    _ = sign_in("amr", "ar")
    expect send("leader", "OVERRIDE on") == "OK"
    reply = simulate(() => send("leader", "REQUIRE ar 2"))
    restart_with_leader()

    expect send("leader", "OVERRIDE") == "OK on"
    staffing = send("leader", "FLOOR")
    expect staffing == "OK 1\nar required=2 staffed=1"
      or (reply != "OK" and staffing == "OK 1\nar required=0 staffed=1")
  })
}

test "one agent's token can't take all of the desk's connections" {
  with_server(() => {
    token = enroll("amr", "ar")
    for i in 0..8 { expect send("amr{i}", "AGENT amr {token}") == "OK out" }
    reply = write_bytes("ninth", "AGENT amr {token}\n", 1s)
    expect reply.bytes().starts_with("ERR busy ") and reply.is_closed()
    expect send("amr0", "SIGNIN") == "OK ready"
  })
}

test "a terminal is only refused a connection while its own token has eight" {
  var rng = random.new(u64(each(0..3)))
  with_server(() => {
    names = ["amr", "dina"]
    var tokens = names.map(name => enroll(name, "ar"))
    var open = List.filled(2, List<Text>()), refusals = 0
    for step in 0..120 {
      agent = rng.below(2)
      (name, connection) = (names[agent], "terminal{step}")
      match rng.below(30) {
        0 => {
          tokens[agent] = send("leader", "TOKEN {name}").trim_prefix("OK ")
          open[agent].clear()
        }
        1..=7 => if open[agent].pop() is some(latest) {
          close(latest)
          wait(100ms)
        }
        8..=12 => expect send(connection, "AGENT {name} guess").starts_with("ERR denied ")
        else => {
          reply = send(connection, "AGENT {name} {tokens[agent]}")
          if open[agent].size < 8 {
            expect reply == "OK out"
            open[agent].push(connection)
          } else {
            expect reply.starts_with("ERR busy ")
            refusals += 1
          }
        }
      }
    }

    expect refusals > 0
  })
}

test "NOW follows a reply that isn't the status, and every booking survives a power failure" {
  with_server(() => {
    _ = sign_in("amr", "ar")
    (prayer, meal) = (today_at("12:05"), today_at("12:15"))
    expect send("amr", "BOOK prayer {prayer} {today_at("12:45")}")
      == "OK ready booked prayer at={prayer}"
    expect send("amr", "BOOK meal {today_at("12:00")} {today_at("14:00")}")
      == "OK ready booked meal at={meal}\nNOW ready booked prayer at={prayer}"

    restart_with_leader()
    expect send("leader", "PLAN") == "OK 2\n{prayer} amr prayer\n{meal} amr meal"
  })
}

test "when three agents book the one spare place at once, each gets a different time" {
  with_server(() => {
    agents = ["amr", "dina", "omar"]
    for name in agents { _ = sign_in(name, "ar") }
    expect send("leader", "FORECAST ar now 10 180") == "OK 2"

    line = "BOOK rest {today_at("13:00")} {today_at("14:00")}"
    replies = simulate(only: [], () => tasks.map(agents, name => send(name, line))).sorted()
    expect replies
      == ["13:00", "13:15", "13:30"].map(time => "OK ready booked rest at={today_at(time)}")
  })
}

test "whatever fails, a BOOK loses no booking, and one that's confirmed is kept" {
  with_server(() => {
    _ = sign_in("amr", "ar")
    (rest, meal) = (today_at("12:00"), today_at("13:00"))
    expect send("amr", "BOOK meal {meal} {meal}") == "OK ready booked meal at={meal}"
    reply = simulate(() => send("amr", "BOOK rest {rest} {rest}"))
    restart_with_leader()

    plan = send("leader", "PLAN")
    expect plan == "OK 2\n{rest} amr rest\n{meal} amr meal"
      or (not reply.starts_with("OK ") and plan == "OK 1\n{meal} amr meal")
  })
}

test "lengths outlast override mode and a power failure, and the log says who set them" {
  with_server(() => {
    for line in ["LENGTH prayer 45", "OVERRIDE on", "LENGTH meal 60", "OVERRIDE off"] {
      since = checkpoint()
      expect send("leader", line) == "OK"
      expect since.log_lines() == ["the leader mona sent \"{line}\""]
    }

    restart_with_leader()
    since = checkpoint()
    expect send("leader", "LENGTH meal 29").starts_with("ERR bad_number ")
    expect send("leader", "LENGTH") == "OK 3\nmeal minutes=60\nprayer minutes=45\nrest minutes=15"
    expect since.log_lines().is_empty()
  })
}

test "a terminal is told of its prayer's extra time, which a restart doesn't let it have twice" {
  with_server(() => {
    token = sign_in("amr", "ar")
    expect send("amr", "REQUEST prayer") == "OK break prayer until={today_at("11:10")}"
    wait(12m)
    expect send("leader", "LENGTH prayer 45") == "OK"
    expect receive("amr") == "NOW break prayer until={today_at("11:45")}"

    restart_with_leader()
    expect send("again", "AGENT amr {token}") == "OK break prayer until={today_at("11:45")}"
    expect send("leader", "LENGTH prayer 45") == "OK"
    expect receive("again") == ""
  })
}

test "a prayer that's asked for just as two leaders lengthen it gets the extra time once" {
  with_server(() => {
    _ = sign_in("amr", "ar")
    connect_leader("other")
    lines = [
      ("leader", "LENGTH prayer 45"),
      ("amr", "REQUEST prayer"),
      ("other", "LENGTH prayer 45"),
    ]
    replies = simulate(only: [], () => tasks.map(lines, ((who, line)) => send(who, line)))
    expect replies[0] == "OK" and replies[2] == "OK"
    expect send("leader", "AGENTS") == "OK 1\namr ar counts= break prayer until={today_at("11:45")}"
  })
}

test "whatever fails, a length is saved along with the running meal's extra time" {
  with_server(() => {
    token = sign_in("amr", "ar")
    expect send("amr", "REQUEST meal") == "OK break meal until={today_at("11:30")}"
    reply = simulate(() => send("leader", "LENGTH meal 45"))
    restart_with_leader()

    minutes = send("leader", "LENGTH").lines()[1].trim_prefix("meal minutes=")
    expect minutes == "45" or (reply != "OK" and minutes == "30")
    expect send("again", "AGENT amr {token}") == "OK break meal until={today_at("11:{minutes}")}"
  })
}

test "a terminal that's quiet through an hour's meal stays connected, and an idle one doesn't" {
  with_server(() => {
    _ = sign_in("amr", "ar")
    expect send("dina", "AGENT dina {enroll("dina", "ar")}") == "OK out"
    expect send("amr", "REQUEST meal") == "OK break meal until={today_at("11:30")}"
    expect send("leader", "LENGTH meal 60") == "OK"
    expect receive("amr") == "NOW break meal until={today_at("12:00")}"

    wait(61m)
    expect write_bytes("dina", "", 1s).is_closed()
    expect send("amr", "BACK") == "OK ready"
  })
}

// Amr and Dina speak Arabic, which needs one of them. He books a prayer for 12:00 and a meal for
// 13:00. Omar signs in too, and is never heard again. Returns the first two's names and tokens.
fn floor_with_bookings() -> List<(Text, Text)> {
  terminals = ["amr", "dina"].map(name => ("{name}", sign_in(name, "ar")))
  expect send("leader", "FORECAST ar now 2 180") == "OK 1"
  for (kind, time) in [("prayer", today_at("12:00")), ("meal", today_at("13:00"))] {
    expect send("amr", "BOOK {kind} {time} {time}").starts_with("OK ready booked {kind} at={time}")
  }

  _ = sign_in("omar", "ar")
  terminals
}

// Sends STATUS on a new connection, and returns its reply.
fn reconnect(name: Str, token: Str) -> Text {
  lines = send("{name}-again", "AGENT {name} {token}\nSTATUS")
  close("{name}-again")
  lines.lines()[1]
}

fn expect_nothing_lost() {
  expect send("leader", "PLAN")
    == "OK 2\n{today_at("12:00")} amr prayer\n{today_at("13:00")} amr meal"
  for name in ["amr", "dina"] { expect_one_open_shift(name) }
}

fn expect_one_open_shift(name: Str) {
  times = send("leader", "TIMES {name}")
  expect times.starts_with("OK 1\n2027-03-01T11:00:0") and times.contains(" open ")
}

fn omars_row() -> Text { send("leader", "AGENTS").lines()[3] }

fn expect_omar_out_as_of_sign_in() {
  expect omars_row() == "omar ar counts= out"
  expect send("leader", "TIMES omar").contains(" total=0 ")
}

test "six minutes in which the desk can't save cost no shift, but a dead terminal's" {
  with_server(() => {
    terminals = floor_with_bookings()
    set_disk_fault(:full)
    for _ in 0..18 {
      wait(20s)
      for (name, token) in terminals { expect reconnect(name, token).starts_with("ERR down ") }
    }

    set_disk_fault(:ok)
    wait(20s)
    expect terminals.map(((name, token)) => reconnect(name, token))
      == ["OK ready booked prayer at={today_at("12:00")}", "OK ready"]
    expect_nothing_lost()
    expect omars_row() == "omar ar counts= ready"

    wait(6m)
    expect_omar_out_as_of_sign_in()
  })
}

test "whenever and however often saving fails, each time is an outage like any other" {
  set_time_limit(120s)
  var rng = random.new(u64(each(0..8)))
  with_server(() => {
    terminals = floor_with_bookings()
    for _ in 0..3 {
      wait(1s * rng.below(60))
      set_disk_fault(if rng.below(2) == 0 { :full } else { :error })
      for _ in 0..=rng.below([2, 8, 25][rng.below(3)]) {
        wait(1s * (30 + rng.below(30)))
        for (name, token) in terminals { expect reconnect(name, token).starts_with("ERR down ") }
      }

      // The first change that's saved may be the timer's, a leader's or a terminal's.
      set_disk_fault(:ok)
      match rng.below(3) {
        0 => wait(2m)
        1 => expect becomes_true(2m, can_leader_save)
        else => expect becomes_true(2m, () => reconnect("dina", terminals[1].1).starts_with("OK "))
      }

      for (name, token) in terminals { expect reconnect(name, token).starts_with("OK ready") }
      expect_nothing_lost()
    }

    wait(6m)
    expect_omar_out_as_of_sign_in()
  })
}

fn can_leader_save() -> Bool {
  replies = send("hany", "LEADER {second_leader_token}\nFORECAST en now 0 180")
  close("hany")
  replies == "OK hany\nOK 0"
}

test "once it can save, the desk waits five minutes for those who were heard in the last 30" {
  with_server(() => {
    token = sign_in("amr", "ar")
    (outage, delay, reply) =
      each((28m, 290s, "OK ready"), (28m, 7m, "OK out"), (30m, 70s, "OK out"))
    set_disk_fault(:full)
    wait(outage)
    set_disk_fault(:ok)
    wait(delay)
    expect reconnect("amr", token) == reply
  })
}

// Sends the bytes, and waits for a reply however long that takes.
fn await_reply(connection: Str, bytes: Str = "") -> Text {
  write_bytes(connection, bytes, 2h).bytes().utf8_lossy().trim_end()
}

// The desk runs the agent's STATUS, but freezes before it has been saved. Work takes no time in a
// scene, so this stands in for a busy desk.
fn hold_up_status(name: Str, duration: Duration) {
  set_disk_fault(:slow(1s))
  expect write_bytes(name, "STATUS\n", 100ms).bytes().is_empty()
  main_host().pause(duration)
  set_disk_fault(:ok)
}

test "agents whose commands wait six minutes, to be saved or to be read, stay signed in" {
  with_server(() => {
    _ = floor_with_bookings()
    hold_up_status("dina", 6m)
    expect await_reply("amr", "STATUS\n") == "OK ready booked prayer at={today_at("12:00")}"
    expect await_reply("dina") == "OK ready"

    wait(1m)
    expect_nothing_lost()
    expect_omar_out_as_of_sign_in()
  })
}

test "however the desk is held up, only a terminal that has stopped is signed out" {
  set_time_limit(120s)
  var rng = random.new(u64(each(0..16)))
  (lead, delay) = (1s * rng.below(290), 1s * (5 + rng.below([60, 600, 2_400][rng.below(3)])))
  pauses = List.filled_by(4, _ => 1s * rng.below(290))
  with_server(() => {
    token = floor_with_bookings()[1].1
    _ = sign_in("sara", "ar")
    soon = today_at("11:06")
    expect send("omar", "BOOK prayer {soon} {soon}") == "OK ready booked prayer at={soon}"

    end = checkpoint().at + (max(lead + delay, 5m) + 90s).ms()
    tasks.all(
      () => {
        wait(Duration.from_ms(end - checkpoint().at))
        expect_nothing_lost()
        expect_omar_out_as_of_sign_in()
        expect send("leader", "REPORT") == "OK 0"
      },
      () => {
        wait(lead)
        hold_up_status("sara", delay)
        expect await_reply("sara") == "OK ready"
        while checkpoint().at < end {
          wait(pauses[0])
          expect await_reply("sara", "STATUS\n") == "OK ready"
        }
      },
      // The command that waits may be one that's rejected, or come on a new connection.
      () => while checkpoint().at < end {
        expect await_reply("amr", "STATUS\n").starts_with("OK ready booked prayer ")
        wait(pauses[1] / 2)
        expect await_reply("amr", "STATE wrap\n").starts_with("ERR order ")
        wait(pauses[2] / 2)
      },
      () => while checkpoint().at < end {
        for line in ["AGENT dina {token}\n", "STATUS\n"] {
          expect await_reply("again", line) == "OK ready"
        }

        close("again")
        wait(pauses[3])
      },
    )
  })
}

test "once a command has had its late reply, five minutes of silence end the shift as of it" {
  with_server(() => {
    _ = sign_in("amr", "ar")
    wait(1m)
    hold_up_status("amr", 6m)
    expect await_reply("amr") == "OK ready"

    (silence, is_out) = each((298s, false), (5m, true))
    wait(silence)
    expect send("amr", "STATUS") == if is_out { "NOW out\nOK out" } else { "OK ready" }
    expect send("amr", "TIMES").contains(" total=60 ") == is_out
  })
}

test "silence counts from a late answer to a greeting, though no command came with it" {
  with_server(() => {
    _ = sign_in("amr", "ar")
    token = sign_in("dina", "ar")
    expect send("leader", "FORECAST ar now 2 180") == "OK 1"
    hold_up_status("amr", 6m)
    wait(30s)
    expect await_reply("again", "AGENT dina {token}\n") == "OK ready"

    wait(2m)
    expect send("again", "STATUS") == "OK ready"
    expect_one_open_shift("dina")
  })
}

test "a declined offer is remembered through a power failure, but not into the next shift" {
  with_server(() => {
    _ = sign_in("amr", "ar")
    token = sign_in("dina", "ar")
    expect send("leader", "FORECAST ar now 2 180") == "OK 1"
    prayer = today_at("14:05")
    (book, booked) = ("BOOK prayer {prayer} {prayer}", "OK ready booked prayer at={prayer}")
    expect send("dina", book) == booked
    expect send("amr", "REQUEST rest").starts_with("OK break rest ")
    expect send("dina", "REQUEST rest").starts_with("OK ready offered rest at={today_at("11:15")} ")
    expect send("dina", "CANCEL") == booked

    restart(outage: 1m)
    expect send("again", "AGENT dina {token}") == booked
    expect send("again", "CANCEL").starts_with("ERR several ")
    for (line, reply) in [
      ("SIGNOUT", "OK out"),
      ("SIGNIN", "OK ready"),
      (book[..], booked[..]),
      ("CANCEL", "OK ready"),
      ("PLAN", "OK 0"),
    ] {
      expect send("again", line) == reply
    }
  })
}

test "a clock that jumps ahead isn't taken for a busy desk" {
  with_server(() => {
    _ = sign_in("amr", "ar")
    move_clock(5m)
    expect send("amr", "STATUS") == "OK out"
  })
}

test "a leader can't keep a command out of the log by padding it" {
  with_server(() => {
    _ = sign_in("amr", "ar")
    (spaces, zeros) = (" ".repeat(2_000), "0".repeat(2_000))
    since = checkpoint()
    for line in ["{spaces}REMOVE amr", "LENGTH{spaces}prayer 45", "LENGTH meal {zeros}45"] {
      expect send("leader", line) == "OK"
    }

    expect since.log_lines() == [
      `the leader mona sent "REMOVE amr"`,
      `the leader mona sent "LENGTH prayer 45"`,
      `the leader mona sent "LENGTH meal 45"`,
    ]
  })
}

// Fills the line up to its limit, with blanks around its words and zeros before its number.
fn padded(line: Str, edit rng: random.Rng) -> Text {
  var words = line.words().map(word => "{word}"), room = 2_048 - line.size
  has_number = line.starts_with("LENGTH") or line.starts_with("REQUIRE")
  while room > 0 {
    (at, size) = (rng.below(words.size), 1 + rng.below(room))
    (word, blanks) = (copy words[at], [" ", "\t"][rng.below(2)].repeat(size))
    words[at] = match rng.below(3) {
      0 if has_number and at == 2 => word.replace(word.trim(), "0".repeat(size) + word.trim())
      1 => word + blanks
      else => blanks + word
    }

    room -= size
  }

  words.join(" ")
}

test "each command that's logged is shown whole, however it's padded" {
  var rng = random.new(u64(each(0..20)))
  name = each("007", "0".repeat(32))
  with_server(() => {
    _ = sign_in(name, "ar")
    for line in [
      "OVERRIDE on",
      "REQUIRE {name} 0",
      "REQUIRE en {rng.below(2_000)}",
      "GRANT {name} rest",
      "RECALL {name}",
      "LENGTH meal {30 + rng.below(31)}",
      "LENGTH prayer {10 + rng.below(51)}",
      "OVERRIDE off",
      "REMOVE {name}",
    ] {
      since = checkpoint()
      expect send("leader", padded(line, edit rng)) == "OK"
      expect since.log_lines() == ["the leader mona sent \"{line}\""]
    }
  })
}
