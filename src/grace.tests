import ./desk { Desk, arabic_desk, new_desk }

// Amr's meal ends at 09:30, when Dina's is booked. Both were heard at 09:10, as the desk went down.
fn desk_after_outage(outage: Duration) -> Desk {
  var desk = new_desk()
  for name in ["amr", "dina"] { _ = desk.agent(name, "REQUEST meal") }
  expect desk.agent("dina", "ACCEPT") == "OK ready booked meal at=09:30:00"
  desk.wait(10m)
  desk.restart_after(outage)
  desk
}

test "a six-minute outage costs neither a shift nor a booked meal" {
  var desk = desk_after_outage(6m)
  expect desk.leader("FLOOR") == "OK 1\nar required=1 staffed=0"

  desk.wait(1m, silent: ["amr", "dina"])
  expect desk.agent("dina", "STATUS") == "OK ready booked meal at=09:30:00"
  expect desk.leader("FLOOR") == "OK 1\nar required=1 staffed=1"
  expect desk.leader("TIMES dina").starts_with("OK 1\n09:00:00 open total=1020 ready=1020 ")
  expect desk.leader("REPORT").starts_with("OK 1\n09:16:00 09:17:00 ar seconds=60 ")

  // Amr's silence only counts from the end of his meal.
  desk.wait(12m, silent: ["amr"])
  expect desk.status("amr") == "break meal until=09:30:00"
}

test "an agent who isn't heard after an outage counts toward nothing, and is signed out" {
  var desk = desk_after_outage(22m)
  expect desk.agent("amr", "BACK") == "OK ready"
  expect desk.agent("amr", "REQUEST rest") == "ERR no_room"

  desk.wait(4m, silent: ["dina"])
  expect desk.agent("dina", "STATE wrap") == "ERR order"  // Only an accepted command counts.
  expect desk.leader("AGENTS").lines()[2] == "dina ar counts= ready booked meal at=09:30:00"

  desk.wait(1m, silent: ["dina"])
  expect desk.status("dina") == "out"
  expect desk.leader("TIMES dina")
    == "OK 1\n09:00:00 09:10:00 total=600 ready=600 call=0 wrap=0 meal=0 rest=0 prayer=0"
}

test "a meal that fell due in an outage starts if its agent is heard within five minutes" {
  (outage, delay, reply) = each(
    (22m, 2m, "OK break meal until=10:04:00"),
    (22m + 20s, 299s, "OK break meal until=10:07:00"),
    (22m + 20s, 300s, "OK out"),
  )
  var desk = desk_after_outage(outage)
  desk.wait(delay, silent: ["dina"])
  expect desk.agent("dina", "STATUS") == reply
}

test "30 minutes of silence signs an agent out at the start, counted from the end of a break" {
  var desk = desk_after_outage(30m)
  expect desk.leader("TIMES dina").starts_with("OK 1\n09:00:00 09:10:00 total=600 ")

  desk.wait(1m, silent: ["amr"])
  expect desk.agent("amr", "BACK") == "OK ready"
  expect desk.leader("TIMES amr")
    == "OK 1\n09:00:00 open total=2460 ready=0 call=0 wrap=0 meal=2460 rest=0 prayer=0"
}

test "each start gives five minutes afresh, until the silence has lasted 30" {
  var desk = desk_after_outage(6m)
  desk.restart_after(24m - 1s)
  expect desk.status("dina") == "ready booked meal at=09:30:00"
  desk.restart_after(1s)
  expect desk.status("dina") == "out"
}

test "after a brief outage, an agent counts until they've been silent for five minutes" {
  var desk = desk_after_outage(3m)
  desk.wait(2m - 1s, silent: ["dina"])
  expect desk.leader("FLOOR") == "OK 1\nar required=1 staffed=1"
  desk.wait(1s, silent: ["dina"])
  expect desk.leader("FLOOR") == "OK 1\nar required=1 staffed=0"
  desk.wait(3m - 1s, silent: ["dina"])
  expect desk.agent("dina", "STATUS") == "OK ready booked meal at=09:30:00"
}

test "the wait for a terminal is five minutes from the new time if the clock is set back" {
  var desk = desk_after_outage(22m)
  desk.now -= 13m
  desk.wait(5m, silent: ["dina"])
  expect desk.status("dina") == "ready booked meal at=09:30:00"
  desk.wait(1m, silent: ["dina"])
  expect desk.leader("TIMES dina").starts_with("OK 1\n09:00:00 09:10:00 ")
}

test "a rest that's recalled after an outage is given back when a colleague is heard" {
  var desk = new_desk()
  _ = desk.agent("amr", "REQUEST rest")
  desk.restart_after(6m)
  expect desk.status("amr") == "break rest until=09:08:00 recalled"
  _ = desk.agent("dina", each("STATUS", "TIMES", "STATE call", "SIGNIN"))
  expect desk.status("amr") == "break rest until=09:15:00"
}

test "a break that a leader grants after an outage waits until its agent is heard" {
  kind = each("meal", "rest", "prayer")
  var desk = arabic_desk(["amr"], 0)
  desk.restart_after(6m)
  for line in ["OVERRIDE on", "GRANT amr {kind}"] { expect desk.leader(line) == "OK" }
  expect desk.status("amr") == "ready booked {kind} at=09:06:00"
  expect desk.agent("amr", "STATUS").starts_with("OK break {kind} ")
}

test "an offer outlasts a restart, and lapses when it would have" {
  var desk = new_desk()
  for name in ["amr", "dina"] { _ = desk.agent(name, "REQUEST meal") }
  (outage, reply) =
    each((119s, "OK ready booked meal at=09:30:00"), (2m, "ERR no_offer"), (6m, "ERR no_offer"))
  desk.restart_after(outage)
  expect desk.agent("dina", "ACCEPT") == reply
}

// At 09:06, the desk is that far behind, and hasn't heard Amr since he booked a prayer at 09:00.
fn desk_behind_by(lag: Duration) -> Desk {
  var desk = arabic_desk(["amr"], 1)
  expect desk.agent("amr", "BOOK prayer 09:06 09:06") == "OK ready booked prayer at=09:06:00"
  desk.now += 6m
  hold_shifts(edit desk.state, lag, desk.now)
  desk
}

test "an agent whose command may be waiting counts as staff, but their break waits for it" {
  var desk = desk_behind_by(61s)
  settling.settle(edit desk.state, desk.now)
  expect desk.leader("AGENTS") == "OK 1\namr ar counts=ar ready booked prayer at=09:06:00"
  expect desk.agent("amr", "STATUS") == "OK break prayer until=09:16:00"
}

test "a late answer doesn't save a shift that silence had ended before the desk fell behind" {
  (lag, status) = each((61s, "break prayer until=09:16:00"), (60s, "out"))
  var desk = desk_behind_by(lag)
  excuse_waits(edit desk.state, Map.of_pairs([("amr", desk.now)]), desk.now)
  expect desk.status("amr") == status
}

test "if the clock is set back while the desk is behind, silence counts from the new time" {
  var desk = desk_behind_by(6m)
  if each(true, false) {
    _ = desk.state.shifts.update("amr", shift => shift.excuse_wait(desk.now, desk.now))
  }

  desk.now -= 1h
  desk.wait(5m, silent: ["amr"])
  expect desk.status("amr") != "out"
  desk.wait(1m, silent: ["amr"])
  expect desk.status("amr") == "out"
}
