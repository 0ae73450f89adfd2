import ./desk { Desk, arabic_desk, new_desk }

test "a timesheet has the time in each state" {
  var desk = Desk {}
  desk.sign_in("amr", "ar")
  for (duration, work) in [(20s, "call"), (3m, "wrap"), (45s, "ready"), (5s, "call")] {
    desk.wait(duration)
    expect desk.agent("amr", "STATE {work}") == "OK {work}"
  }

  desk.wait(10s)
  expect desk.agent("amr", "TIMES")
    == "OK 1\n09:00:00 open total=260 ready=25 call=190 wrap=45 meal=0 rest=0 prayer=0"
  expect desk.agent("amr", "SIGNOUT") == "OK out"
  desk.wait(1h)
  expect desk.agent("amr", "TIMES")
    == "OK 1\n09:00:00 09:04:20 total=260 ready=25 call=190 wrap=45 meal=0 rest=0 prayer=0"
}

test "states come in order, and a repeated command does no harm" {
  var desk = Desk {}
  desk.sign_in("amr", "ar")
  for (line, reply) in [
    ("STATE wrap", "ERR order"),
    ("STATE call", "OK call"),
    ("STATE call", "OK call"),
    ("SIGNIN", "OK call"),
    ("STATE wrap", "OK wrap"),
    ("STATE call", "ERR order"),
    ("STATE meal", "ERR args"),
    ("STATE", "ERR args"),
    ("SIGNOUT", "OK out"),
    ("SIGNOUT", "OK out"),
    ("STATE ready", "ERR signed_out"),
  ] {
    expect desk.agent("amr", line) == reply
  }

  expect desk.agent("amr", "TIMES").starts_with("OK 1\n")
}

test "no time is counted twice if the clock is set back" {
  var desk = Desk {}
  desk.sign_in("amr", "ar")
  desk.wait(1m)
  expect desk.agent("amr", "STATE call") == "OK call"
  desk.now -= 2m
  expect desk.agent("amr", "STATE wrap") == "OK wrap"
  desk.wait(3m)
  expect desk.agent("amr", "TIMES").contains("total=120 ready=60 call=0 wrap=60 ")
}

test "an agent's latest 200 shifts are kept" {
  var desk = Desk {}
  desk.sign_in("amr", "ar")
  desk.sign_in("amr2", "ar")
  expect desk.agent("amr2", "SIGNOUT") == "OK out"
  for _ in 0..201 {
    expect desk.agent("amr", "SIGNIN") == "OK ready"
    desk.wait(1s)
    expect desk.agent("amr", "SIGNOUT") == "OK out"
  }

  expect desk.agent("amr", "TIMES").starts_with("OK 200\n09:00:01 09:00:02 ")
  expect desk.agent("amr2", "TIMES").starts_with("OK 1\n")
}

test "a terminal can't erase a long meal by signing in and out" {
  var desk = arabic_desk(["amr"], 0)
  _ = desk.agent("amr", "REQUEST meal")
  desk.wait(3h)
  for _ in 0..=200 {
    expect desk.agent("amr", "SIGNOUT") == "OK out"
    expect desk.agent("amr", "SIGNIN") == "OK ready"
    desk.wait(1s)
  }

  expect desk.leader("TIMES amr").lines()[1]
    == "09:00:00 12:00:00 total=10800 ready=0 call=0 wrap=0 meal=10800 rest=0 prayer=0"
}

const terminal_lines: [Str; 15] = [
  "SIGNIN",
  "SIGNOUT",
  "STATE ready",
  "STATE call",
  "STATE wrap",
  "REQUEST rest",
  "REQUEST meal",
  "REQUEST prayer",
  "ACCEPT",
  "CANCEL",
  "BACK",
  "STATUS",
  "TIMES",
  "BOOK meal now 10:00",
  "PLAN",
]

test "no reply depends on a token, and a terminal's don't depend on a colleague's timesheets" {
  // Each desk draws its own tokens, and only in the second has Dina worked before.
  var first = new_desk(), second = new_desk()
  for line in ["REQUEST prayer", "SIGNOUT", "SIGNIN", "STATE call", "STATE ready"] {
    expect second.agent("dina", line).starts_with("OK ")
    second.wait(1m)
  }

  first.wait(5m)
  expect first.agent("dina", "REQUEST rest") == second.agent("dina", "REQUEST rest")

  for line in [each(terminal_lines), each(terminal_lines)] {
    expect first.agent("amr", line) == second.agent("amr", line)
  }

  for line in ["AGENTS", "FLOOR", "TIMES amr", "REPORT", "ENROLL amr ar"] {
    expect first.leader(line) == second.leader(line)
  }
}

test "PLAN lists the waiting bookings by time and name, and a terminal sees only its own" {
  var desk = arabic_desk(["amr", "dina", "omar", "sara"], 0)
  expect desk.agent("sara", "REQUEST meal") == "OK break meal until=09:30:00"
  for (name, kind, delay) in [("omar", "meal", 20s), ("dina", "prayer", 0s), ("amr", "rest", 0s)] {
    for line in ["STATE call", "REQUEST {kind}"] { _ = desk.agent(name, line) }
    desk.wait(delay)
  }

  expect desk.leader("PLAN") == "OK 3\n09:00:00 omar meal\n09:00:20 amr rest\n09:00:20 dina prayer"
  expect desk.agent("dina", "PLAN") == "OK 1\n09:00:20 dina prayer"
  expect desk.agent("dina", "SIGNOUT") == "OK out"
  for name in ["dina", "sara"] { expect desk.agent(name, "PLAN") == "OK 0" }
  expect desk.agent("dina", "PLAN amr") == "ERR args" and desk.leader("PLAN amr") == "ERR args"
}

test "a booking is canceled by its kind and its minute, even once it's overdue" {
  var desk = arabic_desk(["amr"], 0)
  desk.wait(20s)
  for line in ["STATE call", "REQUEST meal"] { _ = desk.agent("amr", line) }
  desk.wait(1m)
  for (line, reply) in [
    ("CANCEL meal", "ERR args"),
    ("CANCEL lunch 09:00", "ERR args"),
    ("CANCEL meal 2027-01-07T09:00:20+02:00", "ERR bad_time"),
    ("CANCEL rest 09:00", "ERR no_booking"),
    ("CANCEL meal now", "ERR no_booking"),
    ("CANCEL meal 09:00", "OK call"),
    ("CANCEL meal 09:00", "ERR no_booking"),
    ("SIGNOUT", "OK out"),
    ("CANCEL meal 09:00", "ERR signed_out"),
  ] {
    expect desk.agent("amr", line) == reply
  }
}
