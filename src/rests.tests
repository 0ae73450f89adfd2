import ./desk { Desk, arabic_desk, new_desk }

test "booked rests wait for a colleague who's late, and then go in their order" {
  var desk = arabic_desk(["amr", "dina", "omar"], 2)
  expect desk.agent("amr", "REQUEST rest") == "OK break rest until=09:15:00"
  for name in ["omar", "dina"] {
    _ = desk.agent(name, "REQUEST rest")
    _ = desk.agent(name, "ACCEPT")
  }

  desk.wait(40m)
  expect desk.agent("omar", "STATUS") == "OK ready booked rest at=09:15:00"
  expect desk.agent("amr", "BACK") == "OK ready"
  expect desk.agent("dina", "STATUS") == "OK ready booked rest at=09:30:00"
  expect desk.agent("omar", "STATUS") == "OK break rest until=09:55:00"
}

test "a booked rest doesn't start if any one of its minutes is short" {
  // A rest that starts in the second half of a minute reaches into one more.
  (delay, minutes) = each((0s, 15), (29s, 15), (30s, 16))
  peak = each(0..=16)

  var desk = new_desk()
  expect desk.agent("amr", "STATE call") == "OK call"
  expect desk.agent("amr", "REQUEST rest") == "OK call booked rest at=09:00:00"
  desk.forecast("ar", "09:{peak.zero_pad(2)}", 2)
  desk.forecast("ar", "09:{(peak + 1).zero_pad(2)}", 1)

  desk.wait(delay)
  expect desk.agent("amr", "STATE ready")
    == if peak < minutes {
      "OK ready booked rest at=09:00:00"
    } else {
      "OK break rest until=09:{minutes}:00"
    }
}

test "taking a forecast back starts or recalls a rest at once" {
  var desk = new_desk()
  for line in ["STATE call", "REQUEST rest"] { _ = desk.agent("amr", line) }
  desk.forecast("ar", "09:05", 2)
  expect desk.agent("amr", "STATE ready") == "OK ready booked rest at=09:00:00"
  expect desk.leader("UNFORECAST ar 09:05") == "OK"
  expect desk.status("amr") == "break rest until=09:15:00"

  // This peak is over before a recall could help, until its end is taken back.
  desk.forecast("ar", "09:02", 1)
  desk.forecast("ar", "09:01", 2)
  expect desk.status("amr") == "break rest until=09:15:00"
  expect desk.leader("UNFORECAST ar 09:02") == "OK"
  expect desk.status("amr") == "break rest until=09:02:00 recalled"
}

test "a rest that was waiting starts as soon as a colleague cancels their meal" {
  var desk = arabic_desk(["amr", "dina"], 0)
  for name in ["amr", "dina"] { expect desk.agent(name, "STATE call") == "OK call" }
  expect desk.agent("amr", "REQUEST rest") == "OK call booked rest at=09:00:00"
  expect desk.agent("dina", "REQUEST meal") == "OK call booked meal at=09:00:00"
  desk.forecast("ar", "now", 1)
  expect desk.agent("amr", "STATE ready") == "OK ready booked rest at=09:00:00"

  expect desk.agent("dina", "CANCEL") == "OK call"
  expect desk.status("amr") == "break rest until=09:15:00"
}

test "a rest doesn't start on the strength of a colleague who's signing out" {
  var desk = arabic_desk(["amr", "dina"], 2)
  desk.forecast("ar", "09:02", 1)
  for name in ["amr", "dina"] { _ = desk.agent(name, "REQUEST rest") }
  expect desk.agent("amr", "ACCEPT") == "OK ready booked rest at=09:02:00"

  // Dina's offer lapses as Amr's rest falls due, and she's heard before the timer.
  desk.now += 2m
  (line, status) = each(
    ("SIGNOUT", "ready booked rest at=09:02:00"),
    ("STATUS", "break rest until=09:17:00"),
    ("TIMES", "break rest until=09:17:00"),
  )
  _ = desk.agent("dina", line)
  expect desk.status("amr") == status
}

test "when demand grows, only as many rests are recalled as it takes, the oldest first" {
  var desk = arabic_desk(["amr", "dina", "omar", "sara"], 1)
  expect desk.agent("sara", "REQUEST meal") == "OK break meal until=09:30:00"
  expect desk.agent("dina", "REQUEST rest") == "OK break rest until=09:15:00"
  desk.wait(1m)
  expect desk.agent("amr", "REQUEST rest") == "OK break rest until=09:16:00"

  for _ in 0..2 { desk.forecast("ar", "now", 2) }
  expect desk.agent("dina", "STATUS") == "OK break rest until=09:03:00 recalled"
  expect desk.agent("amr", "STATUS") == "OK break rest until=09:16:00"

  desk.forecast("ar", "09:10", 3)
  expect desk.agent("amr", "STATUS") == "OK break rest until=09:10:00 recalled"
  expect desk.agent("sara", "STATUS") == "OK break meal until=09:30:00"
}

test "a rest is recalled if the colleague who covers it leaves" {
  var desk = new_desk()
  expect desk.agent("amr", "REQUEST rest") == "OK break rest until=09:15:00"
  line = each("SIGNOUT", "REMOVE dina", "SPEAKS dina en")
  _ = if line == "SIGNOUT" { desk.agent("dina", line) } else { desk.leader(line) }
  expect desk.agent("amr", "STATUS") == "OK break rest until=09:02:00 recalled"
}

test "a rest is recalled as soon as the colleague who covers it books a prayer" {
  var desk = new_desk()
  desk.forecast("ar", "09:15", 2)
  expect desk.agent("amr", "REQUEST rest") == "OK break rest until=09:15:00"
  expect desk.agent("dina", "STATE call") == "OK call"
  expect desk.agent("dina", "REQUEST prayer") == "OK call booked prayer at=09:00:00"
  expect desk.status("amr") == "break rest until=09:02:00 recalled"
}

test "a recall's notice is rounded to the nearest minute, so it can be 91 seconds" {
  var desk = new_desk()
  _ = desk.agent("amr", "REQUEST rest")
  (delay, end) = each((89s, "09:03:00"), (90s, "09:04:00"))
  desk.wait(delay)
  expect desk.agent("dina", "SIGNOUT") == "OK out"
  expect desk.status("amr") == "break rest until={end} recalled"
}

test "if a recalled agent doesn't come back, the next is recalled" {
  var desk = arabic_desk(["amr", "dina"], 0)
  for name in ["amr", "dina"] { _ = desk.agent(name, "REQUEST rest") }
  desk.forecast("ar", "now", 1)
  desk.wait(2m)
  expect desk.agent("amr", "STATUS") == "OK break rest until=09:02:00 recalled"
  expect desk.agent("dina", "STATUS") == "OK break rest until=09:04:00 recalled"
}

test "the desk carries on if the clock is set back during a rest" {
  var desk = new_desk()
  expect desk.agent("amr", "REQUEST rest") == "OK break rest until=09:15:00"
  desk.now -= 1h
  expect desk.agent("dina", "REQUEST prayer") == "OK break prayer until=08:10:00"

  // The rest is still recalled in time for a peak.
  desk.forecast("ar", "08:40", 2)
  desk.wait(10m)
  expect desk.agent("dina", "BACK") == "OK ready"
  desk.wait(20m)
  expect desk.status("amr") == "break rest until=08:40:00 recalled"
}

test "a rest is given back as soon as the colleague who was late is back" {
  var desk = arabic_desk(["amr", "dina", "omar", "sara"], 2)
  expect desk.agent("amr", "REQUEST rest") == "OK break rest until=09:15:00"
  desk.wait(10m)
  expect desk.agent("dina", "REQUEST rest") == "OK break rest until=09:25:00"
  _ = desk.agent("omar", "REQUEST prayer")
  expect desk.agent("omar", "ACCEPT") == "OK ready booked prayer at=09:15:00"

  desk.wait(5m + 5s)
  expect desk.status("omar") == "break prayer until=09:25:00"
  expect desk.status("dina") == "break rest until=09:17:00 recalled"
  expect desk.agent("amr", "BACK") == "OK ready"
  expect desk.status("dina") == "break rest until=09:25:00"
}

// Amr's rest began at 09:00, and a forecast has just recalled it, at 09:01.
fn desk_with_mistyped_forecast() -> Desk {
  var desk = new_desk()
  expect desk.agent("amr", "REQUEST rest") == "OK break rest until=09:15:00"
  desk.wait(1m)
  expect desk.leader("FORECAST ar now 40 180") == "OK 4"
  expect desk.status("amr") == "break rest until=09:03:00 recalled"
  desk
}

test "a rest is given back up to the first minute in which its agent is needed" {
  var desk = desk_with_mistyped_forecast()
  desk.forecast("ar", "09:10", 2)
  expect desk.leader("UNFORECAST ar now") == "OK"
  expect desk.status("amr") == "break rest until=09:10:00 recalled"

  desk.wait(each(8m, 9m - 1s))
  expect desk.leader("UNFORECAST ar 09:10") == "OK"
  expect desk.status("amr") == "break rest until=09:15:00"
}

test "a rest isn't given back once its shortened end has come" {
  var desk = desk_with_mistyped_forecast()
  desk.wait(2m)
  expect desk.leader("UNFORECAST ar 09:01") == "OK"
  expect desk.status("amr") == "break rest until=09:03:00 recalled"
}

test "a leader's recall isn't undone, though the desk had recalled the rest already" {
  var desk = desk_with_mistyped_forecast()
  desk.wait(each(0m, 1m))
  for line in ["OVERRIDE on", "RECALL amr", "UNFORECAST ar 2027-01-07T07:01:00Z", "OVERRIDE off"] {
    expect desk.leader(line) == "OK"
    expect desk.status("amr") == "break rest until=09:03:00 recalled"
  }
}

test "a rest is given back in override mode, and can be recalled again with the usual notice" {
  var desk = desk_with_mistyped_forecast()
  for line in ["OVERRIDE on", "REQUIRE ar 1"] { expect desk.leader(line) == "OK" }
  expect desk.status("amr") == "break rest until=09:15:00"

  desk.wait(1m)
  expect desk.leader("OVERRIDE off") == "OK"
  expect desk.status("amr") == "break rest until=09:04:00 recalled"
}

test "the rest with the latest original end is given back first, and ties go by name" {
  (delay, amr, dina) =
    each((2m, "09:07:00 recalled", "09:17:00"), (0m, "09:15:00", "09:07:00 recalled"))
  var desk = arabic_desk(["amr", "dina", "omar"], 1)
  _ = desk.agent("amr", "REQUEST rest")
  desk.wait(delay)
  _ = desk.agent("dina", "REQUEST rest")
  desk.wait(5m - delay)
  expect desk.leader("FORECAST ar now 16 180") == "OK 3"
  for name in ["amr", "dina"] {
    expect desk.status(name) == "break rest until=09:07:00 recalled"
  }

  desk.restart_after(10s)
  expect desk.leader("FORECAST ar now 6 180") == "OK 2"
  expect desk.status("amr") == "break rest until={amr}"
  expect desk.status("dina") == "break rest until={dina}"
}

test "a rest is given back before a booked one starts" {
  var desk = arabic_desk(["amr", "dina"], 0)
  expect desk.agent("dina", "STATE call") == "OK call"
  for name in ["amr", "dina"] { _ = desk.agent(name, "REQUEST rest") }
  desk.forecast("ar", "09:05", 2)
  expect desk.agent("dina", "STATE ready") == "OK ready booked rest at=09:00:00"

  desk.forecast("ar", "09:05", 1)
  expect desk.status("amr") == "break rest until=09:15:00"
  expect desk.status("dina") == "ready booked rest at=09:00:00"
}

test "giving a rest back doesn't cut short one that ends sooner" {
  var desk = arabic_desk(["amr", "dina"], 0)
  _ = desk.agent("amr", "REQUEST rest")
  desk.wait(2m)
  _ = desk.agent("dina", "REQUEST rest")
  desk.sign_in("omar", "ar")
  expect desk.leader("SPEAKS dina ar,en") == "OK"
  for language in ["ar", "en"] { desk.forecast(language, "09:05", 1) }
  expect desk.status("dina") == "break rest until=09:05:00 recalled"

  // Now either of them could be spared, but not both.
  expect desk.leader("SPEAKS omar en") == "OK"
  expect desk.status("amr") == "break rest until=09:15:00"
  expect desk.status("dina") == "break rest until=09:05:00 recalled"
}
