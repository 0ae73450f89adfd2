import ./desk { Desk, arabic_desk }

test "a rest is granted if the agent can be spared, and otherwise a later time is offered" {
  var desk = arabic_desk(["amr", "dina", "omar"], 2)
  expect desk.agent("amr", "REQUEST rest") == "OK break rest until=09:15:00"
  expect desk.agent("dina", "REQUEST rest")
    == "OK ready offered rest at=09:15:00 accept_by=09:02:00"
  expect desk.agent("omar", "REQUEST rest")
    == "OK ready offered rest at=09:30:00 accept_by=09:02:00"
  for line in ["ACCEPT", "ACCEPT", "REQUEST rest", "BACK"] {
    expect desk.agent("dina", line) == "OK ready booked rest at=09:15:00"
  }

  expect desk.leader("FLOOR") == "OK 1\nar required=2 staffed=2"
  for name in ["dina", "omar"] { expect desk.agent(name, "CANCEL") == "OK ready" }
  expect desk.agent("omar", "REQUEST rest").starts_with("OK ready offered rest at=09:15:00 ")
}

test "a rest doesn't run into a peak" {
  var desk = arabic_desk(["amr", "dina"], 1)
  desk.forecast("ar", "09:14", 2)
  expect desk.agent("amr", "REQUEST rest") == "ERR no_room"
  desk.forecast("ar", "13:00", 1)
  expect desk.agent("amr", "REQUEST rest").starts_with("OK ready offered rest at=13:00:00 ")
}

test "a break that's granted during a call holds its slot, and starts after wrap-up" {
  var desk = arabic_desk(["amr", "dina"], 1)
  expect desk.agent("amr", "STATE call") == "OK call"
  expect desk.agent("amr", "REQUEST rest") == "OK call booked rest at=09:00:00"
  desk.wait(3m)
  expect desk.agent("dina", "REQUEST rest").starts_with("OK ready offered rest at=09:18:00 ")
  expect desk.agent("amr", "STATE wrap") == "OK wrap booked rest at=09:00:00"
  expect desk.agent("amr", "STATE ready") == "OK break rest until=09:18:00"
}

test "booked rests wait for a colleague who's late, and then go in their order" {
  var desk = arabic_desk(["amr", "dina", "omar"], 2)
  expect desk.agent("amr", "REQUEST rest") == "OK break rest until=09:15:00"
  for name in ["omar", "dina"] {
    _ = desk.agent(name, "REQUEST rest")
    _ = desk.agent(name, "ACCEPT")
  }

  desk.wait(40m)
  expect desk.agent("omar", "STATUS") == "OK ready booked rest at=09:15:00"
  expect desk.agent("amr", "BACK") == "OK ready"
  expect desk.agent("dina", "STATUS") == "OK ready booked rest at=09:30:00"
  expect desk.agent("omar", "STATUS") == "OK break rest until=09:55:00"
}

test "one bilingual agent can't cover a rest in each language" {
  var desk = arabic_desk(["amr"], 1)
  desk.sign_in("dina", "ar,en")
  desk.sign_in("omar", "en")
  desk.forecast("en", "now", 1)
  expect desk.agent("amr", "REQUEST rest") == "OK break rest until=09:15:00"
  expect desk.agent("omar", "REQUEST rest").starts_with("OK ready offered rest at=09:15:00 ")
}

test "a short language only keeps in the agents who help it, directly or by freeing another" {
  var desk = arabic_desk(["amr"], 1)
  desk.sign_in("dina", "ar,fr")
  desk.forecast("fr", "now", 3)
  expect desk.agent("amr", "REQUEST rest") == "ERR no_room"

  desk.sign_in("omar", "ar")
  expect desk.agent("dina", "REQUEST rest") == "ERR no_room"
  expect desk.agent("amr", "REQUEST rest") == "OK break rest until=09:15:00"
}

test "a protected break is granted at once if waiting wouldn't help" {
  var desk = arabic_desk(["amr"], 3)
  expect desk.agent("amr", "REQUEST prayer") == "OK break prayer until=09:10:00"
  expect desk.agent("amr", "REQUEST meal") == "ERR on_break"
  expect desk.agent("amr", "BACK") == "OK ready"
  expect desk.agent("amr", "REQUEST meal") == "OK break meal until=09:30:00"
}

test "a protected break isn't put off just because it's asked for late in a minute" {
  var desk = arabic_desk(["amr"], 1)
  (kind, length) = each(("prayer", 10), ("meal", 30))
  (delay, rounding) = each((29s, 0), (30s, 1), (59s, 1))
  desk.wait(delay)
  expect desk.agent("amr", "REQUEST {kind}") == "OK break {kind} until=09:{length + rounding}:00"
}

test "protected breaks are spread out on a short floor, but only within their longest wait" {
  var desk = arabic_desk(["amr", "dina", "omar"], 3)
  expect desk.agent("amr", "REQUEST meal") == "OK break meal until=09:30:00"
  expect desk.agent("dina", "REQUEST meal").starts_with("OK ready offered meal at=09:30:00 ")
  expect desk.agent("omar", "REQUEST meal").starts_with("OK ready offered meal at=10:00:00 ")
  expect desk.agent("omar", "REQUEST prayer") == "OK break prayer until=09:10:00"
}

test "a booked prayer starts on time, however demand has grown" {
  var desk = arabic_desk(["amr", "dina"], 1)
  expect desk.agent("amr", "REQUEST prayer") == "OK break prayer until=09:10:00"
  _ = desk.agent("dina", "REQUEST prayer")
  expect desk.agent("dina", "ACCEPT") == "OK ready booked prayer at=09:10:00"
  expect desk.agent("dina", "REQUEST rest")
    == "OK ready offered rest at=09:20:00 accept_by=09:02:00"

  desk.forecast("ar", "now", 3)
  expect desk.agent("amr", "STATUS") == "OK break prayer until=09:10:00"
  desk.wait(10m)
  expect desk.agent("dina", "STATUS") == "OK break prayer until=09:20:00"
}

test "when demand grows, only as many rests are recalled as it takes, the oldest first" {
  var desk = arabic_desk(["amr", "dina", "omar", "sara"], 1)
  expect desk.agent("sara", "REQUEST meal") == "OK break meal until=09:30:00"
  expect desk.agent("dina", "REQUEST rest") == "OK break rest until=09:15:00"
  desk.wait(1m)
  expect desk.agent("amr", "REQUEST rest") == "OK break rest until=09:16:00"

  for _ in 0..2 { desk.forecast("ar", "now", 2) }
  expect desk.agent("dina", "STATUS") == "OK break rest until=09:03:00 recalled"
  expect desk.agent("amr", "STATUS") == "OK break rest until=09:16:00"

  desk.forecast("ar", "09:10", 3)
  expect desk.agent("amr", "STATUS") == "OK break rest until=09:10:00 recalled"
  expect desk.agent("sara", "STATUS") == "OK break meal until=09:30:00"
}

test "a rest is recalled if the colleague who covers it leaves" {
  var desk = arabic_desk(["amr", "dina"], 1)
  expect desk.agent("amr", "REQUEST rest") == "OK break rest until=09:15:00"
  line = each("SIGNOUT", "REMOVE dina", "SPEAKS dina en")
  _ = if line == "SIGNOUT" { desk.agent("dina", line) } else { desk.leader(line) }
  expect desk.agent("amr", "STATUS") == "OK break rest until=09:02:00 recalled"
}

test "a recall's notice is rounded to the nearest minute, so it can be 91 seconds" {
  var desk = arabic_desk(["amr", "dina"], 1)
  _ = desk.agent("amr", "REQUEST rest")
  (delay, end) = each((89s, "09:03:00"), (90s, "09:04:00"))
  desk.wait(delay)
  expect desk.agent("dina", "SIGNOUT") == "OK out"
  expect desk.status("amr") == "break rest until={end} recalled"
}

test "an offer that isn't accepted lapses, and frees its slot" {
  var desk = arabic_desk(["amr", "dina", "omar"], 2)
  for name in ["amr", "dina"] { _ = desk.agent(name, "REQUEST rest") }
  desk.wait(2m)
  expect desk.agent("omar", "REQUEST rest").starts_with("OK ready offered rest at=09:15:00 ")
  expect desk.agent("dina", "ACCEPT") == "ERR no_offer"
}

test "if a recalled agent doesn't come back, the next is recalled" {
  var desk = arabic_desk(["amr", "dina"], 0)
  for name in ["amr", "dina"] { _ = desk.agent(name, "REQUEST rest") }
  desk.forecast("ar", "now", 1)
  desk.wait(2m)
  expect desk.agent("amr", "STATUS") == "OK break rest until=09:02:00 recalled"
  expect desk.agent("dina", "STATUS") == "OK break rest until=09:04:00 recalled"
}

test "a silent terminal is signed out as of when it was last heard, but not during a break" {
  var desk = arabic_desk(["amr", "dina", "omar"], 1)
  _ = desk.agent("dina", "REQUEST meal")
  _ = desk.agent("omar", "REQUEST rest")
  desk.wait(1m)
  desk.wait(33m, silent: ["amr", "dina"])
  expect desk.leader("TIMES amr").starts_with("OK 1\n09:00:00 09:01:00 total=60 ready=60 ")
  expect desk.agent("omar", "STATUS") == "OK break rest until=09:08:00 recalled"
  expect desk.leader("TIMES dina").starts_with("OK 1\n09:00:00 open ")

  desk.wait(1m, silent: ["dina"])
  expect desk.leader("TIMES dina").starts_with("OK 1\n09:00:00 09:30:00 total=1800 ")
}

test "a night when the desk was off isn't counted, even if the terminal is heard before the timer" {
  var desk = arabic_desk(["amr"], 1)
  desk.now += 12h
  expect desk.agent("amr", "SIGNIN") == "OK ready"
  expect desk.leader("TIMES amr").starts_with("OK 2\n09:00:00 09:00:00 total=0 ")
}

test "a booked rest doesn't start if any one of its minutes is short" {
  // A rest that starts in the second half of a minute reaches into one more.
  (delay, minutes) = each((0s, 15), (29s, 15), (30s, 16))
  peak = each(0..=16)

  var desk = arabic_desk(["amr", "dina"], 1)
  expect desk.agent("amr", "STATE call") == "OK call"
  expect desk.agent("amr", "REQUEST rest") == "OK call booked rest at=09:00:00"
  desk.forecast("ar", "09:{peak.zero_pad(2)}", 2)
  desk.forecast("ar", "09:{(peak + 1).zero_pad(2)}", 1)

  desk.wait(delay)
  expect desk.agent("amr", "STATE ready")
    == if peak < minutes {
      "OK ready booked rest at=09:00:00"
    } else {
      "OK break rest until=09:{minutes}:00"
    }
}

test "taking a forecast back starts or recalls a rest at once" {
  var desk = arabic_desk(["amr", "dina"], 1)
  for line in ["STATE call", "REQUEST rest"] { _ = desk.agent("amr", line) }
  desk.forecast("ar", "09:05", 2)
  expect desk.agent("amr", "STATE ready") == "OK ready booked rest at=09:00:00"
  expect desk.leader("UNFORECAST ar 2027-01-07T09:05:00+02:00") == "OK"
  expect desk.status("amr") == "break rest until=09:15:00"

  // This peak is over before a recall could help, until its end is taken back.
  desk.forecast("ar", "09:02", 1)
  desk.forecast("ar", "09:01", 2)
  expect desk.status("amr") == "break rest until=09:15:00"
  expect desk.leader("UNFORECAST ar 2027-01-07T09:02:00+02:00") == "OK"
  expect desk.status("amr") == "break rest until=09:02:00 recalled"
}

test "a rest that was waiting starts as soon as a colleague cancels their meal" {
  var desk = arabic_desk(["amr", "dina"], 0)
  for name in ["amr", "dina"] { expect desk.agent(name, "STATE call") == "OK call" }
  expect desk.agent("amr", "REQUEST rest") == "OK call booked rest at=09:00:00"
  expect desk.agent("dina", "REQUEST meal") == "OK call booked meal at=09:00:00"
  desk.forecast("ar", "now", 1)
  expect desk.agent("amr", "STATE ready") == "OK ready booked rest at=09:00:00"

  expect desk.agent("dina", "CANCEL") == "OK call"
  expect desk.status("amr") == "break rest until=09:15:00"
}

test "the desk carries on if the clock is set back during a rest" {
  var desk = arabic_desk(["amr", "dina"], 1)
  expect desk.agent("amr", "REQUEST rest") == "OK break rest until=09:15:00"
  desk.now -= 1h
  expect desk.agent("dina", "REQUEST prayer") == "OK break prayer until=08:10:00"

  // The rest is still recalled in time for a peak.
  desk.forecast("ar", "08:40", 2)
  desk.wait(10m)
  expect desk.agent("dina", "BACK") == "OK ready"
  desk.wait(20m)
  expect desk.status("amr") == "break rest until=08:40:00 recalled"
}

test "a rest doesn't start on the strength of a colleague who's signing out" {
  var desk = arabic_desk(["amr", "dina"], 2)
  desk.forecast("ar", "09:02", 1)
  for name in ["amr", "dina"] { _ = desk.agent(name, "REQUEST rest") }
  expect desk.agent("amr", "ACCEPT") == "OK ready booked rest at=09:02:00"

  // Dina's offer lapses as Amr's rest falls due, and she's heard before the timer.
  desk.now += 2m
  (line, status) = each(
    ("SIGNOUT", "ready booked rest at=09:02:00"),
    ("STATUS", "break rest until=09:17:00"),
    ("TIMES", "break rest until=09:17:00"),
  )
  _ = desk.agent("dina", line)
  expect desk.status("amr") == status
}

test "a break is put off by up to its longest wait, and not a minute more" {
  (kind, lull, reply) = each(
    ("prayer", "09:16", "OK ready offered prayer at=09:15:00 accept_by=09:02:00"),
    ("meal", "10:01", "OK ready offered meal at=10:00:00 accept_by=09:02:00"),
    ("rest", "13:01", "ERR no_room"),
  )
  var desk = arabic_desk(["amr"], 1)
  desk.forecast("ar", lull, 0)
  expect desk.agent("amr", "REQUEST {kind}") == reply
}

test "an agent who's late is expected to be away for 15 minutes more" {
  var desk = arabic_desk(["amr", "dina"], 1)
  _ = desk.agent("amr", "REQUEST prayer")
  desk.wait(12m)
  expect desk.agent("dina", "REQUEST rest").starts_with("OK ready offered rest at=09:27:00 ")
}

test "a rest is recalled as soon as the colleague who covers it books a prayer" {
  var desk = arabic_desk(["amr", "dina"], 1)
  desk.forecast("ar", "09:15", 2)
  expect desk.agent("amr", "REQUEST rest") == "OK break rest until=09:15:00"
  expect desk.agent("dina", "STATE call") == "OK call"
  expect desk.agent("dina", "REQUEST prayer") == "OK call booked prayer at=09:00:00"
  expect desk.status("amr") == "break rest until=09:02:00 recalled"
}

test "it takes five whole minutes of silence to lose a booked meal" {
  var desk = arabic_desk(["amr"], 0)
  for line in ["STATE call", "REQUEST meal"] { _ = desk.agent("amr", line) }
  (silence, reply) = each((299s, "OK call booked meal at=09:00:00"), (300s, "OK out"))
  desk.wait(silence, silent: ["amr"])
  expect desk.agent("amr", "STATUS") == reply
}

test "a prayer isn't put off for a rest that can't start" {
  var desk = arabic_desk(["amr", "dina"], 1)
  for line in ["STATE call", "REQUEST rest"] { _ = desk.agent("amr", line) }
  desk.forecast("ar", "now", 2)
  expect desk.agent("amr", "STATE ready") == "OK ready booked rest at=09:00:00"
  expect desk.agent("dina", "REQUEST prayer") == "OK break prayer until=09:10:00"
}

test "a prayer takes a booked rest's slot if that's the only way not to leave a place empty" {
  var desk = arabic_desk(["amr", "dina"], 2)
  desk.forecast("ar", "09:10", 1)
  _ = desk.agent("amr", "REQUEST rest")
  expect desk.agent("amr", "ACCEPT") == "OK ready booked rest at=09:10:00"
  expect desk.agent("dina", "REQUEST prayer").starts_with("OK ready offered prayer at=09:10:00 ")
}

test "a meal isn't put off for a shortfall that its agent has no bearing on" {
  var desk = arabic_desk(["amr"], 1)
  desk.forecast("fr", "now", 3)
  desk.forecast("fr", "10:00", 0)
  expect desk.agent("amr", "REQUEST meal") == "OK break meal until=09:30:00"
}

test "meals in two languages don't wait for each other, though both agents speak a third" {
  var desk = arabic_desk(["amr", "omar"], 1)
  for (name, language) in [("dina", "en"), ("sara", "fr")] {
    desk.sign_in(name, "ar,{language}")
    desk.forecast(language, "now", 1)
    expect desk.agent(name, "REQUEST meal") == "OK break meal until=09:30:00"
  }
}

test "meals are spread out if a bilingual agent passes the shortfall on to another language" {
  var desk = arabic_desk(["amr", "omar"], 2)
  for name in ["dina", "sara"] { desk.sign_in(name, "ar,fr") }
  desk.forecast("fr", "now", 2)
  (first, second) = each(("amr", "omar"), ("amr", "dina"), ("dina", "amr"))
  expect desk.agent(first, "REQUEST meal") == "OK break meal until=09:30:00"
  expect desk.agent(second, "REQUEST meal").starts_with("OK ready offered meal at=09:30:00 ")
}

test "a dead terminal stops counting as staff though the clock is set back" {
  var desk = arabic_desk(["amr", "dina"], 1)
  desk.forecast("ar", "07:00", 1)
  desk.now -= 1h
  desk.wait(5m, silent: ["amr"])
  expect desk.status("amr") == "ready"
  desk.wait(1m, silent: ["amr"])
  expect desk.agent("dina", "REQUEST rest") == "ERR no_room"
  expect desk.status("amr") == "out"
}

test "two languages aren't linked by a third that can get a spare agent by way of a fourth" {
  var desk = Desk {}
  for i, speaks in ["ar,de", "ar", "de", "de,en", "de,en", "de,fr"] { desk.sign_in("a{i}", speaks) }
  for (language, required) in [("ar", 1), ("de", 1), ("en", 2), ("fr", 1)] {
    desk.forecast(language, "now", required)
  }

  for name in ["a4", "a5"] {
    expect desk.agent(name, "REQUEST meal") == "OK break meal until=09:30:00"
  }
}

test "a rest is given back as soon as the colleague who was late is back" {
  var desk = arabic_desk(["amr", "dina", "omar", "sara"], 2)
  expect desk.agent("amr", "REQUEST rest") == "OK break rest until=09:15:00"
  desk.wait(10m)
  expect desk.agent("dina", "REQUEST rest") == "OK break rest until=09:25:00"
  _ = desk.agent("omar", "REQUEST prayer")
  expect desk.agent("omar", "ACCEPT") == "OK ready booked prayer at=09:15:00"

  desk.wait(5m + 5s)
  expect desk.status("omar") == "break prayer until=09:25:00"
  expect desk.status("dina") == "break rest until=09:17:00 recalled"
  expect desk.agent("amr", "BACK") == "OK ready"
  expect desk.status("dina") == "break rest until=09:25:00"
}

// Amr's rest began at 09:00, and a forecast has just recalled it, at 09:01.
fn desk_with_mistyped_forecast() -> Desk {
  var desk = arabic_desk(["amr", "dina"], 1)
  expect desk.agent("amr", "REQUEST rest") == "OK break rest until=09:15:00"
  desk.wait(1m)
  expect desk.leader("FORECAST ar now 40 180") == "OK 4"
  expect desk.status("amr") == "break rest until=09:03:00 recalled"
  desk
}

test "a rest is given back up to the first minute in which its agent is needed" {
  var desk = desk_with_mistyped_forecast()
  desk.forecast("ar", "09:10", 2)
  expect desk.leader("UNFORECAST ar now") == "OK"
  expect desk.status("amr") == "break rest until=09:10:00 recalled"

  desk.wait(each(8m, 9m - 1s))
  expect desk.leader("UNFORECAST ar 2027-01-07T09:10:00+02:00") == "OK"
  expect desk.status("amr") == "break rest until=09:15:00"
}

test "a rest isn't given back once its shortened end has come" {
  var desk = desk_with_mistyped_forecast()
  desk.wait(2m)
  expect desk.leader("UNFORECAST ar 2027-01-07T09:01:00+02:00") == "OK"
  expect desk.status("amr") == "break rest until=09:03:00 recalled"
}

test "a leader's recall isn't undone, though the desk had recalled the rest already" {
  var desk = desk_with_mistyped_forecast()
  desk.wait(each(0m, 1m))
  for line in ["OVERRIDE on", "RECALL amr", "UNFORECAST ar 2027-01-07T07:01:00Z", "OVERRIDE off"] {
    expect desk.leader(line) == "OK"
    expect desk.status("amr") == "break rest until=09:03:00 recalled"
  }
}

test "a rest is given back in override mode, and can be recalled again with the usual notice" {
  var desk = desk_with_mistyped_forecast()
  for line in ["OVERRIDE on", "REQUIRE ar 1"] { expect desk.leader(line) == "OK" }
  expect desk.status("amr") == "break rest until=09:15:00"

  desk.wait(1m)
  expect desk.leader("OVERRIDE off") == "OK"
  expect desk.status("amr") == "break rest until=09:04:00 recalled"
}

test "the rest with the latest original end is given back first, and ties go by name" {
  (delay, amr, dina) =
    each((2m, "09:07:00 recalled", "09:17:00"), (0m, "09:15:00", "09:07:00 recalled"))
  var desk = arabic_desk(["amr", "dina", "omar"], 1)
  _ = desk.agent("amr", "REQUEST rest")
  desk.wait(delay)
  _ = desk.agent("dina", "REQUEST rest")
  desk.wait(5m - delay)
  expect desk.leader("FORECAST ar now 16 180") == "OK 3"
  for name in ["amr", "dina"] {
    expect desk.status(name) == "break rest until=09:07:00 recalled"
  }

  desk.restart_after(10s)
  expect desk.leader("FORECAST ar now 6 180") == "OK 2"
  expect desk.status("amr") == "break rest until={amr}"
  expect desk.status("dina") == "break rest until={dina}"
}

test "a rest is given back before a booked one starts" {
  var desk = arabic_desk(["amr", "dina"], 0)
  expect desk.agent("dina", "STATE call") == "OK call"
  for name in ["amr", "dina"] { _ = desk.agent(name, "REQUEST rest") }
  desk.forecast("ar", "09:05", 2)
  expect desk.agent("dina", "STATE ready") == "OK ready booked rest at=09:00:00"

  desk.forecast("ar", "09:05", 1)
  expect desk.status("amr") == "break rest until=09:15:00"
  expect desk.status("dina") == "ready booked rest at=09:00:00"
}

test "giving a rest back doesn't cut short one that ends sooner" {
  var desk = arabic_desk(["amr", "dina"], 0)
  _ = desk.agent("amr", "REQUEST rest")
  desk.wait(2m)
  _ = desk.agent("dina", "REQUEST rest")
  desk.sign_in("omar", "ar")
  expect desk.leader("SPEAKS dina ar,en") == "OK"
  for language in ["ar", "en"] { desk.forecast(language, "09:05", 1) }
  expect desk.status("dina") == "break rest until=09:05:00 recalled"

  // Now either of them could be spared, but not both.
  expect desk.leader("SPEAKS omar en") == "OK"
  expect desk.status("amr") == "break rest until=09:15:00"
  expect desk.status("dina") == "break rest until=09:05:00 recalled"
}

// Amr's meal ends at 09:30, when Dina's is booked. Both were heard at 09:10, as the desk went down.
fn desk_after_outage(outage: Duration) -> Desk {
  var desk = arabic_desk(["amr", "dina"], 1)
  for name in ["amr", "dina"] { _ = desk.agent(name, "REQUEST meal") }
  expect desk.agent("dina", "ACCEPT") == "OK ready booked meal at=09:30:00"
  desk.wait(10m)
  desk.restart_after(outage)
  desk
}

test "a six-minute outage costs neither a shift nor a booked meal" {
  var desk = desk_after_outage(6m)
  expect desk.leader("FLOOR") == "OK 1\nar required=1 staffed=0"

  desk.wait(1m, silent: ["amr", "dina"])
  expect desk.agent("dina", "STATUS") == "OK ready booked meal at=09:30:00"
  expect desk.leader("FLOOR") == "OK 1\nar required=1 staffed=1"
  expect desk.leader("TIMES dina").starts_with("OK 1\n09:00:00 open total=1020 ready=1020 ")
  expect desk.leader("REPORT").starts_with("OK 1\n09:16:00 09:17:00 ar seconds=60 ")

  // Amr's silence only counts from the end of his meal.
  desk.wait(12m, silent: ["amr"])
  expect desk.status("amr") == "break meal until=09:30:00"
}

test "an agent who isn't heard after an outage counts toward nothing, and is signed out" {
  var desk = desk_after_outage(22m)
  expect desk.agent("amr", "BACK") == "OK ready"
  expect desk.agent("amr", "REQUEST rest") == "ERR no_room"

  desk.wait(4m, silent: ["dina"])
  expect desk.agent("dina", "STATE wrap") == "ERR order"  // Only an accepted command counts.
  expect desk.leader("AGENTS").lines()[2] == "dina ar counts= ready booked meal at=09:30:00"

  desk.wait(1m, silent: ["dina"])
  expect desk.status("dina") == "out"
  expect desk.leader("TIMES dina")
    == "OK 1\n09:00:00 09:10:00 total=600 ready=600 call=0 wrap=0 meal=0 rest=0 prayer=0"
}

test "a meal that fell due in an outage starts if its agent is heard within five minutes" {
  (outage, delay, reply) = each(
    (22m, 2m, "OK break meal until=10:04:00"),
    (22m + 20s, 299s, "OK break meal until=10:07:00"),
    (22m + 20s, 300s, "OK out"),
  )
  var desk = desk_after_outage(outage)
  desk.wait(delay, silent: ["dina"])
  expect desk.agent("dina", "STATUS") == reply
}

test "30 minutes of silence signs an agent out at the start, counted from the end of a break" {
  var desk = desk_after_outage(30m)
  expect desk.leader("TIMES dina").starts_with("OK 1\n09:00:00 09:10:00 total=600 ")

  desk.wait(1m, silent: ["amr"])
  expect desk.agent("amr", "BACK") == "OK ready"
  expect desk.leader("TIMES amr")
    == "OK 1\n09:00:00 open total=2460 ready=0 call=0 wrap=0 meal=2460 rest=0 prayer=0"
}

test "each start gives five minutes afresh, until the silence has lasted 30" {
  var desk = desk_after_outage(6m)
  desk.restart_after(24m - 1s)
  expect desk.status("dina") == "ready booked meal at=09:30:00"
  desk.restart_after(1s)
  expect desk.status("dina") == "out"
}

test "after a brief outage, an agent counts until they've been silent for five minutes" {
  var desk = desk_after_outage(3m)
  desk.wait(2m - 1s, silent: ["dina"])
  expect desk.leader("FLOOR") == "OK 1\nar required=1 staffed=1"
  desk.wait(1s, silent: ["dina"])
  expect desk.leader("FLOOR") == "OK 1\nar required=1 staffed=0"
  desk.wait(3m - 1s, silent: ["dina"])
  expect desk.agent("dina", "STATUS") == "OK ready booked meal at=09:30:00"
}

test "the wait for a terminal is five minutes from the new time if the clock is set back" {
  var desk = desk_after_outage(22m)
  desk.now -= 13m
  desk.wait(5m, silent: ["dina"])
  expect desk.status("dina") == "ready booked meal at=09:30:00"
  desk.wait(1m, silent: ["dina"])
  expect desk.leader("TIMES dina").starts_with("OK 1\n09:00:00 09:10:00 ")
}

test "a rest that's recalled after an outage is given back when a colleague is heard" {
  var desk = arabic_desk(["amr", "dina"], 1)
  _ = desk.agent("amr", "REQUEST rest")
  desk.restart_after(6m)
  expect desk.status("amr") == "break rest until=09:08:00 recalled"
  _ = desk.agent("dina", each("STATUS", "TIMES", "STATE call", "SIGNIN"))
  expect desk.status("amr") == "break rest until=09:15:00"
}

test "a break that a leader grants after an outage waits until its agent is heard" {
  kind = each("meal", "rest", "prayer")
  var desk = arabic_desk(["amr"], 0)
  desk.restart_after(6m)
  for line in ["OVERRIDE on", "GRANT amr {kind}"] { expect desk.leader(line) == "OK" }
  expect desk.status("amr") == "ready booked {kind} at=09:06:00"
  expect desk.agent("amr", "STATUS").starts_with("OK break {kind} ")
}

test "an offer outlasts a restart, and lapses when it would have" {
  var desk = arabic_desk(["amr", "dina"], 1)
  for name in ["amr", "dina"] { _ = desk.agent(name, "REQUEST meal") }
  (outage, reply) =
    each((119s, "OK ready booked meal at=09:30:00"), (2m, "ERR no_offer"), (6m, "ERR no_offer"))
  desk.restart_after(outage)
  expect desk.agent("dina", "ACCEPT") == reply
}

// At 09:06, the desk is that far behind, and hasn't heard Amr since he booked a prayer at 09:00.
fn desk_behind_by(lag: Duration) -> Desk {
  var desk = arabic_desk(["amr"], 1)
  expect desk.agent("amr", "BOOK prayer 09:06 09:06") == "OK ready booked prayer at=09:06:00"
  desk.now += 6m
  hold_shifts(edit desk.state, lag, desk.now)
  desk
}

test "an agent whose command may be waiting counts as staff, but their break waits for it" {
  var desk = desk_behind_by(61s)
  settle(edit desk.state, desk.now)
  expect desk.leader("AGENTS") == "OK 1\namr ar counts=ar ready booked prayer at=09:06:00"
  expect desk.agent("amr", "STATUS") == "OK break prayer until=09:16:00"
}

test "a late answer doesn't save a shift that silence had ended before the desk fell behind" {
  (lag, status) = each((61s, "break prayer until=09:16:00"), (60s, "out"))
  var desk = desk_behind_by(lag)
  excuse_waits(edit desk.state, Map.of_pairs([("amr", desk.now)]), desk.now)
  expect desk.status("amr") == status
}

test "if the clock is set back while the desk is behind, silence counts from the new time" {
  var desk = desk_behind_by(6m)
  if each(true, false) {
    _ = desk.state.shifts.update("amr", shift => shift.excuse_wait(desk.now, desk.now))
  }

  desk.now -= 1h
  desk.wait(5m, silent: ["amr"])
  expect desk.status("amr") != "out"
  desk.wait(1m, silent: ["amr"])
  expect desk.status("amr") == "out"
}

test "a request adds to the agent's bookings, and each starts in turn" {
  var desk = arabic_desk(["amr"], 0)
  for (line, reply) in [
    ("STATE call", "OK call"),
    ("REQUEST rest", "OK call booked rest at=09:00:00"),
    ("REQUEST prayer", "OK call booked prayer at=09:00:00"),
    ("REQUEST meal", "OK call offered meal at=09:10:00 accept_by=09:02:00"),
    ("REQUEST rest", "OK call booked rest at=09:00:00"),
    ("ACCEPT", "OK call booked meal at=09:10:00"),
    ("ACCEPT", "OK call booked meal at=09:10:00"),
    ("STATUS", "OK call booked prayer at=09:00:00"),
    ("CANCEL", "ERR several"),
    ("STATE ready", "OK break prayer until=09:10:00"),
  ] {
    expect desk.agent("amr", line) == reply
  }

  desk.wait(12m)
  expect desk.agent("amr", "BACK") == "OK break meal until=09:42:00"
  desk.wait(30m)
  expect desk.agent("amr", "BACK") == "OK break rest until=09:57:00"
}

test "an agent on any break gets no new one" {
  (first, second) = (each(Kind.all), each(Kind.all))
  var desk = arabic_desk(["amr"], 0)
  running = desk.agent("amr", "REQUEST {first.name}")
  expect desk.agent("amr", "REQUEST {second.name}")
    == if first == second { running } else { "ERR on_break" }
  expect desk.leader("OVERRIDE on") == "OK"
  expect desk.leader("GRANT amr {second.name}") == "ERR on_break"
}
