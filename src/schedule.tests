import ./desk { Desk, arabic_desk, new_desk }

test "a rest is granted if the agent can be spared, and otherwise a later time is offered" {
  var desk = arabic_desk(["amr", "dina", "omar"], 2)
  expect desk.agent("amr", "REQUEST rest") == "OK break rest until=09:15:00"
  expect desk.agent("dina", "REQUEST rest")
    == "OK ready offered rest at=09:15:00 accept_by=09:02:00"
  expect desk.agent("omar", "REQUEST rest")
    == "OK ready offered rest at=09:30:00 accept_by=09:02:00"
  for line in ["ACCEPT", "ACCEPT", "REQUEST rest", "BACK"] {
    expect desk.agent("dina", line) == "OK ready booked rest at=09:15:00"
  }

  expect desk.leader("FLOOR") == "OK 1\nar required=2 staffed=2"
  for name in ["dina", "omar"] { expect desk.agent(name, "CANCEL") == "OK ready" }
  expect desk.agent("omar", "REQUEST rest").starts_with("OK ready offered rest at=09:15:00 ")
}

test "a rest doesn't run into a peak" {
  var desk = new_desk()
  desk.forecast("ar", "09:14", 2)
  expect desk.agent("amr", "REQUEST rest") == "ERR no_room"
  desk.forecast("ar", "13:00", 1)
  expect desk.agent("amr", "REQUEST rest").starts_with("OK ready offered rest at=13:00:00 ")
}

test "a break that's granted during a call holds its slot, and starts after wrap-up" {
  var desk = new_desk()
  expect desk.agent("amr", "STATE call") == "OK call"
  expect desk.agent("amr", "REQUEST rest") == "OK call booked rest at=09:00:00"
  desk.wait(3m)
  expect desk.agent("dina", "REQUEST rest").starts_with("OK ready offered rest at=09:18:00 ")
  expect desk.agent("amr", "STATE wrap") == "OK wrap booked rest at=09:00:00"
  expect desk.agent("amr", "STATE ready") == "OK break rest until=09:18:00"
}

test "one bilingual agent can't cover a rest in each language" {
  var desk = arabic_desk(["amr"], 1)
  desk.sign_in("dina", "ar,en")
  desk.sign_in("omar", "en")
  desk.forecast("en", "now", 1)
  expect desk.agent("amr", "REQUEST rest") == "OK break rest until=09:15:00"
  expect desk.agent("omar", "REQUEST rest").starts_with("OK ready offered rest at=09:15:00 ")
}

test "a short language only keeps in the agents who help it, directly or by freeing another" {
  var desk = arabic_desk(["amr"], 1)
  desk.sign_in("dina", "ar,fr")
  desk.forecast("fr", "now", 3)
  expect desk.agent("amr", "REQUEST rest") == "ERR no_room"

  desk.sign_in("omar", "ar")
  expect desk.agent("dina", "REQUEST rest") == "ERR no_room"
  expect desk.agent("amr", "REQUEST rest") == "OK break rest until=09:15:00"
}

test "a protected break is granted at once if waiting wouldn't help" {
  var desk = arabic_desk(["amr"], 3)
  expect desk.agent("amr", "REQUEST prayer") == "OK break prayer until=09:10:00"
  expect desk.agent("amr", "REQUEST meal") == "ERR on_break"
  expect desk.agent("amr", "BACK") == "OK ready"
  expect desk.agent("amr", "REQUEST meal") == "OK break meal until=09:30:00"
}

test "a protected break isn't put off just because it's asked for late in a minute" {
  var desk = arabic_desk(["amr"], 1)
  (kind, length) = each(("prayer", 10), ("meal", 30))
  (delay, rounding) = each((29s, 0), (30s, 1), (59s, 1))
  desk.wait(delay)
  expect desk.agent("amr", "REQUEST {kind}") == "OK break {kind} until=09:{length + rounding}:00"
}

test "protected breaks are spread out on a short floor, but only within their longest wait" {
  var desk = arabic_desk(["amr", "dina", "omar"], 3)
  expect desk.agent("amr", "REQUEST meal") == "OK break meal until=09:30:00"
  expect desk.agent("dina", "REQUEST meal").starts_with("OK ready offered meal at=09:30:00 ")
  expect desk.agent("omar", "REQUEST meal").starts_with("OK ready offered meal at=10:00:00 ")
  expect desk.agent("omar", "REQUEST prayer") == "OK break prayer until=09:10:00"
}

test "a booked prayer starts on time, however demand has grown" {
  var desk = new_desk()
  expect desk.agent("amr", "REQUEST prayer") == "OK break prayer until=09:10:00"
  _ = desk.agent("dina", "REQUEST prayer")
  expect desk.agent("dina", "ACCEPT") == "OK ready booked prayer at=09:10:00"
  expect desk.agent("dina", "REQUEST rest")
    == "OK ready offered rest at=09:20:00 accept_by=09:02:00"

  desk.forecast("ar", "now", 3)
  expect desk.agent("amr", "STATUS") == "OK break prayer until=09:10:00"
  desk.wait(10m)
  expect desk.agent("dina", "STATUS") == "OK break prayer until=09:20:00"
}

test "an offer that isn't accepted lapses, and frees its slot" {
  var desk = arabic_desk(["amr", "dina", "omar"], 2)
  for name in ["amr", "dina"] { _ = desk.agent(name, "REQUEST rest") }
  desk.wait(2m)
  expect desk.agent("omar", "REQUEST rest").starts_with("OK ready offered rest at=09:15:00 ")
  expect desk.agent("dina", "ACCEPT") == "ERR no_offer"
}

test "a break is put off by up to its longest wait, and not a minute more" {
  (kind, lull, reply) = each(
    ("prayer", "09:16", "OK ready offered prayer at=09:15:00 accept_by=09:02:00"),
    ("meal", "10:01", "OK ready offered meal at=10:00:00 accept_by=09:02:00"),
    ("rest", "13:01", "ERR no_room"),
  )
  var desk = arabic_desk(["amr"], 1)
  desk.forecast("ar", lull, 0)
  expect desk.agent("amr", "REQUEST {kind}") == reply
}

test "an agent who's late is expected to be away for 15 minutes more" {
  var desk = new_desk()
  _ = desk.agent("amr", "REQUEST prayer")
  desk.wait(12m)
  expect desk.agent("dina", "REQUEST rest").starts_with("OK ready offered rest at=09:27:00 ")
}

test "a prayer isn't put off for a rest that can't start" {
  var desk = new_desk()
  for line in ["STATE call", "REQUEST rest"] { _ = desk.agent("amr", line) }
  desk.forecast("ar", "now", 2)
  expect desk.agent("amr", "STATE ready") == "OK ready booked rest at=09:00:00"
  expect desk.agent("dina", "REQUEST prayer") == "OK break prayer until=09:10:00"
}

test "a prayer takes a booked rest's slot if that's the only way not to leave a place empty" {
  var desk = arabic_desk(["amr", "dina"], 2)
  desk.forecast("ar", "09:10", 1)
  _ = desk.agent("amr", "REQUEST rest")
  expect desk.agent("amr", "ACCEPT") == "OK ready booked rest at=09:10:00"
  expect desk.agent("dina", "REQUEST prayer").starts_with("OK ready offered prayer at=09:10:00 ")
}

test "a meal isn't put off for a shortfall that its agent has no bearing on" {
  var desk = arabic_desk(["amr"], 1)
  desk.forecast("fr", "now", 3)
  desk.forecast("fr", "10:00", 0)
  expect desk.agent("amr", "REQUEST meal") == "OK break meal until=09:30:00"
}

test "meals in two languages don't wait for each other, though both agents speak a third" {
  var desk = arabic_desk(["amr", "omar"], 1)
  for (name, language) in [("dina", "en"), ("sara", "fr")] {
    desk.sign_in(name, "ar,{language}")
    desk.forecast(language, "now", 1)
    expect desk.agent(name, "REQUEST meal") == "OK break meal until=09:30:00"
  }
}

test "meals are spread out if a bilingual agent passes the shortfall on to another language" {
  var desk = arabic_desk(["amr", "omar"], 2)
  for name in ["dina", "sara"] { desk.sign_in(name, "ar,fr") }
  desk.forecast("fr", "now", 2)
  (first, second) = each(("amr", "omar"), ("amr", "dina"), ("dina", "amr"))
  expect desk.agent(first, "REQUEST meal") == "OK break meal until=09:30:00"
  expect desk.agent(second, "REQUEST meal").starts_with("OK ready offered meal at=09:30:00 ")
}

test "two languages aren't linked by a third that can get a spare agent by way of a fourth" {
  var desk = Desk {}
  for i, speaks in ["ar,de", "ar", "de", "de,en", "de,en", "de,fr"] { desk.sign_in("a{i}", speaks) }
  for (language, required) in [("ar", 1), ("de", 1), ("en", 2), ("fr", 1)] {
    desk.forecast(language, "now", required)
  }

  for name in ["a4", "a5"] {
    expect desk.agent(name, "REQUEST meal") == "OK break meal until=09:30:00"
  }
}

test "a request adds to the agent's bookings, and each starts in turn" {
  var desk = arabic_desk(["amr"], 0)
  for (line, reply) in [
    ("STATE call", "OK call"),
    ("REQUEST rest", "OK call booked rest at=09:00:00"),
    ("REQUEST prayer", "OK call booked prayer at=09:00:00"),
    ("REQUEST meal", "OK call offered meal at=09:10:00 accept_by=09:02:00"),
    ("REQUEST rest", "OK call booked rest at=09:00:00"),
    ("ACCEPT", "OK call booked meal at=09:10:00"),
    ("ACCEPT", "OK call booked meal at=09:10:00"),
    ("STATUS", "OK call booked prayer at=09:00:00"),
    ("CANCEL", "ERR several"),
    ("STATE ready", "OK break prayer until=09:10:00"),
  ] {
    expect desk.agent("amr", line) == reply
  }

  desk.wait(12m)
  expect desk.agent("amr", "BACK") == "OK break meal until=09:42:00"
  desk.wait(30m)
  expect desk.agent("amr", "BACK") == "OK break rest until=09:57:00"
}

test "an agent on any break gets no new one" {
  (first, second) = (each(Kind.all), each(Kind.all))
  var desk = arabic_desk(["amr"], 0)
  running = desk.agent("amr", "REQUEST {first.name}")
  expect desk.agent("amr", "REQUEST {second.name}")
    == if first == second { running } else { "ERR on_break" }
  expect desk.leader("OVERRIDE on") == "OK"
  expect desk.leader("GRANT amr {second.name}") == "ERR on_break"
}
