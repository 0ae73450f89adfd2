import ./desk { Desk, arabic_desk, new_desk }

test "a leader keeps the roster, and a removed agent's timesheets remain" {
  var desk = Desk {}
  desk.sign_in("dina", "ar")
  expect desk.leader("ENROLL amr ar").starts_with("OK ")
  expect desk.leader("SPEAKS amr en,ar") == "OK"
  expect desk.leader("AGENTS") == "OK 2\namr en,ar counts= out\ndina ar counts=ar ready"
  expect desk.leader("TIMES amr") == "OK 0"

  desk.wait(1m)
  expect desk.leader("REMOVE dina") == "OK"
  expect desk.leader("AGENTS").starts_with("OK 1\namr ")
  expect desk.leader("TIMES dina").starts_with("OK 1\n09:00:00 09:01:00 total=60 ")
}

test "a leader is told why a request is rejected" {
  var desk = Desk {}
  many_languages = List.filled_by(33, i => "l{i}").join(",")
  for (line, rejection) in [
    ("", "unknown"),
    ("SIGNIN", "unknown"),
    ("ENROLL amr", "args"),
    ("ENROLL Amr ar", "bad_name"),
    ("ENROLL amr ar,", "bad_name"),
    ("ENROLL amr ar,en,ar", "bad_languages"),
    ("SPEAKS amr ar", "missing"),
    ("TOKEN amr", "missing"),
    ("REMOVE amr", "missing"),
    ("TIMES amr", "missing"),
  ] {
    expect desk.leader(line) == "ERR {rejection}"
  }

  expect desk.leader("ENROLL amr {many_languages}") == "ERR bad_languages"
}

fn overridden_desk() -> Desk {
  var desk = new_desk()
  expect desk.leader("OVERRIDE on") == "OK"
  expect desk.leader("OVERRIDE") == "OK on"
  desk
}

test "a leader can't step in outside override mode" {
  var desk = arabic_desk(["amr"], 0)
  expect desk.leader("OVERRIDE") == "OK off"
  expect desk.leader(each("REQUIRE ar 1", "GRANT amr rest", "RECALL amr")) == "ERR no_override"
}

test "in override mode leaders grant the rests, which still have to fit" {
  var desk = overridden_desk()
  expect desk.agent("amr", "REQUEST rest") == "ERR override"
  expect desk.leader("GRANT amr rest") == "OK"
  expect desk.agent("amr", "STATUS") == "OK break rest until=09:15:00"
  expect desk.leader("GRANT dina rest") == "ERR no_room"
  expect desk.leader("RECALL dina") == "ERR no_rest"
  expect desk.leader("RECALL amr") == "OK"
  expect desk.agent("amr", "STATUS") == "OK break rest until=09:02:00 recalled"
}

test "a leader's own number replaces the forecast until the mode ends" {
  var desk = overridden_desk()
  for line in ["REQUIRE ar 0", "REQUIRE aa 2", "GRANT amr rest", "GRANT dina rest", "OVERRIDE on"] {
    expect desk.leader(line) == "OK"
  }

  expect desk.leader("FLOOR") == "OK 2\naa required=2 staffed=0\nar required=0 staffed=0"
  expect desk.leader("OVERRIDE off") == "OK"
  expect desk.leader("FLOOR") == "OK 1\nar required=1 staffed=0"
  expect desk.agent("amr", "STATUS") == "OK break rest until=09:02:00 recalled"
}

test "a leader can bring a protected break forward, but can't take it away" {
  var desk = overridden_desk()
  expect desk.agent("amr", "REQUEST prayer") == "OK break prayer until=09:10:00"
  _ = desk.agent("dina", "REQUEST meal")
  expect desk.agent("dina", "ACCEPT") == "OK ready booked meal at=09:10:00"

  expect desk.leader("REQUIRE ar 1000000") == "OK"
  for name in ["amr", "dina"] { expect desk.leader("RECALL {name}") == "ERR protected" }
  expect desk.leader("GRANT amr meal") == "ERR on_break"
  desk.wait(1m)
  expect desk.leader("GRANT dina prayer") == "ERR has_booking"
  expect desk.leader("GRANT dina meal") == "OK"
  expect desk.agent("dina", "STATUS") == "OK break meal until=09:31:00"
}

test "a leader can cancel a rest that's booked" {
  var desk = new_desk()
  for name in ["amr", "dina"] { _ = desk.agent(name, "REQUEST rest") }
  _ = desk.agent("dina", "ACCEPT")
  for line in ["OVERRIDE on", "RECALL dina"] { expect desk.leader(line) == "OK" }
  expect desk.agent("dina", "STATUS") == "OK ready"
}

test "a leader can grant a meal or a prayer on a floor that's short" {
  var desk = overridden_desk()
  kind = each("meal", "prayer")
  for line in ["REQUIRE ar 9", "GRANT amr {kind}"] { expect desk.leader(line) == "OK" }
  expect desk.status("amr").starts_with("break {kind} ")
}

test "a recall never makes a rest longer" {
  var desk = overridden_desk()
  expect desk.leader("GRANT amr rest") == "OK"
  desk.wait(14m)
  expect desk.leader("RECALL amr") == "OK"
  expect desk.status("amr") == "break rest until=09:15:00"
}

test "a rest that was waiting starts as soon as a recall makes room for it" {
  var desk = arabic_desk(["amr", "dina"], 0)
  expect desk.agent("dina", "STATE call") == "OK call"
  for name in ["amr", "dina"] { _ = desk.agent(name, "REQUEST rest") }
  desk.forecast("ar", "09:05", 1)
  expect desk.agent("dina", "STATE ready") == "OK ready booked rest at=09:00:00"

  for line in ["OVERRIDE on", "RECALL amr"] { expect desk.leader(line) == "OK" }
  expect desk.status("dina") == "break rest until=09:15:00"
}

test "a leader can't replace a prayer that's on offer, but can grant it" {
  var desk = overridden_desk()
  expect desk.agent("amr", "REQUEST prayer") == "OK break prayer until=09:10:00"
  expect desk.agent("dina", "REQUEST prayer").starts_with("OK ready offered prayer at=09:10:00 ")

  for kind in ["meal", "rest"] { expect desk.leader("GRANT dina {kind}") == "ERR has_offer" }
  expect desk.leader("GRANT dina prayer") == "OK"
  expect desk.status("dina") == "break prayer until=09:10:00"
}

test "a leader's grant replaces an offer of a rest, or one that has lapsed" {
  var desk = new_desk()
  (kind, delay, reply) =
    each(("rest", 0s, "OK"), ("prayer", 119s, "ERR has_offer"), ("prayer", 2m, "OK"))
  for name in ["amr", "dina"] { _ = desk.agent(name, "REQUEST {kind}") }
  expect desk.leader("OVERRIDE on") == "OK"

  desk.now += delay
  expect desk.status("dina").starts_with("ready offered {kind} ")
  expect desk.leader("GRANT dina meal") == reply
}
