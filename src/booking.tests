// Booking ahead, and how an agent's breaks bear on one another.
import ./desk { Desk, new_desk }

test "a booking gets the first time in its window that's clear, and in which its agent is spare" {
  var desk = new_desk()
  expect desk.agent("amr", "BOOK prayer 12:05 12:45") == "OK ready booked prayer at=12:05:00"
  expect desk.agent("amr", "BOOK meal 12:00 14:00") == "OK ready booked meal at=12:15:00"
  expect desk.status("amr") == "ready booked prayer at=12:05:00"
  expect desk.agent("dina", "BOOK prayer 12:05 12:45") == "OK ready booked prayer at=12:45:00"
  for _ in 0..2 {
    expect desk.agent("dina", "BOOK meal 12:00 14:00") == "OK ready booked meal at=12:55:00"
  }

  hers = "12:45:00 dina prayer\n12:55:00 dina meal"
  expect desk.leader("PLAN") == "OK 4\n12:05:00 amr prayer\n12:15:00 amr meal\n{hers}"
  expect desk.agent("dina", "PLAN") == "OK 2\n{hers}"
}

test "a booked meal counts as an absence, and its agent's new breaks keep clear of it" {
  var desk = new_desk()
  desk.book("amr", [("meal", "10:00")])
  expect desk.agent("dina", "BOOK rest 09:50 10:20") == "ERR no_room"
  expect desk.agent("dina", "BOOK prayer 10:05 10:25") == "OK ready booked prayer at=10:25:00"
  expect desk.agent("amr", "REQUEST prayer") == "OK break prayer until=09:10:00"
  expect desk.agent("amr", "BOOK rest 11:00 11:00") == "ERR on_break"

  desk.wait(10m)
  for line in ["BACK", "REQUEST meal"] {
    expect desk.agent("amr", line) == "OK ready booked meal at=10:00:00"
  }

  desk.wait(45m)
  expect desk.agent("amr", "REQUEST prayer") == "ERR has_booking"
  expect desk.agent("amr", "BOOK prayer now 11:00") == "OK ready booked prayer at=10:35:00"
}

test "a rest waits for the prayer that it would run into, and starts at BACK" {
  var desk = new_desk()
  desk.book("amr", [("rest", "09:10"), ("prayer", "09:20")])
  desk.wait(10m)
  expect desk.agent("amr", "STATUS") == "OK ready booked rest at=09:10:00"
  desk.wait(10m)
  expect desk.status("amr") == "break prayer until=09:30:00"
  desk.wait(10m)
  expect desk.agent("amr", "BACK") == "OK break rest until=09:45:00"
}

test "a meal that a late prayer holds up is expected straight after it" {
  var desk = new_desk()
  desk.book("amr", [("prayer", "09:10"), ("meal", "09:20")])
  desk.wait(5m)
  _ = desk.agent("amr", "STATE call")
  desk.wait(10m)
  expect desk.agent("amr", "STATE ready") == "OK break prayer until=09:25:00"
  expect desk.agent("dina", "REQUEST rest")
    == "OK ready offered rest at=09:55:00 accept_by=09:17:00"
  desk.wait(10m)
  expect desk.agent("amr", "BACK") == "OK break meal until=09:55:00"
}

test "a leader recalls the earliest rest, and only brings forward what's within its longest wait" {
  var desk = new_desk()
  desk.book("amr", [("meal", "09:50"), ("rest", "11:00"), ("prayer", "12:05"), ("rest", "14:00")])
  expect desk.leader("OVERRIDE on") == "OK"
  expect desk.agent("amr", "BOOK rest 15:00 15:00") == "ERR override"
  for line in ["RECALL amr", "GRANT amr prayer"] { expect desk.leader(line) == "OK" }
  expect desk.status("amr") == "break prayer until=09:10:00"
  expect desk.leader("RECALL amr") == "ERR protected"

  desk.wait(10m)
  _ = desk.agent("amr", "BACK")
  expect desk.leader("GRANT amr meal") == "OK"
  expect desk.status("amr") == "break meal until=09:40:00"
  expect desk.agent("amr", "PLAN") == "OK 2\n12:05:00 amr prayer\n14:00:00 amr rest"
}

test "a lapsed offer can't be accepted whatever is booked, and plain CANCEL doesn't choose" {
  var desk = new_desk()
  _ = desk.agent("amr", "REQUEST meal")
  desk.book("dina", [("prayer", "12:05"), ("meal", "13:00")])
  expect desk.agent("dina", "REQUEST rest")
    == "OK ready offered rest at=09:30:00 accept_by=09:02:00"
  desk.wait(2m)
  for (line, reply) in [
    ("ACCEPT", "ERR no_offer"),
    ("CANCEL", "ERR several"),
    ("CANCEL meal 12:05", "ERR no_booking"),
    ("CANCEL prayer 12:05", "OK ready booked meal at=13:00:00"),
    ("CANCEL", "ERR several"),
  ] {
    expect desk.agent("dina", line) == reply
  }
}

test "BOOK has limits on its window and on the plan, which REQUEST doesn't have" {
  var desk = new_desk()
  desk.wait(each(0s, 29s))
  for window in ["08:59 09:30", "10:00 09:59", "10:00 14:01", "21:00 21:01"] {
    expect desk.agent("amr", "BOOK meal {window}") == "ERR bad_period"
  }

  expect desk.agent("amr", "BOOK meal 17:00") == "ERR args"
  expect desk.agent("amr", "BOOK meal now noon") == "ERR bad_time"
  expect desk.agent("amr", "BOOK meal 17:00 21:00") == "OK ready booked meal at=17:00:00"
  for hour in [10, 11, 12, 13, 14, 14] { desk.book("amr", [("rest", "{hour}:00")]) }
  expect desk.agent("amr", "BOOK prayer 15:00 15:00") == "ERR plan_full"
  expect desk.agent("amr", "REQUEST prayer") == "OK break prayer until=09:10:00"
}

test "every booking outlasts a short outage, and none outlasts the shift" {
  var desk = new_desk()
  desk.book("amr", [("rest", "09:12"), ("prayer", "09:15"), ("meal", "12:00")])
  desk.wait(10m)
  desk.restart_after(10m)
  expect desk.agent("amr", "STATUS") == "OK break prayer until=09:30:00"
  expect desk.agent("amr", "PLAN") == "OK 2\n09:12:00 amr rest\n12:00:00 amr meal"

  expect desk.agent("amr", "SIGNOUT") == "OK out"
  expect desk.agent("amr", "BOOK meal 12:00 12:00") == "ERR signed_out"
  expect desk.agent("amr", "SIGNIN") == "OK ready"
  expect desk.agent("amr", "PLAN") == "OK 0"
}

test "a BOOK can be repeated during a break, and only a booking that's named can be canceled" {
  var desk = new_desk()
  desk.book("amr", [("meal", "12:00")])
  for (line, reply) in [
    ("BOOK prayer now 09:30", "OK break prayer until=09:10:00"),
    ("BOOK prayer now 09:30", "OK break prayer until=09:10:00"),
    ("BOOK prayer 09:01 09:30", "ERR on_break"),
    ("BOOK meal 11:00 12:00", "OK ready booked meal at=12:00:00"),
    ("CANCEL", "ERR on_break"),
    ("CANCEL prayer 09:00", "ERR no_booking"),
    ("CANCEL meal 12:00", "OK break prayer until=09:10:00"),
    ("PLAN", "OK 0"),
  ] {
    expect desk.agent("amr", line) == reply
  }
}

// Amr is on a meal, and Dina has an offer of that kind for 09:30.
fn desk_with_offer(kind: Str) -> Desk {
  var desk = new_desk()
  _ = desk.agent("amr", "REQUEST meal")
  expect desk.agent("dina", "REQUEST {kind}").starts_with("OK ready offered {kind} at=09:30:00 ")
  desk
}

test "BOOK keeps clear of an offer and leaves it standing, and ACCEPT shows what it booked" {
  var desk = desk_with_offer("meal")
  expect desk.agent("dina", "BOOK prayer 09:21 09:59") == "ERR has_booking"
  desk.book("dina", [("prayer", "09:20")])
  expect desk.status("dina") == "ready offered meal at=09:30:00 accept_by=09:02:00"
  for _ in 0..2 {
    expect desk.agent("dina", "ACCEPT") == "OK ready booked meal at=09:30:00"
    desk.wait(3m)
  }

  expect desk.agent("dina", "CANCEL meal 09:30") == "OK ready booked prayer at=09:20:00"
  expect desk.agent("dina", "ACCEPT") == "ERR no_offer"
}

test "an offer can be accepted during a break, until it lapses" {
  var desk = desk_with_offer("meal")
  expect desk.agent("dina", "BOOK prayer now now") == "OK break prayer until=09:10:00"
  (delay, reply) = each((119s, "OK ready booked meal at=09:30:00"), (2m, "ERR no_offer"))
  desk.wait(delay)
  expect desk.agent("dina", "ACCEPT") == reply
}

test "a stray BACK doesn't end a prayer that falls due as an offer lapses, ahead of the timer" {
  var desk = desk_with_offer("meal")
  desk.book("dina", [("prayer", "09:02")])
  desk.now += 2m
  expect desk.agent("dina", "BACK") == "OK break prayer until=09:12:00"
}

test "RECALL takes an offered rest before a later booking, unless the offer has lapsed" {
  var desk = desk_with_offer("rest")
  desk.book("dina", [("rest", "11:00")])
  expect desk.leader("OVERRIDE on") == "OK"
  (delay, status) = each((119s, "ready booked rest at=11:00:00"), (2m, "ready"))
  desk.now += delay
  expect desk.leader("RECALL dina") == "OK"
  expect desk.status("dina") == status
  expect desk.agent("dina", "ACCEPT") == "ERR no_offer"
}

test "a rest waits for a prayer that's only on offer, and starts when that lapses" {
  var desk = new_desk()
  desk.book("amr", [("rest", "09:01")])
  for (start, required) in [("now", 2), ("09:01", 1)] { desk.forecast("ar", start, required) }
  expect desk.agent("amr", "REQUEST prayer").starts_with("OK ready offered prayer at=09:01:00 ")
  desk.wait(1m)
  expect desk.agent("amr", "PLAN") == "OK 1\n09:01:00 amr rest"
  desk.wait(1m)
  expect desk.status("amr") == "break rest until=09:17:00"
}

test "a rest that was waiting starts as soon as a colleague cancels a meal by its time" {
  var desk = new_desk()
  desk.book("amr", [("rest", "09:10")])
  desk.book("dina", [("meal", "09:20")])
  desk.wait(10m)
  expect desk.status("amr") == "ready booked rest at=09:10:00"
  expect desk.agent("dina", "CANCEL meal 09:20") == "OK ready"
  expect desk.leader("AGENTS").lines()[1] == "amr ar counts= break rest until=09:25:00"
}

test "a rest that's held up by a call only starts if it still ends in time for the meal" {
  var desk = new_desk()
  desk.book("amr", [("rest", "09:01"), ("meal", "09:16")])
  _ = desk.agent("amr", "STATE call")
  (delay, reply) =
    each((89s, "OK break rest until=09:16:00"), (90s, "OK ready booked rest at=09:01:00"))
  desk.wait(delay)
  expect desk.agent("amr", "STATE ready") == reply
}

test "a meal isn't taken for harmless just because its agent has a rest booked then" {
  var desk = new_desk()
  desk.book("amr", [("rest", "10:00")])
  for (start, required) in [("10:00", 2), ("10:10", 1)] { desk.forecast("ar", start, required) }
  expect desk.agent("amr", "BOOK meal 10:00 11:00") == "OK ready booked meal at=10:10:00"
}

test "a rest that a leader can't bring forward stays booked" {
  var desk = new_desk()
  (name, reply) = each(("amr", "ERR has_booking"), ("dina", "ERR no_room"))
  desk.book("amr", [("rest", "13:00"), ("rest", "11:00")])
  desk.book(name, [("prayer", "09:14")])
  expect desk.leader("OVERRIDE on") == "OK"
  expect desk.leader("GRANT amr rest") == reply
  expect desk.leader("PLAN").starts_with("OK 3\n")

  _ = desk.agent(name, "CANCEL prayer 09:14")
  expect desk.leader("GRANT amr rest") == "OK"
  expect desk.leader("PLAN") == "OK 1\n13:00:00 amr rest"
}

test "PLAN is in order of time when summer time ends" {
  var desk = Desk { now: Moment.from_seconds(1_824_750_000) }  // 22:00 on 2027-10-28
  desk.sign_in("amr", "ar")
  (first, second) = ("2027-10-28T23:40:00+03:00", "2027-10-28T23:10:00+02:00")
  for time in [second, first] { _ = desk.agent("amr", "BOOK prayer {time} {time}") }
  expect desk.leader("PLAN") == "OK 2\n{first} amr prayer\n2027-10-28T23:10:00 amr prayer"
}

test "a rest that follows another at BACK has its full length, but has to fit by itself" {
  var desk = new_desk()
  desk.book("amr", [("rest", "09:01"), ("rest", "09:16")])
  _ = desk.agent("amr", "STATE call")
  desk.wait(16m)
  expect desk.agent("amr", "STATE ready") == "OK break rest until=09:31:00"

  desk.wait(5m)
  (required, reply) =
    each((1, "OK break rest until=09:36:00"), (2, "OK ready booked rest at=09:16:00"))
  desk.forecast("ar", "09:22", 1)
  desk.forecast("ar", "now", required)
  expect desk.agent("amr", "BACK") == reply
}

// Dina has a prayer booked, and is offered a rest for when Amr is back from his.
fn desk_with_prayer_and_offer() -> Desk {
  var desk = new_desk()
  desk.book("dina", [("prayer", "12:05")])
  _ = desk.agent("amr", "REQUEST rest")
  expect desk.agent("dina", "REQUEST rest")
    == "OK ready offered rest at=09:15:00 accept_by=09:02:00"
  desk
}

test "declining an offer that has just lapsed or been recalled gives up no booking" {
  var desk = desk_with_prayer_and_offer()
  match each("lapsed", "lapsed ahead of the timer", "recalled") {
    "lapsed" => desk.wait(121s)
    "recalled" => for line in ["OVERRIDE on", "RECALL dina"] { expect desk.leader(line) == "OK" }
    else => desk.now += 121s
  }

  for (line, reply) in [
    ("CANCEL", "ERR several"),
    ("PLAN", "OK 1\n12:05:00 dina prayer"),
    ("CANCEL prayer 12:05", "OK ready"),
    ("CANCEL", "OK ready"),
  ] {
    expect desk.agent("dina", line) == reply
  }
}

test "declining an offer twice gives up no booking, until a REQUEST gives a new break" {
  var desk = desk_with_prayer_and_offer()
  expect desk.agent("dina", "CANCEL") == "OK ready booked prayer at=12:05:00"
  expect desk.agent("dina", "CANCEL") == "ERR several"

  desk.wait(15m)
  _ = desk.agent("amr", "BACK")
  expect desk.agent("dina", "REQUEST rest") == "OK break rest until=09:30:00"
  desk.wait(15m)
  _ = desk.agent("dina", "BACK")
  expect desk.agent("dina", "CANCEL") == "OK ready"
  expect desk.leader("PLAN") == "OK 0"
}

test "declining a rest doesn't give up the prayer that a leader has just granted in its place" {
  var desk = desk_with_offer("rest")
  _ = desk.agent("dina", "STATE call")
  for line in ["OVERRIDE on", "GRANT dina prayer"] { expect desk.leader(line) == "OK" }
  expect desk.agent("dina", "CANCEL") == "ERR several"
  expect desk.agent("dina", "ACCEPT") == "OK call booked prayer at=09:00:00"
}

test "an offered rest counts as canceled only if GRANT puts another kind in its place" {
  var desk = new_desk()
  _ = desk.agent("amr", "REQUEST rest")
  _ = desk.agent("dina", "STATE call")
  expect desk.agent("dina", "REQUEST rest") == "OK call offered rest at=09:15:00 accept_by=09:02:00"

  (kind, reply) = each(("rest", "OK call"), ("prayer", "ERR several"))
  desk.forecast("ar", "now", 0)
  for line in ["OVERRIDE on", "GRANT dina {kind}"] { expect desk.leader(line) == "OK" }
  expect desk.status("dina") == "call booked {kind} at=09:00:00"
  expect desk.agent("dina", "CANCEL") == reply
}
