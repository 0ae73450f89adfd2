// Booking ahead, and how an agent's breaks bear on one another.
import ./desk { Desk, arabic_desk }
import ./names { Name }

fn new_desk() -> Desk { arabic_desk(["amr", "dina"], 1) }

// Books each kind for just that time.
fn Desk.book(edit self, name: Name, wanted: [(Str, Str)]) {
  for (kind, time) in wanted {
    expect @agent(name, "BOOK {kind} {time} {time}") == "OK ready booked {kind} at={time}:00"
  }
}

test "a booking gets the first time in its window that's clear, and in which its agent is spare" {
  var desk = new_desk()
  expect desk.agent("amr", "BOOK prayer 12:05 12:45") == "OK ready booked prayer at=12:05:00"
  expect desk.agent("amr", "BOOK meal 12:00 14:00") == "OK ready booked meal at=12:15:00"
  expect desk.status("amr") == "ready booked prayer at=12:05:00"
  expect desk.agent("dina", "BOOK prayer 12:05 12:45") == "OK ready booked prayer at=12:45:00"
  for _ in 0..2 {
    expect desk.agent("dina", "BOOK meal 12:00 14:00") == "OK ready booked meal at=12:55:00"
  }

  hers = "12:45:00 dina prayer\n12:55:00 dina meal"
  expect desk.leader("PLAN") == "OK 4\n12:05:00 amr prayer\n12:15:00 amr meal\n{hers}"
  expect desk.agent("dina", "PLAN") == "OK 2\n{hers}"
}

test "a booked meal counts as an absence, and its agent's new breaks keep clear of it" {
  var desk = new_desk()
  desk.book("amr", [("meal", "10:00")])
  expect desk.agent("dina", "BOOK rest 09:50 10:20") == "ERR no_room"
  expect desk.agent("dina", "BOOK prayer 10:05 10:25") == "OK ready booked prayer at=10:25:00"
  expect desk.agent("amr", "REQUEST prayer") == "OK break prayer until=09:10:00"
  expect desk.agent("amr", "BOOK rest 11:00 11:00") == "ERR on_break"

  desk.wait(10m)
  for line in ["BACK", "REQUEST meal"] {
    expect desk.agent("amr", line) == "OK ready booked meal at=10:00:00"
  }

  desk.wait(45m)
  expect desk.agent("amr", "REQUEST prayer") == "ERR has_booking"
  expect desk.agent("amr", "BOOK prayer now 11:00") == "OK ready booked prayer at=10:35:00"
}

test "a rest waits for the prayer that it would run into, and starts at BACK" {
  var desk = new_desk()
  desk.book("amr", [("rest", "09:10"), ("prayer", "09:20")])
  desk.wait(10m)
  expect desk.agent("amr", "STATUS") == "OK ready booked rest at=09:10:00"
  desk.wait(10m)
  expect desk.status("amr") == "break prayer until=09:30:00"
  desk.wait(10m)
  expect desk.agent("amr", "BACK") == "OK break rest until=09:45:00"
}

test "a meal that a late prayer holds up is expected straight after it" {
  var desk = new_desk()
  desk.book("amr", [("prayer", "09:10"), ("meal", "09:20")])
  desk.wait(5m)
  _ = desk.agent("amr", "STATE call")
  desk.wait(10m)
  expect desk.agent("amr", "STATE ready") == "OK break prayer until=09:25:00"
  expect desk.agent("dina", "REQUEST rest")
    == "OK ready offered rest at=09:55:00 accept_by=09:17:00"
  desk.wait(10m)
  expect desk.agent("amr", "BACK") == "OK break meal until=09:55:00"
}

test "a leader recalls the earliest rest, and only brings forward what's within its longest wait" {
  var desk = new_desk()
  desk.book("amr", [("meal", "09:50"), ("rest", "11:00"), ("prayer", "12:05"), ("rest", "14:00")])
  expect desk.leader("OVERRIDE on") == "OK"
  expect desk.agent("amr", "BOOK rest 15:00 15:00") == "ERR override"
  for line in ["RECALL amr", "GRANT amr prayer"] { expect desk.leader(line) == "OK" }
  expect desk.status("amr") == "break prayer until=09:10:00"
  expect desk.leader("RECALL amr") == "ERR protected"

  desk.wait(10m)
  _ = desk.agent("amr", "BACK")
  expect desk.leader("GRANT amr meal") == "OK"
  expect desk.status("amr") == "break meal until=09:40:00"
  expect desk.agent("amr", "PLAN") == "OK 2\n12:05:00 amr prayer\n14:00:00 amr rest"
}

test "a lapsed offer can't be accepted whatever is booked, and plain CANCEL doesn't choose" {
  var desk = new_desk()
  _ = desk.agent("amr", "REQUEST meal")
  desk.book("dina", [("prayer", "12:05"), ("meal", "13:00")])
  expect desk.agent("dina", "REQUEST rest")
    == "OK ready offered rest at=09:30:00 accept_by=09:02:00"
  desk.wait(2m)
  for (line, reply) in [
    ("ACCEPT", "ERR no_offer"),
    ("CANCEL", "ERR several"),
    ("CANCEL meal 12:05", "ERR no_booking"),
    ("CANCEL prayer 12:05", "OK ready booked meal at=13:00:00"),
    ("CANCEL", "OK ready"),
  ] {
    expect desk.agent("dina", line) == reply
  }
}

test "BOOK has limits on its window and on the plan, which REQUEST doesn't have" {
  var desk = new_desk()
  desk.wait(each(0s, 29s))
  for window in ["08:59 09:30", "10:00 09:59", "10:00 14:01", "21:00 21:01"] {
    expect desk.agent("amr", "BOOK meal {window}") == "ERR bad_period"
  }

  expect desk.agent("amr", "BOOK meal 17:00") == "ERR args"
  expect desk.agent("amr", "BOOK meal now noon") == "ERR bad_time"
  expect desk.agent("amr", "BOOK meal 17:00 21:00") == "OK ready booked meal at=17:00:00"
  for hour in [10, 11, 12, 13, 14, 14] { desk.book("amr", [("rest", "{hour}:00")]) }
  expect desk.agent("amr", "BOOK prayer 15:00 15:00") == "ERR plan_full"
  expect desk.agent("amr", "REQUEST prayer") == "OK break prayer until=09:10:00"
}

test "every booking outlasts a short outage, and none outlasts the shift" {
  var desk = new_desk()
  desk.book("amr", [("rest", "09:12"), ("prayer", "09:15"), ("meal", "12:00")])
  desk.wait(10m)
  desk.restart_after(10m)
  expect desk.agent("amr", "STATUS") == "OK break prayer until=09:30:00"
  expect desk.agent("amr", "PLAN") == "OK 2\n09:12:00 amr rest\n12:00:00 amr meal"

  expect desk.agent("amr", "SIGNOUT") == "OK out"
  expect desk.agent("amr", "BOOK meal 12:00 12:00") == "ERR signed_out"
  expect desk.agent("amr", "SIGNIN") == "OK ready"
  expect desk.agent("amr", "PLAN") == "OK 0"
}
