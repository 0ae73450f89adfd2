// A leader's LENGTH, and how it bears on the breaks that are planned or running.
import ./desk { Desk, arabic_desk, new_desk }

const usual_lengths: Str = "OK 3\nmeal minutes=30\nprayer minutes=10\nrest minutes=15"

fn Desk.set_length(edit self, kind: Str, minutes: Int) {
  expect @leader("LENGTH {kind} {minutes}") == "OK"
}

test "a leader can set any length in the kind's range, in either mode" {
  var desk = new_desk()
  expect desk.leader(each("OVERRIDE off", "OVERRIDE on")) == "OK"
  expect desk.leader("LENGTH") == usual_lengths

  (kind, usual) = each(("meal", 30), ("prayer", 10))
  for minutes in reverse usual..61 {
    desk.set_length(kind, minutes)
    expect desk.leader("LENGTH") == usual_lengths.replace("={usual}", "={minutes}")
  }
}

test "a length that's refused changes nothing" {
  var desk = new_desk()
  for arguments in [
    "prayer 9",
    "prayer 61",
    "meal 29",
    "meal 61",
    "meal x",
    "meal -45",
    "meal +45",
    "meal 45.0",
    "meal 99999999999999999999",
  ] {
    expect desk.leader("LENGTH {arguments}") == "ERR bad_number"
  }

  for arguments in ["rest 20", "rest 15", "rest x", "nap 20", "meal", "meal 45 45"] {
    expect desk.leader("LENGTH {arguments}") == "ERR args"
  }

  for line in ["LENGTH", "LENGTH prayer 45"] { expect desk.agent("amr", line) == "ERR unknown" }
  expect desk.leader("LENGTH") == usual_lengths
}

test "a colleague's meal is booked for after the whole of a long prayer" {
  var desk = new_desk()
  desk.set_length("prayer", 45)
  expect desk.agent("amr", "BOOK prayer 12:00 12:00") == "OK ready booked prayer at=12:00:00"
  expect desk.agent("dina", "BOOK meal 12:00 14:00") == "OK ready booked meal at=12:45:00"
  desk.wait(3h)
  expect desk.status("amr") == "break prayer until=12:45:00"
}

test "bookings that come to overlap keep their times, and are expected one after the other" {
  var desk = new_desk()
  desk.book("amr", [("prayer", "12:00"), ("meal", "12:10")])
  desk.set_length("prayer", 45)
  expect desk.leader("PLAN") == "OK 2\n12:00:00 amr prayer\n12:10:00 amr meal"
  expect desk.agent("dina", "BOOK rest 12:00 14:00") == "OK ready booked rest at=13:15:00"

  desk.wait(3h)
  expect desk.status("amr") == "break prayer until=12:45:00"
  desk.wait(45m)
  expect desk.agent("amr", "BACK") == "OK break meal until=13:15:00"
}

test "all of a long prayer keeps clear of its agent's meal" {
  var desk = new_desk()
  desk.book("amr", [("meal", "09:30")])
  desk.set_length("prayer", 45)
  expect desk.agent("amr", "REQUEST prayer") == "ERR has_booking"
  expect desk.agent("amr", "BOOK prayer now 11:00") == "OK ready booked prayer at=10:00:00"
}

test "a length lasts until it's set again" {
  var desk = new_desk()
  desk.set_length("meal", 60)
  expect desk.agent("amr", "REQUEST meal") == "OK break meal until=10:00:00"
  desk.wait(1h)
  expect desk.agent("amr", "BACK") == "OK ready"
  desk.set_length("meal", 30)
  expect desk.agent("dina", "REQUEST meal") == "OK break meal until=10:30:00"
}

test "an offer keeps its time, and holds a slot of the new length" {
  var desk = new_desk()
  _ = desk.agent("amr", "REQUEST rest")
  _ = desk.agent("dina", "REQUEST prayer")
  desk.set_length("prayer", 45)
  expect desk.status("dina") == "ready offered prayer at=09:15:00 accept_by=09:02:00"
  expect desk.agent("amr", "BACK") == "OK ready"
  expect desk.agent("amr", "BOOK rest 09:15 11:00") == "OK ready booked rest at=10:00:00"

  _ = desk.agent("dina", "ACCEPT")
  desk.wait(15m)
  expect desk.status("dina") == "break prayer until=10:00:00"
}

test "a long prayer is still offered within 15 minutes" {
  var desk = new_desk()
  desk.set_length("prayer", 45)
  _ = desk.agent("amr", "REQUEST prayer")
  expect desk.agent("dina", "REQUEST prayer")
    == "OK ready offered prayer at=09:15:00 accept_by=09:02:00"
}

test "a booking that's over an hour ahead gets a shorter length, and others are planned around that" {
  var desk = new_desk()
  desk.set_length("prayer", 45)
  desk.book("amr", [("prayer", "10:01")])
  desk.wait(each(0s, 59s))
  desk.set_length("prayer", 10)
  expect desk.agent("dina", "BOOK rest 10:01 11:00") == "OK ready booked rest at=10:11:00"
  desk.wait(61m)
  expect desk.status("amr") == "break prayer until=10:11:00"
}

test "a prayer that a call holds up keeps its length" {
  var desk = new_desk()
  desk.set_length("prayer", 45)
  for name in ["amr", "dina"] { desk.book(name, [("prayer", "12:00")]) }
  desk.wait(2h + 58m)
  _ = desk.agent("amr", "STATE call")
  desk.wait(5m)
  desk.set_length("prayer", 10)
  desk.wait(1m)
  expect desk.agent("amr", "STATE ready") == "OK break prayer until=12:49:00"
}

test "a meal that's nearly due keeps the longest length that it has had" {
  var desk = new_desk()
  (first, later, end) =
    each((60, [30, 30], "13:00"), (45, [40, 30], "12:45"), (45, [30, 50], "12:50"))
  desk.set_length("meal", first)
  desk.book("amr", [("meal", "12:00")])
  desk.wait(2h + 59m)
  for minutes in later { desk.set_length("meal", minutes) }
  if each(false, true) { desk.set_length("meal", 30) }
  desk.wait(1m)
  expect desk.status("amr") == "break meal until={end}:00"
}

test "a prayer that's an hour ahead keeps its length through a restart, and no rest relies on it" {
  var desk = new_desk()
  desk.set_length("prayer", 45)
  desk.book("amr", [("prayer", "10:00")])
  desk.book("dina", [("prayer", "10:01")])
  desk.set_length("prayer", 10)
  desk.restart_after(1m)
  expect desk.agent("dina", "BOOK rest 10:00 12:00") == "OK ready booked rest at=10:45:00"

  desk.wait(1h)
  expect desk.status("amr") == "break prayer until=10:45:00"
  expect desk.status("dina") == "break prayer until=10:11:00"
}

// Amr has been offered a 60-minute meal for 09:10, and meals now last 30.
fn desk_with_long_offer() -> Desk {
  var desk = new_desk()
  _ = desk.agent("dina", "REQUEST prayer")
  desk.set_length("meal", 60)
  expect desk.agent("amr", "REQUEST meal") == "OK ready offered meal at=09:10:00 accept_by=09:02:00"
  desk.set_length("meal", 30)
  desk
}

test "an offer keeps its length through ACCEPT and GRANT" {
  var desk = desk_with_long_offer()
  is_accepted = each(true, false)
  if is_accepted {
    expect desk.agent("amr", "ACCEPT") == "OK ready booked meal at=09:10:00"
    desk.wait(5m)
  }

  for line in ["LENGTH meal 40", "OVERRIDE on", "GRANT amr meal"] {
    expect desk.leader(line) == "OK"
  }

  expect desk.status("amr") == "break meal until={if is_accepted { "10:05" } else { "10:00" }}:00"
}

test "GRANT keeps all of a longer meal clear of its agent's prayer" {
  var desk = new_desk()
  desk.book("amr", [("meal", "09:10"), ("prayer", "09:45")])
  for minutes in [60, 30] { desk.set_length("meal", minutes) }
  expect desk.leader("OVERRIDE on") == "OK"
  expect desk.leader("GRANT amr meal") == "ERR has_booking"
}

test "a length that was kept goes with its break, and doesn't pass to a new one at the same time" {
  var desk = desk_with_long_offer()
  for line in ["ACCEPT", "CANCEL meal 09:10"] { _ = desk.agent("amr", line) }
  for line in ["BOOK meal 09:10 09:10", "ACCEPT"] {
    expect desk.agent("amr", line) == "OK ready booked meal at=09:10:00"
  }

  desk.wait(10m)
  expect desk.status("amr") == "break meal until=09:40:00"
}

test "ACCEPT can be repeated after the length has been lowered" {
  var desk = new_desk()
  _ = desk.agent("dina", "REQUEST prayer")
  desk.set_length("meal", 60)
  for line in ["REQUEST meal", "ACCEPT"] { _ = desk.agent("amr", line) }
  desk.set_length("meal", 30)
  expect desk.agent("amr", "ACCEPT") == "OK ready booked meal at=09:10:00"
  desk.wait(10m)
  expect desk.agent("amr", "ACCEPT") == "OK break meal until=10:10:00"
}

test "a running prayer gets the extra time just once, even if its agent is late" {
  var desk = new_desk()
  expect desk.agent("amr", "REQUEST prayer") == "OK break prayer until=09:10:00"
  for delay in [12m, 8m] {
    desk.wait(delay)
    desk.set_length("prayer", 45)
    expect desk.status("amr") == "break prayer until=09:45:00"
  }

  expect desk.agent("dina", "REQUEST rest")
    == "OK ready offered rest at=09:45:00 accept_by=09:22:00"
}

test "the extra time counts from when the break really started" {
  var desk = arabic_desk(["amr"], 0)
  for line in ["STATE call", "REQUEST meal"] { _ = desk.agent("amr", line) }
  (call, end) = each((7m + 29s, "09:52:00"), (7m + 30s, "09:53:00"))
  desk.wait(call)
  _ = desk.agent("amr", "STATE ready")

  desk.wait(each(0s, 10m, 2h))
  desk.set_length("meal", 45)
  expect desk.status("amr") == "break meal until={end}"
}

test "no length cuts a running prayer short, and others are planned around its real end" {
  var desk = new_desk()
  desk.set_length("prayer", 45)
  _ = desk.agent("amr", "REQUEST prayer")
  for (minutes, end) in [(10, "09:45"), (30, "09:45"), (50, "09:50"), (10, "09:50")] {
    desk.set_length("prayer", minutes)
    expect desk.status("amr") == "break prayer until={end}:00"
  }

  expect desk.agent("dina", "BOOK rest now 11:00") == "OK ready booked rest at=09:50:00"
}

test "a length leaves running breaks of the other kinds alone" {
  var desk = new_desk()
  (running, set) = each(("meal", "prayer"), ("prayer", "meal"), ("rest", "meal"))
  reply = desk.agent("amr", "REQUEST {running}")
  desk.set_length(set, 60)
  expect desk.agent("amr", "STATUS") == reply
}

test "a rest is recalled if it relied on a colleague whose prayer is lengthened" {
  var desk = arabic_desk(["amr", "dina"], 0)
  desk.forecast("ar", "09:12", 1)
  start = each("09:00", "09:01")
  _ = desk.agent("amr", "BOOK prayer {start} {start}")
  expect desk.agent("dina", "REQUEST rest") == "OK break rest until=09:15:00"

  for minutes in [45, 10] {
    desk.set_length("prayer", minutes)
    expect desk.status("dina") == "break rest until=09:12:00 recalled"
  }
}

test "silence counts from a break's new end, unless it had already ended the shift" {
  var desk = new_desk()
  _ = desk.agent("amr", "REQUEST prayer")
  desk.wait(10m + 20s)
  _ = desk.agent("amr", "STATUS")
  (silence, status) = each((299s, "break prayer until=09:45:00"), (5m, "out"))
  desk.wait(silence, silent: ["amr"])
  desk.set_length("prayer", 45)
  expect desk.status("amr") == status

  desk.wait(34m, silent: ["amr"])
  expect desk.status("amr") == status
  desk.wait(1m, silent: ["amr"])
  expect desk.status("amr") == "out"
}
