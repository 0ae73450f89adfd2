import ./desk { arabic_desk, new_desk }

test "a silent terminal is signed out as of when it was last heard, but not during a break" {
  var desk = arabic_desk(["amr", "dina", "omar"], 1)
  _ = desk.agent("dina", "REQUEST meal")
  _ = desk.agent("omar", "REQUEST rest")
  desk.wait(1m)
  desk.wait(33m, silent: ["amr", "dina"])
  expect desk.leader("TIMES amr").starts_with("OK 1\n09:00:00 09:01:00 total=60 ready=60 ")
  expect desk.agent("omar", "STATUS") == "OK break rest until=09:08:00 recalled"
  expect desk.leader("TIMES dina").starts_with("OK 1\n09:00:00 open ")

  desk.wait(1m, silent: ["dina"])
  expect desk.leader("TIMES dina").starts_with("OK 1\n09:00:00 09:30:00 total=1800 ")
}

test "it takes five whole minutes of silence to lose a booked meal" {
  var desk = arabic_desk(["amr"], 0)
  for line in ["STATE call", "REQUEST meal"] { _ = desk.agent("amr", line) }
  (silence, reply) = each((299s, "OK call booked meal at=09:00:00"), (300s, "OK out"))
  desk.wait(silence, silent: ["amr"])
  expect desk.agent("amr", "STATUS") == reply
}

test "a night when the desk was off isn't counted, even if the terminal is heard before the timer" {
  var desk = arabic_desk(["amr"], 1)
  desk.now += 12h
  expect desk.agent("amr", "SIGNIN") == "OK ready"
  expect desk.leader("TIMES amr").starts_with("OK 2\n09:00:00 09:00:00 total=0 ")
}

test "a dead terminal stops counting as staff though the clock is set back" {
  var desk = new_desk()
  desk.forecast("ar", "07:00", 1)
  desk.now -= 1h
  desk.wait(5m, silent: ["amr"])
  expect desk.status("amr") == "ready"
  desk.wait(1m, silent: ["amr"])
  expect desk.agent("dina", "REQUEST rest") == "ERR no_room"
  expect desk.status("amr") == "out"
}
