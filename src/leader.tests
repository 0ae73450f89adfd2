import ./desk { Desk }

test "a leader keeps the roster, and a removed agent's timesheets remain" {
  var desk = Desk {}
  desk.sign_in("dina", "ar")
  expect desk.leader("ENROLL amr ar").starts_with("OK ")
  expect desk.leader("SPEAKS amr en,ar") == "OK"
  expect desk.leader("AGENTS") == "OK 2\namr en,ar counts= out\ndina ar counts=ar ready"
  expect desk.leader("TIMES amr") == "OK 0"

  desk.wait(1m)
  expect desk.leader("REMOVE dina") == "OK"
  expect desk.leader("AGENTS").starts_with("OK 1\namr ")
  expect desk.leader("TIMES dina").starts_with("OK 1\n09:00:00 09:01:00 total=60 ")
}

test "a leader is told why a request is rejected" {
  var desk = Desk {}
  many_languages = List.filled_by(33, i => "l{i}").join(",")
  for (line, rejection) in [
    ("", "unknown"),
    ("SIGNIN", "unknown"),
    ("ENROLL amr", "args"),
    ("ENROLL Amr ar", "bad_name"),
    ("ENROLL amr ar,", "bad_name"),
    ("ENROLL amr ar,en,ar", "bad_languages"),
    ("SPEAKS amr ar", "missing"),
    ("TOKEN amr", "missing"),
    ("REMOVE amr", "missing"),
    ("TIMES amr", "missing"),
  ] {
    expect desk.leader(line) == "ERR {rejection}"
  }

  expect desk.leader("ENROLL amr {many_languages}") == "ERR bad_languages"
}
