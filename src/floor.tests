import ./desk { Desk }

test "a bilingual agent counts toward one language, and moves to where they're needed" {
  var desk = Desk {}
  for language in ["ar", "en"] {
    expect desk.leader("FORECAST {language} now 1 180") == "OK 1"
  }

  desk.sign_in("amr", "en,ar")
  expect desk.leader("FLOOR") == "OK 2\nar required=1 staffed=1\nen required=1 staffed=0"

  desk.sign_in("dina", "ar")
  expect desk.leader("FLOOR") == "OK 2\nar required=1 staffed=1\nen required=1 staffed=1"
  expect desk.leader("AGENTS") == "OK 2\namr en,ar counts=en ready\ndina ar counts=ar ready"
}

test "a spare agent counts toward their main language, even if it has no forecast" {
  var desk = Desk {}
  expect desk.leader("FORECAST en now 0 180") == "OK 0"
  desk.sign_in("amr", "de,en")
  expect desk.leader("FLOOR") == "OK 2\nde required=0 staffed=1\nen required=0 staffed=0"
}

test "the first language in the alphabet gets an agent, even if only a leader requires it" {
  var desk = Desk {}
  desk.sign_in("amr", "en,de")
  desk.forecast("en", "now", 1)
  for line in ["OVERRIDE on", "REQUIRE de 1"] { expect desk.leader(line) == "OK" }
  expect desk.leader("FLOOR") == "OK 2\nde required=1 staffed=1\nen required=1 staffed=0"
}

test "a meal or a prayer follows the break that holds it up, but a waiting rest holds up nothing" {
  now = Desk {}.now
  planned = [
    Booking { kind: :prayer, start: now + 1h },
    Booking { kind: :meal, start: now + 5m },
    Booking { kind: :rest, start: now - 9m },
    Booking { kind: :prayer, start: now - 5m },
  ]
  expect protected_absences(planned, now, Lengths {}, now)
    == [Span { from: 0, to: 10 }, Span { from: 5, to: 40 }, Span { from: 60, to: 70 }]
  expect protected_absences(planned, now + 25m, Lengths {}, now).map(span => span.to)
    == [35, 65, 75]
  expect protected_absences(planned, now, Lengths { meal: 40, prayer: 45 }, now)
    == [Span { from: 0, to: 45 }, Span { from: 5, to: 85 }, Span { from: 60, to: 130 }]
  expect rest_absences(planned, now) == [Span { from: 0, to: 15 }]
}
