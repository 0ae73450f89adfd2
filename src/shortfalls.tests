import ./desk { arabic_desk, new_desk }

test "the report has each stretch in which a language was short" {
  var desk = arabic_desk(["amr", "dina"], 2)
  expect desk.leader("REPORT") == "OK 0"
  desk.forecast("ar", "09:30", 3)
  _ = desk.agent("amr", "REQUEST prayer")
  desk.wait(11m + 5s)
  _ = desk.agent("amr", "BACK")
  desk.wait(30m)
  for line in ["OVERRIDE on", "REQUIRE ar 4"] { expect desk.leader(line) == "OK" }

  expect desk.leader("REPORT") == """
    OK 3
    09:00:00 09:11:05 ar seconds=665 required=2 staffed=1 on_break=1 override=off
    09:30:00 09:41:05 ar seconds=665 required=3 staffed=2 on_break=0 override=off
    09:41:05 open ar seconds=0 required=4 staffed=2 on_break=0 override=on
    """
}

test "a report has the shortfalls that overlap its period, and its days are Cairo's" {
  var desk = arabic_desk([], 0)
  desk.forecast("ar", "23:50", 1)
  desk.wait(15h + 10m)
  for is_over in [false, true] {
    if is_over { desk.sign_in("amr", "ar") }
    for (period, reply) in [
      ("2027-01-06", "OK 0"),
      ("2027-01-07", "OK 1"),
      ("2027-01-08", "OK 1"),
      ("", "OK 1"),
      ("2027-01-09", "OK 0"),
      ("9999-12-31", "ERR bad_period"),
      ("today", "ERR bad_period"),
      ("2027-01-07T21:00:00Z 2027-01-07T21:50:00Z", "OK 0"),
      ("2027-01-07T21:55:00Z 2027-01-07T21:56:00Z", "OK 1"),
      ("2027-01-07T21:56:00Z 2027-01-07T21:55:00Z", "ERR bad_period"),
    ] {
      expect desk.leader("REPORT {period}").lines()[0] == reply
    }
  }
}

test "a shortfall that crosses midnight is listed whole under both days" {
  var desk = new_desk()
  desk.forecast("ar", "23:50", 3)
  expect desk.leader("FORECAST ar 2027-01-08T00:10:00+02:00 2 180") == "OK 1"
  desk.wait(15h + 30m)

  row = "23:50:00 2027-01-08T00:10:00 ar seconds=1200 required=3 staffed=2 on_break=0 override=off"
  for day in ["2027-01-07", "2027-01-08"] { expect desk.leader("REPORT {day}") == "OK 1\n{row}" }
}

test "the oldest shortfalls make room, and a report that's too long is refused" {
  var shortfalls = Shortfalls(), now = Moment.epoch()
  for required in 1..=6 {
    now += 1s
    gap = Gap { required, staffed: 0, on_break: 0, is_overridden: false }
    shortfalls.record(Map.of_pairs([("ar", gap)]), now, keep: 2)
  }

  expect shortfalls.during(Moment.epoch(), now + 1s, now, limit: 3).map(found => found.gap.required)
    == [4, 5, 6]
  expect shortfalls.during(Moment.epoch(), now + 1s, now, limit: 2) fails :long_report
}

test "a report can have 10,000 rows" {
  var desk = arabic_desk([], 0)
  expect desk.leader("OVERRIDE on") == "OK"
  for required in 1..=10_000 {
    expect desk.leader("REQUIRE ar {required}") == "OK"
    desk.wait(1s)
  }

  expect desk.leader("REPORT").lines().size == 10_001
  expect desk.leader("REQUIRE ar 1") == "OK"
  expect desk.leader("REPORT") == "ERR long_report"
}

test "a shortfall counts only its own speakers' breaks, and ends when override mode begins" {
  var desk = arabic_desk([], 1)
  desk.sign_in("dina", "en")
  _ = desk.agent("dina", "REQUEST meal")
  desk.wait(1m)
  expect desk.leader("OVERRIDE on") == "OK"

  expect desk.leader("REPORT now 2027-01-08T00:00:00Z")
    == "OK 1\n09:01:00 open ar seconds=0 required=1 staffed=0 on_break=0 override=on"
}
