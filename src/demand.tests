import ./desk { Desk, arabic_desk }

test "a forecast holds until the next one, whatever order they came in" {
  var desk = Desk {}
  expect desk.leader("FORECAST ar 2027-01-07T08:00:00Z 200 180 95 10") == "OK 16"
  expect desk.leader("FORECAST ar 09:30 200 180") == "OK 14"
  expect desk.leader("FORECAST ar-eg now 1 180") == "OK 1"

  expect desk.state.demand.languages() == ["ar", "ar-eg"]
  for (later, required) in [(0s, 0), (30m - 1s, 0), (30m, 14), (1h, 16), (900h, 16)] {
    expect desk.state.demand.required("ar", desk.now + later) == required
  }

  expect desk.leader("FORECASTS ar") == """
    OK 2
    09:30:00 calls=200 handle=180 target=80/20 required=14
    10:00:00 calls=200 handle=180 target=95/10 required=16
    """
}

test "a forecast can be replaced or taken back" {
  var desk = Desk {}
  expect desk.leader("FORECAST ar now 10 180") == "OK 2"
  desk.wait(90s)
  expect desk.leader("FORECAST ar now 1 180") == "OK 1"
  expect desk.leader("FORECAST ar now 20 180") == "OK 3"
  expect desk.leader("FORECASTS ar") == """
    OK 2
    09:00:00 calls=10 handle=180 target=80/20 required=2
    09:01:00 calls=20 handle=180 target=80/20 required=3
    """
  expect desk.leader("UNFORECAST ar 09:00") == "OK"
  expect desk.leader("UNFORECAST ar 09:00") == "ERR no_forecast"
  expect desk.leader("UNFORECAST ar 09:01") == "OK"
  expect desk.state.demand.languages().is_empty()
}

test "a forecast's numbers and time are checked" {
  var desk = Desk {}
  for numbers in [
    "-1 180",
    "100001 180",
    "1 0",
    "1 7201",
    "1 1 100 20",
    "1 1 0 20",
    "1 1 80 3601",
    "99999999999999999999 1",
  ] {
    expect desk.leader("FORECAST ar now {numbers}") == "ERR bad_number"
  }

  for start in [
    "09:00", "2027-01-07T09:00:00", "2027-01-07T09:00:30Z", "2027-02-30T09:00:00Z",
    "0000-01-01T00:00:00Z",
  ] {
    expect desk.leader_verbatim("FORECAST ar {start} 1 1") == "ERR bad_time"
  }

  expect desk.leader("FORECAST ar 9999-12-31T23:59:00Z 1 1") == "OK 1"
  expect desk.leader("FORECASTS ar").starts_with("OK 1\n9999-12-31T23:59:00+00:00 ")
}

test "there's room for 32 languages, with 3,000 forecasts each" {
  var desk = Desk {}
  for i in 0..32 { expect desk.leader("FORECAST l{i} now 1 180") == "OK 1" }
  expect desk.leader("FORECAST l32 now 1 180") == "ERR languages_full"
  expect desk.leader("OVERRIDE on") == "OK"
  expect desk.leader("REQUIRE l32 1") == "ERR languages_full"

  for i in 1..3_000 {
    desk.state.demand.set_forecast("l0", desk.now + 15m * i, Forecast(1, 1, Target {}), desk.now)
  }

  expect desk.leader("FORECAST l0 2030-01-01T00:00:00Z 1 180") == "ERR forecasts_full"
  expect desk.leader("FORECAST l0 now 10 180") == "OK 2"
}

test "taking back a mistaken forecast brings back the one before it" {
  var desk = arabic_desk(["amr", "dina"], 2)
  desk.wait(5m)
  desk.forecast("ar", "now", 3)
  expect desk.leader("UNFORECAST ar now") == "OK"
  expect desk.agent("amr", "REQUEST rest") == "ERR no_room"
  expect desk.leader("FLOOR") == "OK 1\nar required=2 staffed=2"
}

test "the latest 100 forecasts that are over are kept, and don't count toward the 3,000" {
  var desk = Desk {}
  for i in -150..2_999 {
    desk.state.demand.set_forecast("ar", desk.now + 1m * i, Forecast(1, 1, Target {}), desk.now)
  }

  expect desk.leader("FORECAST ar 2030-01-01T00:00:00Z 1 180") == "OK 1"
  expect desk.leader("FORECAST ar 2031-01-01T00:00:00Z 1 180") == "ERR forecasts_full"
  expect desk.leader("FORECASTS ar").starts_with("OK 3100\n07:20:00 ")
}
