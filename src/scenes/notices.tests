// The NOW lines that tell a terminal of a change in its status.
import server/scenarios { close, set_disk_fault, wait, write_bytes }
import ../main {
  receive, reconnect_leader, restart, restart_with_leader, send, sign_in, today_at, with_server,
}

with scenarios

test "a terminal is told when its rest is recalled, and only then" {
  with_server(() => {
    for name in ["amr", "dina"] { _ = sign_in(name, "ar") }
    expect send("leader", "FORECAST ar now 1 180") == "OK 1"
    expect send("amr", "REQUEST rest") == "OK break rest until={today_at("11:15")}"
    expect send("dina", "STATE call") == "OK call"
    expect receive("amr") == ""

    expect send("dina", "SIGNOUT") == "OK out"
    expect receive("amr") == "NOW break rest until={today_at("11:02")} recalled"
  })
}

test "a terminal that's quiet during a rest still hears that it's recalled" {
  with_server(() => {
    _ = sign_in("amr", "ar")
    expect send("amr", "REQUEST rest").starts_with("OK break rest ")
    wait(7m)
    expect send("leader", "FORECAST ar now 1 180") == "OK 1"
    expect receive("amr") == "NOW break rest until={today_at("11:09")} recalled"
  })
}

test "a terminal is told when its rest is given back, even after a restart" {
  with_server(() => {
    token = sign_in("amr", "ar")
    expect send("amr", "REQUEST rest") == "OK break rest until={today_at("11:15")}"
    expect send("leader", "FORECAST ar now 1 180") == "OK 1"
    restart()

    expect send("again", "AGENT amr {token}") == "OK break rest until={today_at("11:02")} recalled"
    reconnect_leader()
    expect send("leader", "UNFORECAST ar now") == "OK"
    expect receive("again") == "NOW break rest until={today_at("11:15")}"
  })
}

test "a terminal is told of its prayer's extra time, which a restart doesn't let it have twice" {
  with_server(() => {
    token = sign_in("amr", "ar")
    expect send("amr", "REQUEST prayer") == "OK break prayer until={today_at("11:10")}"
    wait(12m)
    expect send("leader", "LENGTH prayer 45") == "OK"
    expect receive("amr") == "NOW break prayer until={today_at("11:45")}"

    restart_with_leader()
    expect send("again", "AGENT amr {token}") == "OK break prayer until={today_at("11:45")}"
    expect send("leader", "LENGTH prayer 45") == "OK"
    expect receive("again") == ""
  })
}

test "NOW follows a reply that isn't the status, and every booking survives a power failure" {
  with_server(() => {
    _ = sign_in("amr", "ar")
    (prayer, meal) = (today_at("12:05"), today_at("12:15"))
    expect send("amr", "BOOK prayer {prayer} {today_at("12:45")}")
      == "OK ready booked prayer at={prayer}"
    expect send("amr", "BOOK meal {today_at("12:00")} {today_at("14:00")}")
      == "OK ready booked meal at={meal}\nNOW ready booked prayer at={prayer}"

    restart_with_leader()
    expect send("leader", "PLAN") == "OK 2\n{prayer} amr prayer\n{meal} amr meal"
  })
}

test "a terminal that reconnects while its request is being saved is told the outcome" {
  with_server(() => {
    token = sign_in("amr", "ar")
    set_disk_fault(:slow(1s))
    expect write_bytes("amr", "REQUEST meal\n", 100ms).bytes().is_empty()
    close("amr")

    expect send("again", "AGENT amr {token}") == "OK ready"
    expect receive("again") == "NOW break meal until={today_at("11:30")}"
  })
}
