// What the desk has confirmed survives a crash.
import server/scenarios { wait }
import ../main {
  book_prayer, receive, restart, restart_with_leader, send, sign_in, today_at, with_server,
}

with scenarios

test "an enrolled agent survives a power failure" {
  with_server(() => {
    expect send("leader", "ENROLL amr ar,en").starts_with("OK ")
    restart_with_leader()
    expect send("leader", "ENROLL amr ar") == "ERR exists an agent already has that name"
  })
}

test "a booked break survives a power failure, and the timer starts it" {
  with_server(() => {
    token = book_prayer()
    restart()
    expect send("again", "AGENT amr {token}").starts_with("OK ready booked prayer ")
    wait(1m)
    expect receive("again") == "NOW break prayer until={today_at("11:11")}"
  })
}

test "a declined offer is remembered through a power failure, but not into the next shift" {
  with_server(() => {
    _ = sign_in("amr", "ar")
    token = sign_in("dina", "ar")
    expect send("leader", "FORECAST ar now 2 180") == "OK 1"
    prayer = today_at("14:05")
    (book, booked) = ("BOOK prayer {prayer} {prayer}", "OK ready booked prayer at={prayer}")
    expect send("dina", book) == booked
    expect send("amr", "REQUEST rest").starts_with("OK break rest ")
    expect send("dina", "REQUEST rest").starts_with("OK ready offered rest at={today_at("11:15")} ")
    expect send("dina", "CANCEL") == booked

    restart(outage: 1m)
    expect send("again", "AGENT dina {token}") == booked
    expect send("again", "CANCEL").starts_with("ERR several ")
    for (line, reply) in [
      ("SIGNOUT", "OK out"),
      ("SIGNIN", "OK ready"),
      (book[..], booked[..]),
      ("CANCEL", "OK ready"),
      ("PLAN", "OK 0"),
    ] {
      expect send("again", line) == reply
    }
  })
}

test "whatever fails, a meal that was granted is still running" {
  with_server(() => {
    token = sign_in("amr", "ar")
    reply = simulate(() => send("amr", "REQUEST meal"))

    status = send("again", "AGENT amr {token}")
    if reply.starts_with("OK ") { expect status == reply }
    expect status == "OK ready"
      or status.starts_with("OK break meal ")
      or status.starts_with("OK ready\nNOW break meal ")  // It was still being saved.
  })
}

test "whatever fails, a BOOK loses no booking, and one that's confirmed is kept" {
  with_server(() => {
    _ = sign_in("amr", "ar")
    (rest, meal) = (today_at("12:00"), today_at("13:00"))
    expect send("amr", "BOOK meal {meal} {meal}") == "OK ready booked meal at={meal}"
    reply = simulate(() => send("amr", "BOOK rest {rest} {rest}"))
    restart_with_leader()

    plan = send("leader", "PLAN")
    expect plan == "OK 2\n{rest} amr rest\n{meal} amr meal"
      or (not reply.starts_with("OK ") and plan == "OK 1\n{meal} amr meal")
  })
}

test "whatever fails, what a leader was told is done stays done" {
  with_server(() => {
    _ = sign_in("amr", "ar")
    expect send("leader", "OVERRIDE on") == "OK"
    reply = simulate(() => send("leader", "REQUIRE ar 2"))
    restart_with_leader()

    expect send("leader", "OVERRIDE") == "OK on"
    staffing = send("leader", "FLOOR")
    expect staffing == "OK 1\nar required=2 staffed=1"
      or (reply != "OK" and staffing == "OK 1\nar required=0 staffed=1")
  })
}

test "whatever fails, a length is saved along with the running meal's extra time" {
  with_server(() => {
    token = sign_in("amr", "ar")
    expect send("amr", "REQUEST meal") == "OK break meal until={today_at("11:30")}"
    reply = simulate(() => send("leader", "LENGTH meal 45"))
    restart_with_leader()

    minutes = send("leader", "LENGTH").lines()[1].trim_prefix("meal minutes=")
    expect minutes == "45" or (reply != "OK" and minutes == "30")
    expect send("again", "AGENT amr {token}") == "OK break meal until={today_at("11:{minutes}")}"
  })
}
