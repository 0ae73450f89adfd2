// A short time in which the desk is stopped, or can't save, costs no shift.
import random
import tasks
import server/scenarios { becomes_true, close, move_clock, power_loss, set_disk_fault, start, wait }
import ../main {
  book_prayer, expect_nothing_lost, expect_omar_out_as_of_sign_in, floor_with_bookings, omars_row,
  receive, reconnect_leader, restart, second_leader_token, send, sign_in, today_at, with_server,
}

with scenarios

test "terminals that come back together after a short outage keep their shifts and bookings" {
  with_server(() => {
    terminals = [("amr", book_prayer()), ("dina", sign_in("dina", "ar"))]
    expect send("dina", "STATE call") == "OK call"
    restart(outage: 6m)

    replies = simulate(only: [], () => tasks.map(terminals, ((name, token)) => {
      send("{name}-again", "AGENT {name} {token}\nSTATUS")
    }))

    expect replies[0].lines() == [
      "OK ready booked prayer at={today_at("11:01")}",
      "OK break prayer until={today_at("11:16")}",
    ]
    expect replies[1] == "OK call\nOK call"
  })
}

test "an outage costs no shift though the disk is full when the desk starts" {
  with_server(() => {
    token = sign_in("amr", "ar")
    power_loss()
    wait(6m)
    set_disk_fault(:full)
    start([])
    wait(6m)
    reconnect_leader()
    expect send("leader", "OVERRIDE") == "OK off"

    set_disk_fault(:ok)
    wait(70s)  // The store is read-only until it next tries to copy its log.
    expect send("again", "AGENT amr {token}\nSTATUS") == "OK ready\nOK ready"
  })
}

test "whatever fails as the desk starts, a short outage costs no shift" {
  with_server(() => {
    token = sign_in("amr", "ar")
    power_loss()
    move_clock(6m)
    simulate(() => {
      start([])
      wait(1s)
    })

    wait(6s)
    expect send("again", "AGENT amr {token}\nSTATUS") == "OK ready\nOK ready"
  })
}

test "a break that falls due while the disk is full starts once there's room" {
  with_server(() => {
    _ = book_prayer()
    set_disk_fault(:full)
    wait(65s)
    expect receive("amr") == ""
    set_disk_fault(:ok)
    wait(6s)
    expect receive("amr") == "NOW break prayer until={today_at("11:11")}"
  })
}

// Sends STATUS on a new connection, and returns its reply.
fn reconnect(name: Str, token: Str) -> Text {
  lines = send("{name}-again", "AGENT {name} {token}\nSTATUS")
  close("{name}-again")
  lines.lines()[1]
}

test "six minutes in which the desk can't save cost no shift, but a dead terminal's" {
  with_server(() => {
    terminals = floor_with_bookings()
    set_disk_fault(:full)
    for _ in 0..18 {
      wait(20s)
      for (name, token) in terminals { expect reconnect(name, token).starts_with("ERR down ") }
    }

    set_disk_fault(:ok)
    wait(20s)
    expect terminals.map(((name, token)) => reconnect(name, token))
      == ["OK ready booked prayer at={today_at("12:00")}", "OK ready"]
    expect_nothing_lost()
    expect omars_row() == "omar ar counts= ready"

    wait(6m)
    expect_omar_out_as_of_sign_in()
  })
}

fn can_leader_save() -> Bool {
  replies = send("hany", "LEADER {second_leader_token}\nFORECAST en now 0 180")
  close("hany")
  replies == "OK hany\nOK 0"
}

test "whenever and however often saving fails, each time is an outage like any other" {
  set_time_limit(120s)
  var rng = random.new(u64(each(0..8)))
  with_server(() => {
    terminals = floor_with_bookings()
    for _ in 0..3 {
      wait(1s * rng.below(60))
      set_disk_fault(if rng.below(2) == 0 { :full } else { :error })
      for _ in 0..=rng.below([2, 8, 25][rng.below(3)]) {
        wait(1s * (30 + rng.below(30)))
        for (name, token) in terminals { expect reconnect(name, token).starts_with("ERR down ") }
      }

      // The first change that's saved may be the timer's, a leader's or a terminal's.
      set_disk_fault(:ok)
      match rng.below(3) {
        0 => wait(2m)
        1 => expect becomes_true(2m, can_leader_save)
        else => expect becomes_true(2m, () => reconnect("dina", terminals[1].1).starts_with("OK "))
      }

      for (name, token) in terminals { expect reconnect(name, token).starts_with("OK ready") }
      expect_nothing_lost()
    }

    wait(6m)
    expect_omar_out_as_of_sign_in()
  })
}

test "once it can save, the desk waits five minutes for those who were heard in the last 30" {
  with_server(() => {
    token = sign_in("amr", "ar")
    (outage, delay, reply) =
      each((28m, 290s, "OK ready"), (28m, 7m, "OK out"), (30m, 70s, "OK out"))
    set_disk_fault(:full)
    wait(outage)
    set_disk_fault(:ok)
    wait(delay)
    expect reconnect("amr", token) == reply
  })
}
