// Time spent waiting for a busy desk isn't silence.
import random
import tasks
import server/scenarios { checkpoint, close, main_host, set_disk_fault, wait, write_bytes }
import ../main {
  expect_nothing_lost, expect_omar_out_as_of_sign_in, expect_one_open_shift, floor_with_bookings,
  send, sign_in, today_at, with_server,
}

with scenarios

// Sends the bytes, and waits for a reply however long that takes.
fn await_reply(connection: Str, bytes: Str = "") -> Text {
  write_bytes(connection, bytes, 2h).bytes().utf8_lossy().trim_end()
}

// The desk runs the agent's STATUS, but freezes before it has been saved. Work takes no time in a
// scene, so this stands in for a busy desk.
fn hold_up_status(name: Str, duration: Duration) {
  set_disk_fault(:slow(1s))
  expect write_bytes(name, "STATUS\n", 100ms).bytes().is_empty()
  main_host().pause(duration)
  set_disk_fault(:ok)
}

test "agents whose commands wait six minutes, to be saved or to be read, stay signed in" {
  with_server(() => {
    _ = floor_with_bookings()
    hold_up_status("dina", 6m)
    expect await_reply("amr", "STATUS\n") == "OK ready booked prayer at={today_at("12:00")}"
    expect await_reply("dina") == "OK ready"

    wait(1m)
    expect_nothing_lost()
    expect_omar_out_as_of_sign_in()
  })
}

test "however the desk is held up, only a terminal that has stopped is signed out" {
  set_time_limit(120s)
  var rng = random.new(u64(each(0..16)))
  (lead, delay) = (1s * rng.below(290), 1s * (5 + rng.below([60, 600, 2_400][rng.below(3)])))
  pauses = List.filled_by(4, _ => 1s * rng.below(290))
  with_server(() => {
    token = floor_with_bookings()[1].1
    _ = sign_in("sara", "ar")
    soon = today_at("11:06")
    expect send("omar", "BOOK prayer {soon} {soon}") == "OK ready booked prayer at={soon}"

    end = checkpoint().at + (max(lead + delay, 5m) + 90s).ms()
    tasks.all(
      () => {
        wait(Duration.from_ms(end - checkpoint().at))
        expect_nothing_lost()
        expect_omar_out_as_of_sign_in()
        expect send("leader", "REPORT") == "OK 0"
      },
      () => {
        wait(lead)
        hold_up_status("sara", delay)
        expect await_reply("sara") == "OK ready"
        while checkpoint().at < end {
          wait(pauses[0])
          expect await_reply("sara", "STATUS\n") == "OK ready"
        }
      },
      // The command that waits may be one that's rejected, or come on a new connection.
      () => while checkpoint().at < end {
        expect await_reply("amr", "STATUS\n").starts_with("OK ready booked prayer ")
        wait(pauses[1] / 2)
        expect await_reply("amr", "STATE wrap\n").starts_with("ERR order ")
        wait(pauses[2] / 2)
      },
      () => while checkpoint().at < end {
        for line in ["AGENT dina {token}\n", "STATUS\n"] {
          expect await_reply("again", line) == "OK ready"
        }

        close("again")
        wait(pauses[3])
      },
    )
  })
}

test "once a command has had its late reply, five minutes of silence end the shift as of it" {
  with_server(() => {
    _ = sign_in("amr", "ar")
    wait(1m)
    hold_up_status("amr", 6m)
    expect await_reply("amr") == "OK ready"

    (silence, is_out) = each((298s, false), (5m, true))
    wait(silence)
    expect send("amr", "STATUS") == if is_out { "NOW out\nOK out" } else { "OK ready" }
    expect send("amr", "TIMES").contains(" total=60 ") == is_out
  })
}

test "silence counts from a late answer to a greeting, though no command came with it" {
  with_server(() => {
    _ = sign_in("amr", "ar")
    token = sign_in("dina", "ar")
    expect send("leader", "FORECAST ar now 2 180") == "OK 1"
    hold_up_status("amr", 6m)
    wait(30s)
    expect await_reply("again", "AGENT dina {token}\n") == "OK ready"

    wait(2m)
    expect send("again", "STATUS") == "OK ready"
    expect_one_open_shift("dina")
  })
}
