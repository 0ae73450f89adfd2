// What the desk does as time passes, or as its clock jumps.
import server/scenarios { move_clock, wait }
import ../main { book_prayer, restart, send, sign_in, today_at, with_server }

with scenarios

test "the timer signs out a terminal that has gone silent" {
  with_server(() => {
    _ = sign_in("amr", "ar")
    wait(4m)
    expect send("leader", "AGENTS") == "OK 1\namr ar counts=ar ready"
    wait(2m)
    expect send("leader", "AGENTS") == "OK 1\namr ar counts= out"
  })
}

test "a break starts on the minute, whenever the desk was started" {
  with_server(() => {
    token = book_prayer()
    wait(25s)
    restart()
    wait(36s)
    expect send("again", "AGENT amr {token}") == "OK break prayer until={today_at("11:11")}"
  })
}

test "the seconds that are reported add up, though commands come between whole seconds" {
  with_server(() => {
    _ = sign_in("amr", "ar")
    for line in ["STATE call", "STATE wrap", "STATE ready", "REQUEST prayer", "BACK"] {
      wait(600ms)
      expect send("amr", line).starts_with("OK ")
    }

    for line in ["OVERRIDE on", "GRANT amr meal"] { expect send("leader", line) == "OK" }
    wait(2s)

    seconds = send("leader", "TIMES amr").words().filter_map(word => word.cut('=').1?.to_int())
    expect seconds.size == 7 and seconds[0] > 0 and seconds[0] == seconds[1..].sum()
  })
}

test "a prayer is granted after the clock has been set back during a colleague's rest" {
  with_server(() => {
    for name in ["amr", "dina"] { _ = sign_in(name, "ar") }
    expect send("amr", "REQUEST rest").starts_with("OK break rest ")
    move_clock(-each(5m, 24h * 365))
    wait(1m)
    expect send("dina", "REQUEST prayer").starts_with("OK break prayer ")
  })
}

test "a clock that jumps ahead isn't taken for a busy desk" {
  with_server(() => {
    _ = sign_in("amr", "ar")
    move_clock(5m)
    expect send("amr", "STATUS") == "OK out"
  })
}
