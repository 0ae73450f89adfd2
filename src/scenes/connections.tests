// What ends a connection, and the limits on connections and commands.
import random
import server/scenarios { checkpoint, close, send_sigterm, wait, write_bytes }
import ../main { enroll, receive, send, sign_in, today_at, with_server }

with scenarios

test "a stranger is disconnected, and their later lines aren't run" {
  with_server(() => {
    for (line, error) in [("LEADER guess", "denied"), ("ENROLL amr ar", "unknown")] {
      reply = write_bytes(error, "{line}\nENROLL amr ar\n", 1s)
      expect reply.bytes().starts_with("ERR {error} ") and reply.is_closed()
    }

    expect send("leader", "ENROLL amr ar").starts_with("OK ")
  })
}

test "a leader's typo doesn't end the connection, but a terminal's does" {
  with_server(() => {
    token = enroll("amr", "ar")
    lines: [[u8]; 6] = ["FLOR".bytes, "floor".bytes, [], " \r".bytes, "LEADER".bytes, [0xff]]
    unknown = "ERR unknown that isn't a command that you can send\n"
    for i, line in lines {
      reply = write_bytes("leader", concat([line, "\n"]), 1s)
      expect reply.bytes().utf8_lossy() == unknown and not reply.is_closed()

      expect send("amr{i}", "AGENT amr {token}") == "OK out"
      for connection in ["amr{i}", "stranger{i}"] {
        last = write_bytes(connection, concat([line, "\n"]), 1s)
        expect last.bytes().utf8_lossy() == unknown and last.is_closed()
      }
    }

    expect send("leader", "FLOOR") == "OK 0"
  })
}

test "a line that's too long ends the connection" {
  with_server(() => {
    reply = write_bytes("leader", "x".repeat(3_000), 1s)
    expect reply.bytes().starts_with("ERR too_long ") and reply.is_closed()
  })
}

test "a terminal that floods the desk is held off for a while, and others aren't" {
  with_server(() => {
    for name in ["amr", "dina"] { _ = sign_in(name, "ar") }
    replies = send("amr", List.filled(120, "STATUS").join("\n")).lines()
    expect replies[118] == "OK ready" and replies[119].starts_with("ERR slow_down ")
    expect send("dina", "STATUS") == "OK ready"
    wait(2m)
    expect send("amr", "STATUS") == "OK ready"
  })
}

test "one agent's token can't take all of the desk's connections" {
  with_server(() => {
    token = enroll("amr", "ar")
    for i in 0..8 { expect send("amr{i}", "AGENT amr {token}") == "OK out" }
    reply = write_bytes("ninth", "AGENT amr {token}\n", 1s)
    expect reply.bytes().starts_with("ERR busy ") and reply.is_closed()
    expect send("amr0", "SIGNIN") == "OK ready"
  })
}

test "a terminal is only refused a connection while its own token has eight" {
  var rng = random.new(u64(each(0..3)))
  with_server(() => {
    names = ["amr", "dina"]
    var tokens = names.map(name => enroll(name, "ar"))
    var open = List.filled(2, List<Text>()), refusals = 0
    for step in 0..120 {
      agent = rng.below(2)
      (name, connection) = (names[agent], "terminal{step}")
      match rng.below(30) {
        0 => {
          tokens[agent] = send("leader", "TOKEN {name}").trim_prefix("OK ")
          open[agent].clear()
        }
        1..=7 => if open[agent].pop() is some(latest) {
          close(latest)
          wait(100ms)
        }
        8..=12 => expect send(connection, "AGENT {name} guess").starts_with("ERR denied ")
        else => {
          reply = send(connection, "AGENT {name} {tokens[agent]}")
          if open[agent].size < 8 {
            expect reply == "OK out"
            open[agent].push(connection)
          } else {
            expect reply.starts_with("ERR busy ")
            refusals += 1
          }
        }
      }
    }

    expect refusals > 0
  })
}

test "a terminal that's quiet through an hour's meal stays connected, and an idle one doesn't" {
  with_server(() => {
    _ = sign_in("amr", "ar")
    expect send("dina", "AGENT dina {enroll("dina", "ar")}") == "OK out"
    expect send("amr", "REQUEST meal") == "OK break meal until={today_at("11:30")}"
    expect send("leader", "LENGTH meal 60") == "OK"
    expect receive("amr") == "NOW break meal until={today_at("12:00")}"

    wait(61m)
    expect write_bytes("dina", "", 1s).is_closed()
    expect send("amr", "BACK") == "OK ready"
  })
}

test "a shutdown doesn't wait for idle clients" {
  with_server(() => {
    _ = sign_in("amr", "ar")
    since = checkpoint()
    send_sigterm()
    expect since.exit_codes() == [0]
    expect checkpoint().at - since.at < 1_000
  })
}
