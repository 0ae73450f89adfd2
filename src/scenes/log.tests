// What the log says of leaders' commands.
import random
import server/scenarios { checkpoint }
import ../main {
  connect_leader, restart_with_leader, second_leader_token, send, sign_in, with_server,
}

with scenarios

test "the log says which leader did what in override mode, and leaves out what was rejected" {
  with_server(() => {
    _ = sign_in("amr", "ar")
    connect_leader("mona")
    expect send("hany", "LEADER {second_leader_token}") == "OK hany"

    for (name, line) in [
      ("mona", "OVERRIDE on"),
      ("hany", "REQUIRE ar 0"),
      ("mona", "GRANT amr rest"),
      ("hany", "RECALL amr"),
      ("hany", "OVERRIDE off"),
    ] {
      since = checkpoint()
      expect send(name, line) == "OK"
      expect since.log_lines() == ["the leader {name} sent \"{line}\""]
    }

    since = checkpoint()
    expect send("mona", "RECALL amr").starts_with("ERR no_override ")
    expect since.log_lines().is_empty()
  })
}

test "the log says which leader removed an agent, in either mode" {
  with_server(() => {
    _ = sign_in("amr", "ar")
    expect send("amr", "REQUEST prayer").starts_with("OK break prayer ")
    expect send("leader", each("OVERRIDE off", "OVERRIDE on")) == "OK"

    since = checkpoint()
    for line in ["FLOR", "floor", ""] { expect send("leader", line).starts_with("ERR unknown ") }
    expect send("leader", "REMOVE amr") == "OK"
    expect send("leader", "REMOVE amr").starts_with("ERR missing ")
    expect since.log_lines() == ["the leader mona sent \"REMOVE amr\""]
  })
}

test "lengths outlast override mode and a power failure, and the log says who set them" {
  with_server(() => {
    for line in ["LENGTH prayer 45", "OVERRIDE on", "LENGTH meal 60", "OVERRIDE off"] {
      since = checkpoint()
      expect send("leader", line) == "OK"
      expect since.log_lines() == ["the leader mona sent \"{line}\""]
    }

    restart_with_leader()
    since = checkpoint()
    expect send("leader", "LENGTH meal 29").starts_with("ERR bad_number ")
    expect send("leader", "LENGTH") == "OK 3\nmeal minutes=60\nprayer minutes=45\nrest minutes=15"
    expect since.log_lines().is_empty()
  })
}

test "a leader can't keep a command out of the log by padding it" {
  with_server(() => {
    _ = sign_in("amr", "ar")
    (spaces, zeros) = (" ".repeat(2_000), "0".repeat(2_000))
    since = checkpoint()
    for line in ["{spaces}REMOVE amr", "LENGTH{spaces}prayer 45", "LENGTH meal {zeros}45"] {
      expect send("leader", line) == "OK"
    }

    expect since.log_lines() == [
      `the leader mona sent "REMOVE amr"`,
      `the leader mona sent "LENGTH prayer 45"`,
      `the leader mona sent "LENGTH meal 45"`,
    ]
  })
}

// Fills the line up to its limit, with blanks around its words and zeros before its number.
fn padded(line: Str, edit rng: random.Rng) -> Text {
  var words = line.words().map(word => "{word}"), room = 2_048 - line.size
  has_number = line.starts_with("LENGTH") or line.starts_with("REQUIRE")
  while room > 0 {
    (at, size) = (rng.below(words.size), 1 + rng.below(room))
    (word, blanks) = (copy words[at], [" ", "\t"][rng.below(2)].repeat(size))
    words[at] = match rng.below(3) {
      0 if has_number and at == 2 => word.replace(word.trim(), "0".repeat(size) + word.trim())
      1 => word + blanks
      else => blanks + word
    }

    room -= size
  }

  words.join(" ")
}

test "each command that's logged is shown whole, however it's padded" {
  var rng = random.new(u64(each(0..20)))
  name = each("007", "0".repeat(32))
  with_server(() => {
    _ = sign_in(name, "ar")
    for line in [
      "OVERRIDE on",
      "REQUIRE {name} 0",
      "REQUIRE en {rng.below(2_000)}",
      "GRANT {name} rest",
      "RECALL {name}",
      "LENGTH meal {30 + rng.below(31)}",
      "LENGTH prayer {10 + rng.below(51)}",
      "OVERRIDE off",
      "REMOVE {name}",
    ] {
      since = checkpoint()
      expect send("leader", padded(line, edit rng)) == "OK"
      expect since.log_lines() == ["the leader mona sent \"{line}\""]
    }
  })
}
