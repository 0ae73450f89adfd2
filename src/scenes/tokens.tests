// Who may speak for an agent, or do a leader's work.
import server/scenarios { checkpoint, count_files_containing, set_disk_fault, write_bytes }
import ../main { enroll, leader_token, receive, send, sign_in, with_server }

with scenarios

test "a terminal can't speak for another agent, or do a leader's work" {
  with_server(() => {
    token = sign_in("amr", "ar")
    _ = enroll("dina", "ar")
    expect send("as-dina", "AGENT dina {token}").starts_with("ERR denied ")
    expect send("as-nobody", "AGENT nobody {token}").starts_with("ERR denied ")
    expect send("as-leader", "LEADER {token}").starts_with("ERR denied ")
    reply = write_bytes("amr", "ENROLL friend ar\n", 1s)
    expect reply.bytes().starts_with("ERR unknown ") and reply.is_closed()
  })
}

test "a token that's replaced or removed stops working, even on an open connection" {
  with_server(() => {
    token = sign_in("amr", "ar")
    reply = send("leader", each("TOKEN amr", "REMOVE amr"))
    expect send("amr", "SIGNIN").starts_with("ERR denied ")
    expect send("old", "AGENT amr {token}").starts_with("ERR denied ")
    if reply.strip_prefix("OK ") is some(new_token) {
      expect send("new", "AGENT amr {new_token}") == "OK ready"
    }
  })
}

test "a token is refused even while the change that ends it is still being saved" {
  with_server(() => {
    _ = sign_in("amr", "ar")
    (line, agents) = each(("TOKEN amr", "OK 1\namr ar counts=ar ready"), ("REMOVE amr", "OK 0"))
    set_disk_fault(:slow(1s))
    expect write_bytes("leader", "{line}\n", 100ms).bytes().is_empty()
    expect send("amr", "SIGNOUT").starts_with("ERR denied ")

    expect receive("leader").starts_with("OK")
    expect send("leader", "AGENTS") == agents
  })
}

test "no token reaches the log or the disk, and a refusal doesn't say who's on the roster" {
  with_server(() => {
    since = checkpoint()
    first = sign_in("amr-saleh", "ar")
    second = send("leader", "TOKEN amr-saleh").strip_prefix("OK ") else panic("not replaced")
    for i, line in ["AGENT amr-saleh {first}", "AGENT nobody {second}", "LEADER {second}"] {
      expect send("stranger{i}", line) == "ERR denied that token isn't valid"
    }

    expect count_files_containing("amr-saleh") > 0
    for token in [first[..], second, leader_token] {
      expect count_files_containing(token) == 0 and since.places_reached(token).is_empty()
    }
  })
}
