// Commands that come at the same time.
import tasks
import server/scenarios
import ../main { connect_leader, send, sign_in, today_at, with_server }

with scenarios

test "when two leaders enroll the same name at once, only one gets a token" {
  with_server(() => {
    connect_leader("other")
    replies =
      simulate(only: [], () => tasks.map(["leader", "other"], who => send(who, "ENROLL amr ar")))
    expect replies.count(reply => reply.starts_with("OK ")) == 1
    expect replies.count(reply => reply.starts_with("ERR exists ")) == 1
  })
}

test "when three agents ask for the one spare place at once, each gets a different time" {
  with_server(() => {
    agents = ["amr", "dina", "omar"]
    for name in agents { _ = sign_in(name, "ar") }
    expect send("leader", "FORECAST ar now 10 180") == "OK 2"

    replies =
      simulate(only: [], () => tasks.map(agents, name => send(name, "REQUEST rest"))).sorted()
    expect replies[0] == "OK break rest until={today_at("11:15")}"
    expect replies[1].starts_with("OK ready offered rest at={today_at("11:15")} ")
    expect replies[2].starts_with("OK ready offered rest at={today_at("11:30")} ")
  })
}

test "when three agents book the one spare place at once, each gets a different time" {
  with_server(() => {
    agents = ["amr", "dina", "omar"]
    for name in agents { _ = sign_in(name, "ar") }
    expect send("leader", "FORECAST ar now 10 180") == "OK 2"

    line = "BOOK rest {today_at("13:00")} {today_at("14:00")}"
    replies = simulate(only: [], () => tasks.map(agents, name => send(name, line))).sorted()
    expect replies
      == ["13:00", "13:15", "13:30"].map(time => "OK ready booked rest at={today_at(time)}")
  })
}

test "a prayer that's asked for just as two leaders lengthen it gets the extra time once" {
  with_server(() => {
    _ = sign_in("amr", "ar")
    connect_leader("other")
    lines = [
      ("leader", "LENGTH prayer 45"),
      ("amr", "REQUEST prayer"),
      ("other", "LENGTH prayer 45"),
    ]
    replies = simulate(only: [], () => tasks.map(lines, ((who, line)) => send(who, line)))
    expect replies[0] == "OK" and replies[2] == "OK"
    expect send("leader", "AGENTS") == "OK 1\namr ar counts= break prayer until={today_at("11:45")}"
  })
}
