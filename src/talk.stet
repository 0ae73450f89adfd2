// Handles one connection. A command gets its reply only once its change is on disk.
import codec
import error
import net
import server/auth_throttle
import server/config
import server/listener { Connection }
import server/rate
import server/slots
import ./backlog
import ./cairo
import ./leader
import ./names { Name }
import ./protocol
import ./rejection { Rejection }
import ./reports
import ./roster { TokenHash }
import ./saving
import ./state { State, database }
import ./terminal

const max_line_size = 2_048

// This is longer than any usual break, and a terminal gets its break's extra time too. So one
// that's quiet during a break still hears a recall, and can send BACK.
const known_client_idle_timeout = 1h

// A request can search hours of the outlook, so a terminal that's stuck in a loop has to be held
// off.
const terminal_pace = rate.Rate { name: "terminal commands", n: 120, per: 1m }

// One terminal mustn't fill the listener, but it needs room to reconnect while its dead connections
// time out. They're counted by token, so that a new token works at once.
const terminal_connections = slots.Limit { name: "terminal connections", max_per_key: 8 }

pub const options: listener.Options = listener.Options {
  request_read_timeout: 30s,
  shutdown_timeout: 4s,
  files_per_connection: 0,
}

pub fn handle_connection(edit connection: Connection, leaders: config.Tokens) {
  converse(edit connection, leaders) catch e {
    match e {
      listener.EndReason(reason) => fail reason
      Rejection(reason) => connection.send("{reason.reply()}\n")
      error.Error(failure) => {
        Log.line("the store failed: {failure}")
        connection.send("ERR down the last command may or may not have been saved\n")
      }
    }
  }
}

pub fn send_goodbye(socket: net.Conn, reason: listener.EndReason) {
  match reason {
    :full => _ = Net.write(socket, "ERR busy the desk has too many connections\n")
    :too_long => _ = Net.write(socket, "ERR too_long a line has at most {max_line_size} bytes\n")
    :draining | :idle | :stopped(_) | :closed | :aborted => {}
  }
}

fn converse(edit connection: Connection, leaders: config.Tokens) {
  claim before answer_leader(_, _) { auth_throttle.verify_token_text returned :valid(_) }
  claim before answer_terminal(name, token_hash, _) {
    any protocol.parse_greeting(_) returned greeting {
      greeting is :agent(greeted, token) and greeted == name and roster.hash_of(token) == token_hash
    }
  }

  connection.mark_idle()
  match protocol.parse_greeting(connection.read_line(max_line_size)) {
    :leader(token) => {
      :valid(name) = auth_throttle.verify_token_text(connection.socket, token, leaders)
        else fail Rejection.denied
      serve_leader(edit connection, name)
    }
    :agent(name, token) => {
      token_hash = roster.hash_of(token)
      slots.try_run(
        terminal_connections,
        codec.hex(token_hash),
        () => serve_terminal(edit connection, name, token_hash),
      ) else fail Rejection.busy
    }
  }
}

fn serve_leader(edit connection: Connection, name: Str) {
  connection.idle_timeout = known_client_idle_timeout
  connection.send("OK {name}\n")
  loop {
    connection.mark_idle()
    line = connection.read_line(max_line_size)

    // Leaders type by hand, so no rejection ends their connection.
    reply = answer_leader(name, line) catch Rejection(reason) { reason.reply() }
    connection.send("{reply}\n")
  }
}

fn answer_leader(name: Str, line: [u8]) -> Text {
  claim before leader.run(_, _, _) { saving.end_outage returned _ }

  now = cairo.to_second(Clock.now())
  match protocol.parse_leader_request(line, now) {
    :query(query) => reports.run(database.state(), query, now)
    :command(command) => {
      saving.change((state, tx) => {
        if command.for_log() is some(words) {
          tx.log_after_commit("the leader {name} sent {words}")
        }

        leader.run(edit state, command, cairo.to_second(tx.now))
      })
    }
  }
}

// A terminal is told whenever its agent's status changes by itself. If it falls behind, it skips to
// the latest status, so it needs no queue.
fn serve_terminal(edit connection: Connection, name: Name, token_hash: TokenHash) {
  var told = answer_greeting(name, token_hash)
  connection.send("OK {told}\n")
  loop {
    status = status_for(database.state(), name, token_hash) else fail Rejection.denied
    if status != told {
      connection.send("NOW {status}\n")
      told = status
    }

    connection.idle_timeout = known_client_idle_timeout + extra_break_time(database.state(), name)
    news = database.watch(state => status_for(state, name, token_hash) != told)
    connection.mark_idle()
    line = connection.read_line_or(max_line_size, news.key, () => news.is_due()) else continue
    reply = answer_terminal(name, token_hash, line) catch Rejection(reason) {
      connection.send("{reply_or_end(reason)}\n")
      continue
    }

    connection.send("{reply.text()}\n")
    if reply is :status(latest) { told = latest }
  }
}

// The time that LENGTH has added to the agent's running break.
fn extra_break_time(state: State, name: Name) -> Duration {
  running = state.shifts.get(name)?.running else return 0s
  running.length - running.booking.kind.usual_length
}

// A terminal's command may be waiting behind its greeting.
fn answer_greeting(name: Name, token_hash: TokenHash) -> Text {
  status = status_for(database.state(), name, token_hash) else fail Rejection.denied
  backlog.note_answer(name)
  status
}

fn status_for(state: State, name: Name, token_hash: TokenHash) -> Text? {
  if state.roster.accepts(name, token_hash) { reports.status(state, name) } else { none }
}

fn answer_terminal(name: Name, token_hash: TokenHash, line: [u8]) -> terminal.Reply {
  // The command is run for this connection's agent, on a State in which its token is still theirs.
  claim before terminal.run(state, agent, _, _) {
    agent == name and state.roster.accepts(name, token_hash)
  }

  claim before terminal.run(_, _, _, _) { saving.end_outage returned _ }

  _waiting = backlog.Wait(name)
  command = protocol.parse_terminal_command(line)
  if not rate.spend(terminal_pace, name, 1) { fail Rejection.slow_down }

  saving.change((state, tx) => {
    // A connection can outlive its token.
    if not state.roster.accepts(name, token_hash) { fail Rejection.denied }
    terminal.run(edit state, name, command, cairo.to_second(tx.now))
  })
}

fn reply_or_end(reason: Rejection) -> Text {
  if reason.ends_connection { fail reason }
  reason.reply()
}
