// break-desk --listen HOST:PORT [--data DIR]
//
// Tracks a contact center's agents, and grants their breaks by the demand in each language. The
// variable LEADERS has the team leaders' tokens. README.md describes the protocol.
import cli
import net
import system
import tasks
import server/config
import server/listener
import server/saved_state
import ./backlog { Backlog }
import ./grace
import ./leader
import ./reports
import ./saving { Outage }
import ./schedule
import ./settling
import ./shift { Shift }
import ./state { State, database }
import ./talk
import ./terminal
import ./timer

// The claims on `terminal.run`, `leader.run`, `settling.settle` and grace.stet's functions only
// cover what goes through them, so these rule out the other ways in.
claim never uses saved_state.Database.change except [saving.change, saving.end_outage]

claim never uses saving.change except [
  talk.answer_leader,
  talk.answer_terminal,
  timer.try_to_settle,
  timer.save_late_answers,
]

claim never uses leader.run except [talk.answer_leader]
claim never uses reports.run except [talk.answer_leader]
claim never uses terminal.run except [talk.answer_terminal]
claim never uses grace.resume except [saving.end_outage]
claim never uses grace.excuse_waits except [timer.save_late_answers]
claim never uses Shift.make_offer except [schedule.request]
claim never uses Shift.give_up_break except [terminal.run]
claim never uses Shift.give_up_booking except [terminal.run]
claim never uses Shift.come_back except [terminal.run]
claim never uses Shift.lengthen_break except [leader.run]
claim never uses State.end_shift except [terminal.run, leader.run, settling.settle]

data Options is cli.Cli {
  listen: net.Address,  // where terminals and leaders connect
  data: cli.File?,      // the folder that holds the desk's records (data by default)
}

fn serve(address: net.Address, leaders: config.Tokens) {
  saving.end_outage() catch e { Log.line("can't save the desk's start yet: {e}") }

  has_listened = listener.serve(
    address.host,
    address.port,
    talk.options,
    port => Console.line("listening on {address.line_with_port(port)}"),
    connection => talk.handle_connection(edit connection, leaders),
    talk.send_goodbye,
    background: timer.run,
  )
  if not has_listened { tasks.quit(1) }
}

fn main() {
  system.private_file_modes()  // so that this machine's other users can't read what it saves
  options = cli.read<Options>("break-desk")
  leaders = config.tokens_from_env("LEADERS")
  folder: Path = options.data?.path() else "data"
  with saved_state.Store = database.open_in(folder),
      Outage = saving.Health(),
      Backlog = backlog.Lines() {
    database.upkeep().run(() => serve(options.listen, leaders))
  }
}
