// TOKENS=name:token,… COORDINATORS=name,… shoreline --listen HOST:PORT [--data DIR]
//
// Takes walkers' shoreline crossings, and keeps each transect's rates of change. README.md
// describes the protocol.
import cli
import net
import system
import tasks
import server/listener
import server/state_machine
import ./access { Roster }
import ./engine { Engine }
import ./talk

// The only way to change the coast is through `serve_member`, whose claim says who may do what.
claim never uses engine.submit except [talk.serve_member]
claim never uses state_machine.execute except [engine.submit]
claim never uses state_machine.call_all except [engine.submit, engine.request_report]

// Every query goes through `fetch`, which makes room for its report.
claim never uses engine.request_report except [talk.fetch]
claim never uses listener.Connection.reserve_memory except [talk.fetch]

data Options is cli.Cli {
  listen: net.Address,  // where clients connect
  data: cli.File?,      // the folder that holds the surveys (data by default)
}

// The exit code is 2 for a bad setting.
fn main() {
  system.private_file_modes()  // so that this machine's other users can't read what it saves
  options = cli.read<Options>("shoreline")
  roster = Roster.from_settings()
  folder: Path = options.data?.path() else "data"
  with Engine = state_machine.new() { engine.run(folder, () => serve(options.listen, roster)) }
}

fn serve(address: net.Address, roster: Roster) {
  has_listened = listener.serve(
    address.host,
    address.port,
    talk.options,
    port => Console.line("listening on {address.line_with_port(port)}"),
    connection => talk.handle_connection(edit connection, roster),
    talk.send_goodbye,
  )
  if not has_listened { tasks.quit(1) }
}
