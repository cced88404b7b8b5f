// Handles one connection: it reads each line, carries out the request, and sends the reply.
import error
import net
import time
import server/listener
import server/state_machine
import ./access { Member, Roster }
import ./engine { Answer, Command, Engine }
import ./protocol { Request }
import ./refusal { Refusal }

const max_line_size = 4_096

const sign_in_timeout = 30s
const member_timeout = 30m  // A walker may take a while to reach the next transect.

pub const options: listener.Options = listener.Options {
  idle_timeout: sign_in_timeout,
  request_read_timeout: 1m,
  shutdown_timeout: 4s,
}

pub fn handle_connection(edit connection: listener.Connection, roster: Roster) {
  connection.mark_idle()
  line = connection.read_line(max_line_size)
  member = roster.sign_in(connection.socket, protocol.parse_sign_in(line)) catch refusal {
    return connection.send(protocol.refusal_line(refusal))
  }

  connection.send("OK {member.name}\n")
  connection.idle_timeout = member_timeout
  serve_member(edit connection, member)
}

fn serve_member(edit connection: listener.Connection, member: Member) {
  loop {
    connection.mark_idle()  // A shutdown doesn't wait for a connection that is between requests.
    line = connection.read_line(max_line_size)
    today = time.date(Clock.now())
    reply = respond(member, protocol.parse(line, member.name, today)) catch e {
      match e {
        // The client may be speaking another protocol, so its later lines mustn't run as commands.
        Refusal(:unknown_command) => return connection.send(protocol.refusal_line(:unknown_command))
        Refusal(refusal) => protocol.refusal_line(refusal)
        error.Error(failure) => failure_line(failure)
      }
    }

    connection.send(reply)
  }
}

fn respond(member: Member, request: Request) -> Text {
  match request {
    :command(command) => protocol.answer_line(execute(member, command))
    :query(query) => protocol.report_lines(state_machine.look_up(Engine, query))
  }
}

fn execute(member: Member, command: Command) -> Answer {
  if not member.may_run(command) { fail Refusal.forbidden }
  state_machine.execute(Engine, command)
}

// Only status 507 means that there was no room. After any other, a command may still be saved.
fn failure_line(failure: error.Error) -> Text {
  Log.line("can't carry out a request: {failure}")
  if failure.status == 507 { protocol.refusal_line(:full) } else { "ERR try_again\n" }
}

// The listener calls this whenever a connection ends, unless handle_connection returned normally.
pub fn send_goodbye(socket: net.Conn, reason: listener.EndReason) {
  match reason {
    :full => _ = Net.write(socket, "ERR try_again\n")
    :too_long => _ = Net.write(socket, "ERR too_long\n")
    :draining | :idle | :stopped(_) | :closed | :aborted => {}
  }
}
