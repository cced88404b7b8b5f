// Handles one connection: it reads each line, carries out the request, and sends the reply.
import error
import net
import tasks
import time
import server/listener
import server/state_machine
import ./access { Member, Roster }
import ./commands { Answer, Command }
import ./engine
import ./protocol { Request, is_before_1990 }
import ./refusal { Refusal }
import ./reports { Cursor, Query, Report }

const max_line_size = 4_096

const small_report = 64 << 10  // The listener doesn't reserve memory for this many bytes or fewer.

const memory_timeout = 30s
const sign_in_timeout = 30s
const member_timeout = 30m  // A walker may take a while to reach the next transect.

pub const options: listener.Options = listener.Options {
  idle_timeout: sign_in_timeout,
  request_read_timeout: 1m,
  shutdown_timeout: 4s,
  // The listener lets in as many clients as fit in half of the memory limit, but they can't count
  // on more than a quarter. So this is twice what a busy one holds without reserving it.
  memory_per_connection: 256 << 10,
}

pub fn handle_connection(edit connection: listener.Connection, roster: Roster) {
  // A client is only ever served as the member that it signed in as.
  claim before serve_member(_, member) {
    last Roster.sign_in returned signed_in and signed_in == member
  }

  claim never uses engine.request_report except [serve_member]

  connection.mark_idle()
  line = connection.read_line(max_line_size)
  member = roster.sign_in(connection.socket, protocol.parse_sign_in(line)) catch refusal {
    return connection.send(protocol.refusal_line(refusal))
  }

  connection.send("OK {member.name}\n")
  connection.idle_timeout = member_timeout
  serve_member(edit connection, member)
}

fn serve_member(edit connection: listener.Connection, member: Member) {
  // **Permissions.** A retraction, a correction or a transect only reaches the engine from a
  // coordinator, and a crossing only from its survey's own walker.
  claim before engine.submit(command) {
    if command is :record(crossing) {
      crossing.survey.walker == member.name
    } else {
      member.is_coordinator
    }
  }

  // **Dates.** No crossing or correction reaches the engine that's dated before 1990.
  claim before engine.submit(command) {
    match command {
      :record(crossing) => not is_before_1990(crossing.day)
      :redate(_, day) => not is_before_1990(day)
      :define(..) | :retract_ahead(_) | :retract_known(_) => true
    }
  }

  var watched: Cursor? = none
  loop {
    line = read_request(edit connection, edit watched) catch error.Error(failure) {
      // Closing tells a watcher that its feed has stopped, where silence would look like no news.
      return connection.send(failure_line(failure))
    }

    today = time.date(Clock.now())
    reply = {
      request = protocol.parse(line, member.name, today)
      respond(edit connection, member, request, today, edit watched)
    } catch e {
      match e {
        listener.EndReason(reason) => fail reason

        // The client may be speaking another protocol, so its later lines mustn't run as commands.
        Refusal(:unknown_command) => return connection.send(protocol.refusal_line(:unknown_command))
        Refusal(refusal) => {
          if refusal is :memory_full { Log.line("can't carry out a request: memory is full") }
          protocol.refusal_line(refusal)
        }
        error.Error(failure) => failure_line(failure)
      }
    }

    connection.send(reply)
  }
}

// Waits for the client's next line, and meanwhile sends it any news of what it's watching. A
// watcher who falls behind skips ahead to the latest lines, so nothing piles up for them.
fn read_request(edit connection: listener.Connection, edit watched: Cursor?) -> List<u8> {
  edit cursor = watched else {
    connection.mark_idle()  // A shutdown doesn't wait for a connection that is between requests.
    return connection.read_line(max_line_size)
  }

  connection.idle_timeout = forever  // TCP keepalive drops a watcher who has gone.
  changes = state_machine.on_change()
  loop {
    // The watch begins before the news is read, so a change that comes just after isn't missed.
    line = changes.watch(watch => {
      send_news(edit connection, edit cursor)
      connection.mark_idle()
      connection.read_line_or(max_line_size, changes, () => watch.was_woken())
    })

    return line else continue
  }
}

fn send_news(edit connection: listener.Connection, edit cursor: Cursor) {
  // The cursor only moves past news that the watcher is sent.
  claim before fetch(_, query) { query is :news(asked) and asked == old cursor }
  claim if succeeds {
    last fetch returned :news(news)
      and cursor == Cursor { ..old cursor, seen: news.revision }
      and (news.readings.is_empty() or any listener.Connection.send(_, sent) returned _ {
        sent == protocol.reading_lines(news.readings)
      })
  }

  :news(news) = fetch(edit connection, :news(cursor)) else panic("a transect is never removed")
  cursor.seen = news.revision
  if not news.readings.is_empty() { connection.send(protocol.reading_lines(news.readings)) }
}

fn respond(
  edit connection: listener.Connection,
  member: Member,
  request: Request,
  today: time.Date,
  edit watched: Cursor?,
) -> Text {
  // Every request is carried out, and the reply is made from its outcome.
  claim if succeeds {
    match request {
      :command(command) => last submit_if_allowed(member, command, today) returned answer
        and result == protocol.answer_line(answer)
      :query(query) =>
        last fetch(_, query) returned report and result == protocol.report_lines(report)
      :watch(_) => last fetch returned report and result == protocol.report_lines(report)
    }
  }

  // A watch starts from the readings in its reply. Any other request leaves the old watch alone.
  claim before fetch(_, query) {
    if request is :watch(cursor) {
      query is :news(asked) and asked == Cursor { ..cursor, seen: 0 }
    }
  }

  claim if request is :watch(cursor) and last fetch returned :news(news) {
    succeeds and watched == Cursor { ..cursor, seen: news.revision }
  } else {
    watched == old watched
  }

  match request {
    :command(command) => protocol.answer_line(submit_if_allowed(member, command, today))
    :query(query) => protocol.report_lines(fetch(edit connection, query))
    :watch(cursor) => {
      report = fetch(edit connection, :news(Cursor { ..cursor, seen: 0 }))
      if report is :news(news) { watched = Cursor { ..cursor, seen: news.revision } }
      protocol.report_lines(report)
    }
  }
}

// Runs a query. If its report is large, this first waits until there's memory for it, which stays
// reserved until the next send.
fn fetch(edit connection: listener.Connection, query: Query) -> Report {
  claim before engine.request_report(asked, _) { asked == query }
  claim if succeeds {
    last engine.request_report returned :fits(report) and report == result
  }

  // **Memory.** A large report is only asked for once there's room for it, so a crowd takes turns.
  claim before engine.request_report(_, room) {
    room <= small_report or last wait_for_memory(_, room) returned _
  }

  // And nobody waits for much more room than their own report needs.
  claim before wait_for_memory(_, reserved) {
    last engine.request_report returned :too_large(bytes) and reserved <= bytes + small_report
  }

  var room = small_report
  loop {
    match engine.request_report(query, room) {
      :fits(report) => return report
      :too_large(bytes) => {
        room = bytes + small_report  // More crossings may land before it's asked again.
        wait_for_memory(edit connection, room)
      }
    }
  }
}

// The listener gives up after a second without progress, but it can take longer than that to get
// back the memory of replies that have just been sent. So this tries again.
fn wait_for_memory(edit connection: listener.Connection, bytes: Int) {
  claim before listener.Connection.reserve_memory(_, reserved) { reserved == bytes }
  claim if succeeds { last listener.Connection.reserve_memory returned _ }

  connection.flush()
  deadline = Clock.monotonic() + memory_timeout
  loop {
    connection.reserve_memory(bytes) catch :full {
      if Clock.monotonic() < deadline and tasks.sleep(1s) is :woke { continue }
      fail listener.EndReason.full
    }

    return
  }
}

fn submit_if_allowed(member: Member, command: Command, today: time.Date) -> Answer {
  // Nothing is confirmed unless the engine answered it, and a coordinator or a survey's own walker
  // is never turned away, except for a correction's date.
  claim if succeeds {
    last engine.submit(command) returned answer and answer == result
  }

  claim if (if command is :record(crossing) {
    crossing.survey.walker == member.name
  } else {
    member.is_coordinator
      and if command is :redate(_, day) {
        not is_before_1990(day) and day <= today.day_number() + 1
      }
  }) {
    engine.submit(command) called
  }

  // A correction is refused for its sender before its date, and then the engine never sees it.
  claim if command is :redate(_, day) {
    if not member.is_coordinator {
      fails Refusal(:forbidden) and engine.submit never called
    } else if is_before_1990(day) {
      fails Refusal(:early_date) and engine.submit never called
    } else if day > today.day_number() + 1 {
      fails Refusal(:future_date) and engine.submit never called
    }
  }

  if not member.may_run(command) { fail Refusal.forbidden }
  if command is :redate(_, day) { protocol.check_survey_date(day, today) }
  engine.submit(command)
}

// Only status 507 means that there was no room. After any other, a command may still be saved.
fn failure_line(failure: error.Error) -> Text {
  Log.line("can't carry out a request: {failure}")
  if failure.status == 507 { protocol.refusal_line(:full) } else { "ERR try_again\n" }
}

// The listener calls this whenever a connection ends, unless handle_connection returned normally.
pub fn send_goodbye(socket: net.Conn, reason: listener.EndReason) {
  match reason {
    :full => _ = Net.write(socket, "ERR try_again\n")
    :too_long => _ = Net.write(socket, "ERR too_long\n")
    :draining | :idle | :stopped(_) | :closed | :aborted => {}
  }
}
