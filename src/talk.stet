// Handles one connection: it reads each line, parses it, and sends the reply.
import error
import net
import server/listener
import ./protocol { Request }
import ./refusal { Refusal }
import ./reply { Reply }
import ./session { Session }

const max_line_size = 4_096

pub const options: listener.Options = listener.Options {
  idle_timeout: 2h,  // A person may study the map for a long time between commands.
  request_read_timeout: 5m,
  shutdown_timeout: 10s,
  files_per_connection: 0,
}

pub fn handle_connection(edit connection: listener.Connection) {
  var session = Session.new(), has_sent_command = false
  while not session.has_quit {
    connection.mark_idle()  // A shutdown doesn't wait for a connection that is between requests.
    line = connection.read_line(max_line_size)
    if line.trim().is_empty() { continue }

    answer_line(edit session, line).send(edit connection)

    // A client that opens with something else may be speaking another protocol, so its later
    // lines mustn't run. After a real command, a bad line is just a typing mistake.
    if protocol.verb_of(line) is not none { has_sent_command = true }
    if not has_sent_command { return }
  }
}

fn answer_line(edit session: Session, line: [u8]) -> Reply {
  // A line with no command is refused, and leaves no post or trial for the next line to act on.
  claim if protocol.verb_of(line) is none {
    not result.is_ok and session.visiting is none and session.trial is none
  }

  // Only a new visit or a new trial gives it one again.
  claim if old session.visiting is none and protocol.verb_of(line) is not some(:visit) {
    session.visiting is none
  }

  claim if old session.trial is none and protocol.verb_of(line) is not some(:close | :reopen) {
    session.trial is none
  }

  var ended = List<Text>()
  match protocol.verb_of(line) {
    some(verb) => session.begin(verb)
    none => ended = session.end_visit_and_trial()
  }

  request = protocol.parse(line) catch refusal { return reply.refused(refusal.message(), ended) }
  respond(edit session, request)
}

fn respond(edit session: Session, request: Request) -> Reply {
  // A refusal, or a failure to save, is never answered with OK.
  claim if result.is_ok {
    any Session.run(_, _) returned answer { answer == result }
  }

  session.run(request) catch e {
    match e {
      Refusal(refusal) => reply.refused(refusal.message())
      error.Error(failure) => {
        Log.line("can't save a change: {failure}")
        reply.refused(
          if failure.had_no_effect() {
            "not saved; try again later"
          } else {
            "this may not have been saved; look before you repeat it"
          }
        )
      }
    }
  }
}

pub fn send_goodbye(socket: net.Conn, reason: listener.EndReason) {
  why = match reason {
    :full => "the server is full"
    :idle => "idle for too long"
    :draining => "the server is stopping"
    :too_long => "the line is too long"
    :stopped(_) | :closed | :aborted => return
  }

  _ = Net.write(socket, reply.refused(why).last_line())
}
