// Handles one connection: it reads each request, and sends the reply.
import net
import tasks
import server/listener
import ./protocol { Request }
import ./refusal { Refusal, refuse }
import ./session { Desk, Session }

const max_line_size = 16 << 10
const max_body_size = 16 << 10
const editor_idle_timeout = 1h  // A translator may take a while over the examples.

pub const options: listener.Options = listener.Options {
  shutdown_timeout: 4s,
  files_per_connection: 0,
  memory_per_connection: 128 << 10,
  limits: tasks.Limits { cpu: :per_slice(10s), memory: 64 << 20 },
}

pub fn handle_connection(edit connection: listener.Connection, desk: Desk) {
  var session = Session(desk)
  loop {
    connection.idle_timeout = if session.is_editing() {
      editor_idle_timeout
    } else {
      options.idle_timeout
    }

    connection.mark_idle()  // A shutdown doesn't wait for a connection that is between requests.
    line = connection.read_line(max_line_size)
    if protocol.is_blank_line(line) { continue }

    {
      request = read_request(edit connection, line)
      answer(edit connection, edit session, request)
      if request.command is :reading(:quit) { return }
    } catch Refusal(refused) {
      connection.send(refused.reply())
      if refused.code.closes_connection { return }
    }
  }
}

fn answer(edit connection: listener.Connection, edit session: Session, request: Request) {
  // The listener holds replies back while more requests are waiting, as when PUBLISH comes with
  // PREVIEW. Sending them before an editor's command keeps text from going live ahead of its
  // examples. main.stet has the claim.
  if request.command is :editing(_) { connection.flush() }
  connection.send(session.respond(request, connection.socket))
}

// The body is read even if the command will be refused, so that its lines can't run as commands.
fn read_request(edit connection: listener.Connection, first_line: [u8]) -> Request {
  var request = protocol.parse(first_line)
  if request.command.has_body() { request.body = read_body(edit connection) }

  request
}

// A line with just a dot ends the body. Any other line loses its first dot, if it begins with one.
fn read_body(edit connection: listener.Connection) -> List<u8> {
  var body = List<u8>()
  loop {
    line = connection.read_line(max_line_size)
    if line == "." { break }

    body.extend(line.strip_prefix(".") else line)
    if body.size > max_body_size {
      fail refuse(:too_long, "a template may have at most {max_body_size} bytes")
    }

    body.push('\n')
  }

  _ = body.pop()  // The last line's ending isn't part of the template.
  body
}

// The listener calls this whenever a connection ends, unless handle_connection returned normally.
pub fn send_goodbye(socket: net.Conn, reason: listener.EndReason) {
  refused = match reason {
    :full => refuse(:full, "the server has too many clients")
    :too_long => refuse(:too_long, "a line may have at most {max_line_size} bytes")
    :draining | :idle | :stopped(_) | :closed | :aborted => return
  }

  _ = Net.write(socket, refused.reply())
}
