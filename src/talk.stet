// Handles one connection: it answers each line, and between lines it sends any news.
import net
import tasks
import server/listener
import ./methods
import ./news
import ./rpc { Refusal }
import ./session { Accounts, Session }
import ./state { database }

const max_line_size = 1 << 20
const max_first_line_size = 4 << 10
const max_unread_size = 8 * max_line_size
const sign_in_timeout = 30s
const idle_timeout = 5m

pub const options: listener.Options = listener.Options {
  idle_timeout: sign_in_timeout,
  request_read_timeout: 60s,
  shutdown_timeout: 4s,
  files_per_connection: 0,
  memory_per_connection: max_line_size,
  limits: tasks.Limits { cpu: :per_slice(10s), memory: 256 << 20 },
}

pub fn handle_connection(edit connection: listener.Connection, accounts: Accounts) {
  var session = Session(connection.socket, accounts)
  loop {
    callbacks = news.take_callbacks(edit session) catch failure {
      Log.line("can't save that a tutor was asked: {failure}")
      return send(edit connection, rpc.error_line(Refusal(:try_later, "callbacks have stopped")))
    }

    for message in callbacks { send(edit connection, message) }

    late_marks = news.take_late_marks(edit session) catch refusal {
      return send(edit connection, rpc.error_line(refusal))
    }

    for message in late_marks { send(edit connection, message) }

    line = next_line(edit connection, session) else continue

    // This closes the connection, since the client may be speaking some other protocol.
    frame = rpc.parse(line) catch refusal { return send(edit connection, rpc.error_line(refusal)) }
    send(edit connection, frame.reply(methods.run_all(edit session, frame.messages)))
    if not session.is_signed_in() { return }
  }
}

// Both sides write when they like, so each would wait forever if neither read meanwhile.
fn send(edit connection: listener.Connection, lines: Str) {
  connection.send_while_reading(lines, max_unread_size)
}

// Returns none if there may be something to send first.
fn next_line(edit connection: listener.Connection, session: Session) -> List<u8>? {
  connection.mark_idle()
  if not session.is_signed_in() { return connection.read_line(max_first_line_size) }

  // A tutor may take days. TCP keepalive drops a client that has gone.
  connection.idle_timeout = if news.is_expected(session) { forever } else { idle_timeout }
  watch = database.watch(saved => news.may_be_due(session, saved)) catch _ {
    fail listener.EndReason.aborted
  }

  connection.read_line_or(max_line_size, watch.key, () => watch.is_due())
}

pub fn send_goodbye(socket: net.Conn, reason: listener.EndReason) {
  refusal = match reason {
    :full => Refusal(:try_later, "the server is full")
    :too_long => Refusal(:invalid_request, "the line is too long")
    :draining | :idle | :stopped(_) | :closed | :aborted => return
  }

  _ = Net.write(socket, rpc.error_line(refusal))
}
