// Handles one connection: it answers each line, and between lines it sends any news.
import net
import tasks
import server/listener
import ./methods
import ./news
import ./outbox { Outbox }
import ./rpc { Refusal }
import ./session { Accounts, Session }
import ./state { database }

const max_line_size = 1 << 20
const max_first_line_size = 4 << 10
const sign_in_timeout = 30s
const idle_timeout = 5m

pub const options: listener.Options = listener.Options {
  idle_timeout: sign_in_timeout,
  request_read_timeout: 60s,
  shutdown_timeout: 4s,
  files_per_connection: 0,
  memory_per_connection: max_line_size,
  limits: tasks.Limits { cpu: :per_slice(10s), memory: 256 << 20 },
}

pub fn handle_connection(edit connection: listener.Connection, accounts: Accounts) {
  var outbox = Outbox()
  converse(edit connection, edit outbox, accounts) catch reason {
    if reason is :closed | :too_long | :draining { outbox.send_all(edit connection) }
    fail reason
  }

  outbox.send_all(edit connection)
}

fn converse(edit connection: listener.Connection, edit outbox: Outbox, accounts: Accounts) {
  var session = Session(connection.socket, accounts)
  loop {
    // News stays in the saved state until the client has room for it.
    if outbox.status() is :all_sent {
      callbacks = news.take_callbacks(edit session) catch failure {
        Log.line("can't save that a tutor was asked: {failure}")
        return outbox.add(rpc.error_line(Refusal(:try_later, "callbacks have stopped")))
      }

      outbox.add(callbacks.join(""))
      late_marks = news.take_late_marks(edit session) catch refusal {
        return outbox.add(rpc.error_line(refusal))
      }

      outbox.add(late_marks.join(""))
      send(edit connection, edit outbox, session)
    }

    line = next_line(edit connection, outbox, session) else continue

    // This closes the connection, since the client may be speaking some other protocol.
    frame = rpc.parse(line) catch refusal { return outbox.add(rpc.error_line(refusal)) }
    outbox.add(frame.reply(methods.run_all(edit session, frame.messages)))
    if not session.is_signed_in() { return }
    send(edit connection, edit outbox, session)
  }
}

// Returns once everything is sent, the client has gone, or a tutor's next line can be read at once.
fn send(edit connection: listener.Connection, edit outbox: Outbox, session: Session) {
  if not session.has_tutor() { return outbox.send_all(edit connection) }
  outbox.send_until_line(edit connection, max_line_size, patience(session))
}

// A tutor may take days. TCP keepalive drops a client that has gone.
fn patience(session: Session) -> Duration {
  if news.is_expected(session) { forever } else { idle_timeout }
}

// Returns none if there may be something to send first.
fn next_line(edit connection: listener.Connection, outbox: Outbox, session: Session) -> List<u8>? {
  match outbox.status() {
    :all_sent => wait_for_line_or_news(edit connection, session)

    // `send` only stops early once a line has arrived.
    :backed_up => connection.read_line(max_line_size)

    // The lines that the tutor left are still run. This mustn't stop for news, which can't be sent
    // and so would stay due for ever.
    :broken => connection.read_line(max_line_size)
  }
}

fn wait_for_line_or_news(edit connection: listener.Connection, session: Session) -> List<u8>? {
  connection.mark_idle()
  if not session.is_signed_in() { return connection.read_line(max_first_line_size) }

  connection.idle_timeout = patience(session)
  watch = database.watch(saved => news.may_be_due(session, saved)) catch _ {
    fail listener.EndReason.aborted
  }

  connection.read_line_or(max_line_size, watch.key, () => watch.is_due())
}

pub fn send_goodbye(socket: net.Conn, reason: listener.EndReason) {
  refusal = match reason {
    :full => Refusal(:try_later, "the server is full")
    :too_long => Refusal(:invalid_request, "the line is too long")
    :draining | :idle | :stopped(_) | :closed | :aborted => return
  }

  _ = Net.write(socket, rpc.error_line(refusal))
}
