// Handles one connection: it reads each line, runs its calls and sends the reply.
import net
import tasks
import server/listener
import ./methods
import ./rpc { Refusal }
import ./session { Accounts, Session }

const max_line_size = 1 << 20
const max_first_line_size = 4 << 10
const sign_in_timeout = 30s
const idle_timeout = 5m

pub const options: listener.Options = listener.Options {
  idle_timeout: sign_in_timeout,
  request_read_timeout: 60s,
  shutdown_timeout: 4s,
  files_per_connection: 0,
  memory_per_connection: max_line_size,
  limits: tasks.Limits { cpu: :per_slice(10s), memory: 256 << 20 },
}

pub fn handle_connection(edit connection: listener.Connection, accounts: Accounts) {
  var session = Session(connection.socket, accounts)
  loop {
    connection.mark_idle()
    line =
      connection.read_line(if session.is_signed_in() { max_line_size } else { max_first_line_size })

    // This closes the connection, since the client may be speaking some other protocol.
    frame = rpc.parse(line) catch refusal { return connection.send(rpc.error_line(refusal)) }
    connection.send(frame.reply(methods.run_all(edit session, frame.messages)))
    if not session.is_signed_in() { return }
    connection.idle_timeout = idle_timeout
  }
}

pub fn send_goodbye(socket: net.Conn, reason: listener.EndReason) {
  refusal = match reason {
    :full => Refusal(:try_later, "the server is full")
    :too_long => Refusal(:invalid_request, "the line is too long")
    :draining | :idle | :stopped(_) | :closed | :aborted => return
  }

  _ = Net.write(socket, rpc.error_line(refusal))
}
