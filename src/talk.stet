// Handles one connection: it reads each line, runs its calls and sends the reply.
import net
import tasks
import server/listener
import ./methods
import ./rpc { Refusal }

const max_line_size = 1 << 20

pub const options: listener.Options = listener.Options {
  idle_timeout: 5m,
  request_read_timeout: 60s,
  shutdown_timeout: 4s,
  files_per_connection: 0,
  memory_per_connection: max_line_size,
  limits: tasks.Limits { cpu: :per_slice(10s), memory: 256 << 20 },
}

pub fn handle_connection(edit connection: listener.Connection) {
  loop {
    connection.mark_idle()
    line = connection.read_line(max_line_size)

    // This closes the connection, since the client may be speaking some other protocol.
    frame = rpc.parse(line) catch refusal { return connection.send(rpc.error_line(refusal)) }
    connection.send(frame.reply(frame.messages.map(methods.run)))
  }
}

pub fn send_goodbye(socket: net.Conn, reason: listener.EndReason) {
  refusal = match reason {
    :full => Refusal(:try_later, "the server is full")
    :too_long => Refusal(:invalid_request, "the line is too long")
    :draining | :idle | :stopped(_) | :closed | :aborted => return
  }

  _ = Net.write(socket, rpc.error_line(refusal))
}
