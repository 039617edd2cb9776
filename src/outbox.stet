// What a connection has yet to be sent. A tutor may rule on each callback before they read the
// next, so their lines have to be run while the rest are still waiting here.
import net
import tasks
import server/listener { Connection }

// How much of the client's input is buffered while there's still output to send.
const max_read_ahead_size = 8 << 20

// With more output than this waiting, a tutor's next line isn't run. No batch of marks has as much.
const max_unsent_size = 32 << 20

pub type Outbox {
  texts: Deque<Text> = Deque(),
  sent: Size = 0,  // of the first text
  size: Int = 0,
  is_broken: Bool = false,
}

pub fn Outbox.new() -> Outbox { Outbox {} }

pub type Status =
  | all_sent
  | backed_up
  | broken  // The client has gone, so whatever is added is dropped.

pub fn Outbox.status(self) -> Status {
  if @is_broken { :broken } else if @texts.is_empty() { :all_sent } else { :backed_up }
}

pub fn Outbox.add(edit self, take lines: Text) {
  if lines.is_empty() or @is_broken { return }
  @size += lines.size
  @texts.push_back(lines)
}

// Both sides write when they like, so each would wait forever if neither read meanwhile.
pub fn Outbox.send_all(edit self, edit connection: Connection) {
  while @texts.pop_front() is some(lines) {
    connection.send_while_reading(lines.bytes[@sent..], max_read_ahead_size)
    @sent = 0
  }

  @size = 0
}

// Sends everything, unless the client falls behind and has sent a whole line. If they've gone, this
// drops what's left and doesn't fail, since their last rulings are still to be read.
pub fn Outbox.send_until_line(
  edit self,
  edit connection: Connection,
  max_line_size: Size,
  timeout: Duration,
) {
  var has_input_ended = false
  loop {
    @write_what_fits(connection.socket)
    if @status() is not :backed_up { return }
    if has_line(connection, max_line_size) and @size <= max_unsent_size { return }

    may_read = not has_input_ended and connection.buffered_size() < max_read_ahead_size
    if may_read and Net.peek(connection.socket) is not :quiet {
      has_input_ended = not read_ahead(edit connection)
    } else {
      wait_for_client(connection.socket, may_read, timeout)
    }
  }
}

// This never waits.
fn Outbox.write_what_fits(edit self, socket: net.ConnId) {
  while not @texts.is_empty() {
    :sent(count) = Net.write_some(socket, @texts[0].bytes[@sent..]) else {
      self = Outbox { is_broken: true }
      return
    }

    if count == 0 { return }
    @advance(count)
  }
}

fn Outbox.advance(edit self, count: Size) {
  @size -= count
  @sent += count
  if @sent == @texts[0].size {
    _ = @texts.pop_front()
    @sent = 0
  }
}

// A line that's too long counts, since reading it fails without waiting.
fn has_line(connection: Connection, max_line_size: Size) -> Bool {
  connection.buffered().has('\n') or connection.buffered_size() > max_line_size
}

// Buffers the input that has arrived. Returns false if it has ended, and the next read says why.
fn read_ahead(edit connection: Connection) -> Bool {
  connection.mark_idle()  // Otherwise a pause would count toward this line's time to arrive.
  connection.fill_buffer() catch _ { return false }
  true
}

// Waits for room to write, or else for input that may be read.
fn wait_for_client(socket: net.ConnId, may_read: Bool, timeout: Duration) {
  to_read: List<net.ConnId> = if may_read { [socket] } else { [] }
  woken = tasks.limit_waits(timeout, () => Net.wait_for_any(to_read, [socket]))
  if woken is not :ready(_) { fail listener.EndReason.aborted }
}
