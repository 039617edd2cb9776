// What a connection has yet to be sent. A tutor may rule on each callback before they read the
// next, so their lines have to be run while the rest are still waiting here.
import net
import tasks
import server/listener { Connection }

const max_unread_size = 8 << 20
const max_unsent_size = 32 << 20  // which is more than any batch of marks

pub type Outbox {
  texts: Deque<Text> = Deque(),
  sent: Size = 0,  // of the first text
  size: Int = 0,
  is_broken: Bool = false,
}

pub fn Outbox.new() -> Outbox { Outbox {} }

// Whether everything has been sent, so that there's a point in sending more.
pub fn Outbox.is_clear(self) -> Bool { @texts.is_empty() and not @is_broken }

pub fn Outbox.add(edit self, take lines: Text) {
  if lines.is_empty() or @is_broken { return }
  @size += lines.size
  @texts.push_back(lines)
}

// Both sides write when they like, so each would wait forever if neither read meanwhile.
pub fn Outbox.send_all(edit self, edit connection: Connection) {
  while @texts.pop_front() is some(lines) {
    connection.send_while_reading(lines.bytes[@sent..], max_unread_size)
    @sent = 0
  }

  @size = 0
}

// Sends everything, unless the client falls behind and has sent a whole line. If they've gone, this
// drops what's left and doesn't fail, since their last rulings are still to be read.
pub fn Outbox.send_until_line(
  edit self,
  edit connection: Connection,
  max_line_size: Size,
  timeout: Duration,
) {
  socket = connection.socket
  var has_input_ended = false
  while not @texts.is_empty() {
    :sent(count) = Net.write_some(socket, @texts[0].bytes[@sent..]) else {
      self = Outbox { is_broken: true }
      return
    }

    if count > 0 {
      @advance(count)
      continue
    }

    has_line = connection.buffered().has('\n') or connection.buffered_size() > max_line_size
    if has_line and @size <= max_unsent_size { return }

    may_read = not has_input_ended and connection.buffered_size() < max_unread_size
    if may_read and Net.peek(socket) is not :quiet {
      connection.mark_idle()  // Otherwise a pause would count toward this line's time to arrive.
      connection.fill_buffer() catch _ { has_input_ended = true }  // The next read says why.
    } else {
      to_read: List<net.ConnId> = if may_read { [socket] } else { [] }
      woken = tasks.limit_waits(timeout, () => Net.wait_for_any(to_read, [socket]))
      if woken is not :ready(_) { fail listener.EndReason.aborted }
    }
  }
}

fn Outbox.advance(edit self, count: Size) {
  @size -= count
  @sent += count
  if @sent == @texts[0].size {
    _ = @texts.pop_front()
    @sent = 0
  }
}
