// Holds a connection open for a client that hasn't read its last lines. Once it's closed, the
// system discards what's undelivered after a few minutes, or as soon as the client sends anything.
import net
import tasks
import server/listener

// A client that has closed altogether looks like one that's still reading, until its system answers
// the output with a reset. Nothing wakes a wait for that, and it keeps its place meanwhile. So the
// looks begin close together.
const first_interval = 1ms
const longest_interval = 100ms
const never_woken = tasks.Notify.new()

// Waits until the client's system has taken all the output. Any input is ignored.
pub fn wait_for_delivery(edit connection: listener.Connection) {
  connection.flush()
  connection.mark_idle()
  socket = connection.socket
  if not is_delivering(socket) { return }

  Net.shutdown(socket)
  _ = tasks.sleep(1us)  // From this machine, the reset has all but arrived.
  var interval = first_interval
  while is_delivering(socket) {
    _ = connection.wait_for(never_woken, interval, () => false)
    connection.skip(connection.buffered_size())
    interval = min(interval * 2, longest_interval)
  }
}

fn is_delivering(socket: net.ConnId) -> Bool {
  Net.unacked_bytes(socket) > 0 and Net.peek(socket) is not :broken
}

// Ignores input until the client closes, or a newcomer needs its place. It's for a client that may
// go on sending as it reads, and would get a reset before it came to the last line.
pub fn wait_for_close(edit connection: listener.Connection) {
  Net.shutdown(connection.socket)
  connection.evict_when_full = :any_idle
  loop {
    connection.skip(connection.buffered_size())
    connection.mark_idle()
    connection.fill_buffer()
  }
}
