// Holds a connection open for a client that hasn't read its last lines. Once it's closed, the
// system discards what's undelivered after a few minutes, or as soon as the client sends anything.
import tasks
import server/listener

const poll_interval = 100ms
const never_woken = tasks.Notify.new()

// Waits until the client's system has taken all the output. Any input is ignored.
pub fn wait_for_delivery(edit connection: listener.Connection) {
  connection.flush()
  connection.mark_idle()
  socket = connection.socket
  if Net.unacked_bytes(socket) == 0 { return }

  Net.shutdown(socket)
  while Net.unacked_bytes(socket) > 0 and Net.peek(socket) is not :broken {
    _ = connection.wait_for(never_woken, poll_interval, () => false)
    connection.skip(connection.buffered_size())
  }
}

// Ignores input until the client closes, or a newcomer needs its place. It's for a client that may
// go on sending as it reads, and would get a reset before it came to the last line.
pub fn wait_for_close(edit connection: listener.Connection) {
  Net.shutdown(connection.socket)
  connection.evict_when_full = :any_idle
  loop {
    connection.skip(connection.buffered_size())
    connection.mark_idle()
    connection.fill_buffer()
  }
}
