// Shares out the memory for long reports. A paused client may keep one unread for good, unless
// another client is waiting for that memory.
import net
import tasks
import server/listener

pub const max_bytes = 16 << 20        // Enough to build the longest list of waits or clashes.
pub const long_reply_size = 64 << 10  // A reply that's no larger never costs its client anything.
const max_stall = 2s
const max_wait = 30s
const poll_interval = 250ms
const memory_wanted = tasks.Notify.new()

pub fn reserve(edit connection: listener.Connection) {
  claim if succeeds {
    listener.Connection.reserve_memory(bytes: max_bytes) returned _
  }

  tasks.cancel_when(
    () => keep_asking(edit connection),
    () => {
      while tasks.sleep(poll_interval) is :woke { memory_wanted.wake_all() }
    },
  )
}

// If the waiters themselves hold as much memory as is missing, the listener gives up on some after
// just a second. That's too soon for a paused client to have been dropped.
fn keep_asking(edit connection: listener.Connection) {
  deadline = Clock.monotonic() + max_wait
  loop {
    connection.reserve_memory(max_bytes) catch :full {
      is_hopeless = Clock.monotonic() >= deadline or Net.peek(connection.socket) is :broken
      if is_hopeless or tasks.sleep(poll_interval) is not :woke { fail listener.EndReason.full }
      continue
    }

    return
  }
}

// Returns once memory is wanted and no write to the socket has begun for `max_stall` or more.
pub fn wait_until_in_the_way(socket: net.ConnId) {
  loop {
    written = Net.bytes_written(socket)
    if tasks.sleep(max_stall) is not :woke or memory_wanted.wait() is not :woke { return }
    if Net.bytes_written(socket) == written { return }
  }
}
