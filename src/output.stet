// Limits the memory that a connection's output takes. While a client has more commands waiting, the
// listener holds back up to 64 KB for it. That much for each client wouldn't fit, so a long write
// or a run of replies is flushed.
import server/listener
import ./pages { Page, joined }

const max_held_write = 4096
const max_held_replies = 256
const pages_per_write = 8

pub fn send_promptly(edit connection: listener.Connection, bytes: [u8]) {
  connection.send(bytes)
  if bytes.size > max_held_write { connection.flush() }
}

// It's called between commands, and `held` counts the replies that the listener may be holding.
pub fn limit_held_replies(edit connection: listener.Connection, edit held: Int) {
  held = if connection.buffered_size() == 0 { 0 } else { held + 1 }
  if held == max_held_replies {
    connection.flush()
    held = 0
  }
}

// One long write would copy the whole report, and wouldn't show whether the client is still
// reading.
pub fn send_in_pieces(edit connection: listener.Connection, report: [Page]) {
  // Each piece is the next part of the report, and there are enough to cover it all.
  claim before listener.Connection.send(_, piece) {
    start = listener.Connection.send.calls.size * pages_per_write
    piece == joined(report[start..min(start + pages_per_write, report.size)])
  }

  claim if succeeds {
    listener.Connection.send.calls.size * pages_per_write >= report.size
  }

  for start in 0..report.size by pages_per_write {
    invariant start == listener.Connection.send.calls.size * pages_per_write

    send_promptly(
      edit connection,
      pages.join(report[start..min(start + pages_per_write, report.size)]),
    )
  }
}
