// Takes one connection from its first line to its last. In between, its Session serves it.
import net
import tasks
import server/listener
import ./closing
import ./protocol { max_line_size, ok_line }
import ./receiver { FellBehind }
import ./session { join }

pub const options: listener.Options = listener.Options {
  max_connections: 256,
  files_per_connection: 0,
  read_timeout: 60s,
  write_timeout: forever,  // A program at a breakpoint reads nothing.
  shutdown_timeout: 4s,
  limits: tasks.Limits { cpu: :per_slice(10s), memory: 64 << 20 },
}

pub fn handle_connection(edit connection: listener.Connection) {
  first_line = read_first_line(edit connection)
  var session = join(first_line) catch refusal {
    return connection.send(protocol.error_line(refusal))
  }

  connection.idle_timeout = forever  // A program may only listen, or sit at a breakpoint.
  connection.send(ok_line)
  var fell_behind = false
  session.serve(edit connection) catch e {
    match e {
      FellBehind(_) => {
        connection.send(protocol.error_line(:too_slow))
        fell_behind = true
      }
      listener.EndReason(:too_long) => connection.send(protocol.error_line(:line_too_long))
      listener.EndReason(:closed) => {}
      listener.EndReason(reason) => fail reason
    }
  }

  _ = take session  // The name is free, however long the client takes over its last lines.
  closing.wait_for_delivery(edit connection)
  if fell_behind { closing.wait_for_close(edit connection) }
}

// Skips blank lines. They win the client no more time, and no place on a server that's full.
fn read_first_line(edit connection: listener.Connection) -> List<u8> {
  deadline = Clock.monotonic() + options.idle_timeout
  connection.evict_when_full = :any_idle
  loop {
    connection.mark_idle()
    line = connection.read_line(max_line_size)
    if not protocol.is_blank(line) {
      connection.evict_when_full = options.evict_when_full
      return line
    }

    connection.idle_timeout = deadline - Clock.monotonic()
    if connection.idle_timeout <= 0s { fail listener.EndReason.idle }
  }
}

// The listener calls this whenever a connection ends, unless handle_connection returned normally.
pub fn send_goodbye(socket: net.Conn, reason: listener.EndReason) {
  match reason {
    :full => _ = Net.write(socket, protocol.error_line(:server_full))
    :too_long => _ = Net.write(socket, protocol.error_line(:line_too_long))
    :draining | :idle | :stopped(_) | :closed | :aborted => {}
  }
}
