// Handles one connection, from its hello to its end.
import net
import shared_state { SharedState }
import tasks
import server/listener
import ./bus { Bus }
import ./name { Name }
import ./protocol { Command, max_line_size }
import ./refusal { Refusal }

pub shared port SharedBus = SharedState<Bus>

pub const options: listener.Options = listener.Options {
  max_connections: 256,
  files_per_connection: 0,
  read_timeout: 60s,
  shutdown_timeout: 4s,
  limits: tasks.Limits { cpu: :per_slice(10s), memory: 1 << 20 },
}

// However the connection ends, its Session is dropped, and that frees the name.
unique type Session { name: Name } cleanup leave(name)

fn leave(name: Name) { shared_state.change(SharedBus, (bus, _) => bus.leave(name)) }

pub fn handle_connection(edit connection: listener.Connection) {
  connection.mark_idle()
  first_line = connection.read_line(max_line_size)
  session = join(first_line) catch refusal { return connection.send(protocol.error_line(refusal)) }
  connection.idle_timeout = forever  // A program may only listen, or sit at a breakpoint.
  connection.send("ok\n")

  loop {
    connection.mark_idle()
    line = connection.read_line(max_line_size)
    reply = session.run(protocol.parse_command(line)) catch refusal {
      // The client may be speaking some other protocol, so none of what follows is obeyed.
      if refusal is :unknown_command { return connection.send(protocol.error_line(refusal)) }
      protocol.error_line(refusal)
    }

    connection.send(reply)
  }
}

fn join(line: [u8]) -> Session fails Refusal {
  :hello(name) = protocol.parse_command(line) else fail Refusal.hello_first
  shared_state.change(SharedBus, (bus, _) => bus.join(name))
  Session { name }
}

fn Session.run(self, command: Command) -> Text fails Refusal {
  match command {
    :hello(_) => fail Refusal.already_named
    :send(frame) => {
      shared_state.change(SharedBus, (bus, _) => bus.offer(@name, frame))
      "ok\n"
    }
    :advance(duration) => shared_state.change(SharedBus, (bus, _) => {
      bus.advance(duration)
      protocol.time_line(bus.wire.now)
    })
    :time => shared_state.read(SharedBus, bus => protocol.time_line(bus.wire.now))
  }
}

// The listener calls this whenever a connection ends, unless handle_connection returned normally.
pub fn send_goodbye(socket: net.Conn, reason: listener.EndReason) {
  match reason {
    :full => _ = Net.write(socket, protocol.error_line(:server_full))
    :too_long => _ = Net.write(socket, protocol.error_line(:line_too_long))
    :draining | :idle | :stopped(_) | :closed | :aborted => {}
  }
}
