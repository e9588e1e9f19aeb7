// Handles one connection, from its hello to its end.
import net
import shared_state { SharedState }
import tasks
import server/listener
import ./bus { Bus }
import ./name { Name }
import ./protocol { Command, max_line_size, ok_line }
import ./receiver { FellBehind, Receiver }
import ./refusal { Refusal }
import ./reports

const frames_per_write = 256
const report_memory = 16 << 20  // Enough to build the longest list of waits or clashes.
const frame_ended = tasks.Notify.new()
const name_freed = tasks.Notify.new()

// When a program reconnects, its hello can be read before the close of its old connection is. So a
// hello waits this long for a name that's taken.
const name_wait = 500ms

pub shared port SharedBus = SharedState<Bus>

pub const options: listener.Options = listener.Options {
  max_connections: 256,
  files_per_connection: 0,
  read_timeout: 60s,
  shutdown_timeout: 4s,
  limits: tasks.Limits { cpu: :per_slice(10s), memory: 4 * report_memory },
}

// However the connection ends, its Session is dropped, and that frees the name.
unique type Session {
  name: Name,
  receiver: Receiver,
  next_frame: Size,  // The first frame of the history that hasn't been delivered or passed over.
} cleanup leave(name)

fn leave(name: Name) {
  shared_state.change(SharedBus, (bus, tx) => {
    bus.leave(name)
    tx.wake_all(name_freed)
  })
}

pub fn handle_connection(edit connection: listener.Connection) {
  connection.mark_idle()
  first_line = connection.read_line(max_line_size)
  var session = join(first_line) catch refusal {
    return connection.send(protocol.error_line(refusal))
  }

  connection.idle_timeout = forever  // A program may only listen, or sit at a breakpoint.
  connection.send(ok_line)
  session.serve(edit connection) catch FellBehind(_) {
    connection.send(protocol.error_line(:too_slow))
  }
}

fn join(line: [u8]) -> Session fails Refusal {
  // A newcomer starts at the present, with no filters and echo off.
  claim if succeeds {
    last Bus.join(name: result.name) returned present and result.next_frame == present
  }

  claim if succeeds {
    result.receiver.name == result.name
      and result.receiver.filters.is_empty()
      and not result.receiver.wants_echo
  }

  :hello(name) = protocol.parse_command(line) else fail Refusal.hello_first
  _ = name_freed.wait_until(name_wait, () => {
    shared_state.read(SharedBus, bus => not bus.is_connected(name))
  })

  next_frame = shared_state.change(SharedBus, (bus, _) => bus.join(name))
  Session { name, receiver: Receiver { name }, next_frame }
}

fn frames_ended() -> Size { shared_state.read(SharedBus, bus => bus.history.count) }

// Whether the latest stretch of the history that was read ended at `number`, or else there has been
// none and that's where the reading starts.
spec fn has_reached(number: Int, start: Int) -> Bool {
  if Receiver.hear called {
    last Receiver.hear(to: to) returned _ and to == number
  } else {
    number == start
  }
}

fn Session.serve(edit self, edit connection: listener.Connection) {
  // Each stretch of the history begins where the last one ended, so no frame is skipped or
  // repeated.
  claim before Receiver.hear(_, _, from, _) { has_reached(from, old @next_frame) }

  loop {
    invariant has_reached(@next_frame, old @next_frame)

    @deliver(edit connection, frames_ended())
    connection.mark_idle()
    line = connection.read_line_or(max_line_size, frame_ended, () => frames_ended() > @next_frame)
      else continue

    @obey(edit connection, protocol.parse_command(line)) catch Refusal(refusal) {
      connection.send(protocol.error_line(refusal))

      // The client may be speaking some other protocol, so none of what follows is obeyed.
      if refusal is :unknown_command { return }
    }
  }
}

// Frames that ended before the command took effect are delivered before its reply, and under the
// old settings. So a client that has read a reply knows that it has heard everything up to then.
fn Session.obey(edit self, edit connection: listener.Connection, command: Command) {
  // A setting is applied only once those frames have been delivered, and just as it was given.
  claim before Receiver.apply(_, setting) {
    command == :set(setting)
      and last run_on_bus returned reply
      and last Session.deliver(count: reply.frames_before) returned _
  }

  claim if succeeds and command is :set(_) { Receiver.apply called }

  // An error changes nothing. Once a command has changed the bus, only a broken connection can keep
  // its ok from the client.
  claim if fails {
    after shared_state.change returned _ { listener.Connection.send failed _ }
  }

  // A long report is never built before its memory has been reserved.
  claim before run_on_bus(_, asked) {
    if asked is :waits | :clashes { listener.Connection.reserve_memory returned _ }
  }

  // The reply comes last.
  claim if succeeds {
    last run_on_bus returned reply
      and @next_frame == max(old @next_frame, reply.frames_before)
      and last listener.Connection.send(bytes: reply.text.bytes) returned _
  }

  if command is :waits | :clashes { connection.reserve_memory(report_memory) }
  reply = run_on_bus(@name, command)
  @deliver(edit connection, reply.frames_before)
  if command is :set(setting) { @receiver.apply(setting) }
  connection.send(reply.text)
}

// Sends what the client should hear of the history's first `count` frames.
fn Session.deliver(edit self, edit connection: listener.Connection, count: Size) {
  claim if succeeds { @next_frame == max(old @next_frame, count) }
  claim @receiver == old @receiver

  // The frames are picked by this connection's settings, up to the count and no further.
  claim before Receiver.hear(receiver, _, from, to) {
    receiver == old @receiver and from < to <= count
  }

  claim before Receiver.hear(_, _, from, _) { has_reached(from, old @next_frame) }
  claim if succeeds { has_reached(@next_frame, old @next_frame) }

  // What's picked is sent, once.
  claim before listener.Connection.send(_, bytes) {
    last Receiver.hear returned heard and bytes == protocol.frame_lines(heard).bytes
  }

  claim if succeeds {
    listener.Connection.send.calls.size == Receiver.hear.calls.size
  }

  while @next_frame < count {
    to = min(@next_frame + frames_per_write, count)
    heard = shared_state.read(SharedBus, bus => @receiver.hear(bus.history, @next_frame, to))
    @next_frame = to
    connection.send(protocol.frame_lines(heard))
  }
}

data Reply { text: Text, frames_before: Size }

fn Reply.new(bus: Bus, take text: Text) -> Reply {
  Reply { text, frames_before: bus.history.count }
}

fn run_on_bus(name: Name, command: Command) -> Reply fails Refusal {
  match command {
    :hello(_) => fail Refusal.already_named
    :set(_) => ask(_ => ok_line)
    :send(frame) => shared_state.change(SharedBus, (bus, _) => {
      bus.offer(name, frame)
      Reply(bus, ok_line)
    })
    :advance(duration) => shared_state.change(SharedBus, (bus, tx) => {
      count_before = bus.history.count
      bus.advance(duration)
      if bus.history.count > count_before { tx.wake_all(frame_ended) }
      Reply(bus, protocol.time_line(bus.wire.now))
    })
    :time => ask(bus => protocol.time_line(bus.wire.now))
    :load => ask(bus => protocol.load_line(reports.load(bus.wire)))
    :waits => ask(bus => protocol.wait_lines(reports.waits(bus)))
    :clashes => ask(bus => protocol.clash_lines(reports.clashes(bus)))
  }
}

fn ask(answer: pure fn(Bus) -> Text) -> Reply {
  shared_state.read(SharedBus, bus => Reply(bus, answer(bus)))
}

// The listener calls this whenever a connection ends, unless handle_connection returned normally.
pub fn send_goodbye(socket: net.Conn, reason: listener.EndReason) {
  match reason {
    :full => _ = Net.write(socket, protocol.error_line(:server_full))
    :too_long => _ = Net.write(socket, protocol.error_line(:line_too_long))
    :draining | :idle | :stopped(_) | :closed | :aborted => {}
  }
}
