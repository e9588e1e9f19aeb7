// Handles one connection, from its hello to its end.
import net
import shared_state { SharedState, Tx }
import tasks
import server/listener
import ./bus { Bus }
import ./closing
import ./name { Name }
import ./protocol { Command, max_line_size, ok_line }
import ./receiver { Delivery, FellBehind, Receiver }
import ./refusal { Refusal }
import ./report_memory { long_reply_size }
import ./reports
import ./wire { Micros }

const frames_per_write = 256
const news_arrived = tasks.Notify.new()  // A frame has ended, or a turn has begun.
const turns_ended = tasks.Notify.new()
const name_freed = tasks.Notify.new()

// A client that's further behind than this catches up before it changes the bus, since the frames
// that come before that reply are all held in memory at once.
const max_lag_at_change = 8192

// When a program reconnects, its hello can be read before the close of its old connection is. So a
// hello waits this long for a name that's taken.
const name_wait = 500ms

// Neither a shutdown nor a broken connection wakes an advance that's waiting for a turn.
const turn_poll_interval = 500ms

pub shared port SharedBus = SharedState<Bus>

pub const options: listener.Options = listener.Options {
  max_connections: 256,
  files_per_connection: 0,
  read_timeout: 60s,
  write_timeout: forever,  // A program at a breakpoint reads nothing.
  shutdown_timeout: 4s,
  limits: tasks.Limits { cpu: :per_slice(10s), memory: 4 * report_memory.max_bytes },
}

// However the connection ends, its Session is dropped, and that frees the name and leaves
// lockstep.
unique type Session {
  name: Name,
  receiver: Receiver,
  next_frame: Size,  // The first frame of the history that hasn't been delivered or passed over.
  is_in_lockstep: Bool = false,  // This saves other clients from asking the bus about turns.
  told_turn: Micros? = none,  // The time of the latest turn that the client has been sent.
} cleanup leave(name)

fn leave(name: Name) {
  shared_state.change(SharedBus, (bus, tx) => {
    progress = Progress(bus)
    bus.leave(name)
    wake_waiters(edit tx, progress, Progress(bus))
    tx.wake_all(name_freed)
  })
}

// What other connections may be waiting to see change.
data Progress { frames_ended: Size, turns_due: Size }

fn Progress.new(bus: Bus) -> Progress {
  Progress { frames_ended: bus.history.count, turns_due: bus.lockstep.due.size }
}

fn wake_waiters(edit tx: Tx, earlier: Progress, later: Progress) {
  if later == earlier { return }
  if later.frames_ended > earlier.frames_ended or later.turns_due > 0 { tx.wake_all(news_arrived) }
  if earlier.turns_due > 0 and later.turns_due == 0 { tx.wake_all(turns_ended) }
}

pub fn handle_connection(edit connection: listener.Connection) {
  first_line = read_first_line(edit connection)
  var session = join(first_line) catch refusal {
    return connection.send(protocol.error_line(refusal))
  }

  connection.idle_timeout = forever  // A program may only listen, or sit at a breakpoint.
  connection.send(ok_line)
  var fell_behind = false
  session.serve(edit connection) catch e {
    match e {
      FellBehind(_) => {
        connection.send(protocol.error_line(:too_slow))
        fell_behind = true
      }
      listener.EndReason(:too_long) => connection.send(protocol.error_line(:line_too_long))
      listener.EndReason(:closed) => {}
      listener.EndReason(reason) => fail reason
    }
  }

  _ = take session  // The name is free, however long the client takes over its last lines.
  closing.wait_for_delivery(edit connection)
  if fell_behind { closing.wait_for_close(edit connection) }
}

// Skips blank lines. They win the client no more time, and no place on a server that's full.
fn read_first_line(edit connection: listener.Connection) -> List<u8> {
  deadline = Clock.monotonic() + options.idle_timeout
  connection.evict_when_full = :any_idle
  loop {
    connection.mark_idle()
    line = connection.read_line(max_line_size)
    if not protocol.is_blank(line) {
      connection.evict_when_full = options.evict_when_full
      return line
    }

    connection.idle_timeout = deadline - Clock.monotonic()
    if connection.idle_timeout <= 0s { fail listener.EndReason.idle }
  }
}

fn join(line: [u8]) -> Session fails Refusal {
  // A newcomer starts at the present, with no filters and echo off.
  claim if succeeds {
    last Bus.join(name: result.name) returned present and result.next_frame == present
  }

  claim if succeeds {
    result.receiver.name == result.name
      and result.receiver.filters.is_empty()
      and not result.receiver.wants_echo
  }

  :hello(name) = protocol.parse_command(line) else fail Refusal.hello_first
  _ = name_freed.wait_until(name_wait, () => {
    shared_state.read(SharedBus, bus => not bus.is_connected(name))
  })

  next_frame = shared_state.change(SharedBus, (bus, _) => bus.join(name))
  Session { name, receiver: Receiver { name }, next_frame }
}

fn frames_ended() -> Size { shared_state.read(SharedBus, bus => bus.history.count) }

// Whether the latest stretch of the history that was passed on ended at `number`, or else there has
// been none and that's where the reading starts.
spec fn has_reached(number: Int, start: Int) -> Bool {
  if Session.pass_on called {
    last Session.pass_on(to: to) returned _ and to == number
  } else {
    number == start
  }
}

// Whether `heard` was just picked from the stretch that follows that one and ends at `to`.
spec fn is_next_stretch(heard: [Delivery], to: Int, start: Int) -> Bool {
  last Receiver.hear(from: from, to: to) returned picked
    and picked == heard
    and has_reached(from, start)
}

fn Session.serve(edit self, edit connection: listener.Connection) {
  // Each stretch of the history begins where the last one ended, so no frame is skipped or
  // repeated.
  claim before Session.pass_on(_, _, heard, to) { is_next_stretch(heard, to, old @next_frame) }

  loop {
    invariant has_reached(@next_frame, old @next_frame)

    @deliver(edit connection, frames_ended())
    connection.mark_idle()
    input = connection.read_line_or(max_line_size, news_arrived, () => @has_news())
    if @is_in_lockstep { @tell_turn(edit connection) }
    line = input else continue
    if protocol.is_blank(line) { continue }

    @obey(edit connection, protocol.parse_command(line)) catch Refusal(refusal) {
      connection.send(protocol.error_line(refusal))

      // The client may be speaking some other protocol, so none of what follows is obeyed.
      if refusal is :unknown_command { return }
    }
  }
}

fn Session.has_news(self) -> Bool {
  shared_state.read(SharedBus, bus => bus.history.count > @next_frame or @is_owed_turn(bus))
}

// A client never has two turns at one time, so the time says which turn it is.
fn Session.is_owed_turn(self, bus: Bus) -> Bool {
  bus.lockstep.is_turn_of(@name) and @told_turn != bus.wire.now
}

// Only this connection can end its turn, so the clock stands still however long the writes take.
fn Session.tell_turn(edit self, edit connection: listener.Connection) {
  now = shared_state.read(SharedBus, bus => if @is_owed_turn(bus) { bus.wire.now } else { none })
    else return
  @deliver(edit connection, frames_ended())
  @told_turn = now
  connection.send(protocol.turn_line(now))
}

// Frames that ended before the command took effect are delivered before its reply, and under the
// old settings. So a client that has read a reply knows that it has heard everything up to then.
fn Session.obey(edit self, edit connection: listener.Connection, command: Command) {
  // A setting is applied only once those frames have been delivered, and just as it was given.
  claim before Receiver.apply(_, setting) {
    command == :set(setting)
      and (old @is_in_lockstep
        or (last frames_ended returned count and last Session.deliver(count: count) returned _))
  }

  // In lockstep, it's a commit that delivers them.
  claim before Session.commit(session) { session.receiver == old @receiver }
  claim if succeeds and command is :set(_) and old @is_in_lockstep { Session.commit returned _ }
  claim if succeeds and command is :set(:filters(filters)) { @receiver.filters == filters }
  claim if succeeds and command is :set(:echo(is_on)) { @receiver.wants_echo == is_on }

  claim if succeeds and command is :set(_) {
    Receiver.apply called and last listener.Connection.send(bytes: ok_line.bytes) returned _
  }

  // No command changes what the client hears, unless it asks for just that.
  claim @receiver.name == old @receiver.name
  claim @receiver.filters == old @receiver.filters or command == :set(:filters(@receiver.filters))
  claim @receiver.wants_echo == old @receiver.wants_echo
    or command == :set(:echo(@receiver.wants_echo))

  // An error changes nothing. Once a command has changed the bus, only a broken connection can keep
  // its ok from the client, or a shutdown while an advance waits for a turn.
  claim if fails {
    after shared_state.change returned _ {
      listener.Connection.send failed _ or wait_for_turns failed _
    }
  }

  claim before Session.pass_on(_, _, heard, to) { is_next_stretch(heard, to, old @next_frame) }
  claim if succeeds or fails Refusal(_) { has_reached(@next_frame, old @next_frame) }

  // A client withdraws only under its own name, and only what it asked to.
  claim before Bus.withdraw(_, sender, identifier) {
    sender == old @name and command == :withdraw(identifier)
  }

  // A long report is never built before its memory has been reserved.
  claim before Session.answer() {
    if command is :waits | :clashes { listener.Connection.reserve_memory returned _ }
  }

  if command is :waits | :clashes { report_memory.reserve(edit connection) }
  name = @name
  match command {
    :hello(_) => fail Refusal.already_named
    :set(setting) => {
      if @is_in_lockstep {
        // The bus's copy of the settings has to change between the same two frames as this one.
        _ = @commit(edit connection, bus => {
          bus.apply_in_lockstep(name, setting)
          ok_line
        })
      } else {
        @deliver(edit connection, frames_ended())
      }

      @receiver.apply(setting)
      connection.send(ok_line)
    }
    :send(frame) => @change(edit connection, bus => {
      bus.offer(name, frame)
      ok_line
    })
    :withdraw(identifier) =>
      @change(edit connection, bus => { protocol.count_line(bus.withdraw(name, identifier)) })
    :advance(duration) => @advance(edit connection, name, duration)
    :lockstep(is_on) => {
      receiver = @receiver
      @change(edit connection, bus => {
        if is_on { bus.join_lockstep(receiver) } else { bus.leave_lockstep(name) }
        ok_line
      })

      @is_in_lockstep = is_on
    }
    :wake(alarm) => @change(edit connection, bus => {
      bus.set_alarm(name, alarm)
      ok_line
    })
    :done => {
      told_turn = @told_turn
      @change(edit connection, bus => {
        if told_turn != bus.wire.now { fail Refusal.no_turn }
        bus.end_turn(name)
        ok_line
      })
    }
    :who => @answer(edit connection, bus => protocol.who_line(bus.lockstep.due))
    :halt => @change(edit connection, bus => {
      bus.halt()
      protocol.time_line(bus.wire.now)
    })
    :time => @answer(edit connection, bus => protocol.time_line(bus.wire.now))
    :load => @answer(edit connection, bus => protocol.load_line(reports.load(bus.wire)))
    :waits => @answer(edit connection, bus => protocol.wait_lines(reports.waits(bus)))
    :clashes => @answer(edit connection, bus => protocol.clash_lines(reports.clashes(bus)))
  }
}

data Reply { text: Text, frames_before: Size, is_mid_advance: Bool }

fn Reply.new(bus: Bus, take text: Text) -> Reply {
  Reply { text, frames_before: bus.history.count, is_mid_advance: bus.is_advancing() }
}

fn Session.answer(edit self, edit connection: listener.Connection, question: pure fn(Bus) -> Text) {
  // The reply comes last.
  claim if succeeds {
    last Reply.new returned reply
      and @next_frame == max(old @next_frame, reply.frames_before)
      and last Session.send_reply(reply: reply) returned _
      and after Session.send_reply returned _ { listener.Connection.send never called }
  }

  reply = shared_state.read(SharedBus, bus => Reply(bus, question(bus)))
  if reply.text.size <= long_reply_size { return @send_reply(edit connection, reply) }

  socket = connection.socket
  tasks.cancel_when(
    () => @send_reply(edit connection, reply),
    () => report_memory.wait_until_in_the_way(socket),
  )
}

fn Session.send_reply(edit self, edit connection: listener.Connection, reply: Reply) {
  claim @receiver == old @receiver
  claim if succeeds { @next_frame == max(old @next_frame, reply.frames_before) }

  // The reply comes last.
  claim if succeeds {
    last send_in_pieces(bytes: reply.text.bytes) returned _
      and after send_in_pieces returned _ { listener.Connection.send never called }
  }

  @deliver(edit connection, reply.frames_before)
  send_in_pieces(edit connection, reply.text.bytes)
}

// One long write wouldn't show whether the client is still reading.
fn send_in_pieces(edit connection: listener.Connection, bytes: [u8]) {
  // Each piece is the next part of the bytes, and there are enough to cover them all.
  claim before listener.Connection.send(_, piece) {
    start = listener.Connection.send.calls.size * long_reply_size
    piece == bytes[start..min(start + long_reply_size, bytes.size)]
  }

  claim if succeeds {
    listener.Connection.send.calls.size * long_reply_size >= bytes.size
  }

  for start in 0..bytes.size by long_reply_size {
    invariant start == listener.Connection.send.calls.size * long_reply_size

    connection.send(bytes[start..min(start + long_reply_size, bytes.size)])
  }
}

fn Session.change(
  edit self,
  edit connection: listener.Connection,
  act: pure fn(edit Bus) -> Text fails Refusal,
) {
  // The reply comes last.
  claim if succeeds {
    last Reply.new returned reply
      and @next_frame == reply.frames_before
      and last listener.Connection.send(bytes: reply.text.bytes) returned _
  }

  reply = @commit(edit connection, act)
  connection.send(reply.text)
}

// The clock runs from one stop to the next only once the client has been sent the frames so far.
// So it never falls behind its own advance, however many frames that carries.
fn Session.advance(edit self, edit connection: listener.Connection, name: Name, duration: Micros) {
  claim @receiver == old @receiver
  claim before Receiver.hear(receiver, _, _, _) { receiver == old @receiver }
  claim before Session.pass_on(_, _, heard, to) { is_next_stretch(heard, to, old @next_frame) }
  claim if succeeds or fails Refusal(_) { has_reached(@next_frame, old @next_frame) }
  claim if fails {
    after shared_state.change returned _ {
      listener.Connection.send failed _ or wait_for_turns failed _
    }
  }

  // The reply comes last.
  claim if succeeds {
    any Reply.new returned made {
      @next_frame == made.frames_before
        and last listener.Connection.send(bytes: made.text.bytes) returned _
    }
  }

  var reply = @commit(edit connection, bus => {
    bus.begin_advance(name, duration)
    bus.run_clock()
    protocol.time_line(bus.wire.now)
  })

  while reply.is_mid_advance {
    invariant has_reached(@next_frame, old @next_frame)
    invariant Reply.new returned reply and @next_frame == reply.frames_before

    wait_for_turns(edit connection, name)
    reply = @resume_advance(edit connection) else break
  }

  connection.send(reply.text)
}

// A failure here ends the session, and that halts its advance.
fn wait_for_turns(edit connection: listener.Connection, advancer: Name) {
  claim if fails {
    listener.Connection.flush failed _
      or Net.peek returned :broken
      or is_shutting_down returned true
  }

  connection.flush()
  connection.mark_idle()
  loop {
    are_over = turns_ended.wait_until(turn_poll_interval, () => {
      shared_state.read(SharedBus, bus => bus.lockstep.due.is_empty() or bus.advancer != advancer)
    })

    // A shutdown disconnects the clients in lockstep, and the clock mustn't run on without them.
    if is_shutting_down() { fail listener.EndReason.draining }

    // A client that has only closed its sending side may still be reading.
    if Net.peek(connection.socket) is :broken { fail listener.EndReason.aborted }
    if are_over { return }
  }
}

fn is_shutting_down() -> Bool { listener.is_draining() or tasks.is_canceled() }

// Returns none if the advance ended at its last stop. Others may have moved the clock since.
fn Session.resume_advance(edit self, edit connection: listener.Connection) -> Reply? {
  (heard, reply) = try shared_state.change(SharedBus, (bus, tx) => {
    if not bus.is_advancing_for(@name) { return none }
    progress = Progress(bus)
    bus.run_clock()
    wake_waiters(edit tx, progress, Progress(bus))
    picked = @receiver.hear(bus.history, @next_frame, bus.history.count) catch _ {
      panic("the client was up to date at the last stop, and nobody else has run the clock")
    }

    (picked, Reply(bus, protocol.time_line(bus.wire.now)))
  })

  @pass_on(edit connection, heard, reply.frames_before)
  reply
}

// Makes a change, and sends the frames that come before its reply. Those are picked as part of the
// change. Afterward, the history could forget them, and the client would get an error for a command
// that had taken effect.
fn Session.commit(
  edit self,
  edit connection: listener.Connection,
  act: pure fn(edit Bus) -> Text fails Refusal,
) -> Reply {
  claim before Receiver.hear(receiver, _, _, _) { receiver == old @receiver }
  claim before Session.pass_on(_, _, heard, to) { is_next_stretch(heard, to, old @next_frame) }
  claim if succeeds or fails Refusal(_) { has_reached(@next_frame, old @next_frame) }

  claim if succeeds {
    last Reply.new returned result and @next_frame == result.frames_before
  }

  while frames_ended() - @next_frame > max_lag_at_change {
    invariant has_reached(@next_frame, old @next_frame)

    @deliver(edit connection, frames_ended())
  }

  (heard, reply) = shared_state.change(SharedBus, (bus, tx) => {
    progress = Progress(bus)
    text = act(edit bus)
    wake_waiters(edit tx, progress, Progress(bus))
    (@receiver.hear(bus.history, @next_frame, bus.history.count), Reply(bus, text))
  })

  @pass_on(edit connection, heard, reply.frames_before)
  reply
}

// Sends what the client should hear of the history's first `count` frames.
fn Session.deliver(edit self, edit connection: listener.Connection, count: Size) {
  claim if succeeds { @next_frame == max(old @next_frame, count) }
  claim @receiver == old @receiver

  // The frames are picked by this connection's settings, up to the count and no further.
  claim before Receiver.hear(receiver, _, from, to) {
    receiver == old @receiver and from < to <= count
  }

  claim before Session.pass_on(_, _, heard, to) { is_next_stretch(heard, to, old @next_frame) }
  claim if succeeds { has_reached(@next_frame, old @next_frame) }

  // What's picked is sent, once.
  claim before listener.Connection.send(_, bytes) {
    last Receiver.hear returned heard and bytes == protocol.frame_lines(heard).bytes
  }

  claim if succeeds {
    listener.Connection.send.calls.size == Receiver.hear.calls.size
  }

  while @next_frame < count {
    invariant has_reached(@next_frame, old @next_frame)

    to = min(@next_frame + frames_per_write, count)
    heard = shared_state.read(SharedBus, bus => @receiver.hear(bus.history, @next_frame, to))
    @pass_on(edit connection, heard, to)
  }
}

// Sends the frames that were picked from the stretch of the history that ends at `to`.
fn Session.pass_on(
  edit self,
  edit connection: listener.Connection,
  take heard: List<Delivery>,
  to: Size,
) {
  claim @next_frame == to and @receiver == old @receiver
  claim listener.Connection.send.calls.size == 1
  claim before listener.Connection.send(_, bytes) { bytes == protocol.frame_lines(heard).bytes }

  @next_frame = to
  lines = protocol.frame_lines(heard)
  _ = take heard  // The write may wait for as long as the client is paused.
  connection.send(lines)
}

// The listener calls this whenever a connection ends, unless handle_connection returned normally.
pub fn send_goodbye(socket: net.Conn, reason: listener.EndReason) {
  match reason {
    :full => _ = Net.write(socket, protocol.error_line(:server_full))
    :too_long => _ = Net.write(socket, protocol.error_line(:line_too_long))
    :draining | :idle | :stopped(_) | :closed | :aborted => {}
  }
}
