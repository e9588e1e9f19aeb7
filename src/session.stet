// Serves a client that has a name: reads its commands, and tells it of its frames and turns.
import server/listener
import ./changes { advance, commit, make_change }
import ./feed { Feed, frames_so_far, has_reached, is_next_stretch }
import ./hub { Change, SharedBus, name_freed, news_arrived }
import ./name { Name }
import ./output { limit_held_replies, send_promptly }
import ./protocol { Command, Question, max_line_size, ok_line }
import ./receiver { Receiver, Setting }
import ./refusal { Refusal }
import ./reporting { send_report }
import ./wire { Micros }

// When a program reconnects, its hello can be read before the close of its old connection is. So a
// hello waits this long for a name that's taken.
const name_wait = 500ms

// However the connection ends, its Session is dropped, and that frees the name and leaves
// lockstep.
pub unique type Session {
  name: Name,
  feed: Feed,
  is_in_lockstep: Bool = false,  // This saves other clients from asking the bus about turns.
  told_turn: Micros? = none,     // The time of the latest turn that the client has been sent.
} cleanup SharedBus.leave(name)
  claim @feed.receiver.name == @name

pub fn join(line: [u8]) -> Session fails Refusal {
  // A newcomer starts at the present, with no filters and echo off.
  claim if succeeds {
    last SharedBus.join(name: result.name) returned present and result.feed.next_frame == present
  }

  claim if succeeds {
    result.feed.receiver.filters.is_empty() and not result.feed.receiver.wants_echo
  }

  :hello(name) = protocol.parse_command(line) else fail Refusal.hello_first
  _ = name_freed.wait_until(name_wait, () => not SharedBus.is_connected(name))
  next_frame = SharedBus.join(name)
  Session { name, feed: Feed(name, next_frame) }
}

pub fn Session.serve(edit self, edit connection: listener.Connection) {
  // Each stretch of the history begins where the last one ended, so no frame is skipped or
  // repeated.
  claim before Feed.pass_on(_, _, heard, to) { is_next_stretch(heard, to, old @feed.next_frame) }

  var held_replies = 0
  loop {
    invariant has_reached(@feed.next_frame, old @feed.next_frame)

    if @feed.has_frames() { @feed.deliver(edit connection, frames_so_far()) }
    limit_held_replies(edit connection, edit held_replies)
    connection.mark_idle()
    input = connection.read_line_or(max_line_size, news_arrived, () => @has_news())
    if @is_in_lockstep { @tell_turn(edit connection) }
    line = input else continue
    if protocol.is_blank(line) { continue }

    @obey(edit connection, protocol.parse_command(line)) catch Refusal(refusal) {
      connection.send(protocol.error_line(refusal))

      // The client may be speaking some other protocol, so none of what follows is obeyed.
      if refusal is :unknown_command { return }
    }
  }
}

fn Session.has_news(self) -> Bool {
  @feed.has_frames() or (@is_in_lockstep and @owed_turn() is not none)
}

// A client never has two turns at one time, so the time says which turn it is.
fn Session.owed_turn(self) -> Micros? {
  now = SharedBus.turn_of(@name)
  if now == @told_turn { none } else { now }
}

// Only this connection can end its turn, so the clock stands still however long the writes take.
fn Session.tell_turn(edit self, edit connection: listener.Connection) {
  now = @owed_turn() else return
  @feed.deliver(edit connection, frames_so_far())
  @told_turn = now
  connection.send(protocol.turn_line(now))
}

// Frames that ended before the command took effect are delivered before its reply, and under the
// old settings. So a client that has read a reply knows that it has heard everything up to then.
fn Session.obey(edit self, edit connection: listener.Connection, command: Command) {
  claim before Receiver.hear(receiver, _, _, _) { receiver == old @feed.receiver }

  // A setting is applied just as it was given, and its ok comes after those frames.
  claim if succeeds and command is :set(:filters(filters)) { @feed.receiver.filters == filters }
  claim if succeeds and command is :set(:echo(is_on)) { @feed.receiver.wants_echo == is_on }
  claim if succeeds and command is :set(_) {
    Session.set returned _ and last listener.Connection.send(bytes: ok_line.bytes) returned _
  }

  // No command changes what the client hears, unless it asks for just that.
  claim @feed.receiver.name == old @feed.receiver.name
  claim @feed.receiver.filters == old @feed.receiver.filters
    or command == :set(:filters(@feed.receiver.filters))
  claim @feed.receiver.wants_echo == old @feed.receiver.wants_echo
    or command == :set(:echo(@feed.receiver.wants_echo))

  // An error changes nothing. Once a command has changed the bus, only a broken connection can keep
  // its ok from the client, or a shutdown while an advance waits for a turn.
  claim if fails {
    after SharedBus.change returned some(_) {
      listener.Connection.send failed _ or send_promptly failed _ or changes.wait_for_turns failed _
    }
  }

  claim before Feed.pass_on(_, _, heard, to) { is_next_stretch(heard, to, old @feed.next_frame) }
  claim if succeeds or fails Refusal(_) { has_reached(@feed.next_frame, old @feed.next_frame) }

  // A client changes the bus only under its own name, and withdraws or sets only what it asked to.
  claim before SharedBus.change(sender, change, _) {
    sender == old @name
      and (if change is :withdraw(identifier) { command == :withdraw(identifier) })
      and if change is :set(setting) { command == :set(setting) }
  }

  match command {
    :hello(_) => fail Refusal.already_named
    :set(setting) => @set(edit connection, setting)
    :send(frame) => make_change(edit @feed, edit connection, :offer(frame))
    :withdraw(identifier) => make_change(edit @feed, edit connection, :withdraw(identifier))
    :advance(duration) => advance(edit @feed, edit connection, duration)
    :lockstep(is_on) => {
      change: Change = if is_on { :join_lockstep(@feed.receiver) } else { :leave_lockstep }
      make_change(edit @feed, edit connection, change)
      @is_in_lockstep = is_on
    }
    :wake(alarm) => make_change(edit @feed, edit connection, :set_alarm(alarm))
    :done => make_change(edit @feed, edit connection, :end_turn(@told_turn))
    :halt => make_change(edit @feed, edit connection, :halt)
    :ask(question) => @answer(edit connection, question)
    :report(kind) => send_report(edit @feed, edit connection, kind)
  }
}

fn Session.set(edit self, edit connection: listener.Connection, setting: Setting) {
  // No frame that had ended is left to be picked by the new settings.
  claim if succeeds and old @is_in_lockstep { commit returned _ }
  claim if succeeds and not old @is_in_lockstep {
    last frames_so_far returned backlog and last Feed.deliver(backlog: backlog) returned _
  }

  if @is_in_lockstep {
    // The bus's copy of the settings has to change between the same two frames as this one.
    _ = commit(edit @feed, edit connection, :set(setting))
  } else {
    @feed.deliver(edit connection, frames_so_far())
  }

  @feed.receiver.apply(setting)
  connection.send(ok_line)
}

fn Session.answer(edit self, edit connection: listener.Connection, question: Question) {
  // The reply comes last.
  claim if succeeds {
    last SharedBus.answer returned reply
      and @feed.next_frame == max(old @feed.next_frame, reply.backlog.end())
      and last listener.Connection.send(bytes: reply.body.bytes) returned _
  }

  reply = SharedBus.answer(question)
  @feed.deliver(edit connection, reply.backlog)
  connection.send(reply.body)
}
