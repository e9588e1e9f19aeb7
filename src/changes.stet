// Carries out the commands that change the bus, including an advance that stops for turns.
import tasks
import server/listener
import ./feed { Feed, frames_so_far, has_reached, is_next_stretch }
import ./hub { Change, SharedBus, turns_ended }
import ./name { Name }
import ./output { send_promptly }
import ./receiver { Receiver }
import ./refusal { Refusal }
import ./reply { Reply }
import ./wire { Micros }

// Neither a shutdown nor a broken connection wakes an advance that's waiting for a turn.
const turn_poll_interval = 500ms

// Whether the client has been sent just the frames that come before the reply, and then its body.
spec fn ends_with_reply(feed: Feed, reply: Reply<Text>) -> Bool {
  feed.next_frame == reply.backlog.end()
    and last listener.Connection.send(bytes: reply.body.bytes) returned _
}

pub fn make_change(edit feed: Feed, edit connection: listener.Connection, change: Change) {
  // The reply comes last.
  claim if succeeds {
    last SharedBus.change returned some(reply) and ends_with_reply(feed, reply)
  }

  connection.send(commit(edit feed, edit connection, change).body)
}

// Makes a change, and sends the frames that come before its reply.
pub fn commit(
  edit feed: Feed,
  edit connection: listener.Connection,
  change: Change,
) -> Reply<Text> {
  claim before Receiver.hear(receiver, _, _, _) { receiver == old feed.receiver }
  claim before Feed.pass_on(_, _, heard, to) { is_next_stretch(heard, to, old feed.next_frame) }
  claim if succeeds or fails Refusal(_) { has_reached(feed.next_frame, old feed.next_frame) }

  claim if succeeds {
    last SharedBus.change returned some(result) and feed.next_frame == result.backlog.end()
  }

  loop {
    invariant has_reached(feed.next_frame, old feed.next_frame)

    if SharedBus.change(feed.receiver.name, change, feed.next_frame) is some(reply) {
      feed.deliver(edit connection, reply.backlog)
      return reply
    }

    feed.deliver(edit connection, frames_so_far())
  }
}

// The clock runs from one stop to the next only once the client has been sent the frames so far.
// So it never falls behind its own advance, however many frames that carries.
pub fn advance(edit feed: Feed, edit connection: listener.Connection, duration: Micros) {
  claim feed.receiver == old feed.receiver
  claim before Receiver.hear(receiver, _, _, _) { receiver == old feed.receiver }
  claim before Feed.pass_on(_, _, heard, to) { is_next_stretch(heard, to, old feed.next_frame) }
  claim if succeeds or fails Refusal(_) { has_reached(feed.next_frame, old feed.next_frame) }
  claim if fails {
    after SharedBus.change returned some(_) {
      listener.Connection.send failed _ or send_promptly failed _ or wait_for_turns failed _
    }
  }

  // The reply comes last.
  claim if succeeds {
    (any SharedBus.change returned some(made) { ends_with_reply(feed, made) })
      or any SharedBus.resume_advance returned some(made) { ends_with_reply(feed, made) }
  }

  var reply = commit(edit feed, edit connection, :advance(duration))
  while reply.is_provisional {
    invariant has_reached(feed.next_frame, old feed.next_frame)
    invariant SharedBus.change returned some(reply) or SharedBus.resume_advance returned some(reply)
    invariant feed.next_frame == reply.backlog.end()

    wait_for_turns(edit connection, feed.receiver.name)
    reply = SharedBus.resume_advance(feed.receiver.name, feed.next_frame) else break
    feed.deliver(edit connection, reply.backlog)
  }

  connection.send(reply.body)
}

// A failure here ends the session, and that halts its advance.
fn wait_for_turns(edit connection: listener.Connection, advancer: Name) {
  claim if fails {
    listener.Connection.flush failed _
      or Net.peek returned :broken
      or is_shutting_down returned true
  }

  connection.flush()
  connection.mark_idle()
  loop {
    are_over = turns_ended.wait_until(turn_poll_interval, () => {
      not SharedBus.is_waiting_for_turns(advancer)
    })

    // A shutdown disconnects the clients in lockstep, and the clock mustn't run on without them.
    if is_shutting_down() { fail listener.EndReason.draining }

    // A client that has only closed its sending side may still be reading.
    if Net.peek(connection.socket) is :broken { fail listener.EndReason.aborted }
    if are_over { return }
  }
}

fn is_shutting_down() -> Bool { listener.is_draining() or tasks.is_canceled() }
