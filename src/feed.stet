// Sends one client its frames. Nothing else moves a client's place in the history.
import server/listener
import ./hub { SharedBus }
import ./name { Name }
import ./output { send_promptly }
import ./protocol
import ./receiver { Delivery, Receiver }
import ./reply { Backlog }

const frames_per_write = 256

pub type Feed {
  pub receiver: Receiver,
  pub readonly next_frame: Size,  // The first frame that hasn't been delivered or passed over.
}

pub fn Feed.new(name: Name, next_frame: Size) -> Feed {
  Feed { receiver: Receiver { name }, next_frame }
}

pub fn frames_so_far() -> Backlog { :live(SharedBus.frames_ended()) }

pub fn Feed.has_frames(self) -> Bool { SharedBus.frames_ended() > @next_frame }

// Sends what the client should hear of the backlog.
pub fn Feed.deliver(edit self, edit connection: listener.Connection, backlog: Backlog) {
  claim if succeeds { @next_frame == max(old @next_frame, backlog.end()) }
  claim @receiver == old @receiver

  // Only a write can fail, if the frames have been kept.
  claim if fails and backlog.keeps_all_from(old @next_frame) { send_promptly failed _ }

  // The frames are picked by this client's settings, up to the backlog's end and no further.
  claim before Receiver.hear(receiver, _, from, to) {
    receiver == old @receiver and from < to <= backlog.end()
  }

  claim before Feed.pass_on(_, _, heard, to) { is_next_stretch(heard, to, old @next_frame) }
  claim if succeeds { has_reached(@next_frame, old @next_frame) }

  // What's picked is sent, once.
  claim before listener.Connection.send(_, bytes) {
    last Receiver.hear returned heard and bytes == protocol.frame_lines(heard).bytes
  }

  claim if succeeds {
    listener.Connection.send.calls.size == Receiver.hear.calls.size
  }

  while @next_frame < backlog.end() {
    invariant has_reached(@next_frame, old @next_frame)

    to = min(@next_frame + frames_per_write, backlog.end())
    heard = match backlog {
      :live(_) => @receiver.hear(SharedBus.history_since(@next_frame), @next_frame, to)
      :kept(excerpt) => @receiver.hear(excerpt, @next_frame, to)
    }

    @pass_on(edit connection, heard, to)
  }
}

// Sends the frames that were picked from the stretch of the history that ends at `to`.
fn Feed.pass_on(
  edit self,
  edit connection: listener.Connection,
  take heard: List<Delivery>,
  to: Size,
) {
  claim @next_frame == to and @receiver == old @receiver
  claim listener.Connection.send.calls.size == 1
  claim before listener.Connection.send(_, bytes) { bytes == protocol.frame_lines(heard).bytes }

  @next_frame = to
  lines = protocol.frame_lines(heard)
  _ = take heard  // The write may wait for as long as the client is paused.
  send_promptly(edit connection, lines)
}

// Whether the latest stretch of the history that was passed on ended at `number`, or else there has
// been none and that's where the reading starts.
pub spec fn has_reached(number: Int, start: Int) -> Bool {
  if Feed.pass_on called {
    last Feed.pass_on(to: to) returned _ and to == number
  } else {
    number == start
  }
}

// Whether `heard` was just picked from the stretch that follows that one and ends at `to`.
pub spec fn is_next_stretch(heard: [Delivery], to: Int, start: Int) -> Bool {
  last Receiver.hear(from: from, to: to) returned picked
    and picked == heard
    and has_reached(from, start)
}
