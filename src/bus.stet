// The state that all connections share, and its rules. Nothing here waits or touches the network.
import shared_state { SharedState, Table, Visitor }
import ./frame { Frame }
import ./history { History }
import ./name { Name }
import ./refusal { Refusal }
import ./tally { Tally }
import ./wire { Bitrate, Micros, Wire, max_time }

// One sender can queue the longest message of ISOBUS's transport protocol, and 32 can do so at
// once. Every change copies the waiting frames, so raising these limits slows a crowded bus.
const max_waiting_per_sender = 256
const max_waiting = 32 * max_waiting_per_sender

// How far a listener may fall behind. It's many times what one advance of the clock can deliver.
const history_size = 100_000

pub type Bus {
  pub readonly wire: Wire,
  pub readonly history: History = History(history_size),
  pub readonly tally: Tally = Tally(),
  connected: Table<Name, ()> = Table(),
}
  claim @wire.waiting.size <= max_waiting

  // A listener may fall this far behind, as README.md promises.
  claim @history.capacity == 100_000

pub fn Bus.new(bitrate: Bitrate) -> Bus { Bus { wire: Wire(bitrate) } }

fn Bus.visit_tables(edit self, edit visitor: Visitor) {
  @history.visit_tables(edit visitor)
  @tally.visit_tables(edit visitor)
  @connected.visit(edit visitor)
}

pub fn new_shared(bitrate: Bitrate) -> SharedState<Bus> {
  shared_state.new(Bus(bitrate), Bus.visit_tables)
}

pub fn Bus.is_connected(self, name: Name) -> Bool { @connected.has(name) }

pub fn Bus.join(edit self, name: Name) fails Refusal {
  if @is_connected(name) { fail Refusal.name_taken }
  @connected.put(name, ())
}

// The frames that the program has offered stay in the contest.
pub fn Bus.leave(edit self, name: Name) { @connected.remove(name) }

pub fn Bus.offer(edit self, sender: Name, frame: Frame) fails Refusal {
  claim if fails { identical(self, old self) }
  claim if succeeds {
    @wire.waiting.size == old @wire.waiting.size + 1
      and any offer in @wire.waiting { offer.frame == frame and offer.sender.value == sender }
  }

  claim @wire.current == old @wire.current and @wire.now == old @wire.now

  // A frame is refused only at one of the limits.
  claim if fails {
    (old @wire.waiting).count(offer => offer.sender.value == sender) >= 256
      or old @wire.waiting.size >= 8192
      or old @tally.uses.size() >= 50_000
  }

  queued = @wire.waiting.count(offer => offer.sender.value == sender)
  if queued >= max_waiting_per_sender { fail Refusal.queue_full }
  if @wire.waiting.size >= max_waiting { fail Refusal.bus_full }

  is_tie = @wire.waiting.any(
    offer => offer.frame.identifier == frame.identifier and offer.sender.value != sender
  )
  @tally.note_offer(frame.identifier, sender, is_tie)
  @wire.offer(frame, sender)
}

pub fn Bus.advance(edit self, duration: Micros) fails Refusal {
  claim fails == (old @wire.now + duration > max_time)
  claim if fails { identical(self, old self) } else { @wire.now == old @wire.now + duration }

  // Each frame that leaves the wire or its queue is added to the history.
  claim frame_total(self) == frame_total(old self)

  // However urgent the waiting frames are, none starts before the one on the wire has ended.
  claim if old @wire.current is some(sending) and @wire.now < sending.end {
    @wire.current == sending and @wire.waiting == old @wire.waiting
  }

  deadline = Micros.of(@wire.now + duration) else fail Refusal.end_of_time
  while @wire.run_until(deadline) is some(ended) {
    @tally.note_end(ended)
    @history.add(ended)
  }
}

spec fn frame_total(bus: Bus) -> Int {
  bus.wire.waiting.size + Int(bus.wire.current is not none) + bus.history.count
}
