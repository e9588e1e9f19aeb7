// The state that all connections share, and its rules. Nothing here waits or touches the network.
import ./frame { Frame, Identifier }
import ./history { History }
import ./lockstep { Lockstep, Member, has_rung }
import ./name { Name }
import ./receiver { Receiver, Setting, asked_for }
import ./refusal { Refusal }
import ./tally { Tally, UseKey, key_of }
import ./wire {
  Bitrate, Micros, Offer, Transmission, Wire, frames_except, frames_of, max_time, offers,
  withdrawals,
}

// One sender can queue the longest message of ISOBUS's transport protocol, and 32 can do so at
// once. Every send looks through the waiting frames, so raising these limits slows a crowded bus.
const max_waiting_per_sender = 256
const max_waiting = 32 * max_waiting_per_sender

// How far a listener may fall behind. It also bounds max_lag_at_change, in hub.stet.
const history_size = 100_000

pub type Bus {
  pub readonly wire: Wire,
  pub readonly history: History = History(history_size),
  pub readonly tally: Tally = Tally(),
  pub readonly lockstep: Lockstep = Lockstep(),

  // Each name has one copy, which all the frames that its connection offers share.
  connected: Map<Name, Frozen<Name>> = Map(),

  // The client that asked for the latest advance, and where that ends.
  pub readonly advancer: Name? = none,
  pub readonly advance_end: Micros = 0,
}
  claim @wire.waiting.size <= max_waiting
  claim every name, shared in @connected { shared.value == name }

  // A listener may fall this far behind, as README.md promises.
  claim @history.capacity == 100_000

  // The history holds the very frames that have won the wire, as soon as they've ended.
  claim @wire.started
    == if @wire.current is some(sending) { @history.all + [sending] } else { @history.all }
  claim every ended in @history.all { ended.end <= @wire.now }

  // The tally leaves nothing out, and makes nothing up.
  claim @tally.has_uses_of(@wire.offered)
  claim @tally.has_waits_of(@history.all, @wire.withdrawn)
  claim every method except [offer] {
    every key: UseKey { @tally.ties(key) == (old @tally).ties(key) }
  }

  // A frame that has won the wire keeps its place and its times, whatever is done to the bus.
  claim every method { (old @wire.started).is_prefix_of(@wire.started) }
  claim every method except [join, leave] {
    every name: Name { @is_connected(name) == (old self).is_connected(name) }
  }
  claim every method { @wire.bitrate == old @wire.bitrate }

  // Nothing else moves the clock or touches the frames.
  claim every method except [offer, withdraw, run_clock] { identical(@wire, old @wire) }
  claim every method except [withdraw] { @wire.withdrawn == old @wire.withdrawn }

  // The clock never passes the end of an advance, an alarm, or a turn that's due or unfinished.
  claim @wire.now <= @advance_end
  claim every _, member in @lockstep.members {
    if member.alarm is some(time) { @wire.now < time }
  }

  claim every method {
    if not (old @lockstep.due).is_empty() { @wire.now == old @wire.now }
  }

  // A turn falls due only as the clock moves on, so nobody has two at one time. It lasts until its
  // client is done or leaves.
  claim every method {
    every name in @lockstep.due { (old @lockstep.due).has(name) or @wire.now > old @wire.now }
  }

  claim every method except [run_clock, end_turn, leave_lockstep, leave] {
    @lockstep.due == old @lockstep.due
  }

  claim every method except [
    run_clock,
    set_alarm,
    apply_in_lockstep,
    join_lockstep,
    leave_lockstep,
    leave,
  ] { identical(@lockstep.members, old @lockstep.members) }

  claim every method except [begin_advance, halt, leave] { @advance_end == old @advance_end }

pub fn Bus.new(bitrate: Bitrate) -> Bus { Bus { wire: Wire(bitrate) } }

pub fn Bus.is_connected(self, name: Name) -> Bool { @connected.has(name) }

// Returns the number of the first frame that the newcomer may hear.
pub fn Bus.join(edit self, name: Name) -> Size fails Refusal {
  claim fails == (old self).is_connected(name)
  claim every other: Name {
    @is_connected(other) == (other == name or (old self).is_connected(other))
  }

  claim if succeeds { result == @history.count }

  if @is_connected(name) { fail Refusal.name_taken }
  @connected[name] = Frozen.of(name)
  @history.count
}

// The frames that the program has offered stay in the contest, but its advance goes no further.
pub fn Bus.leave(edit self, name: Name) {
  claim not @is_connected(name)
  claim every other: Name {
    other == name or @is_connected(other) == (old self).is_connected(other)
  }

  claim has_dropped(old @lockstep, @lockstep, name)
  claim @advance_end == if old @advancer == name { @wire.now } else { old @advance_end }

  @connected.swap_remove(name)
  @lockstep.leave(name)
  if @advancer == name { @halt() }
}

pub fn Bus.join_lockstep(edit self, receiver: Receiver) {
  claim keeps_others(old @lockstep, @lockstep, receiver.name)
  claim @lockstep.members.get(receiver.name)
    == ((old @lockstep.members).get(receiver.name) else Member { receiver, alarm: none })

  @lockstep.join(receiver)
}

pub fn Bus.leave_lockstep(edit self, name: Name) {
  claim has_dropped(old @lockstep, @lockstep, name)

  @lockstep.leave(name)
}

pub fn Bus.apply_in_lockstep(edit self, name: Name, setting: Setting) {
  claim keeps_others(old @lockstep, @lockstep, name)
  claim @lockstep.has(name) == (old @lockstep).has(name)
  claim @lockstep.members.get(name)?.alarm == (old @lockstep.members).get(name)?.alarm

  @lockstep.apply(name, setting)
}

pub fn Bus.set_alarm(edit self, name: Name, alarm: Micros?) fails Refusal {
  claim fails == (not (old @lockstep).has(name) or (alarm is some(time) and time <= @wire.now))
  claim if fails { identical(self, old self) }
  claim keeps_others(old @lockstep, @lockstep, name)
  claim if succeeds {
    (old @lockstep.members).get(name) is some(was)
      and @lockstep.members.get(name) == Member { receiver: was.receiver, alarm }
  }

  @lockstep.set_alarm(name, alarm, @wire.now)
}

pub fn Bus.end_turn(edit self, name: Name) fails Refusal {
  claim fails == ((old @lockstep.due).first() != name)
  claim if fails { identical(self, old self) } else { [name] + @lockstep.due == old @lockstep.due }

  @lockstep.end_turn(name)
}

spec fn keeps_others(earlier: Lockstep, later: Lockstep, name: Name) -> Bool {
  every other: Name {
    other == name or later.members.get(other) == earlier.members.get(other)
  }
}

spec fn has_dropped(earlier: Lockstep, later: Lockstep, name: Name) -> Bool {
  not later.members.has(name) and keeps_others(earlier, later, name) and every other: Name {
    later.due.has(other) == (other != name and earlier.due.has(other))
  }
}

pub fn Bus.offer(edit self, sender: Name, frame: Frame) fails Refusal {
  claim if fails { identical(self, old self) }

  // Just this frame is added to those offered. By the claims on Wire, it's then waiting.
  claim if succeeds {
    @wire.offered.last() is some(offer)
      and @wire.offered == old @wire.offered + [offer]
      and offer.frame == frame
      and offer.sender.value == sender
      and offer.offered_at == @wire.now
  }

  claim @wire.current == old @wire.current and @wire.now == old @wire.now
  claim @wire.started == old @wire.started

  // It counts as one tie just if another sender's frame with its identifier is waiting.
  claim if succeeds {
    every key: UseKey {
      @tally.ties(key) - (old @tally).ties(key) == Int(
        key == (frame.identifier, sender) and any other in old @wire.waiting {
          other.frame.identifier == frame.identifier and other.sender.value != sender
        }
      )
    }
  }

  // A frame is refused at each of the limits, and only there.
  claim fails
    == ((old @wire.waiting).count(offer => offer.sender.value == sender) >= 256
      or old @wire.waiting.size >= 8192
      or (old @tally.uses.size >= 50_000 and not (old @tally.uses).has((frame.identifier, sender))))

  queued = @wire.waiting.count(offer => offer.sender.value == sender)
  if queued >= max_waiting_per_sender { fail Refusal.queue_full }
  if @wire.waiting.size >= max_waiting { fail Refusal.bus_full }

  is_tie = @wire.waiting.any(
    offer => offer.frame.identifier == frame.identifier and offer.sender.value != sender
  )
  @tally.note_offer(frame.identifier, sender, is_tie)
  @wire.offer(frame, @connected.get(sender) else Frozen.of(sender))
}

// Returns how many frames were taken back. Their waits still count, or a program that gives up on
// its starved frames would hide that they were starved.
pub fn Bus.withdraw(edit self, sender: Name, identifier: Identifier) -> Size {
  // It takes just the sender's waiting frames with that identifier, and the rest keep their order.
  spec own = frames_of(old @wire.waiting, identifier, sender)
  claim @wire.withdrawn == old @wire.withdrawn + withdrawals(own, @wire.now)
  claim @wire.waiting == frames_except(old @wire.waiting, identifier, sender)
  claim result == own.size and result == old @wire.waiting.size - @wire.waiting.size

  // Nobody else loses a frame, and the one on the wire isn't interrupted.
  claim every offer in old @wire.waiting {
    offer.sender.value == sender
      or @wire.waiting.count_of(offer) == (old @wire.waiting).count_of(offer)
  }

  claim @wire.current == old @wire.current and @wire.now == old @wire.now
  claim @wire.started == old @wire.started and @wire.offered == old @wire.offered

  taken = @wire.withdraw(identifier, sender)
  for at, offer in taken {
    invariant @tally.has_uses_of(@wire.offered)
    invariant @tally.has_waits_of(
      @history.all,
      old @wire.withdrawn + withdrawals(taken[..at], @wire.now),
    )

    @tally.note_wait(offer, @wire.now - offer.offered_at)
  }

  taken.size
}

pub fn Bus.is_advancing(self) -> Bool { @wire.now < @advance_end or not @lockstep.due.is_empty() }

pub fn Bus.is_advancing_for(self, client: Name) -> Bool { @is_advancing() and @advancer == client }

// Says where the clock is to go. It takes `run_clock` to move it.
pub fn Bus.begin_advance(edit self, client: Name, duration: Micros) fails Refusal {
  claim fails
    == ((old @lockstep).has(client)
      or (old self).is_advancing()
      or old @wire.now + duration > max_time)
  claim if fails { identical(self, old self) } else { @advance_end == @wire.now + duration }

  if @lockstep.has(client) { fail Refusal.in_lockstep }
  if @is_advancing() { fail Refusal.clock_busy }
  @advance_end = Micros.of(@wire.now + duration) else fail Refusal.end_of_time
  @advancer = client
}

// Any turns that are due are still taken.
pub fn Bus.halt(edit self) {
  claim @advance_end == @wire.now

  @advance_end = @wire.now
}

// Runs the clock until a turn is due, or to the end of the advance.
pub fn Bus.run_clock(edit self) {
  claim never panics except [History.add]  // Only the count of frames is let off.
  claim terminates
  claim @wire.now == @advance_end or not @lockstep.due.is_empty()
  claim if (old @lockstep.due).is_empty() {
    has_rung(old @lockstep, @lockstep, @wire.now)
  } else {
    identical(self, old self)
  }

  // The clock never runs on past a frame that a client in lockstep hears.
  claim every ended in @history.all[old @history.count..] {
    every _, member in old @lockstep.members {
      if asked_for(member.receiver, ended.offer) { ended.end == @wire.now }
    }
  }

  // The clients that are due are just those that heard a frame, or whose alarm has rung.
  claim if (old @lockstep.due).is_empty() {
    every name: Name {
      @lockstep.due.has(name)
        == ((old @lockstep.members).get(name) is some(member)
          and (member.alarm == @wire.now or any ended in @history.all[old @history.count..] {
            asked_for(member.receiver, ended.offer)
          }))
    }
  }

  claim @wire.offered == old @wire.offered

  // One run ends at most a full bus of frames. SharedBus's claims that it keeps them all need this.
  claim 0 <= @history.count - old @history.count <= max_waiting + 1

  // The frames that win are the very ones that leave the queue, from its front.
  claim offers(winners(old @wire, @wire)) + @wire.waiting == old @wire.waiting

  // Each starts as soon as the wire is free, and holds it for just its own length.
  claim are_back_to_back(winners(old @wire, @wire), free_at(old @wire), @wire.bitrate)

  // The wire hasn't rested if a frame is still waiting.
  claim if @wire.waiting.size > 0 {
    (winners(old @wire, @wire).last()?.end else free_at(old @wire)) >= @wire.now
  }

  // No frame overtakes one with a lower identifier.
  claim every i, winner in winners(old @wire, @wire) {
    every other in offers(winners(old @wire, @wire)[i..]) + @wire.waiting {
      winner.offer.frame.identifier <= other.frame.identifier
    }
  }

  if not @lockstep.due.is_empty() { return }
  deadline = @lockstep.first_alarm_or(@advance_end)
  var heard: Offer? = none
  while @wire.run_until(deadline) is some(ended) {
    decreases deadline - @wire.now
    invariant offers(winners(old @wire, @wire)) + @wire.waiting == old @wire.waiting

    // The winners so far form one unbroken run, which ends where the next would start.
    invariant are_back_to_back(winners(old @wire, @wire), free_at(old @wire), @wire.bitrate)
    invariant (winners(old @wire, @wire).last()?.end else free_at(old @wire)) == free_at(@wire)
    invariant @tally.has_uses_of(@wire.offered)
    invariant @tally.has_waits_of(@history.all, @wire.withdrawn)
    invariant every each in @history.all[old @history.count..] {
      every _, member in @lockstep.members { not asked_for(member.receiver, each.offer) }
    }

    @tally.note_wait(ended.offer, ended.wait())
    @history.add(ended)
    if @lockstep.has_listener(ended.offer) {
      heard = ended.offer
      break
    }
  }

  proof none_overtakes(winners(old @wire, @wire), @wire.waiting, old @wire.waiting)
  @lockstep.begin_turns(@wire.now, heard)
  prove if @wire.now == deadline and deadline != @advance_end {
    any name, member in old @lockstep.members {
      member.alarm == @wire.now and @lockstep.due.has(name)
    }
  }

  prove if heard is some(offer) {
    any name, member in old @lockstep.members {
      asked_for(member.receiver, offer) and @lockstep.due.has(name)
    }
  }
}

proof fn none_overtakes(won: [Transmission], left: [Offer], queue: [Offer]) {
  require offers(won) + left == queue
  require every i in 0..queue.size {
    every j in i..queue.size { queue[i].frame.identifier <= queue[j].frame.identifier }
  }

  claim every i, winner in won {
    every other in offers(won[i..]) + left {
      winner.offer.frame.identifier <= other.frame.identifier
    }
  }
}

spec fn free_at(wire: Wire) -> Int { wire.current?.end else wire.now }

spec fn winners(before: Wire, after: Wire) -> [Transmission] {
  after.started[min(before.started.size, after.started.size)..]
}

spec fn are_back_to_back(sent: [Transmission], from: Int, bitrate: Bitrate) -> Bool {
  every i, each in sent {
    each.start == (if i == 0 { from } else { sent[i - 1].end })
      and each.end - each.start == (67 + 8 * each.offer.frame.data().size) * (1_000_000 / bitrate)
  }
}
