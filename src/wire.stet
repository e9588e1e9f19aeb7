// The wire itself: the test clock, the frames that wait, and the contest that picks the next one.
import ./frame { Frame, Identifier }
import ./name { Name }

const micros_per_second = 1_000_000
pub const max_time = 1_000_000_000_000_000  // About 31 years.

// A reading of the test clock, or a stretch of its time, in microseconds.
pub type Micros = Int where 0 <= it <= max_time

// Bits a second. Each bit lasts a whole number of microseconds, so no time is ever rounded.
pub type Bitrate = Int
  where 1 <= it <= micros_per_second and micros_per_second % it == 0, "has to divide 1000000"

// The sender's name is shared, so that copying an offer doesn't allocate.
pub data Offer { frame: Frame, sender: Frozen<Name>, offered_at: Micros }

fn Offer.is_use_of(self, identifier: Identifier, sender: Name) -> Bool {
  @frame.identifier == identifier and @sender.value == sender
}

// A frame that has won the wire. Its end may lie beyond the last time that the clock can show.
pub data Transmission { offer: Offer, start: Micros, end: Int }

// How long the frame waited before it won the wire.
pub fn Transmission.wait(self) -> Micros { @start - @offer.offered_at }

// A frame that its sender took back, and how long it had waited by then.
pub spec data Withdrawal { offer: Offer, wait: Int }

pub type Wire {
  pub readonly bitrate: Bitrate,
  pub readonly now: Micros = 0,
  pub readonly busy: Micros = 0,  // How much of the time so far the wire has carried a frame.
  pub readonly current: Transmission? = none,

  // The next winner is first. Frames with one identifier are in the order that they were offered.
  pub readonly waiting: List<Offer> = [],

  // Every frame that has ever been offered, has won the wire or has been withdrawn, oldest first.
  pub readonly offered: ProofOnly<List<Offer>> = proof_only([]),
  pub readonly started: ProofOnly<List<Transmission>> = proof_only([]),
  pub readonly withdrawn: ProofOnly<List<Withdrawal>> = proof_only([]),
}
  claim @busy <= @now
  claim if @current is some(sending) { sending.start < @now < sending.end }
  claim every i in 0..@waiting.size {
    every j in i..@waiting.size { @waiting[i].frame.identifier <= @waiting[j].frame.identifier }
  }

  claim if @current is some(sending) { @started.last() == sending }
  claim if @current is none and @started.last() is some(latest) { latest.end <= @now }

  // No frame starts before it was offered.
  claim every offer in @waiting { offer.offered_at <= @now }
  claim every each in @started { each.offer.offered_at <= each.start }

  // No two frames are ever on the wire at once.
  claim every i in 1..@started.size { @started[i - 1].end <= @started[i].start }

  // The busy time is just the time that those frames have spent on the wire.
  claim @busy
    == @started.sum(each => each.end - each.start)
      - if @current is some(sending) { sending.end - @now } else { 0 }

  // Each frame that was offered has won the wire once, is waiting or was withdrawn, and there are
  // no others. None is in two of those places, so a withdrawn frame never wins.
  claim every offer: Offer {
    offers(@started).count_of(offer)
        + @waiting.count_of(offer)
        + taken_back(@withdrawn).count_of(offer)
      == @offered.count_of(offer)
  }

  // Those with one identifier go in the order that they were offered.
  claim every id: Identifier {
    is_subsequence(with_id(offers(@started), id) + with_id(@waiting, id), @offered)
  }

pub spec fn offers(sent: [Transmission]) -> [Offer] { sent.map(each => each.offer) }

spec fn taken_back(withdrawn: [Withdrawal]) -> [Offer] { withdrawn.map(each => each.offer) }

pub spec fn withdrawals(taken: [Offer], now: Int) -> [Withdrawal] {
  taken.map(offer => Withdrawal { offer, wait: now - offer.offered_at })
}

spec fn with_id(all: [Offer], id: Identifier) -> [Offer] {
  all.filter(offer => offer.frame.identifier == id)
}

// Whether `part` is `whole` with any number of its items left out.
spec fn is_subsequence(part: [Offer], whole: [Offer]) -> Bool {
  wanted = part.last() else return true
  latest = whole.last() else return false
  earlier = whole[..whole.size - 1]
  is_subsequence(part, earlier)
    or (wanted == latest and is_subsequence(part[..part.size - 1], earlier))
}

pub fn Wire.new(bitrate: Bitrate) -> Wire { Wire { bitrate } }

// Enters a frame in the contest. Nothing starts until the clock moves, so all the frames that are
// offered at one time compete, whichever of them reached the server first.
pub fn Wire.offer(edit self, frame: Frame, sender: Frozen<Name>) {
  claim @now == old @now and @current == old @current and @bitrate == old @bitrate
  claim @busy == old @busy and @started == old @started and @withdrawn == old @withdrawn

  // The frame goes behind those with its identifier or a lower one, and the rest keep their order.
  spec place = (old @waiting).count(other => other.frame.identifier <= frame.identifier)
  claim @waiting.size == old @waiting.size + 1
  claim @waiting[..place] == (old @waiting)[..place]
  claim @waiting[place + 1..] == (old @waiting)[place..]
  claim @waiting[place].frame == frame and @waiting[place].sender == sender
  claim @waiting[place].offered_at == @now
  claim @offered == old @offered + [@waiting[place]]

  at = @waiting.partition_point(other => other.frame.identifier <= frame.identifier)
  offer = Offer { frame, sender, offered_at: @now }
  prove every id: Identifier {
    with_id(@waiting[..at] + [offer] + @waiting[at..], id)
      == with_id(@waiting, id) + with_id([offer], id)
  } by {
    goes_behind_its_like(@waiting, at, offer, id)
  }

  @offered = proof_only(@offered + [offer])
  @waiting.insert(at, offer)
  prove @waiting == (old @waiting)[..at] + [@waiting[at]] + (old @waiting)[at..]
}

proof fn goes_behind_its_like(waiting: [Offer], at: Int, offer: Offer, id: Identifier) {
  require 0 <= at <= waiting.size
  require every other in waiting[at..] { other.frame.identifier > offer.frame.identifier }
  claim with_id(waiting[..at] + [offer] + waiting[at..], id)
    == with_id(waiting, id) + with_id([offer], id)
}

// Takes the sender's frames with this identifier out of the contest, and returns them. It's too
// late for one that's on the wire.
pub fn Wire.withdraw(edit self, identifier: Identifier, sender: Name) -> List<Offer> {
  claim @now == old @now and @current == old @current and @bitrate == old @bitrate
  claim @busy == old @busy and @started == old @started and @offered == old @offered
  claim result == frames_of(old @waiting, identifier, sender)
  claim @waiting == frames_except(old @waiting, identifier, sender)
  claim result.size + @waiting.size == old @waiting.size
  claim @withdrawn == old @withdrawn + withdrawals(result, @now)

  prove every id: Identifier {
    is_subsequence(
      with_id(offers(@started), id) + with_id(frames_except(@waiting, identifier, sender), id),
      @offered,
    )
  } by {
    rest_keep_order(
      with_id(offers(@started), id),
      with_id(@waiting, id),
      @offered,
      identifier,
      sender,
    )
    filters_commute(@waiting, id, identifier, sender)
  }

  taken = @waiting.filter(offer => offer.is_use_of(identifier, sender))
  prove taken_back(@withdrawn + withdrawals(taken, @now)) == taken_back(@withdrawn) + taken
  prove every offer: Offer {
    taken.count_of(offer) + frames_except(@waiting, identifier, sender).count_of(offer)
      == @waiting.count_of(offer)
  } by {
    is_taken_or_left(@waiting, identifier, sender, offer)
  }

  @withdrawn = proof_only(@withdrawn + withdrawals(taken, @now))
  @waiting.retain(offer => not offer.is_use_of(identifier, sender))
  taken
}

pub spec fn frames_of(all: [Offer], id: Identifier, sender: Name) -> [Offer] {
  all.filter(offer => offer.frame.identifier == id and offer.sender.value == sender)
}

pub spec fn frames_except(all: [Offer], id: Identifier, sender: Name) -> [Offer] {
  all.filter(offer => offer.frame.identifier != id or offer.sender.value != sender)
}

proof fn is_taken_or_left(all: [Offer], id: Identifier, sender: Name, offer: Offer) {
  claim frames_of(all, id, sender).count_of(offer) + frames_except(all, id, sender).count_of(offer)
    == all.count_of(offer)
}

proof fn filters_commute(all: [Offer], id: Identifier, identifier: Identifier, sender: Name) {
  claim with_id(frames_except(all, identifier, sender), id)
    == frames_except(with_id(all, id), identifier, sender)
}

proof fn rest_keep_order(
  sent: [Offer],
  queue: [Offer],
  offered: [Offer],
  id: Identifier,
  sender: Name,
) {
  require is_subsequence(sent + queue, offered)
  claim is_subsequence(sent + frames_except(queue, id, sender), offered)

  if queue.is_empty() or offered.is_empty() { return }
  earlier = offered[..offered.size - 1]
  if is_subsequence(sent + queue, earlier) {
    rest_keep_order(sent, queue, earlier, id, sender)
  } else {
    rest_keep_order(sent, queue[..queue.size - 1], earlier, id, sender)
  }
}

// Runs the clock until a frame ends, and returns that frame. If none ends by the deadline, the
// clock stops there. No contest is held at the deadline itself, so a frame that's offered then, in
// answer to one that has just ended, still takes part.
pub fn Wire.run_until(edit self, deadline: Micros) -> Transmission? {
  require @now <= deadline
  claim @bitrate == old @bitrate and @offered == old @offered and @withdrawn == old @withdrawn
  claim if result is some(ended) {
    old @now < @now <= deadline and @now == ended.end and @current is none
  } else {
    @now == deadline
  }

  claim if old @current is some(sending) {
    // A frame on the wire is never interrupted.
    (result else @current) == sending and @waiting == old @waiting and @started == old @started
  } else if old @now < deadline and old @waiting.size > 0 {
    // A free wire goes at once to the lowest identifier, for as long as its frame takes.
    (result else @current) is some(winner)
      and (old @waiting).all(other => winner.offer.frame.identifier <= other.frame.identifier)
      and [winner.offer] + @waiting == old @waiting
      and @started == old @started + [winner]
      and winner.start == old @now
      and winner.end - winner.start
        == (67 + 8 * winner.offer.frame.data().size) * (1_000_000 / @bitrate)
  } else {
    (result else @current) is none and @waiting == old @waiting and @started == old @started
  }

  // The time that passes counts as busy just when a frame is on the wire.
  claim @busy - old @busy == if (result else @current) is none { 0 } else { @now - old @now }

  if @current is none and @now < deadline and not @waiting.is_empty() {
    offer = @waiting.remove(0)
    end = @now + offer.frame.bit_count() * (micros_per_second / @bitrate)
    winner = Transmission { offer, start: @now, end }
    @started = proof_only(@started + [winner])
    @current = winner
  }

  end = @current?.end else {
    @now = deadline
    return none
  }

  stop = min(end, deadline)
  @busy += stop - @now
  @now = stop
  if stop == end { @current.take() } else { none }
}
