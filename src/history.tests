import ./frame { Frame }
import ./wire { Offer }

// Each frame ends at its own number.
fn History.add_numbered(edit self, count: Int) {
  frame = Frame.of(1, []) else panic("no data always fits")
  offer = Offer { frame, sender: Frozen.of("a"), offered_at: 0 }
  for _ in 0..count { @add(Transmission { offer, start: 0, end: @count }) }
}

fn History.expect_just(self, from: Int, to: Int) {
  for number in -1..=to {
    expect @get(number)?.end == if max(from, 0) <= number < to { number } else { none }
  }
}

test "a history has just its latest frames, and an excerpt keeps those that it began with" {
  (capacity, count, from) = (each(0, 1, 256, 300), each(0, 255, 256, 257, 600), each(0, 256, 599))
  var history = History(capacity)
  history.add_numbered(count)
  excerpt = history.since(from)
  history.add_numbered(600)
  history.expect_just(count + 600 - capacity, count + 600)
  excerpt.expect_just(max(from, count - capacity), count)
}
