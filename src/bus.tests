import ./frame { Identifier }

fn empty_frame(identifier: Identifier) -> Frame {
  Frame.of(identifier, []) else panic("no data always fits")
}

fn Bus.advance(edit self, duration: Micros) {
  @begin_advance("test", duration)
  @run_clock()
}

test "32 senders can fill their queues, and then the bus is full" {
  var bus = Bus(250_000)
  for sender in 0..32 {
    for _ in 0..256 { bus.offer("sender-{sender}", empty_frame(1)) }
  }

  expect bus.offer("latecomer", empty_frame(0)) fails :bus_full
  bus.advance(1)
  bus.offer("latecomer", empty_frame(0))
}

test "when the reports are full, only a new use of an identifier is refused" {
  var bus = Bus(1_000_000)
  for identifier in 0..50_000 {
    bus.offer("a", empty_frame(identifier))
    bus.advance(67)
  }

  expect bus.offer("a", empty_frame(50_000)) fails :too_many_identifiers
  expect bus.offer("b", empty_frame(0)) fails :too_many_identifiers
  bus.offer("a", empty_frame(0))
  expect bus.wire.waiting.size == 1

  // A withdrawal needs no room there, and frees none.
  expect bus.withdraw("b", 0) == 0
  expect bus.withdraw("a", 0) == 1
  expect bus.offer("b", empty_frame(0)) fails :too_many_identifiers
}
