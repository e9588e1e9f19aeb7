import ./frame { Identifier }

fn empty_frame(identifier: Identifier) -> Frame {
  Frame.of(identifier, []) else panic("no data always fits")
}

test "32 senders can fill their queues, and then the bus is full" {
  var bus = Bus(250_000)
  for sender in 0..32 {
    for _ in 0..256 { bus.offer("sender-{sender}", empty_frame(1)) }
  }

  expect bus.offer("latecomer", empty_frame(0)) fails :bus_full
  bus.advance(1)
  bus.offer("latecomer", empty_frame(0))
}
