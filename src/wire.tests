import ./frame { Identifier }

// At this rate a bit takes 1 µs, so a frame with no data takes 67.
fn fast_wire() -> Wire { Wire(1_000_000) }

fn Wire.offer_empty(edit self, identifier: Identifier, sender: Name = "tractor") {
  @offer(Frame.of(identifier, []) else panic("no data always fits"), Frozen.of(sender))
}

// Describes each frame that ends by the deadline.
fn Wire.run(edit self, deadline: Micros) -> List<Text> {
  var ended = List<Text>()
  while @run_until(deadline) is some(each) {
    ended.push("{each.offer.frame.identifier} {each.offer.sender} {each.start}-{each.end}")
  }

  ended
}

test "the lowest identifier goes first, and a tie goes to the earlier offer" {
  var wire = fast_wire()
  wire.offer_empty(9)
  wire.offer_empty(5, "sprayer")
  wire.offer_empty(5, "baler")
  wire.offer_empty(2)
  expect wire.run(1000)
    == ["2 tractor 0-67", "5 sprayer 67-134", "5 baler 134-201", "9 tractor 201-268"]
  expect wire.now == 1000
}

test "an urgent frame waits for the one on the wire, and then overtakes the rest" {
  var wire = fast_wire()
  wire.offer_empty(8)
  wire.offer_empty(9)
  expect wire.run(1).is_empty()
  wire.offer_empty(0)
  expect wire.run(201) == ["8 tractor 0-67", "0 tractor 67-134", "9 tractor 134-201"]
}

test "a frame that's offered just as the wire comes free takes part in the contest" {
  var wire = fast_wire()
  wire.offer_empty(8)
  wire.offer_empty(9)
  expect wire.run(0).is_empty() and wire.current is none
  expect wire.run(66).is_empty()
  expect wire.run(67) == ["8 tractor 0-67"]
  wire.offer_empty(1)
  expect wire.run(134) == ["1 tractor 67-134"]
}

test "a full frame takes 524 µs on ISOBUS" {
  var wire = Wire(250_000)
  expect wire.run(100).is_empty()
  wire.offer(Frame.of(1, [u8(0); 8]) else panic("eight bytes fit"), Frozen.of("tractor"))
  expect wire.run(1000) == ["1 tractor 100-624"]
}

test "a frame may start too late to end before the clock's last time" {
  var wire = Wire(1)
  expect wire.run(max_time - 1).is_empty()
  wire.offer_empty(1)
  expect wire.run(max_time).is_empty() and wire.current is not none
}

test "a bitrate is refused unless its bits last a whole number of microseconds" {
  expect Bitrate.of(each(1, 125_000, 1_000_000)) is not none
  expect Bitrate.of(each(-1, 0, 3, 300_000, 2_000_000)) is none
}
