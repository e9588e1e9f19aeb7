import ./frame { Frame }

const everything = Filter { pattern: 0, mask: 0 }

fn history_of(frames: [(Identifier, Name)], capacity: Size = 10) -> History {
  var history = History(capacity)
  for (identifier, sender) in frames {
    frame = Frame.of(identifier, []) else panic("no data always fits")
    offer = Offer { frame, sender: Frozen.of(sender), offered_at: 0 }
    history.add(Transmission { offer, start: 0, end: 67 })
  }

  history
}

fn Receiver.numbers_heard(self, history: History, from: Size = 0) -> List<Int> {
  @hear(history, from, history.count).map(delivery => delivery.number)
}

test "a mask picks the bits that have to agree" (filter: Filter, identifier: Identifier) {
  var agrees = true
  for bit in 0..29 {
    weight = 1 << bit
    is_compared = filter.mask / weight % 2 == 1
    if is_compared and identifier / weight % 2 != filter.pattern / weight % 2 { agrees = false }
  }

  expect filter.matches(identifier) == agrees
}

test "a frame is heard once, however many filters match it" {
  history = history_of([(0x10, "a"), (0x21, "a"), (0x11, "a"), (0x22, "a")])
  expect Receiver { name: "b" }.numbers_heard(history).is_empty()

  filters: List<Filter> = [Filter { pattern: 0x1F, mask: 0xF0 }, Filter { pattern: 1, mask: 0x0F }]
  expect Receiver { name: "b", filters }.numbers_heard(history) == [0, 1, 2]
}

test "a sender hears its own frames only with echo on and a filter that matches" {
  history = history_of([(1, "a"), (1, "b")])
  expect Receiver { name: "a", filters: [everything] }.numbers_heard(history) == [1]
  expect Receiver { name: "a", wants_echo: true }.numbers_heard(history).is_empty()
  expect Receiver { name: "a", filters: [everything], wants_echo: true }.numbers_heard(history)
    == [0, 1]
}

test "a listener that's further behind than the history reaches is told so" {
  history = history_of([(1, "a"), (2, "a"), (3, "a")], capacity: 2)
  receiver = Receiver { name: "b", filters: [everything] }
  expect receiver.numbers_heard(history, from: 1) == [1, 2]
  expect receiver.numbers_heard(history, from: 0) fails FellBehind {}
}
