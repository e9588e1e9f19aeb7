import ./receiver { Filter }

// At 1 Mbit/s, a frame with no data takes this long.
const frame_micros = 67

fn change_while_up_to_date(name: Name, change: Change) {
  expect SharedBus.change(name, change, SharedBus.frames_ended()) is not none
}

fn offer_empty(sender: Name) {
  change_while_up_to_date(sender, :offer(Frame.of(1, []) else panic("no data always fits")))
}

test "a client that's as far behind as it may be gets every frame of its advance of a full bus"
    with SharedBus = Hub(1_000_000) {
  set_time_limit(120s)
  for _ in 0..=max_lag_at_change {
    offer_empty("a")
    change_while_up_to_date("a", :advance(frame_micros))
  }

  offer_empty("a")
  change_while_up_to_date("a", :advance(1))
  for i in 0..8192 { offer_empty("sender-{i / 256}") }

  // One frame further behind, it has to catch up first.
  advance = Change.advance(8193 * frame_micros)
  expect SharedBus.change("late", advance, 0) is none
  expect SharedBus.frames_ended() == max_lag_at_change + 1

  receiver = Receiver { name: "late", filters: [Filter { pattern: 0, mask: 0 }] }
  expect SharedBus.change("late", advance, 1) is some(reply)
    and reply.backlog is :kept(excerpt)
    and receiver.hear(excerpt, 1, excerpt.count).size == max_lag_at_change + 8193
}
