// The model's runs use only small identifiers and early times, so these tests cover the full range.
import ./reports { Percent }
import ./wire { Offer, Transmission }

type Data = List<u8> where it.size <= 8
type Filters = List<Filter> where it.size <= 32

// This uses none of the helpers that the server reads and writes hex with.
fn plain_hex(number: Int, width: Size) -> Text {
  var text = ""
  for place in reverse 0..width { text.push("0123456789ABCDEF"[(number >> (4 * place)) & 15]) }
  text
}

fn plain_frame(identifier: Identifier, data: Data) -> Text {
  "{plain_hex(identifier, 8)}#{data.map(byte => plain_hex(byte, 2)).join("")}"
}

test "a frame is read with every bit as it was written" (identifier: Identifier, data: Data) {
  text = plain_frame(identifier, data)
  for line in ["send {text}", "send {text.lower_ascii()}"] {
    expect parse_command(line) is :send(frame)
      and frame.identifier == identifier
      and frame.data() == data
  }
}

test "an identifier to withdraw is read with every bit as it was written" (identifier: Identifier) {
  for text in [plain_hex(identifier, 8), plain_hex(identifier, 12).lower_ascii()] {
    expect parse_command("withdraw {text}") == :withdraw(identifier)
  }
}

test "filters are read with every bit as it was written" (filters: Filters) {
  words = filters.map(filter => " {plain_hex(filter.pattern, 8)}:{plain_hex(filter.mask, 8)}")
  expect parse_command("filter{words.join("")}") == :set(:filters(filters))
}

test "a duration is read as it was written" (duration: Micros) {
  expect parse_command("advance {duration}") == :advance(duration)
}

test "a frame is written in full" (number: Size, end: Micros, identifier: Identifier, data: Data) {
  frame = Frame.of(identifier, data) else panic("eight bytes fit")
  offer = Offer { frame, sender: Frozen.of("baler"), offered_at: 0 }
  delivery = Delivery { number, transmission: Transmission { offer, start: 0, end } }
  expect frame_lines([delivery]) == "frame {number} {end} baler {plain_frame(identifier, data)}\n"
}

test "a wait is written in full" (wait: Wait) {
  expect wait_lines([wait])
    == "wait {plain_hex(wait.identifier, 8)} worst {wait.worst} waiting {wait.still_waiting}\nok\n"
}

test "a clash is written in full" (identifier: Identifier, ties: Size) {
  expect clash_lines([Clash { identifier, senders: ["a", "b"], ties }])
    == "clash {plain_hex(identifier, 8)} ties {ties} senders a b\nok\n"
}

// The keys of a wait's row, and of a clash with the same identifier and figure.
fn row_keys(wait: Wait) -> (u64?, u64?) {
  clash = Clash { identifier: wait.identifier, senders: ["a", "b"], ties: wait.still_waiting }
  (row_key(wait_lines([wait])), row_key(clash_lines([clash])))
}

test "a row's key changes with its identifier's low digits, and not with its figures" (wait: Wait) {
  keys = row_keys(wait)
  expect row_keys(Wait { identifier: wait.identifier }) == keys
  for bit in 0..28 {
    others = row_keys(Wait { identifier: wait.identifier ^ (1 << bit) })
    expect others.0 != keys.0 and others.1 != keys.1
  }
}

test "the load is written in full" (busy: Micros, now: Micros, waiting: Size) {
  expect load_line(Load { percent: Percent.units(5), busy, now, waiting })
    == "ok 0.05% busy {busy} of {now} waiting {waiting}\n"
}

test "an alarm is read as it was written" (time: Micros) {
  expect parse_command("wake {time}") == :wake(time)
}
