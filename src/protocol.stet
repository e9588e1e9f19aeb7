// The lines that clients send and receive.
import codec
import ./frame { Frame, Identifier }
import ./name { Name }
import ./receiver { Delivery, Filter, Setting }
import ./refusal { Refusal }
import ./reports { Clash, Load, Wait }
import ./wire { Micros }

pub const max_line_size = 1024
const max_filters = 32
const hex_digits = "0123456789ABCDEF"
const clash_prefix = "clash "

// A question's answer is one line, where a report may have 50,000 and has to wait for memory.
pub type Question = who | time | load
pub type ReportKind = waits | clashes

pub type Command =
  | hello(Name)
  | set(Setting)
  | send(Frame)
  | withdraw(Identifier)
  | advance(Micros)
  | lockstep(Bool)
  | wake(Micros?)
  | done
  | halt
  | ask(Question)
  | report(ReportKind)

pub fn is_blank(line: [u8]) -> Bool { line.all(byte => byte is ' ' | '\t') }

pub fn parse_command(line: [u8]) -> Command fails Refusal {
  text = line.utf8() else fail Refusal.unknown_command
  words = text.words().list()
  match words {
    ["hello", name] => :hello(Name.of(name) else fail Refusal.bad_name)
    ["hello", ..] => fail Refusal.bad_name
    ["filter", ..] => :set(:filters(parse_filters(words[1..]) else fail Refusal.bad_filter))
    ["echo", "on"] => :set(:echo(true))
    ["echo", "off"] => :set(:echo(false))
    ["echo", ..] => fail Refusal.bad_echo
    ["send", frame] => :send(parse_frame(frame) else fail Refusal.bad_frame)
    ["send", ..] => fail Refusal.bad_frame
    ["withdraw", id] => :withdraw(parse_identifier(id) else fail Refusal.bad_identifier)
    ["withdraw", ..] => fail Refusal.bad_identifier
    ["advance", duration] => :advance(parse_micros(duration) else fail Refusal.bad_duration)
    ["advance", ..] => fail Refusal.bad_duration
    ["lockstep", "on"] => :lockstep(true)
    ["lockstep", "off"] => :lockstep(false)
    ["lockstep", ..] => fail Refusal.bad_lockstep
    ["wake", "off"] => :wake(none)
    ["wake", time] => :wake(parse_micros(time) else fail Refusal.bad_time)
    ["wake", ..] => fail Refusal.bad_time
    ["done"] => :done
    ["halt"] => :halt
    ["who"] => :ask(:who)
    ["time"] => :ask(:time)
    ["load"] => :ask(:load)
    ["waits"] => :report(:waits)
    ["clashes"] => :report(:clashes)
    ["done" | "who" | "halt" | "time" | "load" | "waits" | "clashes", ..] =>
      fail Refusal.extra_words
    else => fail Refusal.unknown_command
  }
}

fn parse_identifier(text: Str) -> Identifier? { Identifier.of(try text.parse_digits(16)) }

fn parse_filters(words: [Str]) -> List<Filter>? {
  if words.size > max_filters { return none }
  var filters = List<Filter>()
  for word in words {
    (pattern, mask) = word.cut(':')
    filters.push(Filter {
      pattern: try parse_identifier(pattern),
      mask: try parse_identifier(try mask),
    })
  }

  filters
}

fn parse_frame(text: Str) -> Frame? {
  (identifier, data) = text.cut('#')
  Frame.of(try parse_identifier(identifier), try codec.from_hex(try data))
}

fn parse_micros(text: Str) -> Micros? { Micros.of(try text.parse_digits(10)) }

fn add_identifier(edit text: Text, identifier: Identifier) {
  for place in reverse 0..8 { text.push(hex_digits[(identifier >> (4 * place)) & 15]) }
}

fn frame_text(frame: Frame) -> Text {
  var text = ""
  add_identifier(edit text, frame.identifier)
  text + "#{codec.hex(frame.data()).upper_ascii()}"
}

fn frame_line(delivery: Delivery) -> Text {
  ended = delivery.transmission
  "frame {delivery.number} {ended.end} {ended.offer.sender} {frame_text(ended.offer.frame)}\n"
}

pub fn frame_lines(heard: [Delivery]) -> Text { heard.map(frame_line).join("") }

pub const ok_line = "ok\n"

pub fn time_line(now: Micros) -> Text { "ok {now}\n" }

pub fn count_line(count: Size) -> Text { "ok {count}\n" }

pub fn turn_line(now: Micros) -> Text { "turn {now}\n" }

pub fn who_line(due: [Name]) -> Text {
  if due.first() is some(name) { "ok {name}\n" } else { ok_line }
}

pub fn load_line(load: Load) -> Text {
  "ok {load.percent}% busy {load.busy} of {load.now} waiting {load.waiting}\n"
}

pub fn wait_lines(waits: [Wait]) -> Text {
  var text = ""
  for wait in waits {
    text.add("wait ")
    add_identifier(edit text, wait.identifier)
    text.add(" worst {wait.worst} waiting {wait.still_waiting}\n")
  }

  text + ok_line
}

pub fn clash_lines(clashes: [Clash]) -> Text {
  var text = ""
  for clash in clashes {
    text.add(clash_prefix)
    add_identifier(edit text, clash.identifier)
    text.add(" ties {clash.ties} senders")
    for sender in clash.senders { text.add(" {sender}") }
    text.add("\n")
  }

  text + ok_line
}

// Returns a number that depends only on the identifier of the report row that `text` begins with,
// however its figures change. It's the eight bytes after the longer of the two first words. In a
// `wait` row that misses the highest digit, but it's the low ones that tell nearby rows apart.
pub fn row_key(text: [u8]) -> u64? { text.be64(clash_prefix.size) }

pub fn error_line(refusal: Refusal) -> Text { "error {refusal.name} {refusal.explanation}\n" }
