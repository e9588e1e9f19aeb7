// The lines that clients send and receive.
import codec
import ./frame { Frame, Identifier }
import ./name { Name }
import ./refusal { Refusal }
import ./wire { Micros }

pub const max_line_size = 1024

pub type Command = hello(Name) | send(Frame) | advance(Micros) | time

pub fn parse_command(line: [u8]) -> Command fails Refusal {
  text = line.utf8() else fail Refusal.unknown_command
  match text.words().list() {
    ["hello", name] => :hello(Name.of(name) else fail Refusal.bad_name)
    ["hello", ..] => fail Refusal.bad_name
    ["send", frame] => :send(parse_frame(frame) else fail Refusal.bad_frame)
    ["send", ..] => fail Refusal.bad_frame
    ["advance", duration] => :advance(parse_micros(duration) else fail Refusal.bad_duration)
    ["advance", ..] => fail Refusal.bad_duration
    ["time"] => :time
    ["time", ..] => fail Refusal.extra_words
    else => fail Refusal.unknown_command
  }
}

fn parse_identifier(text: Str) -> Identifier? { Identifier.of(try text.parse_digits(16)) }

fn parse_frame(text: Str) -> Frame? {
  (identifier, data) = text.cut('#')
  Frame.of(try parse_identifier(identifier), try codec.from_hex(try data))
}

fn parse_micros(text: Str) -> Micros? { Micros.of(try text.parse_digits(10)) }

pub fn time_line(now: Micros) -> Text { "ok {now}\n" }

pub fn error_line(refusal: Refusal) -> Text { "error {refusal.name} {refusal.explanation}\n" }
