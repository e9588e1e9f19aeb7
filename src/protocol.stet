// The lines that clients send and receive.
import ./name { Name }
import ./refusal { Refusal }

pub const max_line_size = 1024

pub type Command = hello(Name)

pub fn parse_command(line: [u8]) -> Command fails Refusal {
  text = line.utf8() else fail Refusal.unknown_command
  match text.words().list() {
    ["hello", name] => :hello(Name.of(name) else fail Refusal.bad_name)
    ["hello", ..] => fail Refusal.bad_name
    else => fail Refusal.unknown_command
  }
}

pub fn error_line(refusal: Refusal) -> Text { "error {refusal.name} {refusal.explanation}\n" }
