// Helpers for tests that talk to the server over a simulated network.
import server/scenarios { write_bytes }

// Sends text on the named connection, which stays open, and returns what arrives within a second.
pub fn send(connection: Str, text: Str) -> Text {
  write_bytes(connection, text, 1s).bytes().utf8_lossy()
}

pub fn receive(connection: Str) -> Text { send(connection, "") }

// Sends commands that should each be answered with a plain "ok", and nothing else.
pub fn send_ok(connection: Str, commands: [Str]) {
  expect send(connection, commands.join("\n") + "\n") == "ok\n".repeat(commands.size)
}

// Opens a connection that has the same name in the test as on the bus.
pub fn join(name: Str) { send_ok(name, ["hello {name}"]) }

pub fn expect_refused(connection: Str, line: Str, code: Str) {
  reply = send(connection, "{line}\n")
  expect reply.starts_with("error {code} ") and reply.count("\n") == 1
}

pub fn expect_refused_and_closed(connection: Str, text: [u8], code: Str) {
  reply = write_bytes(connection, text, 1s)
  expect reply.bytes().starts_with("error {code} ") and reply.bytes().count(b => b == '\n') == 1
  expect reply.is_closed()
}
