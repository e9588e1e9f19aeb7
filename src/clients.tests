// Helpers for tests that talk to the server over a simulated network.
import net
import server/scenarios { write_bytes }

// Sends text on the named connection, which stays open, and returns what arrives within a second.
pub fn send(connection: Str, text: Str) -> Text {
  write_bytes(connection, text, 1s).bytes().utf8_lossy()
}

pub fn receive(connection: Str) -> Text { send(connection, "") }

// Sends commands that should each be answered with a plain "ok", and nothing else.
pub fn send_ok(connection: Str, commands: [Str]) {
  expect send(connection, commands.join("\n") + "\n") == "ok\n".repeat(commands.size)
}

// Opens a connection that has the same name in the test as on the bus.
pub fn join(name: Str) { send_ok(name, ["hello {name}"]) }

// Joins as "test", which hears everything.
pub fn join_test() { send_ok("test", ["hello test", "filter 0:0"]) }

pub fn join_lockstep(name: Str, commands: [Str] = []) {
  send_ok(name, ["hello {name}", "lockstep on"] + commands)
}

pub fn expect_refused(connection: Str, line: Str, code: Str) {
  reply = send(connection, "{line}\n")
  expect reply.starts_with("error {code} ") and reply.count("\n") == 1
}

pub fn expect_refused_and_closed(connection: Str, text: [u8], code: Str) {
  reply = write_bytes(connection, text, 1s)
  expect reply.bytes().starts_with("error {code} ") and reply.bytes().count(b => b == '\n') == 1
  expect reply.is_closed()
}

// Expects the output's last line to be this error, and returns the lines before it.
pub fn lines_before_error(output: Str, code: Str) -> Text {
  (before, explanation) = output.cut_text("error {code} ")
  expect before.is_empty() or before.ends_with("\n")
  expect explanation?.count("\n") == 1 and output.ends_with("\n")
  before
}

// A client that reads nothing until it's told to, where `send` reads as it writes.
pub type StalledClient { pub socket: net.Conn }

// Connects, and sends commands that should each be answered with a plain "ok".
pub fn StalledClient.new(commands: [Str]) -> StalledClient {
  client = StalledClient { socket: net.connect("127.0.0.1", scenarios.port) }
  for command in commands { expect client.ask(command) == "ok\n" }
  client
}

// Lets the command reach the server, and only then reads, up to the end of its reply.
pub fn StalledClient.ask(self, command: Str) -> Text {
  @socket.add("{command}\n")
  scenarios.wait(1s)
  @read_reply()
}

// Waits for input, and takes no more of it than that.
pub fn StalledClient.read_some(self, max_bytes: Int) -> Text {
  var bytes = List<u8>()
  expect Net.read(@socket, edit bytes, max_bytes) is :ok(_)
  bytes.utf8_lossy()
}

pub fn StalledClient.read_reply(self, so_far: Str = "") -> Text {
  var output = "{so_far}"
  while not ends_with_reply(output) {
    piece = @socket.next() else break
    output.add(piece.utf8_lossy())
  }

  output
}

// Returns all that arrives before the server closes or resets the connection.
pub fn StalledClient.read_to_end(self) -> Text {
  var bytes = List<u8>()
  while Net.read(@socket, edit bytes, 1 << 16) is :ok(_) {}
  bytes.utf8_lossy()
}

// Plays a program in lockstep until it's canceled. `act` gives its commands for a turn's time.
pub fn StalledClient.take_turns(self, act: fn(Int) -> Text) {
  var unread = List<u8>()
  while Net.read(@socket, edit unread, 1 << 16) is :ok(_) {
    end = (unread.find_last('\n') else continue) + 1
    for line in unread[..end].utf8_lossy().lines() {
      if line.strip_prefix("turn ") is some(time) {
        @socket.add(act(time.to_int() else panic("a turn has a time")) + "done\n")
      } else {
        expect line == "ok" or line.starts_with("frame ")
      }
    }

    unread.remove_range(0, end)
  }
}

fn ends_with_reply(output: Str) -> Bool {
  lines = output.strip_suffix("\n") else return false
  (before, after) = lines.cut_last('\n')
  last = after else before
  last.starts_with("ok") or last.starts_with("error ")
}
