// Starts the built server for the scripts, and talks to it on real sockets. PROGRAM is its path,
// and PORT is a free port.
import error
import exec
import net
import settings
import sockets { Sockets }
import tasks
import unix

pub const full_data = "0123456789ABCDEF"
pub const full_frame_micros = 524
const max_silence = 60s

pub fn least_memory() -> List<exec.EnvVar> { [exec.EnvVar { name: "STET_MEMORY", value: "64M" }] }

pub fn with_server(title: Str, run: fn(net.Port) fails error.Error, variables: [exec.EnvVar] = []) {
  program = Env.get("PROGRAM") else panic("PROGRAM isn't set")
  port = settings.port("PORT") else panic("PORT isn't set")
  command = exec.any_program(program, ["--listen", "127.0.0.1:{port}"])
  start = exec.Start { output: :pipe, error: :inherit, settings: variables }
  :started(server) = exec.start(command, start) else panic("the server didn't start")
  check(Exec.stream(server, :output)?.next() is not none, "the server didn't start")

  started = Clock.monotonic()
  run(port)
  Console.print("{title}: {Clock.monotonic() - started}")

  // On Windows, :term is a kill.
  stopped = exec.stop(server, :term, 10s)
  check(stopped is :exited(0) or Process.system() is :windows, "the server didn't stop cleanly")
}

pub fn check(holds: Bool, complaint: Str) {
  if not holds { panic("{complaint}") }
}

// Each name is as long as a name may be.
pub fn name(index: Int) -> Text { index.zero_pad(32) }

pub fn sends(count: Size, identifier: fn(Int) -> Int) -> Text {
  List.filled_by(count, i => "send {identifier(i).hex(8)}#{full_data}\n").join("")
}

// The lines for the full frames with these numbers, on a wire that hasn't rested yet. `describe`
// gives a frame's sender and identifier.
pub fn frame_lines(from: Int, to: Int, describe: fn(Int) -> (Text, Int)) -> Text {
  var text = ""
  for number in from..to {
    (sender, identifier) = describe(number)
    end = (number + 1) * full_frame_micros
    text.add("frame {number} {end} {sender} {identifier.hex(8).upper_ascii()}#{full_data}\n")
  }

  text
}

pub type Client { pub socket: net.Conn }

pub fn connect(port: net.Port) -> net.Conn { net.connect("127.0.0.1", port) }

pub fn join(port: net.Port, index: Int) -> Client { join_as(port, name(index)) }

pub fn join_as(port: net.Port, own_name: Str) -> Client {
  client = Client { socket: connect(port) }
  client.expect_ok("hello {own_name}\n")
  client
}

// Returns more than `count` lines if more have arrived, so that a comparison fails.
pub fn Client.read_lines(self, count: Int) -> Text {
  var bytes = List<u8>(), lines = 0
  while lines < count {
    piece = tasks.limit_waits(max_silence, () => @socket.next())
      else panic("the server closed the connection")
    lines += piece.count(byte => byte == '\n')
    bytes.extend(piece)
  }

  bytes.utf8_lossy()
}

// The system would otherwise let it grow as the client reads, until it held all that's sent.
pub fn Client.fix_buffer_size(self) {
  outcome = Sockets.set_option(@socket, :receive_buffer, :number(64 << 10))
  check(outcome is :done, "the buffer couldn't be set")
}

pub fn Client.read_all(self) -> Text {
  var bytes = List<u8>()
  while @socket.next() is some(piece) { bytes.extend(piece) }
  bytes.utf8_lossy()
}

pub fn Client.ask(self, commands: Str, reply_lines: Int = 1) -> Text {
  @socket.add(commands)
  @read_lines(reply_lines)
}

pub fn Client.expect_ok(self, commands: Str) {
  count = commands.count("\n")
  check(@ask(commands, count) == "ok\n".repeat(count), "a command was refused")
}

pub fn Client.send_and_advance(self, count: Size, identifier: fn(Int) -> Int) {
  @expect_ok(sends(count, identifier))
  check(@ask("advance {count * full_frame_micros}\n").starts_with("ok "), "an advance was refused")
}

// A round is 250 frames, and just the time that they take. 400 of them fill the history.
pub fn Client.run_rounds(self, count: Int) {
  for _ in 0..count { @send_and_advance(250, _ => 5) }
}

// Runs rounds in which each frame has the next identifier.
pub fn Client.use_identifiers(self, rounds: Int, first: Int = 0) {
  for round in 0..rounds { @send_and_advance(250, i => first + round * 250 + i) }
}

// Leaves 7,750 frames waiting, which any other identifier overtakes.
pub fn crowd_the_bus(clients: [Client]) {
  for client in clients[..31] { client.expect_ok("send 1FFFFFFF#\n".repeat(250)) }
}

// The first 32 clients each fill their queue, under identifier 7.
pub fn fill_the_bus(clients: [Client]) {
  for client in clients[..32] { client.expect_ok(sends(256, _ => 7)) }
}
