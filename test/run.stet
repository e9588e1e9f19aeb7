// Runs the built server at its limits, on real sockets.
import net
import tasks
import ./harness {
  Client, check, connect, fill_the_bus, frame_lines, full_frame_micros, join, name, sends,
  with_server,
}

fn main() {
  with_server("a full bus", check_full_bus)
  with_server("withdrawals from a full bus", check_withdrawals)
  with_server("the most identifiers", check_most_identifiers)
  with_server("the most clashes", check_most_clashes)
  with_server("a stalled listener", check_stalled_listener)
  with_server("last lines that are read late", check_late_reading)
}

// 256 clients with 32 filters each hear 8,192 frames from one advance, all in the same order.
fn check_full_bus(port: net.Port) {
  clients = List.filled_by(256, i => join(port, i))
  check(Client { socket: connect(port) }.read_all().starts_with("error server_full "), "no refusal")
  filters = "filter{" 1FFFFFFF:1FFFFFFF".repeat(31)} 0:0\necho on\n"
  for client in clients { client.expect_ok(filters) }
  for sender in 0..32 {
    clients[sender].expect_ok(sends(256, i => 8191 - (i * 32 + sender)))
  }

  check(clients[32].ask("send 0#\n").starts_with("error bus_full "), "the bus wasn't full")

  expected = frame_lines(0, 8192, number => (name((8191 - number) % 32), number))
  check(clients[0].ask("advance 5000000\n", 8193) == "{expected}ok 5000000\n", "wrong frames")
  for client in clients[1..] { check(client.read_lines(8192) == expected, "wrong frames") }
}

// 32 senders fill the bus under one identifier, and all but the last withdraw their whole queues.
fn check_withdrawals(port: net.Port) {
  clients = List.filled_by(32, i => join(port, i))
  fill_the_bus(clients)
  for client in clients[..31] {
    check(client.ask("withdraw 7\n") == "ok 256\n", "wrong count")
  }

  expected = frame_lines(0, 256, _ => (name(31), 7))
  clients[0].expect_ok("filter 0:0\n")
  check(clients[0].ask("advance 5000000\n", 257) == "{expected}ok 5000000\n", "wrong frames")
}

// Many clients ask for the longest `waits` at once.
fn check_most_identifiers(port: net.Port) {
  clients = List.filled_by(64, i => join(port, i))
  clients[0].use_identifiers(200)
  check(clients[1].ask("send 0#\n").starts_with("error too_many_identifiers "), "no refusal")

  var expected = ""
  for id in 0..50_000 {
    expected.add("wait {id.hex(8).upper_ascii()} worst {id % 250 * full_frame_micros} waiting 0\n")
  }

  for client in clients { client.socket.add("waits\n") }
  for client in clients {
    check(client.read_lines(50_001) == "{expected}ok\n", "wrong waits")
  }
}

fn check_most_clashes(port: net.Port) {
  clients = List.filled_by(2, i => join(port, i))
  for client in clients { client.use_identifiers(100) }

  var expected = ""
  for id in 0..25_000 {
    expected.add("clash {id.hex(8).upper_ascii()} ties 0 senders {name(0)} {name(1)}\n")
  }

  check(clients[0].ask("clashes\n", 25_001) == "{expected}ok\n", "wrong clashes")
}

// A listener that stops reading holds nobody up, and is told before it would miss a frame. There
// are enough frames to fill the history and the system's socket buffers several times over.
fn check_stalled_listener(port: net.Port) {
  (sender, attentive, stalled) = (join(port, 0), join(port, 1), join(port, 2))
  attentive.expect_ok("filter 0:0\n")
  stalled.expect_ok("filter 0:0\n")
  var heard = ""
  for _ in 0..2000 {
    sender.send_and_advance(250, i => i)
    heard.add(attentive.read_lines(250))
  }

  (before, farewell) = stalled.read_all().cut_text("error too_slow ")
  check(farewell?.count("\n") == 1, "the stalled listener wasn't told last that it was too slow")
  check(before.ends_with("\n") and heard.starts_with(before), "the stalled listener saw a gap")
}

// Each client's connection is to end while the server's system still holds some of its frames. If
// the server closed it then, the client's next line would reset it, and those would be lost.
fn check_late_reading(port: net.Port) {
  endings = [("bogus", "unknown_command"), ("x".repeat(2000), "line_too_long")]
  (sender, attentive) = (join(port, 0), join(port, 1))
  clients = List.filled_by(endings.size, i => join(port, 2 + i))
  attentive.expect_ok("filter 0:0\n")
  for client in clients { client.expect_ok("filter 0:0\n") }
  var heard = ""
  for _ in 0..12 {
    sender.send_and_advance(250, i => i)
    heard.add(attentive.read_lines(250))
  }

  for i, client in clients { client.socket.add("{endings[i].0}\n") }
  _ = tasks.sleep(4s)
  for i, client in clients {
    client.socket.add("time\n")
    (before, farewell) = client.read_all().cut_text("error {endings[i].1} ")
    check(before == heard and farewell?.count("\n") == 1, "the last lines were lost")
  }
}
