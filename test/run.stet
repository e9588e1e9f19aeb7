// Runs the built server at its limits, on real sockets.
import net
import tasks
import ./harness {
  Client, check, connect, fill_the_bus, frame_lines, full_data, full_frame_micros, join,
  least_memory, name, sends, with_server,
}

fn main() {
  with_server("a full bus", check_full_bus)
  with_server("withdrawals from a full bus", check_withdrawals)
  with_server("the most identifiers", check_most_identifiers)
  with_server("the most clashes", check_most_clashes)
  with_server("a stalled listener", check_stalled_listener)
  with_server("last lines that are read late", check_late_reading)
  with_server("the most clients in lockstep", check_most_in_lockstep)
  with_server("a long advance in 64 MB", check_long_advance, least_memory())
  with_server("an advance whose client has gone", check_abandoned_advance)
}

// 256 clients with 32 filters each hear 8,192 frames from one advance, all in the same order.
fn check_full_bus(port: net.Port) {
  clients = List.filled_by(256, i => join(port, i))
  check(Client { socket: connect(port) }.read_all().starts_with("error server_full "), "no refusal")
  filters = "filter{" 1FFFFFFF:1FFFFFFF".repeat(31)} 0:0\necho on\n"
  for client in clients { client.expect_ok(filters) }
  for sender in 0..32 {
    clients[sender].expect_ok(sends(256, i => 8191 - (i * 32 + sender)))
  }

  check(clients[32].ask("send 0#\n").starts_with("error bus_full "), "the bus wasn't full")

  expected = frame_lines(0, 8192, number => (name((8191 - number) % 32), number))
  check(clients[0].ask("advance 5000000\n", 8193) == "{expected}ok 5000000\n", "wrong frames")
  for client in clients[1..] { check(client.read_lines(8192) == expected, "wrong frames") }
}

// 32 senders fill the bus under one identifier, and all but the last withdraw their whole queues.
fn check_withdrawals(port: net.Port) {
  clients = List.filled_by(32, i => join(port, i))
  fill_the_bus(clients)
  for client in clients[..31] {
    check(client.ask("withdraw 7\n") == "ok 256\n", "wrong count")
  }

  expected = frame_lines(0, 256, _ => (name(31), 7))
  clients[0].expect_ok("filter 0:0\n")
  check(clients[0].ask("advance 5000000\n", 257) == "{expected}ok 5000000\n", "wrong frames")
}

// Many clients ask for the longest `waits` at once.
fn check_most_identifiers(port: net.Port) {
  clients = List.filled_by(64, i => join(port, i))
  clients[0].use_identifiers(200)
  check(clients[1].ask("send 0#\n").starts_with("error too_many_identifiers "), "no refusal")

  var expected = ""
  for id in 0..50_000 {
    expected.add("wait {id.hex(8).upper_ascii()} worst {id % 250 * full_frame_micros} waiting 0\n")
  }

  for client in clients { client.socket.add("waits\n") }
  for client in clients {
    check(client.read_lines(50_001) == "{expected}ok\n", "wrong waits")
  }
}

fn check_most_clashes(port: net.Port) {
  clients = List.filled_by(2, i => join(port, i))
  for client in clients { client.use_identifiers(100) }

  var expected = ""
  for id in 0..25_000 {
    expected.add("clash {id.hex(8).upper_ascii()} ties 0 senders {name(0)} {name(1)}\n")
  }

  check(clients[0].ask("clashes\n", 25_001) == "{expected}ok\n", "wrong clashes")
}

// A listener that stops reading holds nobody up, and is told before it would miss a frame. There
// are enough frames to fill the history and the system's socket buffers several times over.
fn check_stalled_listener(port: net.Port) {
  (sender, attentive, stalled) = (join(port, 0), join(port, 1), join(port, 2))
  attentive.expect_ok("filter 0:0\n")
  stalled.expect_ok("filter 0:0\n")
  var heard = ""
  for _ in 0..2000 {
    sender.send_and_advance(250, i => i)
    heard.add(attentive.read_lines(250))
  }

  (before, farewell) = stalled.read_all().cut_text("error too_slow ")
  check(farewell?.count("\n") == 1, "the stalled listener wasn't told last that it was too slow")
  check(before.ends_with("\n") and heard.starts_with(before), "the stalled listener saw a gap")
}

// Each client's connection is to end while the server's system still holds some of its frames. If
// the server closed it then, the client's next line would reset it, and those would be lost.
fn check_late_reading(port: net.Port) {
  endings = [("bogus", "unknown_command"), ("x".repeat(2000), "line_too_long")]
  (sender, attentive) = (join(port, 0), join(port, 1))
  clients = List.filled_by(endings.size, i => join(port, 2 + i))
  attentive.expect_ok("filter 0:0\n")
  for client in clients { client.expect_ok("filter 0:0\n") }
  var heard = ""
  for _ in 0..12 {
    sender.send_and_advance(250, i => i)
    heard.add(attentive.read_lines(250))
  }

  for i, client in clients { client.socket.add("{endings[i].0}\n") }
  _ = tasks.sleep(4s)
  for i, client in clients {
    client.socket.add("time\n")
    (before, farewell) = client.read_all().cut_text("error {endings[i].1} ")
    check(before == heard and farewell?.count("\n") == 1, "the last lines were lost")
  }
}

// 255 clients with 32 filters each take a turn for every frame, in the order of their names.
fn check_most_in_lockstep(port: net.Port) {
  clients = List.filled_by(256, i => join(port, 255 - i))
  for client in clients[1..] {
    client.expect_ok("filter{" 1FFFFFFF:1FFFFFFF".repeat(31)} 0:0\nlockstep on\n")
  }

  clients[0].expect_ok(sends(10, _ => 1))
  clients[0].socket.add("advance 1000000\n")
  for number in 0..10 {
    end = (number + 1) * full_frame_micros
    expected = "frame {number} {end} {name(255)} 00000001#{full_data}\nturn {end}\n"
    for client in reverse clients[1..] {
      // After the first frame, the ok to its last `done` comes first.
      before = if number == 0 { "" } else { "ok\n" }
      check(client.read_lines(2 + before.count("\n")) == before + expected, "wrong turn")
      client.socket.add("done\n")
    }
  }

  check(clients[0].read_lines(1) == "ok 1000000\n", "the advance didn't end")
}

// One advance carries more frames than the history holds. Its client has closed its sending side,
// and reads nothing until the advance has had to wait for it.
fn check_long_advance(port: net.Port) {
  (speed, answer) = ("0CFE48F0#E803000000000000", "18CB0080#0A")
  (tractor, sprayer, advancer) = (join(port, 0), join(port, 1), join(port, 2))
  tractor.expect_ok("lockstep on\nwake 100000\n")
  sprayer.expect_ok("filter 00FE4800:03FFFF00\nlockstep on\n")
  advancer.expect_ok("filter 0:0\n")
  advancer.socket.add("advance 6000050000\nload\n")
  Net.shutdown(advancer.socket)

  (expected, heard) = tasks.all(
    () => {
      var frames = ""
      for i in 0..60_000 {
        now = (i + 1) * 100_000
        speed_line = "frame {2 * i} {now + 524} {name(0)} {speed}\n"
        oks = min(i, 1)  // The replies to each program's last turn come first.
        check(
          tractor.read_lines(3 * oks + 1) == "ok\n".repeat(3 * oks) + "turn {now}\n",
          "no alarm",
        )
        tractor.socket.add("send {speed}\nwake {now + 100_000}\ndone\n")
        turn = "ok\n".repeat(2 * oks) + "{speed_line}turn {now + 524}\n"
        check(sprayer.read_lines(2 * oks + 2) == turn, "no turn for the speed")
        sprayer.socket.add("send {answer}\ndone\n")
        frames.add("{speed_line}frame {2 * i + 1} {now + 824} {name(1)} {answer}\n")
      }

      frames
    },
    () => {
      _ = tasks.sleep(8s)
      advancer.read_all()
    },
  )

  replies = "ok 6000050000\nok 0.82% busy 49440000 of 6000050000 waiting 0\n"
  check(heard == expected + replies, "wrong frames")
}

// A close looks like a half-close, until the frame that the server writes is answered by a reset.
fn check_abandoned_advance(port: net.Port) {
  (program, advancer) = (join(port, 0), join(port, 1))
  program.expect_ok("lockstep on\nwake 100\n")
  advancer.expect_ok("filter 0:0\n")
  advancer.socket.add("advance 1000000\n")
  check(program.read_lines(1) == "turn 100\n", "no first turn")
  Net.close(advancer.socket)
  check(program.ask("send 1#\nwake 1000\ndone\n", 4) == "ok\nok\nok\nturn 1000\n", "no second turn")
  _ = tasks.sleep(100ms)
  program.expect_ok("wake 2000\ndone\n")
  check(join(port, 1).ask("advance 1\n") == "ok 1001\n", "the advance wasn't halted")
}
