// Asks for reports while other clients are paused, in the least memory that README.md asks for.
// Only the last check causes a shortage, since unread reports share the pages that are the same.
import net
import random
import tasks
import ./harness {
  Client, check, crowd_the_bus, fill_the_bus, frame_lines, join, join_as, least_memory, sends,
  with_server,
}

fn main() {
  with_server("a listener beside 5 paused", check_listener_beside_paused, least_memory())
  with_server("a report beside 100 paused", check_report_beside_paused, least_memory())
  with_server("a report at all the limits", check_report_at_all_limits, least_memory())
  with_server("a slow reader beside 20 paused", check_slow_reader_beside_paused, least_memory())
  with_server("200 reports beside 6 paused", check_crowd_beside_paused, least_memory())
  with_server("any reports unread, at all the limits", check_any_reports, least_memory())
  with_server("unread reports that differ throughout", check_shortage, least_memory())
}

// Returns the client `t`, once it has used all the identifiers and filled the history.
fn fill_reports(port: net.Port) -> Client {
  sender = join_as(port, "t")
  sender.use_identifiers(200)
  sender.run_rounds(200)
  sender
}

fn read_report(client: Client, so_far: Str) -> Text {
  var report = "{so_far}"
  while not report.ends_with("ok\n") { report.add(client.read_lines(1)) }
  report
}

// Five clients leave long reports unread. One that asks for a short one still hears every frame.
fn check_listener_beside_paused(port: net.Port) {
  (sender, listener) = (fill_reports(port), join_as(port, "v"))
  listener.expect_ok("filter 0:0\n")
  paused = List.filled_by(5, i => join(port, i))
  for client in paused { client.socket.add("waits\n") }
  _ = tasks.sleep(200ms)
  listener.socket.add("clashes\n")
  (output, _) = tasks.all(() => listener.read_lines(200_001), () => sender.run_rounds(800))
  (before, after) = output.cut_text("ok\n")
  frames = frame_lines(100_000, 300_000, _ => ("t", 5))
  check(after is some(rest) and before + rest == frames, "wrong frames")
  _ = take paused
}

fn check_report_beside_paused(port: net.Port) {
  (_sender, asker) = (fill_reports(port), join_as(port, "v"))
  asker.expect_ok("filter 0:0\n")
  paused = List.filled_by(100, i => join(port, i))
  for client in paused { client.socket.add("waits\n") }
  _ = tasks.sleep(200ms)
  check(tasks.within(10s, () => asker.ask("clashes\n")) is :whole("ok\n"), "it was held up")
  _ = take paused
}

// 100 listeners are paused, with the bus, the reports and the connections at or near their limits.
fn check_report_at_all_limits(port: net.Port) {
  (sender, clients) = (join_as(port, "test"), List.filled_by(255, i => join(port, i)))
  sender.use_identifiers(196, first: 0x64)
  sender.run_rounds(204)
  for client in clients[..100] { client.expect_ok("filter 0:0\n") }
  sender.run_rounds(120)
  fill_the_bus(clients[100..])
  report = sender.ask("waits\n", 49_003)
  check(report.count("wait ") == 49_002 and report.ends_with("\nok\n"), "wrong waits")
}

// Paused clients leave one report unread, and share its memory. Another client reads it slowly
// meanwhile, and others are paused with only frames or short reports. Those get all that they're
// owed.
fn check_slow_reader_beside_paused(port: net.Port) {
  (sender, rival, listener) = (join(port, 0), join(port, 1), join(port, 2))
  sender.use_identifiers(198)
  listener.expect_ok("filter 0:0\n")
  for _ in 0..100 { rival.use_identifiers(2) }
  waits = sender.ask("waits\n", 49_501)
  clashes = sender.ask("clashes\n", 501)

  rival.socket.add("clashes\n".repeat(40))
  paused = List.filled_by(8, i => join(port, 3 + i))
  for client in paused {
    client.socket.add("waits\n")
    _ = tasks.sleep(200ms)
  }

  check(sender.ask("waits\n", 49_501) == waits, "the paused clients held up a report")

  // This reader takes about five seconds, and more clients pause meanwhile.
  later = List.filled_by(12, i => join(port, 11 + i))
  sender.socket.add("waits\n")
  var read_slowly = "", pieces = 0
  while not read_slowly.ends_with("ok\n") {
    read_slowly.add(sender.read_lines(1))
    if later.get(pieces) is some(client) { client.socket.add("waits\n") }
    pieces += 1
    _ = tasks.sleep(150ms)
  }

  check(read_slowly == waits, "the slow reader got the wrong waits")
  check(rival.read_lines(40 * 501) == clashes.repeat(40), "short reports were lost")
  check(listener.read_lines(50_000).count("frame ") == 50_000, "frames were lost")
}

// 200 clients ask at once behind unread reports, and none is turned away.
fn check_crowd_beside_paused(port: net.Port) {
  clients = List.filled_by(207, i => join(port, i))
  clients[0].use_identifiers(200)
  for paused in clients[1..7] {
    paused.socket.add("waits\n")
    _ = tasks.sleep(100ms)
  }

  for client in clients[7..] { client.socket.add("clashes\n") }
  Net.shutdown(clients[7].socket)  // Closing just its sending side doesn't cost a client its reply.
  for client in clients[7..] {
    check(client.read_lines(1) == "ok\n", "a client was turned away")
  }
}

// The bus changes a little between one pause and the next. Nobody is dropped, and each later gets
// just what a client that kept reading got at the time.
fn check_any_reports(port: net.Port) {
  clients = List.filled_by(256, i => join(port, i))
  (sender, rival, paused) = (clients[0], clients[1], clients[2..102])
  sender.use_identifiers(100, first: 1000)
  rival.use_identifiers(96, first: 1000)
  sender.run_rounds(204)
  crowd_the_bus(clients[102..])

  var rng = random.new(1), begun = List<Text>(), owed = List<Text>()
  for client in paused {
    identifiers = List.filled_by(4, _ => rng.below(27_000))
    clients[rng.below(2)].send_and_advance(identifiers.size, i => identifiers[i])
    command = if rng.below(2) == 0 { "waits\n" } else { "clashes\n" }
    begun.push(client.ask(command))
    owed.push(read_report(rival, rival.ask(command)))
  }

  // Others that all ask at once have to wait for each other, but not for the paused ones.
  clashes = read_report(rival, rival.ask("clashes\n"))
  _ = tasks.map(clients[102..], client => {
    check(read_report(client, client.ask("clashes\n")) == clashes, "wrong clashes")
  })

  for i, client in paused {
    check(read_report(client, begun[i]) == owed[i], "a paused client got the wrong report")
  }
}

// These reports can't all be kept, so others have to wait for memory. Clients that keep reading
// hear every frame meanwhile, and then get their reports. One that reads its report slowly is kept,
// and so is one with only frames unread.
fn check_shortage(port: net.Port) {
  clients = List.filled_by(116, i => join(port, i))
  (sender, slow, starved) = (clients[0], clients[1], clients[2..10])
  sender.use_identifiers(190, first: 100)
  for at, client in starved { client.expect_ok(sends(250, i => 100 + (i * 8 + at) * 23)) }

  // After this, each of the sender's frames lengthens 2,000 of the waits, all through the report.
  sender.run_rounds(1)
  report = read_report(sender, sender.ask("waits\n"))
  var read_slowly = slow.ask("waits\n")
  _ = tasks.all(
    () => {
      while read_slowly.size < report.size and tasks.sleep(150ms) is :woke {
        read_slowly.add(slow.read_lines(1))
      }
    },
    () => check_waiters(sender, clients[10..], report.count("wait ")),
  )

  // It may be told too_slow next, since over 100,000 frames have ended meanwhile.
  check(read_slowly.starts_with(report), "the slow reader got the wrong waits")
}

fn check_waiters(sender: Client, clients: [Client], rows: Int) {
  (idler, half_closed, listeners, paused) = (clients[0], clients[1], clients[2..6], clients[6..])
  for client in paused {
    sender.send_and_advance(1, _ => 5)
    client.socket.add("waits\n")
    _ = tasks.sleep(10ms)
  }

  for client in listeners { client.expect_ok("filter 0:0\n") }
  for client in listeners { client.socket.add("waits\n") }
  half_closed.socket.add("waits\n")
  Net.shutdown(half_closed.socket)
  frames = 600 * 250
  (outputs, last_lines, _) = tasks.all(
    () => tasks.map(listeners, client => client.read_lines(rows + 1 + frames)),
    () => half_closed.read_all(),
    () => {
      sender.run_rounds(520)
      idler.expect_ok("filter 0:0\n")
      sender.run_rounds(80)
    },
  )

  for output in outputs {
    check(output.count("frame ") == frames and output.count("wait ") == rows, "lines were lost")
    check(output.contains("\nok\n"), "a report didn't end")
  }

  check(last_lines.count("wait ") == rows, "a waiter was turned away")
  check(idler.read_lines(20_000).count("frame ") == 20_000, "frames were lost")
}
