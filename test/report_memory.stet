// Asks the built server for long reports beside paused clients, in the least memory that README.md
// asks for.
import net
import tasks
import ./harness {
  Client, check, crowd_the_bus, fill_the_bus, frame_lines, join, join_as, least_memory, with_server,
}

fn main() {
  with_server("a listener beside 5 paused", check_listener_beside_paused, least_memory())
  with_server("a report beside 100 paused", check_report_beside_paused, least_memory())
  with_server("a report at all the limits", check_report_at_all_limits, least_memory())
  with_server("a report beside 250 in lockstep", check_report_beside_lockstep, least_memory())
  with_server("unread reports in 64 MB", check_unread_reports, least_memory())
  with_server("a crowd that waits in 64 MB", check_crowd_waiting_for_memory, least_memory())
}

// Paused clients leave more copies of a report unread than would fit. Others still get theirs, and
// neither a slow reader nor a paused client with only frames or short reports is dropped.
fn check_unread_reports(port: net.Port) {
  (sender, rival, listener) = (join(port, 0), join(port, 1), join(port, 2))
  sender.use_identifiers(198)
  listener.expect_ok("filter 0:0\n")
  for _ in 0..100 { rival.use_identifiers(2) }
  waits = sender.ask("waits\n", 49_501)
  clashes = sender.ask("clashes\n", 501)

  rival.socket.add("clashes\n".repeat(40))
  paused = List.filled_by(8, i => join(port, 3 + i))
  for client in paused {
    client.socket.add("waits\n")
    _ = tasks.sleep(200ms)
  }

  check(sender.ask("waits\n", 49_501) == waits, "the paused clients held up a report")

  // This reader takes about five seconds, and more clients pause meanwhile.
  later = List.filled_by(12, i => join(port, 11 + i))
  sender.socket.add("waits\n")
  var read_slowly = "", pieces = 0
  while not read_slowly.ends_with("ok\n") {
    read_slowly.add(sender.read_lines(1))
    if later.get(pieces) is some(client) { client.socket.add("waits\n") }
    pieces += 1
    _ = tasks.sleep(150ms)
  }

  check(read_slowly == waits, "the slow reader got the wrong waits")
  check(rival.read_lines(40 * 501) == clashes.repeat(40), "short reports were lost")
  check(listener.read_lines(50_000).count("frame ") == 50_000, "frames were lost")
}

// 200 clients ask at once behind unread reports, and none is turned away.
fn check_crowd_waiting_for_memory(port: net.Port) {
  clients = List.filled_by(207, i => join(port, i))
  clients[0].use_identifiers(200)
  for paused in clients[1..7] {
    paused.socket.add("waits\n")
    _ = tasks.sleep(100ms)
  }

  for client in clients[7..] { client.socket.add("clashes\n") }
  Net.shutdown(clients[7].socket)  // Closing just its sending side doesn't cost a client its reply.
  for client in clients[7..] {
    check(client.read_lines(1) == "ok\n", "a waiter was turned away")
  }
}

// Five clients leave long reports unread. One that asks for a short one still hears every frame.
fn check_listener_beside_paused(port: net.Port) {
  (sender, listener) = (fill_reports(port), join_as(port, "v"))
  listener.expect_ok("filter 0:0\n")
  paused = List.filled_by(5, i => join(port, i))
  for client in paused { client.socket.add("waits\n") }
  _ = tasks.sleep(200ms)
  listener.socket.add("clashes\n")
  (output, _) = tasks.all(() => listener.read_lines(200_001), () => sender.run_rounds(800))
  (before, after) = output.cut_text("ok\n")
  frames = frame_lines(100_000, 300_000, _ => ("t", 5))
  check(after is some(rest) and before + rest == frames, "wrong frames")
  _ = take paused
}

fn check_report_beside_paused(port: net.Port) {
  (_sender, asker) = (fill_reports(port), join_as(port, "v"))
  asker.expect_ok("filter 0:0\n")
  paused = List.filled_by(100, i => join(port, i))
  for client in paused { client.socket.add("waits\n") }
  _ = tasks.sleep(200ms)
  check(tasks.within(10s, () => asker.ask("clashes\n")) is :whole("ok\n"), "it was held up")
  _ = take paused
}

// 100 listeners are paused, with the bus, the reports and the connections at or near their limits.
fn check_report_at_all_limits(port: net.Port) {
  (sender, clients) = (join_as(port, "test"), List.filled_by(255, i => join(port, i)))
  sender.use_identifiers(196, first: 0x64)
  sender.run_rounds(204)
  for client in clients[..100] { client.expect_ok("filter 0:0\n") }
  sender.run_rounds(120)
  fill_the_bus(clients[100..])
  report = sender.ask("waits\n", 49_003)
  check(report.count("wait ") == 49_002 and report.ends_with("\nok\n"), "wrong waits")
}

// The bus keeps its own copy of each client's filters, and no two clients' are the same.
fn check_report_beside_lockstep(port: net.Port) {
  sender = join_as(port, "test")
  sender.use_identifiers(196, first: 0x64)
  names = List.filled_by(250, i => "p{i.zero_pad(3)}")
  clients = names.map(own_name => join_as(port, own_name))
  for i, client in clients {
    filters = List.filled_by(32, at => " {(0x1000_0000 + i * 32 + at).hex(8)}:1FFFFFFF")
    client.expect_ok("filter{filters.join("")}\nlockstep on\n")
  }

  crowd_the_bus(clients)
  sender.run_rounds(400)
  report = "clash 1FFFFFFF ties 7500 senders {names[..31].join(" ")}\nok\n"
  check(sender.ask("clashes\n", 2) == report, "wrong clashes")
}

// Returns the client `t`, once it has used all the identifiers and filled the history.
fn fill_reports(port: net.Port) -> Client {
  sender = join_as(port, "t")
  sender.use_identifiers(200)
  sender.run_rounds(200)
  sender
}
