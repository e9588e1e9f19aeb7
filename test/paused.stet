// Pauses 100 clients with long reports unread while others carry on, in the least memory that
// README.md asks for.
import net
import random
import tasks
import ./harness { Client, check, crowd_the_bus, join, least_memory, sends, with_server }

fn main() {
  with_server("any reports unread, at all the limits", check_any_reports, least_memory())
  with_server("unread reports that differ throughout", check_shortage, least_memory())
}

// The bus changes a little between one pause and the next. Nobody is dropped, and each later gets
// just what a client that kept reading got at the time.
fn check_any_reports(port: net.Port) {
  clients = List.filled_by(256, i => join(port, i))
  (sender, rival, paused) = (clients[0], clients[1], clients[2..102])
  sender.use_identifiers(100, first: 1000)
  rival.use_identifiers(96, first: 1000)
  sender.run_rounds(204)
  crowd_the_bus(clients[102..])

  var rng = random.new(1), begun = List<Text>(), owed = List<Text>()
  for client in paused {
    identifiers = List.filled_by(4, _ => rng.below(27_000))
    clients[rng.below(2)].send_and_advance(identifiers.size, i => identifiers[i])
    command = if rng.below(2) == 0 { "waits\n" } else { "clashes\n" }
    begun.push(client.ask(command))
    owed.push(read_report(rival, rival.ask(command)))
  }

  // Others that all ask at once have to wait for each other, but not for the paused ones.
  clashes = read_report(rival, rival.ask("clashes\n"))
  _ = tasks.map(clients[102..], client => {
    check(read_report(client, client.ask("clashes\n")) == clashes, "wrong clashes")
  })

  for i, client in paused {
    check(read_report(client, begun[i]) == owed[i], "a paused client got the wrong report")
  }
}

fn read_report(client: Client, so_far: Str) -> Text {
  var report = "{so_far}"
  while not report.ends_with("ok\n") { report.add(client.read_lines(1)) }
  report
}

// These reports can't all be kept, so others have to wait for memory. Clients that keep reading
// hear every frame meanwhile, and then get their reports. One that reads its report slowly is kept,
// and so is one with only frames unread.
fn check_shortage(port: net.Port) {
  clients = List.filled_by(116, i => join(port, i))
  (sender, slow, starved) = (clients[0], clients[1], clients[2..10])
  sender.use_identifiers(190, first: 100)
  for at, client in starved { client.expect_ok(sends(250, i => 100 + (i * 8 + at) * 23)) }

  // After this, each of the sender's frames lengthens 2,000 of the waits, all through the report.
  sender.run_rounds(1)
  report = read_report(sender, sender.ask("waits\n"))
  var read_slowly = slow.ask("waits\n")
  _ = tasks.all(
    () => {
      while read_slowly.size < report.size and tasks.sleep(150ms) is :woke {
        read_slowly.add(slow.read_lines(1))
      }
    },
    () => check_waiters(sender, clients[10..], report.count("wait ")),
  )

  // It may be told too_slow next, since over 100,000 frames have ended meanwhile.
  check(read_slowly.starts_with(report), "the slow reader got the wrong waits")
}

fn check_waiters(sender: Client, clients: [Client], rows: Int) {
  (idler, half_closed, listeners, paused) = (clients[0], clients[1], clients[2..6], clients[6..])
  for client in paused {
    sender.send_and_advance(1, _ => 5)
    client.socket.add("waits\n")
    _ = tasks.sleep(10ms)
  }

  for client in listeners { client.expect_ok("filter 0:0\n") }
  for client in listeners { client.socket.add("waits\n") }
  half_closed.socket.add("waits\n")
  Net.shutdown(half_closed.socket)
  frames = 600 * 250
  (outputs, last_lines, _) = tasks.all(
    () => tasks.map(listeners, client => client.read_lines(rows + 1 + frames)),
    () => half_closed.read_all(),
    () => {
      sender.run_rounds(520)
      idler.expect_ok("filter 0:0\n")
      sender.run_rounds(80)
    },
  )

  for output in outputs {
    check(output.count("frame ") == frames and output.count("wait ") == rows, "lines were lost")
    check(output.contains("\nok\n"), "a report didn't end")
  }

  check(last_lines.count("wait ") == rows, "a waiter was turned away")
  check(idler.read_lines(20_000).count("frame ") == 20_000, "frames were lost")
}
