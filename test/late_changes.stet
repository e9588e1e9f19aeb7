// Has many clients change the bus while they're thousands of frames behind, in the least memory
// that README.md asks for.
import net
import random
import ./harness {
  Client, check, fill_the_bus, frame_lines, full_frame_micros, join, least_memory, name,
  with_server,
}

const bus_size = 8192

fn main() {
  with_server("100 sends behind an advance", port => check_late_sends(port, 100), least_memory())
  with_server("256 sends behind an advance", port => check_late_sends(port, 256), least_memory())
  with_server("any commands from clients that are behind", check_late_commands, least_memory())
}

fn check_late_sends(port: net.Port, count: Size) {
  clients = join_listeners(port, count)
  fill_the_bus(clients)
  clients[0].socket.add("advance 9000000\n")
  for client in clients[1..] { client.socket.add("send 8#\n") }

  frames = bus_lines(1)
  check(clients[0].read_lines(bus_size + 1) == "{frames}ok 61400000\n", "wrong frames")
  var accepted = 0
  for i in 1..count {
    output = clients[i].read_lines(bus_size + 1)
    if output == "{frames}ok\n" {
      accepted += 1
    } else {
      // A send that overtakes the advance finds the bus full, or first its own queue.
      (refusal, rest) = output.cut('\n')
      code = if i < 32 { "queue_full" } else { "bus_full" }
      check(refusal.starts_with("error {code} ") and rest == frames, "wrong frames")
    }
  }

  load = "ok 92.33% busy 56692608 of 61400000 waiting {accepted}\n"
  check(clients[0].ask("load\n") == load, "wrong load")
}

// Each client's command waits behind one full bus of frames, and is obeyed behind a second. They
// all come to that point before any reads on. Each gets every frame, and its reply in its place.
fn check_late_commands(port: net.Port) {
  clients = join_listeners(port, 256)
  (advancer, late) = (clients[0], clients[32..])
  for client in late { client.fix_buffer_size() }
  frames = bus_lines(2)
  now = (100_000 + 2 * bus_size) * full_frame_micros
  commands = [
    ("send 8#\n", "ok\n"),
    ("withdraw 9\n", "ok 0\n"),
    ("advance 0\n", "ok {now}\n"),
    ("halt\n", "ok {now}\n"),
    ("time\n", "ok {now}\n"),
    ("lockstep on\n", "ok\n"),
    ("lockstep off\n", "ok\n"),
    ("filter\n", "ok\n"),
    ("echo off\n", "ok\n"),
  ]

  // The first 32 keep up, since they have to fill the bus again.
  for _ in 0..2 {
    fill_the_bus(clients)
    advancer.socket.add("advance {bus_size * full_frame_micros}\n")
    for i, client in clients[..32] { _ = client.read_lines(bus_size + Int(i == 0)) }
  }

  var rng = random.new(1)
  drawn = late.map(_ => commands[rng.below(commands.size)])
  for i, client in late { client.socket.add(drawn[i].0) }
  read_early = late.map(client => client.read_lines(bus_size).size)
  for i, client in late {
    rest = (frames + drawn[i].1)[read_early[i]..]
    check(client.read_lines(rest.count("\n")) == rest, "wrong frames or reply")
  }
}

// The history is full by the time that they listen.
fn join_listeners(port: net.Port, count: Size) -> List<Client> {
  clients = List.filled_by(count, i => join(port, i))
  clients[0].run_rounds(400)
  for client in clients { client.expect_ok("filter 0:0\necho on\n") }
  clients
}

// The lines for this many full buses, which come straight after the rounds that fill the history.
fn bus_lines(count: Int) -> Text {
  frame_lines(
    100_000,
    100_000 + count * bus_size,
    number => (name((number - 100_000) / 256 % 32), 7),
  )
}
