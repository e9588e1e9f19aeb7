// Has a program close and reconnect as fast as it can.
import net
import random
import ./harness { Client, check, join_as, least_memory, with_server }

fn main() {
  with_server("3,000 reconnections in 64 MB", check_reconnections, least_memory())
  with_server("3,000 reconnections", check_reconnections)
  with_server("3,000 reconnections to the last places", check_last_places)
  with_server("any way of closing, on a full server", check_any_closing)
}

fn check_reconnections(port: net.Port) {
  for _ in 0..3000 { join_as(port, "x").socket.add("time\n") }
}

// Leaves two places. With one, a hello that overtakes the close has only 5 ms for the server to
// read that, and a busy machine can stop the server for longer.
fn fill_the_server(port: net.Port) -> List<Client> {
  List.filled_by(254, i => join_as(port, "other-{i}"))
}

fn check_last_places(port: net.Port) {
  others = fill_the_server(port)
  check_reconnections(port)
  _ = take others
}

// However a client's last moments go, its place is free once it has closed. Those that are paused
// or have closed just their sending side keep theirs, and get their last lines.
fn check_any_closing(port: net.Port) {
  others = fill_the_server(port)
  (sender, attentive, paused, half_closed) = (others[0], others[1], others[2], others[3])
  for client in others[1..4] { client.expect_ok("filter 0:0\n") }
  sender.run_rounds(12)
  heard = attentive.ask("time\n", 3001)
  paused.socket.add("time\nbogus\n")
  half_closed.socket.add("time\n")
  Net.shutdown(half_closed.socket)

  endings = ["", "time\n", "waits\n", "halt\nload\n", "time\nti", "bogus\n", "x".repeat(2000)]
  var rng = random.new(1)
  for _ in 0..3000 {
    client = join_as(port, "x")
    client.socket.add(endings[rng.below(endings.size)])
    if rng.below(2) == 0 { Net.shutdown(client.socket) }
  }

  check(half_closed.read_all() == heard, "the last lines were lost")
  farewell = "error unknown_command that isn't a command\n"
  check(paused.read_all() == heard + farewell, "the last lines were lost")
}
