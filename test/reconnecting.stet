// Has a program close and reconnect as fast as it can.
import net
import ./harness { join_as, least_memory, with_server }

fn main() {
  with_server("3,000 reconnections in 64 MB", check_reconnections, least_memory())
  with_server("3,000 reconnections", check_reconnections)
  with_server("3,000 reconnections to the last place", check_last_place)
}

fn check_reconnections(port: net.Port) {
  for _ in 0..3000 { join_as(port, "x").socket.add("time\n") }
}

fn check_last_place(port: net.Port) {
  others = List.filled_by(255, i => join_as(port, "other-{i}"))
  check_reconnections(port)
  _ = take others
}
