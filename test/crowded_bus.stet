// Has many clients change a crowded bus, in the least memory that README.md asks for.
import net
import tasks
import ./harness { check, crowd_the_bus, join, join_as, least_memory, with_server }

fn main() {
  with_server("100 in lockstep", port => check_turns(port, 100), least_memory())
  with_server("255 in lockstep", port => check_turns(port, 255), least_memory())
  with_server("a run of hellos", check_hellos, least_memory())
  with_server("a run of sends and withdrawals", check_sends, least_memory())
}

fn check_turns(port: net.Port, count: Size) {
  advancer = join_as(port, "test")
  advancer.run_rounds(400)
  clients = List.filled_by(count, i => join(port, i))
  for client in clients { client.expect_ok("filter 1:1FFFFFFF\nlockstep on\n") }
  crowd_the_bus(clients)
  advancer.expect_ok("send 1#\n".repeat(20))
  advancer.socket.add("advance 5360\n")
  for i in 0..20 {
    end = 52_400_268 + i * 268
    before = "ok\n".repeat(min(i, 1))  // The ok to its last `done` comes first.
    expected = "{before}frame {100_000 + i} {end} test 00000001#\nturn {end}\n"
    for client in clients {
      check(client.read_lines(expected.count("\n")) == expected, "wrong turn")
      client.socket.add("done\n")
    }
  }

  for client in clients {
    check(client.read_lines(1) == "ok\n", "the last turn got no ok")
  }

  check(advancer.read_lines(1) == "ok 52405360\n", "the advance didn't end")
}

fn check_hellos(port: net.Port) {
  crowd_the_bus(List.filled_by(31, i => join(port, i)))
  _ = tasks.sleep(1s)
  clients = List.filled_by(256, i => join(port, i))
  for client in clients {
    check(client.ask("time\n") == "ok 0\n", "a client was cut off")
  }
}

fn check_sends(port: net.Port) {
  advancer = join_as(port, "test")
  advancer.run_rounds(400)
  clients = List.filled_by(100, i => join(port, i))
  crowd_the_bus(clients)
  for client in clients { client.expect_ok("send 9#\n") }
  for client in clients { check(client.ask("withdraw 9\n") == "ok 1\n", "wrong count") }
}
