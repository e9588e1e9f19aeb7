// Has many clients change a crowded bus, in the least memory that README.md asks for.
import net
import random
import tasks
import ./harness { Client, check, crowd_the_bus, join, join_as, least_memory, name, with_server }

fn main() {
  with_server("a run of hellos", check_hellos, least_memory())
  with_server("a run of sends and withdrawals", check_sends_and_withdrawals, least_memory())
  with_server("256 long scripts at once", check_long_scripts, least_memory())
  for count in [1, 32] {
    filter = "filter{" 1FFFFFFE:1FFFFFFF".repeat(count)}\n"  // It matches none of the frames.
    with_server(
      "any commands, with {count.with_noun("filter", "filters")} each",
      port => check_errands(port, filter),
      least_memory(),
    )
  }
}

fn check_hellos(port: net.Port) {
  crowd_the_bus(List.filled_by(31, i => join(port, i)))
  _ = tasks.sleep(1s)
  clients = List.filled_by(256, i => join(port, i))
  for client in clients {
    check(client.ask("time\n") == "ok 0\n", "a client was cut off")
  }
}

fn check_sends_and_withdrawals(port: net.Port) {
  advancer = join_as(port, "test")
  advancer.run_rounds(400)
  clients = List.filled_by(100, i => join(port, i))
  crowd_the_bus(clients)
  for client in clients { client.expect_ok("send 9#\n") }
  for client in clients { check(client.ask("withdraw 9\n") == "ok 1\n", "wrong count") }
}

// The server holds input and output for every client at once, with the history and the reports
// full.
fn check_long_scripts(port: net.Port) {
  clients = List.filled_by(256, i => join(port, i))
  for client in clients[..2] { client.use_identifiers(98, first: 100) }
  clients[0].run_rounds(204)
  crowd_the_bus(clients)
  _ = clients[0].ask("waits\nclashes\n", 24_503 + 24_501)

  replies = "ok 100.00% busy 52400000 of 52400000 waiting 7750\n".repeat(20_000)
  for client in clients { client.socket.add("load\n".repeat(20_000)) }
  _ = tasks.map(clients, client => check(client.read_lines(20_000) == replies, "wrong replies"))
}

type Errand = reconnect | send | traffic | settings | alarm | turn | halt | time | load

// With the history, the reports, the bus and the connections all near their limits, every client
// runs each kind of errand in a drawn order, and then some that are drawn too. All are answered.
fn check_errands(port: net.Port, filter: Str) {
  advancer = join_as(port, "test")
  advancer.use_identifiers(196, first: 100)
  advancer.run_rounds(204)
  var clients = List.filled_by(255, i => join_lockstep(port, i, filter))
  crowd_the_bus(clients)

  var rng = random.new(1), order = List.filled_by(255, i => i), now = 52_400_000
  for pass in 0..Errand.all.size + 3 {
    rng.shuffle(edit order)
    for i in order {
      errand = Errand.all.get(pass) else Errand.all[rng.below(Errand.all.size)]
      if errand is :reconnect {
        Net.close(clients[i].socket)
        clients[i] = join_lockstep(port, i, filter)
      }

      now = run_errand(errand, clients[i], advancer, filter, now)
    }
  }

  for i, client in clients {
    check(client.ask("who\n") == "ok\n", "{name(i)} was cut off")
  }
}

fn join_lockstep(port: net.Port, index: Int, filter: Str) -> Client {
  client = join(port, index)
  client.expect_ok("{filter}lockstep on\n")
  client
}

// Returns the time afterward. The crowd's frames never win, since the wire is never left to them.
fn run_errand(errand: Errand, client: Client, advancer: Client, filter: Str, now: Int) -> Int {
  match errand {
    :reconnect => {}
    :send => check(client.ask("send 9#\nwithdraw 9\n", 2) == "ok\nok 1\n", "wrong count")
    :traffic => {
      client.expect_ok("send 9#\n".repeat(6) + "lockstep off\n")
      check(client.ask("advance 1608\n") == "ok {now + 1608}\n", "wrong advance")
      client.expect_ok("lockstep on\n")
      return now + 1608
    }
    :settings => client.expect_ok("{filter}echo on\n")
    :alarm => client.expect_ok("wake {now + 1}\nwake off\n")
    :turn => {
      client.expect_ok("wake {now + 268}\n")
      check(advancer.ask("send 9#\n") == "ok\n", "a frame was refused")
      advancer.socket.add("advance 268\n")
      check(client.read_lines(1) == "turn {now + 268}\n", "wrong turn")
      client.expect_ok("done\n")
      check(advancer.read_lines(1) == "ok {now + 268}\n", "the advance didn't end")
      return now + 268
    }
    :halt | :time => check(client.ask("{errand.name}\n") == "ok {now}\n", "wrong time")
    :load =>
      check(client.ask("load\n") == "ok 100.00% busy {now} of {now} waiting 7750\n", "wrong load")
  }

  now
}
