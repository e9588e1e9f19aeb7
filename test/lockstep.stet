// Runs lockstep at its real size, on real sockets.
import net
import tasks
import ./harness {
  Client, check, crowd_the_bus, frame_lines, join, join_as, least_memory, name, sends, with_server,
}

fn main() {
  for count in [100, 255] {
    with_server(
      "{count} on a crowded bus in 64 MB",
      port => check_crowded_turns(port, count),
      least_memory(),
    )
  }

  with_server("the most clients in lockstep", check_most_in_lockstep)
  with_server("a report beside 250 in 64 MB", check_report_beside_lockstep, least_memory())
  with_server("a long advance in 64 MB", check_long_advance, least_memory())
  with_server("an advance whose client has gone", check_abandoned_advance)
}

// Each client hears each of the frames and takes a turn as it ends, one client after another.
fn take_turns(clients: [Client], frames: Str) {
  var owed = ""  // The ok to a client's last `done` comes first.
  for line in frames.lines() {
    end = line.words().get(2) else panic("a frame's line gives its end")
    expected = "{owed}{line}\nturn {end}\n"
    for client in clients {
      check(client.read_lines(expected.count("\n")) == expected, "wrong turn")
      client.socket.add("done\n")
    }

    owed = "ok\n"
  }

  for client in clients {
    check(client.read_lines(1) == owed, "the last turn got no ok")
  }
}

fn check_crowded_turns(port: net.Port, count: Size) {
  advancer = join_as(port, "test")
  advancer.run_rounds(400)
  clients = List.filled_by(count, i => join(port, i))
  for client in clients { client.expect_ok("filter 1:1FFFFFFF\nlockstep on\n") }
  crowd_the_bus(clients)
  advancer.expect_ok("send 1#\n".repeat(20))
  advancer.socket.add("advance 5360\n")
  frames = List.filled_by(20, i => "frame {100_000 + i} {52_400_268 + i * 268} test 00000001#\n")
  take_turns(clients, frames.join(""))
  check(advancer.read_lines(1) == "ok 52405360\n", "the advance didn't end")
}

// 255 clients have 32 filters each. They take turns in the order of their names, though they joined
// in the opposite one.
fn check_most_in_lockstep(port: net.Port) {
  advancer = join(port, 255)
  var clients = List.filled_by(255, i => join(port, 254 - i))
  for client in clients {
    client.expect_ok("filter{" 1FFFFFFF:1FFFFFFF".repeat(31)} 0:0\nlockstep on\n")
  }

  advancer.expect_ok(sends(10, _ => 1))
  advancer.socket.add("advance 1000000\n")
  clients.reverse()
  take_turns(clients, frame_lines(0, 10, _ => (name(255), 1)))
  check(advancer.read_lines(1) == "ok 1000000\n", "the advance didn't end")
}

// The bus keeps its own copy of each client's filters, and no two clients' are the same.
fn check_report_beside_lockstep(port: net.Port) {
  sender = join_as(port, "test")
  sender.use_identifiers(196, first: 0x64)
  names = List.filled_by(250, i => "p{i.zero_pad(3)}")
  clients = names.map(own_name => join_as(port, own_name))
  for i, client in clients {
    filters = List.filled_by(32, at => " {(0x1000_0000 + i * 32 + at).hex(8)}:1FFFFFFF")
    client.expect_ok("filter{filters.join("")}\nlockstep on\n")
  }

  crowd_the_bus(clients)
  sender.run_rounds(400)
  report = "clash 1FFFFFFF ties 7500 senders {names[..31].join(" ")}\nok\n"
  check(sender.ask("clashes\n", 2) == report, "wrong clashes")
}

// One advance carries more frames than the history holds. Its client has closed its sending side,
// and reads nothing until the advance has had to wait for it.
fn check_long_advance(port: net.Port) {
  (speed, answer) = ("0CFE48F0#E803000000000000", "18CB0080#0A")
  (tractor, sprayer, advancer) = (join(port, 0), join(port, 1), join(port, 2))
  tractor.expect_ok("lockstep on\nwake 100000\n")
  sprayer.expect_ok("filter 00FE4800:03FFFF00\nlockstep on\n")
  advancer.expect_ok("filter 0:0\n")
  advancer.socket.add("advance 6000050000\nload\n")
  Net.shutdown(advancer.socket)

  (expected, heard) = tasks.all(
    () => {
      var frames = ""
      for i in 0..60_000 {
        now = (i + 1) * 100_000
        speed_line = "frame {2 * i} {now + 524} {name(0)} {speed}\n"
        oks = min(i, 1)  // The replies to each program's last turn come first.
        check(
          tractor.read_lines(3 * oks + 1) == "ok\n".repeat(3 * oks) + "turn {now}\n",
          "no alarm",
        )
        tractor.socket.add("send {speed}\nwake {now + 100_000}\ndone\n")
        turn = "ok\n".repeat(2 * oks) + "{speed_line}turn {now + 524}\n"
        check(sprayer.read_lines(2 * oks + 2) == turn, "no turn for the speed")
        sprayer.socket.add("send {answer}\ndone\n")
        frames.add("{speed_line}frame {2 * i + 1} {now + 824} {name(1)} {answer}\n")
      }

      frames
    },
    () => {
      _ = tasks.sleep(8s)
      advancer.read_all()
    },
  )

  replies = "ok 6000050000\nok 0.82% busy 49440000 of 6000050000 waiting 0\n"
  check(heard == expected + replies, "wrong frames")
}

// A close looks like a half-close, until the frame that the server writes is answered by a reset.
fn check_abandoned_advance(port: net.Port) {
  (program, advancer) = (join(port, 0), join(port, 1))
  program.expect_ok("lockstep on\nwake 100\n")
  advancer.expect_ok("filter 0:0\n")
  advancer.socket.add("advance 1000000\n")
  check(program.read_lines(1) == "turn 100\n", "no first turn")
  Net.close(advancer.socket)
  check(program.ask("send 1#\nwake 1000\ndone\n", 4) == "ok\nok\nok\nturn 1000\n", "no second turn")
  _ = tasks.sleep(100ms)
  program.expect_ok("wake 2000\ndone\n")
  check(join(port, 1).ask("advance 1\n") == "ok 1001\n", "the advance wasn't halted")
}
