// Advances that stop for turns: what they wait for, and what halts them.
import tasks
import server/scenarios { close, wait }
import ../clients {
  StalledClient, expect_refused, join, join_lockstep, join_test, lines_before_error, receive, send,
  send_ok,
}
import ../main { with_server }
import ../traffic {
  frame_micros, round_lines, round_micros, round_send, round_size, rounds_in_history,
  rounds_to_stall, send_rounds,
}

with scenarios

test "of advances that arrive together, one has the clock and the rest are refused" {
  with_server(() => {
    join_lockstep("a", ["wake 100"])
    for i in 0..3 { join("client-{i}") }
    replies = simulate(only: [], () => tasks.map_index(3, i => send("client-{i}", "advance 500\n")))
    expect replies.count(reply => reply.starts_with("error clock_busy ")) == 2
    expect send("a", "done\n") == "turn 100\nok\n"
    for i, reply in replies {
      expect receive("client-{i}") == if reply == "" { "ok 500\n" } else { "" }
    }
  })
}

test "a client may halt in its own turn, and the frame on the wire ends in the next advance" {
  with_server(() => {
    join_lockstep("a", ["send 1#", "wake 100"])
    join_test()
    expect send("test", "advance 1000\n") == ""
    expect receive("a") == "turn 100\n"
    expect send("a", "halt\nwho\n") == "ok 100\nok a\n"
    expect receive("test") == ""
    send_ok("a", ["done"])
    expect receive("test") == "ok 100\n"
    expect send("a", "withdraw 1\n") == "ok 0\n"
    expect send("test", "advance 168\n") == "frame 0 268 a 00000001#\nok 268\n"
  })
}

test "an advance is halted if its connection breaks, and none of its client's commands follow" {
  with_server(() => {
    join("other")
    for name in ["a", "b"] { join_lockstep(name, ["wake 100"]) }
    advancer = StalledClient(["hello test"])
    advancer.socket.add("advance 1000\nadvance 1000\n")
    expect receive("a") == "turn 100\n"
    Net.reset_on_close(advancer.socket)
    Net.close(advancer.socket)
    send_ok("a", ["wake 200", "done"])
    expect send("b", "done\n") == "turn 100\nok\n"
    expect send("successor", "hello test\ntime\nadvance 99\n") == "ok\nok 100\nok 199\n"
    expect receive("a") == ""
  })
}

test "an advance goes on after its client closes its sending side, or another client goes" {
  with_server(() => {
    join("other")
    join_lockstep("a", ["wake 100"])
    advancer = StalledClient(["hello test"])
    advancer.socket.add("advance 1000\ntime\n")
    Net.shutdown(advancer.socket)
    close("other")
    wait(10m)
    expect send("a", "wake 200\ndone\n") == "turn 100\nok\nok\nturn 200\n"
    send_ok("a", ["done"])
    expect advancer.read_to_end() == "ok 1000\nok 1000\n"
  })
}

test "a line that's sent behind an advance is obeyed afterward, however long the turns take" {
  with_server(() => {
    join("test")
    join_lockstep("a", ["wake 100"])
    expect send("test", "time\nadvance 1000\nti") == "ok 0\n"
    expect send("test", "me\n") == ""
    wait(10m)
    expect send("a", "done\n") == "turn 100\nok\n"
    expect receive("test") == "ok 1000\nok 1000\n"
  })
}

// Takes turns, with a round in each, until the clock stops coming to the alarm. Returns the number
// of rounds that have crossed the wire.
fn send_rounds_in_turns(sender: Str, most: Int) -> Int {
  oks = "ok\n".repeat(round_size + 2)
  for round in 1..=most {
    alarm = frame_micros + round * round_micros
    reply = send(sender, "{round_send}\n".repeat(round_size) + "wake {alarm}\ndone\n")
    if reply == oks { return round - 1 }
    expect reply == "{oks}turn {alarm}\n"
  }

  most
}

// Starts an advance that carries one frame and stops for `sender`'s first turn.
fn begin_long_advance(advancer: StalledClient, sender: Str) {
  join_lockstep(sender, [round_send, "wake 524"])
  advancer.socket.add("advance 1000000000\n")
  expect receive(sender) == "turn 524\n"
}

test "an advance waits for its own client to read, and a halt frees the clock even then" {
  set_time_limit(300s)
  with_server(() => {
    advancer = StalledClient(["hello test", "filter 0:0"])
    begin_long_advance(advancer, "a")
    count = send_rounds_in_turns("a", rounds_to_stall) * round_size + 1
    expect count < rounds_to_stall * round_size
    wait(10m)
    join("other")
    expect send("other", "who\ntime\n") == "ok\nok {count * frame_micros}\n"
    expect_refused("other", "advance 1", "clock_busy")
    expect send("other", "halt\n") == "ok {count * frame_micros}\n"

    // The history now forgets the frames that came before the halt, and the next ones too.
    expect send("a", "lockstep off\nadvance {round_micros}\n").starts_with("ok\nok ")
    send_rounds("a", rounds_in_history + rounds_to_stall)
    expect lines_before_error(advancer.read_to_end(), "too_slow")
      == round_lines("a", 0, count) + "ok {count * frame_micros}\n"
  })
}

test "a halted advance gets its ok, though another has begun and stopped for a turn" {
  with_server(() => {
    advancer = StalledClient(["hello test", "filter 0:0"])
    begin_long_advance(advancer, "a")
    count = send_rounds_in_turns("a", rounds_to_stall) * round_size + 1
    expect send("other", "hello other\nhalt\nadvance 1000000\n")
      == "ok\nok {count * frame_micros}\n"
    expect receive("a") == "turn {(count + round_size) * frame_micros}\n"

    var heard = ""
    while heard.count("\n") <= count + round_size { heard.add(advancer.read_some(1 << 16)) }
    expect heard
      == round_lines("a", 0, count)
        + "ok {count * frame_micros}\n"
        + round_lines("a", count, count + round_size)
    expect send("a", "who\ndone\n") == "ok a\nok\n"
    expect receive("other") == "ok {count * frame_micros + 1_000_000}\n"
  })
}

test "an advance waits for no other listener" {
  with_server(() => {
    paused = StalledClient(["hello paused", "filter 0:0"])
    advancer = StalledClient(["hello test"])
    begin_long_advance(advancer, "a")
    expect send_rounds_in_turns("a", rounds_to_stall) == rounds_to_stall
    count = rounds_to_stall * round_size + 1
    expect paused.ask("time") == round_lines("a", 0, count) + "ok {count * frame_micros}\n"
  })
}
