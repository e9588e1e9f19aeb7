// The load, the worst waits and the clashes, and long reports when memory is short.
import runtime
import server/scenarios { checkpoint, close, wait }
import ../clients {
  StalledClient, expect_refused, join, lines_before_error, receive, send, send_ok,
}
import ../main { with_server }
import ../traffic { make_long_report, round_lines, round_size, rounds_to_stall, send_rounds }

with scenarios

test "the load counts the part of a frame that has been sent, and rounds down" {
  with_server(() => {
    send_ok("a", ["hello a", "send 1#", "send 2#"])
    expect send("a", "load\n") == "ok 0.00% busy 0 of 0 waiting 2\n"
    expect send("a", "advance 100\nload\n") == "ok 100\nok 100.00% busy 100 of 100 waiting 1\n"
    expect send("a", "advance 704\nload\n") == "ok 804\nok 66.66% busy 536 of 804 waiting 0\n"
    expect_refused("a", "load 5", "extra_words")
  })
}

test "a worst wait covers frames that have ended, are on the wire or are starved" {
  with_server(() => {
    join("a")
    join("b")
    expect send("a", "waits\n") == "ok\n"
    send_ok("a", ["send 9#", "send 2#", "send 1#"])
    send_ok("b", ["send 1#"])
    expect send("a", "advance 600\nwaits\n").lines() == [
      "ok 600",
      "wait 00000001 worst 268 waiting 0",
      "wait 00000002 worst 536 waiting 0",
      "wait 00000009 worst 600 waiting 1",
      "ok",
    ]

    // A shorter wait later on doesn't replace the worst.
    expect send("b", "advance 1000\nsend 1#\nadvance 1000\nwaits\n").lines() == [
      "ok 1600",
      "ok",
      "ok 2600",
      "wait 00000001 worst 268 waiting 0",
      "wait 00000002 worst 536 waiting 0",
      "wait 00000009 worst 804 waiting 0",
      "ok",
    ]
  })
}

test "at the clock's last time, the reports count frames that can never end" {
  with_server(() => {
    send_ok("a", ["hello a", "filter 0:0", "echo on"])
    expect send("a", "advance 999999999999900\n") == "ok 999999999999900\n"
    send_ok("a", ["send 1#", "send 2#"])
    expect send("a", "advance 100\nload\nwaits\n").lines() == [
      "ok 1000000000000000",
      "ok 0.00% busy 100 of 1000000000000000 waiting 1",
      "wait 00000001 worst 0 waiting 0",
      "wait 00000002 worst 100 waiting 1",
      "ok",
    ]
  })
}

test "two senders on one identifier clash, and tie when both are waiting" {
  with_server(() => {
    for name in ["tractor", "sprayer", "baler"] { join(name) }
    send_ok("tractor", ["send 5#", "send 5#", "send 6#", "send 7#", "clashes"])
    send_ok("sprayer", ["send 6#01", "send 8#"])
    expect send("baler", "advance 5000\nsend 5#\nsend 6#\nclashes\n").lines() == [
      "ok 5000",
      "ok",
      "ok",
      "clash 00000005 ties 0 senders baler tractor",
      "clash 00000006 ties 1 senders baler sprayer tractor",
      "ok",
    ]
  })
}

test "a program that reconnects doesn't clash with itself" {
  with_server(() => {
    send_ok("first", ["hello tractor", "send 1#"])
    close("first")
    wait(1s)
    send_ok("second", ["hello tractor", "send 1#", "clashes"])
  })
}

test "while there's memory to spare, a long report waits for a paused client" {
  with_server(() => {
    join("a")
    report = make_long_report("a")
    paused = StalledClient(["hello paused"])
    paused.socket.add("waits\n")
    wait(10m)
    expect StalledClient(["hello other"]).ask("waits") == report
    wait(10m)
    expect paused.read_reply() == report
  })
}

test "a client whose report waits for memory hears its frames meanwhile, and then gets it" {
  command = each("waits", "clashes")
  with_server(() => {
    join("a")
    send_ok("b", ["hello b", "filter 0:0"])
    runtime.simulate_memory_shortage(true)
    expect send("b", "time\n{command}\n") == "ok 0\n"
    send_rounds("a", 1)
    expect receive("b") == round_lines("a", 0, round_size)

    runtime.simulate_memory_shortage(false)
    expect receive("b") == send("a", "{command}\n")
  })
}

test "a report is refused after 30 seconds without memory, not counting its client's pauses" {
  with_server(() => {
    join("a")
    asker = StalledClient(["hello asker", "filter 0:0"])
    runtime.simulate_memory_shortage(true)
    asker.socket.add("waits\n")
    send_rounds("a", rounds_to_stall)
    wait(10m)
    since = checkpoint()
    expect lines_before_error(asker.read_to_end(), "server_full")
      == round_lines("a", 0, rounds_to_stall * round_size)
    expect 25_000 <= checkpoint().at - since.at <= 31_000
  })
}
