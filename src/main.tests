// These tests run the real main on a simulated network and clock.
import tasks
import server/scenarios { checkpoint, close, send_sigterm, wait }
import ./clients { expect_refused, expect_refused_and_closed, join, send, send_ok }

with scenarios

fn with_server(scenario: fn()) {
  scenarios.run(main, settings: ["--listen", "127.0.0.1:8090"], scenario)
}

test "a name is taken until its connection ends" {
  with_server(() => {
    join("tractor")
    expect_refused("tractor", "hello sprayer", "already_named")
    expect_refused_and_closed("impostor", "hello tractor\n", "name_taken")

    close("tractor")
    wait(1s)
    expect send("successor", "hello tractor\r\n") == "ok\n"
  })
}

test "of clients that ask for one name at once, just one gets it" {
  with_server(() => {
    replies = simulate(only: [], () => tasks.map_index(3, i => send("client-{i}", "hello a\n")))
    expect replies.count(reply => reply == "ok\n") == 1
    expect replies.count(reply => reply.starts_with("error name_taken ")) == 2
  })
}

test "a name is one short word" {
  with_server(() => {
    join("Boom_2.left-{"x".repeat(20)}")
    for i, name in ["", "a b", "a\x1bb", "é", "x".repeat(33)] {
      expect_refused_and_closed("client-{i}", "hello {name}\n", "bad_name")
    }
  })
}

test "a line that isn't a command ends the connection" {
  with_server(() => {
    for name in ["a", "b", "c", "d"] { join(name) }
    expect_refused_and_closed("a", "plough\nhello a\n", "unknown_command")
    expect_refused_and_closed("b", "\n", "unknown_command")
    expect_refused_and_closed("c", [0xFF, '\n'], "unknown_command")
    expect_refused_and_closed("d", "x".repeat(2000) + "\n", "line_too_long")
  })
}

test "a client that has a name may stay silent" {
  with_server(() => {
    join("display")
    wait(1h)
    expect_refused("display", "hello display", "already_named")
  })
}

test "a shutdown doesn't wait for an idle client" {
  with_server(() => {
    join("tractor")
    since = checkpoint()
    send_sigterm()
    expect since.exit_codes() == [0]
    elapsed_ms = checkpoint().at - since.at
    expect elapsed_ms < 1000
  })
}

test "nothing but hello works before hello" {
  with_server(() => expect_refused_and_closed("a", "advance 5\nhello a\n", "hello_first"))
}

test "the clock moves only when a client advances it" {
  with_server(() => {
    join("a")
    join("b")
    expect send("a", "time\nadvance 1500\nadvance 0\n") == "ok 0\nok 1500\nok 1500\n"
    wait(1m)
    expect send("b", "time\nadvance 1\n") == "ok 1500\nok 1501\n"

    expect_refused("a", "advance 999999999998500", "end_of_time")
    expect send("a", "advance 999999999998499\n") == "ok 1000000000000000\n"
  })
}

test "a command with bad arguments is refused, and the connection carries on" {
  with_server(() => {
    join("a")
    for frame in ["", "1", "#00", "20000000#", "-1#", "1#0", "1#0G", "1#00 00", "1##"] {
      expect_refused("a", "send {frame}", "bad_frame")
    }

    expect_refused("a", "send 1#{"00".repeat(9)}", "bad_frame")
    for duration in ["", "-1", "1.5", "1 2", "1000000000000001", "9".repeat(30)] {
      expect_refused("a", "advance {duration}", "bad_duration")
    }

    expect_refused("a", "time now", "extra_words")
    send_ok("a", ["send 0#", "send 1fffFFFF#{"aB".repeat(8)}"])
  })
}

test "a sender's queue holds 256 frames, and has room again once one wins the wire" {
  with_server(() => {
    join("a")
    join("b")
    send_ok("a", List.filled(256, "send 1#"))
    expect_refused("a", "send 0#", "queue_full")
    send_ok("b", ["send 2#"])

    expect send("a", "advance 1\nsend 0#\n") == "ok 1\nok\n"
    expect_refused("a", "send 0#", "queue_full")
  })
}

test "advances that arrive together add up, as far as the clock's last time" {
  with_server(() => {
    for i in 0..3 { join("client-{i}") }
    replies = simulate(only: [], () => {
      tasks.map_index(3, i => send("client-{i}", "advance 400000000000000\n"))
    })

    expect replies.has("ok 400000000000000\n") and replies.has("ok 800000000000000\n")
    expect replies.count(reply => reply.starts_with("error end_of_time ")) == 1
  })
}
