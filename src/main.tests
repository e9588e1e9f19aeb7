// These tests run the real main on a simulated network and clock.
import tasks
import server/scenarios { checkpoint, close, send_sigterm, wait }
import ./clients { expect_refused, expect_refused_and_closed, join, send }

with scenarios

fn with_server(scenario: fn()) {
  scenarios.run(main, settings: ["--listen", "127.0.0.1:8090"], scenario)
}

test "a name is taken until its connection ends" {
  with_server(() => {
    join("tractor")
    expect_refused("tractor", "hello sprayer", "already_named")
    expect_refused_and_closed("impostor", "hello tractor\n", "name_taken")

    close("tractor")
    wait(1s)
    expect send("successor", "hello tractor\r\n") == "ok\n"
  })
}

test "of clients that ask for one name at once, just one gets it" {
  with_server(() => {
    replies = simulate(only: [], () => tasks.map_index(3, i => send("client-{i}", "hello a\n")))
    expect replies.count(reply => reply == "ok\n") == 1
    expect replies.count(reply => reply.starts_with("error name_taken ")) == 2
  })
}

test "a name is one short word" {
  with_server(() => {
    join("Boom_2.left-{"x".repeat(20)}")
    for i, name in ["", "a b", "a\x1bb", "é", "x".repeat(33)] {
      expect_refused_and_closed("client-{i}", "hello {name}\n", "bad_name")
    }
  })
}

test "a line that isn't a command ends the connection" {
  with_server(() => {
    for name in ["a", "b", "c", "d"] { join(name) }
    expect_refused_and_closed("a", "plough\nhello a\n", "unknown_command")
    expect_refused_and_closed("b", "\n", "unknown_command")
    expect_refused_and_closed("c", [0xFF, '\n'], "unknown_command")
    expect_refused_and_closed("d", "x".repeat(2000) + "\n", "line_too_long")
  })
}

test "a client that has a name may stay silent" {
  with_server(() => {
    join("display")
    wait(1h)
    expect_refused("display", "hello display", "already_named")
  })
}

test "a shutdown doesn't wait for an idle client" {
  with_server(() => {
    join("tractor")
    since = checkpoint()
    send_sigterm()
    expect since.exit_codes() == [0]
    elapsed_ms = checkpoint().at - since.at
    expect elapsed_ms < 1000
  })
}
