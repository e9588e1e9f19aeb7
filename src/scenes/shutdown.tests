// What a shutdown waits for, and what it does to an advance.
import tasks
import server/scenarios { checkpoint, send_sigterm }
import ../clients {
  StalledClient, expect_refused, join, join_lockstep, join_test, receive, send, send_ok,
}
import ../main { with_server }
import ../traffic { make_long_report, paused_log, round_lines }

with scenarios

test "a shutdown doesn't wait for an idle client" {
  with_server(() => {
    join("tractor")
    since = checkpoint()
    send_sigterm()
    expect since.exit_codes() == [0]
    elapsed_ms = checkpoint().at - since.at
    expect elapsed_ms < 1000
  })
}

test "a shutdown doesn't wait long for a paused listener" {
  set_time_limit(120s)
  with_server(() => {
    log = paused_log(80)
    since = checkpoint()
    send_sigterm()
    expect since.exit_codes() == [0]
    expect checkpoint().at - since.at < 10_000
    expect round_lines("tractor", 0, 20_000).starts_with(log.read_to_end())
  })
}

test "a shutdown doesn't wait long for a turn whose client is paused" {
  with_server(() => {
    join("test")
    _ = make_long_report("test")
    paused = StalledClient(["hello paused", "lockstep on", "wake 1340001"])
    paused.socket.add("waits\n")
    expect send("test", "advance 1000\n") == ""
    since = checkpoint()
    send_sigterm()
    expect since.exit_codes() == [0] and checkpoint().at - since.at < 10_000
  })
}

test "a halt ends an advance once the turns that are due are over, and so does a shutdown" {
  with_server(() => {
    join_test()
    join("other")
    for name in ["a", "b"] { join_lockstep(name, ["wake 100"]) }
    expect send("test", "advance 1000000\n") == ""
    expect send("a", "wake 200\n") == "turn 100\nok\n"
    expect send("other", "halt\n") == "ok 100\n"
    send_ok("a", ["done"])
    expect receive("b") == "turn 100\n" and receive("test") == ""
    expect_refused("other", "advance 1", "clock_busy")
    send_ok("b", ["done"])
    expect receive("test") == "ok 100\n"
    expect send("other", "halt\n") == "ok 100\n"

    expect send("test", "advance 150\n") == ""
    expect receive("a") == "turn 200\n"
    since = checkpoint()
    send_sigterm()
    expect since.exit_codes() == [0] and checkpoint().at - since.at < 1000
    reply = scenarios.write_bytes("test", "", 1s)
    expect reply.bytes().is_empty() and reply.is_closed()
  })
}

test "during a shutdown, an advance doesn't run on without the programs" {
  with_server(() => {
    join("sender")
    _ = make_long_report("sender")
    paused = StalledClient(["hello paused"])  // This keeps the shutdown going for a few seconds.
    paused.socket.add("waits\n")
    join_test()
    join_lockstep("a", ["wake 1340001"])
    expect send("test", "advance 1000\n") == "" and receive("a") == "turn 1340001\n"
    (_, output) = tasks.all(send_sigterm, () => {
      _ = tasks.sleep(1s)
      send("a", "send 1#\ndone\n")
    })

    expect output == "ok\nok\n"
    reply = scenarios.write_bytes("test", "", 10s)
    expect reply.bytes().is_empty() and reply.is_closed()
  })
}
