// Alarms and turns.
import tasks
import server/scenarios { close, wait }
import ../clients {
  StalledClient, expect_refused, join, join_lockstep, join_test, receive, send, send_ok,
}
import ../main { with_server }
import ../traffic { answer_frame, make_long_report, speed_filter, speed_frame }

with scenarios

test "a client can't advance the clock until it leaves lockstep, or reconnects" {
  with_server(() => {
    send_ok("a", ["hello a", "lockstep off", "lockstep on", "lockstep on"])
    for words in ["", "maybe", "on off"] { expect_refused("a", "lockstep {words}", "bad_lockstep") }
    for duration in [0, 1] { expect_refused("a", "advance {duration}", "in_lockstep") }
    expect_refused("a", "advance soon", "bad_duration")
    expect send("test", "hello test\nadvance 10\n") == "ok\nok 10\n"
    expect_refused("a", "advance 1000000000000000", "in_lockstep")

    expect send("a", "lockstep off\nadvance 1\nlockstep on\n") == "ok\nok 11\nok\n"
    close("a")
    expect send("a", "hello a\nadvance 1\n") == "ok\nok 12\n"
  })
}

test "an alarm rings once, even during a frame or at the very end of an advance" {
  with_server(() => {
    join_test()
    send_ok("tractor", ["hello tractor", "send 9#0102030405060708"])
    join_lockstep("a", ["wake 50", "wake 100"])
    expect send("test", "advance 1000\n") == ""
    expect receive("a") == "turn 100\n"
    send_ok("a", ["send 1#"])
    expect_refused("a", "wake 100", "bad_time")
    expect send("a", "wake 1000\ndone\n") == "ok\nok\nturn 1000\n"
    expect receive("test")
      == "frame 0 524 tractor 00000009#0102030405060708\nframe 1 792 a 00000001#\n"

    send_ok("a", ["send 2#", "done"])
    expect send("test", "waits\n").lines() == [
      "ok 1000",
      "wait 00000001 worst 424 waiting 0",
      "wait 00000002 worst 0 waiting 1",
      "wait 00000009 worst 0 waiting 0",
      "ok",
    ]

    expect send("test", "advance 0\nadvance 1\n") == "ok 1000\nok 1001\n"
    expect receive("a") == ""
  })
}

test "leaving lockstep or disconnecting ends a turn, and drops the alarm and any turn due" {
  with_server(() => {
    join_test()
    for name in ["e", "c", "b", "a"] { join_lockstep(name, ["wake 100"]) }
    join_lockstep("d", ["wake 200"])
    expect send("test", "advance 1000\n") == ""
    expect receive("a") == "turn 100\n"
    send_ok("a", ["send 7#"])
    close("a")
    expect receive("b") == "turn 100\n"
    send_ok("d", ["lockstep off"])
    send_ok("e", ["lockstep off", "lockstep on"])
    send_ok("b", ["lockstep off"])
    expect receive("c") == "turn 100\n"
    send_ok("c", ["done"])
    expect receive("test") == "frame 0 368 a 00000007#\nok 1000\n"
    expect receive("d") == "" and receive("e") == ""
  })
}

test "turns go in byte order of name, and one that's due stays due" {
  with_server(() => {
    join_test()
    for name in ["a", "a-", "_", "B", "9", "10"] { join_lockstep(name, ["wake 5"]) }
    expect send("test", "advance 5\ntime\n") == ""
    send_ok("a", ["wake off", "lockstep on"])
    send_ok("B", ["wake 6"])
    for name in ["10", "9", "B", "_", "a", "a-"] {
      expect receive("test") == ""
      expect send(name, "who\ndone\n") == "turn 5\nok {name}\nok\n"
      expect_refused(name, "done", "no_turn")
    }

    expect send("test", "who\nadvance 1\n") == "ok 5\nok 5\nok\n"
    expect receive("B") == "turn 6\n"
  })
}

test "a refused lockstep command changes nothing, and the connection carries on" {
  with_server(() => {
    join_test()
    join("a")
    for time in ["5", "0", "off"] { expect_refused("a", "wake {time}", "not_in_lockstep") }
    expect_refused("a", "wake soon", "bad_time")
    expect_refused("a", "done", "no_turn")
    send_ok("a", ["lockstep on", "wake 1000000000000000", "wake 20"])
    for time in ["0", "soon", "1000000000000001", "", "-1", "5 6"] {
      expect_refused("a", "wake {time}", "bad_time")
    }

    for command in ["who", "done", "halt"] { expect_refused("a", "{command} x", "extra_words") }
    expect send("test", "advance 20\n") == ""
    expect send("a", "wake 25\nwake off\ndone\n") == "turn 20\nok\nok\nok\n"
    expect send("test", "advance 10\n") == "ok 20\nok 30\n"
    expect receive("a") == ""
  })
}

test "the clock waits for a program to answer a frame, and others are served meanwhile" {
  with_server(() => {
    join_test()
    join("other")
    send_ok("sprayer", ["hello sprayer", speed_filter, "lockstep on"])
    send_ok("tractor", ["hello tractor", "send {speed_frame}", "send 1CFF00F0#"])
    expect send("test", "advance 2000\n") == "frame 0 524 tractor {speed_frame}\n"
    expect receive("sprayer") == "frame 0 524 tractor {speed_frame}\nturn 524\n"
    wait(10m)
    expect send("other", "who\ntime\nload\n")
      == "ok sprayer\nok 524\nok 100.00% busy 524 of 524 waiting 1\n"
    for duration in [1, 0, 1_000_000_000_000_000] {
      expect_refused("other", "advance {duration}", "clock_busy")
    }

    expect_refused("sprayer", "advance 1", "in_lockstep")
    send_ok("sprayer", ["send {answer_frame}", "done"])
    expect receive("test")
      == "frame 1 824 sprayer {answer_frame}\nframe 2 1092 tractor 1CFF00F0#\nok 2000\n"
    send_ok("other", ["who"])
  })
}

test "a frame and an alarm at one time make one turn, and the answers all compete" {
  with_server(() => {
    join_test()
    join_lockstep("b", ["filter 1:1FFFFFFF", "wake 268"])
    join_lockstep("a", ["filter 1:1FFFFFFF"])
    expect send("test", "send 1#\nadvance 1000\n") == "ok\n"
    expect receive("a") == "frame 0 268 test 00000001#\nturn 268\n"
    expect receive("b") == "frame 0 268 test 00000001#\n"
    expect_refused("b", "done", "no_turn")
    send_ok("a", ["send 5#AA", "done"])
    expect receive("b") == "turn 268\n"
    send_ok("b", ["send 5#BB", "done"])
    expect send("test", "clashes\n").lines() == [
      "frame 1 568 a 00000005#AA",
      "frame 2 868 b 00000005#BB",
      "ok 1000",
      "clash 00000005 ties 1 senders a b",
      "ok",
    ]

    expect receive("b") == ""
  })
}

test "a client's turns follow its masks and echo as they stand when each frame ends" {
  with_server(() => {
    join("test")
    join_lockstep("a", ["filter 0:0", "send 1#", "send 2#", "send 3#", "send 4#", "wake 300"])
    expect send("test", "advance 2000\n") == ""
    expect send("a", "echo on\ndone\n") == "turn 300\nok\nok\nframe 1 536 a 00000002#\nturn 536\n"
    expect send("a", "filter 4:F\ndone\n") == "ok\nok\nframe 3 1072 a 00000004#\nturn 1072\n"

    join_lockstep("late", ["filter 0:0"])
    send_ok("a", ["done"])
    expect receive("test") == "ok 2000\n" and receive("late") == ""
  })
}

test "a turn that begins inside a reply is sent after it, and before the next command is obeyed" {
  with_server(() => {
    join("test")
    report = make_long_report("test")
    paused = StalledClient(["hello paused", "lockstep on", "filter 1:1FFFFFFF"])
    paused.socket.add("waits\nfilter\ndone\n")
    wait(1s)
    expect send("test", "send 1#\nsend 1#\nadvance 1000\n") == "ok\nok\n"
    wait(10m)
    expect receive("test") == ""

    Net.shutdown(paused.socket)
    expect paused.read_to_end()
      == "{report}frame 5000 1340268 test 00000001#\nturn 1340268\nok\nok\n"
    expect receive("test") == "ok 1341000\n"
  })
}

// Runs the scenario beside a tractor that sends its speed every 100 ms, and a sprayer that answers.
// Each takes up to `dawdle_ms` of real time over a turn.
fn with_tractor_and_sprayer(dawdle_ms: Size, scenario: fn()) {
  with_server(() => {
    tractor = StalledClient(["hello tractor", "lockstep on", "wake 100000"])
    sprayer = StalledClient(["hello sprayer", speed_filter, "lockstep on"])
    tasks.cancel_when(scenario, () => {
      _ = tasks.all(
        () => tractor.take_turns(now => {
          dawdle(dawdle_ms)
          "send {speed_frame}\nwake {now + 100_000}\n"
        }),
        () => sprayer.take_turns(_ => {
          dawdle(dawdle_ms)
          "send {answer_frame}\n"
        }),
      )
    })
  })
}

fn dawdle(most_ms: Size) {
  if most_ms > 0 { _ = tasks.sleep(1ms * Random.below(most_ms)) }
}

fn speeds_and_answers(count: Int) -> Text {
  var text = ""
  for i in 0..count {
    start = (i + 1) * 100_000
    text.add("frame {2 * i} {start + 524} tractor {speed_frame}\n")
    text.add("frame {2 * i + 1} {start + 824} sprayer {answer_frame}\n")
  }

  text
}

type Stop = Int where 0 <= it <= 1_050_000
type Stops = List<Stop> where it.size <= 30

fn expect_the_same_frames(stops: [Int], dawdle_ms: Size) {
  with_tractor_and_sprayer(dawdle_ms, () => {
    advancer = StalledClient(["hello test", "filter 0:0"])
    var heard = "", now = 0
    for stop in stops.sorted() + [1_050_000] {
      output = advancer.ask("advance {stop - now}")
      expect output.ends_with("ok {stop}\n")
      heard.add(output.trim_suffix("ok {stop}\n"))
      now = stop
    }

    expect heard == speeds_and_answers(10)
    expect advancer.ask("load") == "ok 0.78% busy 8240 of 1050000 waiting 0\n"
  })
}

test "the frames are the same however the time is split" (stops: Stops) {
  expect_the_same_frames(stops, 5000)
}

test "the frames are the same if an advance ends at a turn or beside one, at any pace" {
  (offset, dawdle_ms) = (each(-1..=1), each(0, 3, 600_000))
  turns = List.filled_by(10, i => [0, 524, 824].map(delay => (i + 1) * 100_000 + delay))
  expect_the_same_frames(turns.flat_map(times => times.map(time => time + offset)), dawdle_ms)
}
