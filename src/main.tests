// Runs the real main on a simulated network and clock. The tests here are of its flags, and the
// rest are in src/scenes/, with a file for each subject.
import random
import tasks
import server/scenarios { close, wait }
import ./clients {
  StalledClient, expect_refused, expect_refused_and_closed, join, join_lockstep, join_test,
  lines_before_error, receive, send, send_ok,
}
import ./model { Action, Model, Who }
import ./traffic {
  answer_frame, frame_micros, make_long_report, round_lines, round_micros, round_send, round_size,
  rounds_in_history, rounds_to_stall, send_rounds, speed_filter, speed_frame,
}

with scenarios

pub fn with_server_at(bitrate: Str, scenario: fn()) {
  scenarios.run(main, settings: ["--listen", "127.0.0.1:8090", "--bitrate", bitrate], scenario)
}

pub fn with_server(scenario: fn()) {
  scenarios.run(main, settings: ["--listen", "127.0.0.1:8090"], scenario)
}

test "--bitrate sets how long a frame takes" {
  with_server_at("500000", () => {
    send_ok("a", ["hello a", "filter 0:0", "echo on", "send 1#"])
    expect send("a", "advance 134\n") == "frame 0 134 a 00000001#\nok 134\n"
  })
}

test "a bitrate that doesn't divide 1,000,000 is refused before the server listens" {
  scenarios.run(main, autostart: false, () => {
    expect scenarios.run_command("--listen 127.0.0.1:8090 --bitrate 300000")
      == scenarios.CommandResult {
        exit_code: 2,
        stderr: "error: --bitrate: has to divide 1000000\n",
      }
  })
}

test "a client can't advance the clock until it leaves lockstep, or reconnects" {
  with_server(() => {
    send_ok("a", ["hello a", "lockstep off", "lockstep on", "lockstep on"])
    for words in ["", "maybe", "on off"] { expect_refused("a", "lockstep {words}", "bad_lockstep") }
    for duration in [0, 1] { expect_refused("a", "advance {duration}", "in_lockstep") }
    expect_refused("a", "advance soon", "bad_duration")
    expect send("test", "hello test\nadvance 10\n") == "ok\nok 10\n"
    expect_refused("a", "advance 1000000000000000", "in_lockstep")

    expect send("a", "lockstep off\nadvance 1\nlockstep on\n") == "ok\nok 11\nok\n"
    close("a")
    expect send("a", "hello a\nadvance 1\n") == "ok\nok 12\n"
  })
}

test "an alarm rings once, even during a frame or at the very end of an advance" {
  with_server(() => {
    join_test()
    send_ok("tractor", ["hello tractor", "send 9#0102030405060708"])
    join_lockstep("a", ["wake 50", "wake 100"])
    expect send("test", "advance 1000\n") == ""
    expect receive("a") == "turn 100\n"
    send_ok("a", ["send 1#"])
    expect_refused("a", "wake 100", "bad_time")
    expect send("a", "wake 1000\ndone\n") == "ok\nok\nturn 1000\n"
    expect receive("test")
      == "frame 0 524 tractor 00000009#0102030405060708\nframe 1 792 a 00000001#\n"

    send_ok("a", ["send 2#", "done"])
    expect send("test", "waits\n").lines() == [
      "ok 1000",
      "wait 00000001 worst 424 waiting 0",
      "wait 00000002 worst 0 waiting 1",
      "wait 00000009 worst 0 waiting 0",
      "ok",
    ]

    expect send("test", "advance 0\nadvance 1\n") == "ok 1000\nok 1001\n"
    expect receive("a") == ""
  })
}

test "leaving lockstep or disconnecting ends a turn, and drops the alarm and any turn due" {
  with_server(() => {
    join_test()
    for name in ["e", "c", "b", "a"] { join_lockstep(name, ["wake 100"]) }
    join_lockstep("d", ["wake 200"])
    expect send("test", "advance 1000\n") == ""
    expect receive("a") == "turn 100\n"
    send_ok("a", ["send 7#"])
    close("a")
    expect receive("b") == "turn 100\n"
    send_ok("d", ["lockstep off"])
    send_ok("e", ["lockstep off", "lockstep on"])
    send_ok("b", ["lockstep off"])
    expect receive("c") == "turn 100\n"
    send_ok("c", ["done"])
    expect receive("test") == "frame 0 368 a 00000007#\nok 1000\n"
    expect receive("d") == "" and receive("e") == ""
  })
}

test "turns go in byte order of name, and one that's due stays due" {
  with_server(() => {
    join_test()
    for name in ["a", "a-", "_", "B", "9", "10"] { join_lockstep(name, ["wake 5"]) }
    expect send("test", "advance 5\ntime\n") == ""
    send_ok("a", ["wake off", "lockstep on"])
    send_ok("B", ["wake 6"])
    for name in ["10", "9", "B", "_", "a", "a-"] {
      expect receive("test") == ""
      expect send(name, "who\ndone\n") == "turn 5\nok {name}\nok\n"
      expect_refused(name, "done", "no_turn")
    }

    expect send("test", "who\nadvance 1\n") == "ok 5\nok 5\nok\n"
    expect receive("B") == "turn 6\n"
  })
}

test "a refused lockstep command changes nothing, and the connection carries on" {
  with_server(() => {
    join_test()
    join("a")
    for time in ["5", "0", "off"] { expect_refused("a", "wake {time}", "not_in_lockstep") }
    expect_refused("a", "wake soon", "bad_time")
    expect_refused("a", "done", "no_turn")
    send_ok("a", ["lockstep on", "wake 1000000000000000", "wake 20"])
    for time in ["0", "soon", "1000000000000001", "", "-1", "5 6"] {
      expect_refused("a", "wake {time}", "bad_time")
    }

    for command in ["who", "done", "halt"] { expect_refused("a", "{command} x", "extra_words") }
    expect send("test", "advance 20\n") == ""
    expect send("a", "wake 25\nwake off\ndone\n") == "turn 20\nok\nok\nok\n"
    expect send("test", "advance 10\n") == "ok 20\nok 30\n"
    expect receive("a") == ""
  })
}

test "of advances that arrive together, one has the clock and the rest are refused" {
  with_server(() => {
    join_lockstep("a", ["wake 100"])
    for i in 0..3 { join("client-{i}") }
    replies = simulate(only: [], () => tasks.map_index(3, i => send("client-{i}", "advance 500\n")))
    expect replies.count(reply => reply.starts_with("error clock_busy ")) == 2
    expect send("a", "done\n") == "turn 100\nok\n"
    for i, reply in replies {
      expect receive("client-{i}") == if reply == "" { "ok 500\n" } else { "" }
    }
  })
}

test "the clock waits for a program to answer a frame, and others are served meanwhile" {
  with_server(() => {
    join_test()
    join("other")
    send_ok("sprayer", ["hello sprayer", speed_filter, "lockstep on"])
    send_ok("tractor", ["hello tractor", "send {speed_frame}", "send 1CFF00F0#"])
    expect send("test", "advance 2000\n") == "frame 0 524 tractor {speed_frame}\n"
    expect receive("sprayer") == "frame 0 524 tractor {speed_frame}\nturn 524\n"
    wait(10m)
    expect send("other", "who\ntime\nload\n")
      == "ok sprayer\nok 524\nok 100.00% busy 524 of 524 waiting 1\n"
    for duration in [1, 0, 1_000_000_000_000_000] {
      expect_refused("other", "advance {duration}", "clock_busy")
    }

    expect_refused("sprayer", "advance 1", "in_lockstep")
    send_ok("sprayer", ["send {answer_frame}", "done"])
    expect receive("test")
      == "frame 1 824 sprayer {answer_frame}\nframe 2 1092 tractor 1CFF00F0#\nok 2000\n"
    send_ok("other", ["who"])
  })
}

test "a frame and an alarm at one time make one turn, and the answers all compete" {
  with_server(() => {
    join_test()
    join_lockstep("b", ["filter 1:1FFFFFFF", "wake 268"])
    join_lockstep("a", ["filter 1:1FFFFFFF"])
    expect send("test", "send 1#\nadvance 1000\n") == "ok\n"
    expect receive("a") == "frame 0 268 test 00000001#\nturn 268\n"
    expect receive("b") == "frame 0 268 test 00000001#\n"
    expect_refused("b", "done", "no_turn")
    send_ok("a", ["send 5#AA", "done"])
    expect receive("b") == "turn 268\n"
    send_ok("b", ["send 5#BB", "done"])
    expect send("test", "clashes\n").lines() == [
      "frame 1 568 a 00000005#AA",
      "frame 2 868 b 00000005#BB",
      "ok 1000",
      "clash 00000005 ties 1 senders a b",
      "ok",
    ]

    expect receive("b") == ""
  })
}

test "a client's turns follow its masks and echo as they stand when each frame ends" {
  with_server(() => {
    join("test")
    join_lockstep("a", ["filter 0:0", "send 1#", "send 2#", "send 3#", "send 4#", "wake 300"])
    expect send("test", "advance 2000\n") == ""
    expect send("a", "echo on\ndone\n") == "turn 300\nok\nok\nframe 1 536 a 00000002#\nturn 536\n"
    expect send("a", "filter 4:F\ndone\n") == "ok\nok\nframe 3 1072 a 00000004#\nturn 1072\n"

    join_lockstep("late", ["filter 0:0"])
    send_ok("a", ["done"])
    expect receive("test") == "ok 2000\n" and receive("late") == ""
  })
}

test "a turn that begins inside a reply is sent after it, and before the next command is obeyed" {
  with_server(() => {
    join("test")
    report = make_long_report("test")
    paused = StalledClient(["hello paused", "lockstep on", "filter 1:1FFFFFFF"])
    paused.socket.add("waits\nfilter\ndone\n")
    wait(1s)
    expect send("test", "send 1#\nsend 1#\nadvance 1000\n") == "ok\nok\n"
    wait(10m)
    expect receive("test") == ""

    Net.shutdown(paused.socket)
    expect paused.read_to_end()
      == "{report}frame 5000 1340268 test 00000001#\nturn 1340268\nok\nok\n"
    expect receive("test") == "ok 1341000\n"
  })
}

test "a client may halt in its own turn, and the frame on the wire ends in the next advance" {
  with_server(() => {
    join_lockstep("a", ["send 1#", "wake 100"])
    join_test()
    expect send("test", "advance 1000\n") == ""
    expect receive("a") == "turn 100\n"
    expect send("a", "halt\nwho\n") == "ok 100\nok a\n"
    expect receive("test") == ""
    send_ok("a", ["done"])
    expect receive("test") == "ok 100\n"
    expect send("a", "withdraw 1\n") == "ok 0\n"
    expect send("test", "advance 168\n") == "frame 0 268 a 00000001#\nok 268\n"
  })
}

test "an advance is halted if its connection breaks, and none of its client's commands follow" {
  with_server(() => {
    join("other")
    for name in ["a", "b"] { join_lockstep(name, ["wake 100"]) }
    advancer = StalledClient(["hello test"])
    advancer.socket.add("advance 1000\nadvance 1000\n")
    expect receive("a") == "turn 100\n"
    Net.reset_on_close(advancer.socket)
    Net.close(advancer.socket)
    send_ok("a", ["wake 200", "done"])
    expect send("b", "done\n") == "turn 100\nok\n"
    expect send("successor", "hello test\ntime\nadvance 99\n") == "ok\nok 100\nok 199\n"
    expect receive("a") == ""
  })
}

test "an advance goes on after its client closes its sending side, or another client goes" {
  with_server(() => {
    join("other")
    join_lockstep("a", ["wake 100"])
    advancer = StalledClient(["hello test"])
    advancer.socket.add("advance 1000\ntime\n")
    Net.shutdown(advancer.socket)
    close("other")
    wait(10m)
    expect send("a", "wake 200\ndone\n") == "turn 100\nok\nok\nturn 200\n"
    send_ok("a", ["done"])
    expect advancer.read_to_end() == "ok 1000\nok 1000\n"
  })
}

test "a line that's sent behind an advance is obeyed afterward, however long the turns take" {
  with_server(() => {
    join("test")
    join_lockstep("a", ["wake 100"])
    expect send("test", "time\nadvance 1000\nti") == "ok 0\n"
    expect send("test", "me\n") == ""
    wait(10m)
    expect send("a", "done\n") == "turn 100\nok\n"
    expect receive("test") == "ok 1000\nok 1000\n"
  })
}

// Takes turns, with a round in each, until the clock stops coming to the alarm. Returns the number
// of rounds that have crossed the wire.
fn send_rounds_in_turns(sender: Str, most: Int) -> Int {
  oks = "ok\n".repeat(round_size + 2)
  for round in 1..=most {
    alarm = frame_micros + round * round_micros
    reply = send(sender, "{round_send}\n".repeat(round_size) + "wake {alarm}\ndone\n")
    if reply == oks { return round - 1 }
    expect reply == "{oks}turn {alarm}\n"
  }

  most
}

// Starts an advance that carries one frame and stops for `sender`'s first turn.
fn begin_long_advance(advancer: StalledClient, sender: Str) {
  join_lockstep(sender, [round_send, "wake 524"])
  advancer.socket.add("advance 1000000000\n")
  expect receive(sender) == "turn 524\n"
}

test "an advance waits for its own client to read, and a halt frees the clock even then" {
  set_time_limit(300s)
  with_server(() => {
    advancer = StalledClient(["hello test", "filter 0:0"])
    begin_long_advance(advancer, "a")
    count = send_rounds_in_turns("a", rounds_to_stall) * round_size + 1
    expect count < rounds_to_stall * round_size
    wait(10m)
    join("other")
    expect send("other", "who\ntime\n") == "ok\nok {count * frame_micros}\n"
    expect_refused("other", "advance 1", "clock_busy")
    expect send("other", "halt\n") == "ok {count * frame_micros}\n"

    // The history now forgets the frames that came before the halt, and the next ones too.
    expect send("a", "lockstep off\nadvance {round_micros}\n").starts_with("ok\nok ")
    send_rounds("a", rounds_in_history + rounds_to_stall)
    expect lines_before_error(advancer.read_to_end(), "too_slow")
      == round_lines("a", 0, count) + "ok {count * frame_micros}\n"
  })
}

test "a halted advance gets its ok, though another has begun and stopped for a turn" {
  with_server(() => {
    advancer = StalledClient(["hello test", "filter 0:0"])
    begin_long_advance(advancer, "a")
    count = send_rounds_in_turns("a", rounds_to_stall) * round_size + 1
    expect send("other", "hello other\nhalt\nadvance 1000000\n")
      == "ok\nok {count * frame_micros}\n"
    expect receive("a") == "turn {(count + round_size) * frame_micros}\n"

    var heard = ""
    while heard.count("\n") <= count + round_size { heard.add(advancer.read_some(1 << 16)) }
    expect heard
      == round_lines("a", 0, count)
        + "ok {count * frame_micros}\n"
        + round_lines("a", count, count + round_size)
    expect send("a", "who\ndone\n") == "ok a\nok\n"
    expect receive("other") == "ok {count * frame_micros + 1_000_000}\n"
  })
}

test "an advance waits for no other listener" {
  with_server(() => {
    paused = StalledClient(["hello paused", "filter 0:0"])
    advancer = StalledClient(["hello test"])
    begin_long_advance(advancer, "a")
    expect send_rounds_in_turns("a", rounds_to_stall) == rounds_to_stall
    count = rounds_to_stall * round_size + 1
    expect paused.ask("time") == round_lines("a", 0, count) + "ok {count * frame_micros}\n"
  })
}

// Runs the scenario beside a tractor that sends its speed every 100 ms, and a sprayer that answers.
// Each takes up to `dawdle_ms` of real time over a turn.
fn with_tractor_and_sprayer(dawdle_ms: Size, scenario: fn()) {
  with_server(() => {
    tractor = StalledClient(["hello tractor", "lockstep on", "wake 100000"])
    sprayer = StalledClient(["hello sprayer", speed_filter, "lockstep on"])
    tasks.cancel_when(scenario, () => {
      _ = tasks.all(
        () => tractor.take_turns(now => {
          dawdle(dawdle_ms)
          "send {speed_frame}\nwake {now + 100_000}\n"
        }),
        () => sprayer.take_turns(_ => {
          dawdle(dawdle_ms)
          "send {answer_frame}\n"
        }),
      )
    })
  })
}

fn dawdle(most_ms: Size) {
  if most_ms > 0 { _ = tasks.sleep(1ms * Random.below(most_ms)) }
}

fn speeds_and_answers(count: Int) -> Text {
  var text = ""
  for i in 0..count {
    start = (i + 1) * 100_000
    text.add("frame {2 * i} {start + 524} tractor {speed_frame}\n")
    text.add("frame {2 * i + 1} {start + 824} sprayer {answer_frame}\n")
  }

  text
}

type Stop = Int where 0 <= it <= 1_050_000
type Stops = List<Stop> where it.size <= 30

fn expect_the_same_frames(stops: [Int], dawdle_ms: Size) {
  with_tractor_and_sprayer(dawdle_ms, () => {
    advancer = StalledClient(["hello test", "filter 0:0"])
    var heard = "", now = 0
    for stop in stops.sorted() + [1_050_000] {
      output = advancer.ask("advance {stop - now}")
      expect output.ends_with("ok {stop}\n")
      heard.add(output.trim_suffix("ok {stop}\n"))
      now = stop
    }

    expect heard == speeds_and_answers(10)
    expect advancer.ask("load") == "ok 0.78% busy 8240 of 1050000 waiting 0\n"
  })
}

test "the frames are the same however the time is split" (stops: Stops) {
  expect_the_same_frames(stops, 5000)
}

test "the frames are the same if an advance ends at a turn or beside one, at any pace" {
  (offset, dawdle_ms) = (each(-1..=1), each(0, 3, 600_000))
  turns = List.filled_by(10, i => [0, 524, 824].map(delay => (i + 1) * 100_000 + delay))
  expect_the_same_frames(turns.flat_map(times => times.map(time => time + offset)), dawdle_ms)
}

test "a withdrawn frame is never heard, and takes no number and no time" {
  with_server(() => {
    join_test()
    send_ok("a", ["hello a", "send 5#01", "send 6#03", "send 5#02"])
    expect send("a", "withdraw 5\nwithdraw 5\nload\n")
      == "ok 2\nok 0\nok 0.00% busy 0 of 0 waiting 1\n"
    expect send("test", "advance 1000\nload\n")
      == "frame 0 300 a 00000006#03\nok 1000\nok 30.00% busy 300 of 1000 waiting 0\n"
  })
}

test "a client withdraws only its own frames, and its next one goes behind the others" {
  with_server(() => {
    join_test()
    send_ok("a", ["hello a", "send 5#AA"])
    send_ok("b", ["hello b", "send 5#BB"])
    send_ok("c", ["hello c", "send 5#CC"])
    expect send("test", "withdraw 5\n") == "ok 0\n"
    expect send("a", "withdraw 00000005\nsend 5#DD\n") == "ok 1\nok\n"
    expect send("test", "advance 1000\n").lines() == [
      "frame 0 300 b 00000005#BB",
      "frame 1 600 c 00000005#CC",
      "frame 2 900 a 00000005#DD",
      "ok 1000",
    ]
  })
}

test "a stale reading can be replaced while another frame holds the wire" {
  with_server(() => {
    join_test()
    send_ok("tractor", ["hello tractor", "send {speed_frame}"])
    send_ok("tank", ["hello tank", "send 1CFF0081#64"])
    expect send("test", "advance 100\n") == "ok 100\n"
    expect send("tank", "withdraw 1cff0081\nsend 1CFF0081#63\n") == "ok 1\nok\n"
    expect send("test", "advance 900\n")
      == "frame 0 524 tractor {speed_frame}\nframe 1 824 tank 1CFF0081#63\nok 1000\n"
    expect send("tank", "withdraw 1CFF0081\n") == "ok 0\n"
  })
}

test "a frame can be withdrawn until it wins the wire, and then goes on to its end" {
  (time, started) = each((0, 0), (1, 1), (299, 1), (300, 1), (301, 2), (600, 2))
  with_server(() => {
    join_test()
    send_ok("a", ["hello a", "send 5#01", "send 5#02"])
    expect send("a", "advance {time}\nwithdraw 5\nadvance {1000 - time}\n")
      == "ok {time}\nok {2 - started}\nok 1000\n"
    frames = ["frame 0 300 a 00000005#01\n", "frame 1 600 a 00000005#02\n"]
    expect receive("test") == frames[..started].join("")
  })
}

test "withdrawing frees places in the sender's queue and on a full bus at once" {
  set_time_limit(120s)
  with_server(() => {
    join("a")
    for i in 0..32 {
      join("s{i}")
      send_ok("s{i}", List.filled(256, "send 7#"))
    }

    expect_refused("s0", "send 8#", "queue_full")
    expect_refused("a", "send 8#", "bus_full")
    expect send("s0", "withdraw 7\nsend 8#\n") == "ok 256\nok\n"
    expect send("a", "send 8#\nload\n") == "ok\nok 0.00% busy 0 of 0 waiting 7938\n"
  })
}

test "a program that reconnects can withdraw the frames that it left" {
  with_server(() => {
    join_test()
    send_ok("a", ["hello a", "send 0#", "send 1FFFFFFF#"])
    close("a")
    expect send("a", "hello a\nwithdraw 0\n") == "ok\nok 1\n"
    expect send("test", "advance 1000\n") == "frame 0 268 a 1FFFFFFF#\nok 1000\n"
  })
}

test "nobody gets a turn for a withdrawn frame" {
  with_server(() => {
    join_test()
    send_ok("sprayer", ["hello sprayer", speed_filter, "lockstep on", "send {answer_frame}"])
    send_ok("valve", ["hello valve", "filter 18CB0080:1FFFFFFF", "lockstep on"])
    send_ok("tractor", ["hello tractor", "send {speed_frame}", "send 1CFF00F0#"])
    expect send("test", "advance 2000\n") == "frame 0 524 tractor {speed_frame}\n"
    expect receive("sprayer") == "frame 0 524 tractor {speed_frame}\nturn 524\n"
    expect send("sprayer", "withdraw 18CB0080\ndone\n") == "ok 1\nok\n"
    expect receive("test") == "frame 1 792 tractor 1CFF00F0#\nok 2000\n"
    expect receive("valve") == ""
  })
}

test "a client may withdraw during another's turn, in or out of lockstep" {
  mode = each("lockstep on", "lockstep off")
  with_server(() => {
    join_test()
    join_lockstep("a", ["send 1#", "wake 100"])
    send_ok("b", ["hello b", mode, "send 2#"])
    expect send("test", "advance 1000\n") == ""
    expect send("b", "withdraw 2\nwho\n") == "ok 1\nok a\n"
    expect send("a", "done\n") == "turn 100\nok\n"
    expect receive("test") == "frame 0 268 a 00000001#\nok 1000\n"
  })
}

test "a refused withdraw changes nothing, and the connection carries on" {
  with_server(() => {
    send_ok("a", ["hello a", "send 5#"])
    for words in ["", " 5#", " 5 6", " 0x5", " -5", " +5", " 20000000", " 10000000000000005"] {
      expect_refused("a", "withdraw{words}", "bad_identifier")
    }

    expect_refused_and_closed("nameless", "withdraw 5\n", "hello_first")
    expect send("a", "withdraw 1FFFFFFF\nwithdraw 5\n") == "ok 0\nok 1\n"
  })
}

test "when withdrawals race with advances, each frame is either withdrawn or heard" {
  with_server(() => {
    join_test()
    names = ["a", "b", "clock-1", "clock-2"]
    for name in names { join(name) }
    for data in ["00", "01", "02"] {
      for name in names[..2] { send_ok(name, ["send 5#{data}"]) }
    }

    replies = simulate(only: [], () => tasks.map_index(4, i => {
      send(names[i], if i < 2 { "withdraw 5\n" } else { "advance 700\n" })
    }))

    output = send("test", "advance 2000\n")
    for i, name in names[..2] {
      heard = output.lines().filter(line => line.contains(" {name} "))
      expect replies[i] == "ok {3 - heard.size}\n"
      for at, line in heard { expect line.ends_with("#0{at}") }
    }
  })
}

test "a withdrawn frame shows in the worst waits, with its wait up to the withdrawal" {
  with_server(() => {
    send_ok("tractor", ["hello tractor", "send {speed_frame}"])
    send_ok("tank", ["hello tank", "send 1CFF0081#64"])
    expect send("tank", "advance 300\nsend 1CFF0081#63\nadvance 100\nwithdraw 1CFF0081\n")
      == "ok 300\nok\nok 400\nok 2\n"
    report = "wait 0CFE48F0 worst 0 waiting 0\nwait 1CFF0081 worst 400 waiting 0\nok\n"
    expect send("tank", "waits\n") == report

    // The next reading has a wait of its own, which is only 124.
    expect send("tank", "send 1CFF0081#62\nadvance 1000\nwaits\n") == "ok\nok 1400\n{report}"
  })
}

test "a withdrawal erases no clash and makes none, and a withdrawn frame makes no later tie" {
  with_server(() => {
    send_ok("a", ["hello a", "send 5#"])
    send_ok("b", ["hello b", "send 5#"])
    expect send("a", "withdraw 5\n") == "ok 1\n"
    expect send("b", "send 5#\nwithdraw 5\n") == "ok\nok 2\n"
    expect send("c", "hello c\nwithdraw 5\nwithdraw 6\n") == "ok\nok 0\nok 0\n"
    expect send("c", "clashes\nwaits\n")
      == "clash 00000005 ties 1 senders a b\nok\nwait 00000005 worst 0 waiting 0\nok\n"
  })
}

type Steps = List<(Who, Action)> where it.size <= 40

fn without_explanations(output: Str) -> Text {
  var text = ""
  for line in output.split('\n') {
    words = line.words().list()
    text.add(if words is ["error", code, ..] { "error {code}\n" } else { "{line}\n" })
  }

  _ = text.pop()
  text
}

// A client that's waiting for its advance sends nothing.
fn expect_to_agree_with_model(steps: [(Who, Action)]) {
  with_server_at("1000000", () => {
    for who in Who.all { join(who.name) }
    var model = Model()
    for (actor, action) in steps {
      if model.is_waiting(actor) { continue }
      if action is :reconnect {
        close(actor.name)
        wait(1s)
      }

      line = model.act(actor, action)
      expect without_explanations(send(actor.name, line)) == model.take_output(actor)
      for who in Who.all {
        output = model.take_output(who)
        if model.is_waiting(who) {
          expect receive(who.name) == output
        } else {
          expect send(who.name, "who\nload\nwaits\nclashes\n") == output + model.reports()
        }
      }
    }
  })
}

test "the server agrees with a plain model" (steps: Steps) { expect_to_agree_with_model(steps) }

// Generated runs are mostly short, and seldom build up a queue.
test "the server agrees with the model over a long, crowded run" {
  var rng = random.new(each(0..4)), steps = List<(Who, Action)>()
  for _ in 0..300 {
    action: Action = match rng.below(12) {
      0..=4 => :send(rng.below(4), rng.below(9))
      5 | 6 => :advance(rng.below(301))
      7 => :advance_to_frame_end
      8 | 9 => :filter([(rng.below(4), rng.below(4)), (rng.below(4), rng.below(4))])
      10 => :echo(rng.below(2) == 0)
      else => :reconnect
    }

    steps.push((Who.all[rng.below(3)], action))
  }

  expect_to_agree_with_model(steps)
}

// Nor do they often come to a turn. Here the sprayer mostly advances, and the others take turns.
test "the server agrees with the model over a long run in lockstep" {
  var rng = random.new(each(0..8)), steps = List<(Who, Action)>()
  for _ in 0..400 {
    program: Who = if rng.below(2) == 0 { :baler } else { :tractor }
    anyone = Who.all[rng.below(3)]
    steps.push(match rng.below(32) {
      0..=3 => (anyone, :send(rng.below(4), rng.below(2)))
      4..=8 => (:sprayer, :advance(rng.below(301)))
      9 => (anyone, :advance_to_frame_end)
      10 | 11 => (anyone, :filter([(rng.below(4), rng.below(4))]))
      12 => (anyone, :echo(rng.below(2) == 0))
      13..=15 => (program, :lockstep(true))
      16..=19 => (program, :wake_in([0, 1, 67, 75, 134][rng.below(5)]))
      20 => (anyone, :lockstep(false))
      21 => (anyone, if rng.below(2) == 0 { :reconnect } else { :wake_off })
      22 => (anyone, :halt)
      else => (program, :done)
    })
  }

  expect_to_agree_with_model(steps)
}

// Nor do they often find a frame to withdraw. Here the baler takes a turn for each that it hears.
test "the server agrees with the model over a long run of withdrawals" {
  var rng = random.new(each(0..4))
  var steps: List<(Who, Action)> = [(:baler, :filter([(0, 1)])), (:baler, :lockstep(true))]
  for _ in 0..300 {
    anyone = Who.all[rng.below(3)]
    steps.push(match rng.below(16) {
      0..=5 => (anyone, :send(rng.below(4), rng.below(9)))
      6..=9 => (anyone, :withdraw(rng.below(4)))
      10 | 11 => (:sprayer, :advance(rng.below(301)))
      12 => (:sprayer, :advance_to_frame_end)
      13 => (:tractor, :reconnect)
      else => (:baler, :done)
    })
  }

  expect_to_agree_with_model(steps)
}
