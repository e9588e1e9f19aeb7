// Taking back frames that are waiting.
import tasks
import server/scenarios { close }
import ../clients {
  expect_refused, expect_refused_and_closed, join, join_lockstep, join_test, receive, send, send_ok,
}
import ../main { with_server }
import ../traffic { answer_frame, speed_filter, speed_frame }

with scenarios

test "a withdrawn frame is never heard, and takes no number and no time" {
  with_server(() => {
    join_test()
    send_ok("a", ["hello a", "send 5#01", "send 6#03", "send 5#02"])
    expect send("a", "withdraw 5\nwithdraw 5\nload\n")
      == "ok 2\nok 0\nok 0.00% busy 0 of 0 waiting 1\n"
    expect send("test", "advance 1000\nload\n")
      == "frame 0 300 a 00000006#03\nok 1000\nok 30.00% busy 300 of 1000 waiting 0\n"
  })
}

test "a client withdraws only its own frames, and its next one goes behind the others" {
  with_server(() => {
    join_test()
    send_ok("a", ["hello a", "send 5#AA"])
    send_ok("b", ["hello b", "send 5#BB"])
    send_ok("c", ["hello c", "send 5#CC"])
    expect send("test", "withdraw 5\n") == "ok 0\n"
    expect send("a", "withdraw 00000005\nsend 5#DD\n") == "ok 1\nok\n"
    expect send("test", "advance 1000\n").lines() == [
      "frame 0 300 b 00000005#BB",
      "frame 1 600 c 00000005#CC",
      "frame 2 900 a 00000005#DD",
      "ok 1000",
    ]
  })
}

test "a stale reading can be replaced while another frame holds the wire" {
  with_server(() => {
    join_test()
    send_ok("tractor", ["hello tractor", "send {speed_frame}"])
    send_ok("tank", ["hello tank", "send 1CFF0081#64"])
    expect send("test", "advance 100\n") == "ok 100\n"
    expect send("tank", "withdraw 1cff0081\nsend 1CFF0081#63\n") == "ok 1\nok\n"
    expect send("test", "advance 900\n")
      == "frame 0 524 tractor {speed_frame}\nframe 1 824 tank 1CFF0081#63\nok 1000\n"
    expect send("tank", "withdraw 1CFF0081\n") == "ok 0\n"
  })
}

test "a frame can be withdrawn until it wins the wire, and then goes on to its end" {
  (time, started) = each((0, 0), (1, 1), (299, 1), (300, 1), (301, 2), (600, 2))
  with_server(() => {
    join_test()
    send_ok("a", ["hello a", "send 5#01", "send 5#02"])
    expect send("a", "advance {time}\nwithdraw 5\nadvance {1000 - time}\n")
      == "ok {time}\nok {2 - started}\nok 1000\n"
    frames = ["frame 0 300 a 00000005#01\n", "frame 1 600 a 00000005#02\n"]
    expect receive("test") == frames[..started].join("")
  })
}

test "withdrawing frees places in the sender's queue and on a full bus at once" {
  set_time_limit(120s)
  with_server(() => {
    join("a")
    for i in 0..32 {
      join("s{i}")
      send_ok("s{i}", List.filled(256, "send 7#"))
    }

    expect_refused("s0", "send 8#", "queue_full")
    expect_refused("a", "send 8#", "bus_full")
    expect send("s0", "withdraw 7\nsend 8#\n") == "ok 256\nok\n"
    expect send("a", "send 8#\nload\n") == "ok\nok 0.00% busy 0 of 0 waiting 7938\n"
  })
}

test "a program that reconnects can withdraw the frames that it left" {
  with_server(() => {
    join_test()
    send_ok("a", ["hello a", "send 0#", "send 1FFFFFFF#"])
    close("a")
    expect send("a", "hello a\nwithdraw 0\n") == "ok\nok 1\n"
    expect send("test", "advance 1000\n") == "frame 0 268 a 1FFFFFFF#\nok 1000\n"
  })
}

test "nobody gets a turn for a withdrawn frame" {
  with_server(() => {
    join_test()
    send_ok("sprayer", ["hello sprayer", speed_filter, "lockstep on", "send {answer_frame}"])
    send_ok("valve", ["hello valve", "filter 18CB0080:1FFFFFFF", "lockstep on"])
    send_ok("tractor", ["hello tractor", "send {speed_frame}", "send 1CFF00F0#"])
    expect send("test", "advance 2000\n") == "frame 0 524 tractor {speed_frame}\n"
    expect receive("sprayer") == "frame 0 524 tractor {speed_frame}\nturn 524\n"
    expect send("sprayer", "withdraw 18CB0080\ndone\n") == "ok 1\nok\n"
    expect receive("test") == "frame 1 792 tractor 1CFF00F0#\nok 2000\n"
    expect receive("valve") == ""
  })
}

test "a client may withdraw during another's turn, in or out of lockstep" {
  mode = each("lockstep on", "lockstep off")
  with_server(() => {
    join_test()
    join_lockstep("a", ["send 1#", "wake 100"])
    send_ok("b", ["hello b", mode, "send 2#"])
    expect send("test", "advance 1000\n") == ""
    expect send("b", "withdraw 2\nwho\n") == "ok 1\nok a\n"
    expect send("a", "done\n") == "turn 100\nok\n"
    expect receive("test") == "frame 0 268 a 00000001#\nok 1000\n"
  })
}

test "a refused withdraw changes nothing, and the connection carries on" {
  with_server(() => {
    send_ok("a", ["hello a", "send 5#"])
    for words in ["", " 5#", " 5 6", " 0x5", " -5", " +5", " 20000000", " 10000000000000005"] {
      expect_refused("a", "withdraw{words}", "bad_identifier")
    }

    expect_refused_and_closed("nameless", "withdraw 5\n", "hello_first")
    expect send("a", "withdraw 1FFFFFFF\nwithdraw 5\n") == "ok 0\nok 1\n"
  })
}

test "when withdrawals race with advances, each frame is either withdrawn or heard" {
  with_server(() => {
    join_test()
    names = ["a", "b", "clock-1", "clock-2"]
    for name in names { join(name) }
    for data in ["00", "01", "02"] {
      for name in names[..2] { send_ok(name, ["send 5#{data}"]) }
    }

    replies = simulate(only: [], () => tasks.map_index(4, i => {
      send(names[i], if i < 2 { "withdraw 5\n" } else { "advance 700\n" })
    }))

    output = send("test", "advance 2000\n")
    for i, name in names[..2] {
      heard = output.lines().filter(line => line.contains(" {name} "))
      expect replies[i] == "ok {3 - heard.size}\n"
      for at, line in heard { expect line.ends_with("#0{at}") }
    }
  })
}

test "a withdrawn frame shows in the worst waits, with its wait up to the withdrawal" {
  with_server(() => {
    send_ok("tractor", ["hello tractor", "send {speed_frame}"])
    send_ok("tank", ["hello tank", "send 1CFF0081#64"])
    expect send("tank", "advance 300\nsend 1CFF0081#63\nadvance 100\nwithdraw 1CFF0081\n")
      == "ok 300\nok\nok 400\nok 2\n"
    report = "wait 0CFE48F0 worst 0 waiting 0\nwait 1CFF0081 worst 400 waiting 0\nok\n"
    expect send("tank", "waits\n") == report

    // The next reading has a wait of its own, which is only 124.
    expect send("tank", "send 1CFF0081#62\nadvance 1000\nwaits\n") == "ok\nok 1400\n{report}"
  })
}

test "a withdrawal erases no clash and makes none, and a withdrawn frame makes no later tie" {
  with_server(() => {
    send_ok("a", ["hello a", "send 5#"])
    send_ok("b", ["hello b", "send 5#"])
    expect send("a", "withdraw 5\n") == "ok 1\n"
    expect send("b", "send 5#\nwithdraw 5\n") == "ok\nok 2\n"
    expect send("c", "hello c\nwithdraw 5\nwithdraw 6\n") == "ok\nok 0\nok 0\n"
    expect send("c", "clashes\nwaits\n")
      == "clash 00000005 ties 1 senders a b\nok\nwait 00000005 worst 0 waiting 0\nok\n"
  })
}
