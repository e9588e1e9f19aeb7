// The clock, the queue, and who hears which frames.
import tasks
import server/scenarios { close, wait }
import ../clients { expect_refused, join, receive, send, send_ok }
import ../main { with_server }

with scenarios

test "the clock moves only when a client advances it" {
  with_server(() => {
    join("a")
    join("b")
    expect send("a", "time\nadvance 1500\nadvance 0\n") == "ok 0\nok 1500\nok 1500\n"
    wait(1m)
    expect send("b", "time\nadvance 1\n") == "ok 1500\nok 1501\n"

    expect_refused("a", "advance 999999999998500", "end_of_time")
    expect send("a", "advance 999999999998499\n") == "ok 1000000000000000\n"
  })
}

test "advances that arrive together add up, as far as the clock's last time" {
  with_server(() => {
    for i in 0..3 { join("client-{i}") }
    replies = simulate(only: [], () => {
      tasks.map_index(3, i => send("client-{i}", "advance 400000000000000\n"))
    })

    expect replies.has("ok 400000000000000\n") and replies.has("ok 800000000000000\n")
    expect replies.count(reply => reply.starts_with("error end_of_time ")) == 1
  })
}

test "a sender's queue holds 256 frames, and has room again once one wins the wire" {
  with_server(() => {
    join("a")
    join("b")
    send_ok("a", List.filled(256, "send 1#"))
    expect_refused("a", "send 0#", "queue_full")
    send_ok("b", ["send 2#"])

    expect send("a", "advance 1\nsend 0#\n") == "ok 1\nok\n"
    expect_refused("a", "send 0#", "queue_full")
  })
}

test "frames are pushed to the listeners whose masks match, lowest identifier first" {
  with_server(() => {
    for name in ["tractor", "sprayer", "logger", "deaf"] { join(name) }
    send_ok("logger", ["filter 0:0"])
    send_ok("sprayer", ["filter 00FE4800:03FFFF00", "send 18cb0080#0a"])
    send_ok("tractor", ["send CFE48F0#E803000000000000"])
    expect send("tractor", "advance 523\n") == "ok 523\n"
    expect receive("logger") == ""

    expect send("tractor", "advance 477\n") == "ok 1000\n"
    speed = "frame 0 524 tractor 0CFE48F0#E803000000000000\n"
    expect receive("logger") == speed + "frame 1 824 sprayer 18CB0080#0A\n"
    expect receive("sprayer") == speed
    expect receive("deaf") == ""
  })
}

test "a sender hears its own frames only while echo is on, and before the reply to its advance" {
  with_server(() => {
    join("a")
    expect send("a", "filter 0:0\nsend 1#\nadvance 300\n") == "ok\nok\nok 300\n"
    expect send("a", "send 2#\necho on\nadvance 300\n")
      == "ok\nok\nframe 1 568 a 00000002#\nok 600\n"
    expect send("a", "echo off\nsend 3#\nadvance 300\n") == "ok\nok\nok 900\n"
  })
}

test "new filters replace the old ones, and don't reach back to earlier frames" {
  with_server(() => {
    join("a")
    join("b")
    send_ok("a", ["send 1#", "send 2#", "send 3#", "send 4#"])
    expect send("b", "advance 268\nfilter 0:0\nadvance 268\n")
      == "ok 268\nok\nframe 1 536 a 00000002#\nok 536\n"

    expect_refused("b", "filter 4:F bad", "bad_filter")
    expect send("b", "advance 268\nfilter\nadvance 268\n")
      == "frame 2 804 a 00000003#\nok 804\nok\nok 1072\n"
  })
}

test "a sender's frames outlast its connection, and are still its own when it returns" {
  with_server(() => {
    join("a")
    join("b")
    send_ok("a", ["filter 0:0", "echo on", "send 1#", "send 2#"])
    close("a")
    expect send("b", "filter 0:0\nadvance 268\n") == "ok\nframe 0 268 a 00000001#\nok 268\n"

    join("a")
    expect send("a", "filter 0:0\nadvance 268\n") == "ok\nok 536\n"
    expect receive("b") == "frame 1 536 a 00000002#\n"
  })
}

test "clients that send and advance at the same time all hear one order" {
  with_server(() => {
    names = ["a", "b", "c"]
    for name in names { send_ok(name, ["hello {name}", "filter 0:0", "echo on"]) }
    outputs = simulate(only: [], () => tasks.map_index(3, i => {
      send(names[i], "send {6 - i}#\nadvance 200\nsend {3 - i}#\nadvance 200\n")
    }))

    var heard = List<List<Text>>()
    for i, name in names {
      output = outputs[i] + send(name, "advance 2000\n")
      heard.push(output.lines().filter(line => line.starts_with("frame ")).map(line => "{line}"))
    }

    expect heard[0] == heard[1] and heard[0] == heard[2]
    expect heard[0].map(line => "{line.last_bytes(2)}").sorted()
      == ["1#", "2#", "3#", "4#", "5#", "6#"]
  })
}
