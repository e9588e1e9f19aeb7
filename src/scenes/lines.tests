// Lines that are malformed, blank, long or slow to come.
import server/scenarios { close, wait }
import ../clients { expect_refused, expect_refused_and_closed, join, send, send_ok }
import ../main { with_server }

with scenarios

test "a line that isn't a command ends the connection" {
  with_server(() => {
    for name in ["a", "b", "c", "d", "e"] { join(name) }
    expect_refused_and_closed("a", "plough\nhello a\n", "unknown_command")
    expect_refused_and_closed("b", " \x0c\n", "unknown_command")
    expect_refused_and_closed("c", [0xFF, '\n'], "unknown_command")
    expect_refused_and_closed("d", "x".repeat(2000) + "\n", "line_too_long")
    expect_refused_and_closed("e", concat(["withdraw 5", [0xE9, '\n']]), "unknown_command")
  })
}

test "a command with bad arguments is refused, and the connection carries on" {
  with_server(() => {
    join("a")
    for frame in ["", "1", "#00", "20000000#", "-1#", "1#0", "1#0G", "1#00 00", "1##"] {
      expect_refused("a", "send {frame}", "bad_frame")
    }

    expect_refused("a", "send 1#{"00".repeat(9)}", "bad_frame")
    for duration in ["", "-1", "1.5", "1 2", "1000000000000001", "9".repeat(30)] {
      expect_refused("a", "advance {duration}", "bad_duration")
    }

    for filters in ["1", "1:", ":1", "1:20000000", "20000000:1", "0:0 x", "0:0 ".repeat(33)] {
      expect_refused("a", "filter {filters}", "bad_filter")
    }

    expect_refused("a", "echo", "bad_echo")
    expect_refused("a", "echo yes", "bad_echo")
    expect_refused("a", "time now", "extra_words")
    send_ok("a", ["filter" + " 1FFFFFFF:1FFFFFFF".repeat(32)])
    send_ok("a", ["send 0#", "send 1fffFFFF#{"aB".repeat(8)}"])
  })
}

test "a line may have 1,024 bytes and no more" {
  with_server(() => {
    join("a")
    expect send("a", "time".pad_end(1024) + "\n") == "ok 0\n"
    expect_refused_and_closed("a", "time".pad_end(1025) + "\n", "line_too_long")
  })
}

test "a blank line is ignored, before and after the hello" {
  with_server(() => {
    expect send("a", "\nhello a\nfilter 0:0\n   \t\necho on\n\r\nsend 1#\n\nadvance 268\n")
      == "ok\n".repeat(4) + "frame 0 268 a 00000001#\nok 268\n"
    expect_refused_and_closed("a", "bogus\n", "unknown_command")

    expect send("b", " \t\r\n\n") == ""
    expect send("b", "hello b\n\n") == "ok\n"
    expect send("b", "\n") == ""
    wait(1h)
    expect send("b", "time\n") == "ok 268\n"
  })
}

test "a blank line may have 1,024 bytes and no more" {
  (hello, ending) = (each("", "hello a\n"), each("\n", "\r\n"))
  with_server(() => {
    expect send("a", hello + " ".repeat(1024) + ending) == "ok\n".repeat(hello.count("\n"))
    if hello != "" { expect send("a", "time\n") == "ok 0\n" }
    expect_refused_and_closed("a", " ".repeat(1025) + ending, "line_too_long")
  })
}

test "a client has a minute to begin its hello, whether or not it sends blank lines" {
  filler = each("", "\n")
  with_server(() => {
    for _ in 0..5 {
      for name in ["in-time", "late"] { expect send(name, filler) == "" }
      wait(9s)
    }

    join("in-time")
    expect scenarios.write_bytes("late", filler, 10s).is_closed()
    wait(1h)
    expect send("in-time", "time\n") == "ok 0\n"
  })
}

test "on a full server, a client that has sent only blank lines gives way to a newcomer" {
  filler = each("", "\n")
  with_server(() => {
    for i in 0..255 {
      expect send("client-{i}", "{filler}hello client-{i}\n") == "ok\n"
    }

    expect send("nameless", filler) == ""
    wait(10s)
    join("newcomer")
    wait(10s)
    expect_refused_and_closed("extra", "hello extra\n", "server_full")
  })
}

test "a line may come in slow pieces, but one that's cut off is never obeyed" {
  with_server(() => {
    join("a")
    send_ok("b", ["hello b", "filter 0:0"])
    expect send("a", "send 1#AB") == ""
    wait(55s)
    expect send("a", "CD\nsend 2#AB") == "ok\n"
    close("a")
    wait(1s)
    expect send("b", "advance 1000\n") == "frame 0 332 a 00000001#ABCD\nok 1000\n"
  })
}

test "a client that stops for a minute in the middle of a line is dropped" {
  with_server(() => {
    join("a")
    expect send("a", "send 1#AB") == ""
    wait(65s)
    expect scenarios.write_bytes("a", "", 1s).is_closed()
    expect send("successor", "hello a\nload\n") == "ok\nok 0.00% busy 0 of 0 waiting 0\n"
  })
}

test "a client that stops in the middle of a line is dropped, even while it's sent frames" {
  with_server(() => {
    join("b")
    send_ok("a", ["hello a", "filter 0:0"])
    expect send("a", "send 5#01") == ""
    for _ in 0..6 {
      expect send("b", "send 1#\nadvance 268\n").count("ok") == 2
      wait(11s)
    }

    expect scenarios.write_bytes("a", "", 1s).is_closed()
    expect send("b", "load\n") == "ok 100.00% busy 1608 of 1608 waiting 0\n"
  })
}
