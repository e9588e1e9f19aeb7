// The hello, and who may have a name.
import tasks
import server/scenarios { checkpoint, close, wait }
import ../clients { expect_refused, expect_refused_and_closed, join, receive, send, send_ok }
import ../main { with_server }

with scenarios

test "nothing but hello works before hello" {
  with_server(() => expect_refused_and_closed("a", "advance 5\nhello a\n", "hello_first"))
}

test "a first line that's malformed gets its own error, and ends the connection" {
  with_server(() => {
    expect_refused_and_closed("a", "send zz\n", "bad_frame")
    expect_refused_and_closed("b", "time now\n", "extra_words")
    expect_refused_and_closed("c", "HELLO a\n", "unknown_command")
  })
}

test "a name is taken until its connection ends" {
  with_server(() => {
    join("tractor")
    expect_refused("tractor", "hello sprayer", "already_named")
    expect_refused_and_closed("impostor", "hello tractor\n", "name_taken")

    close("tractor")
    wait(1s)
    expect send("successor", "hello tractor\r\n") == "ok\n"
  })
}

test "a hello that overtakes the close of the name's last connection still succeeds" {
  with_server(() => {
    join("tractor")
    expect scenarios.write_bytes("successor", "hello tractor\n", 100ms).bytes().is_empty()
    close("tractor")
    expect receive("successor") == "ok\n"
  })
}

test "a hello waits half a second for a name, and is answered as soon as that's free" {
  with_server(() => {
    join("tractor")
    since = checkpoint()
    expect_refused_and_closed("impostor", "hello tractor\n", "name_taken")
    expect 500 <= checkpoint().at - since.at <= 650

    expect scenarios.write_bytes("successor", "hello tractor\n", 10ms).bytes().is_empty()
    close("tractor")
    expect scenarios.write_bytes("successor", "", 50ms).bytes() == "ok\n".bytes
  })
}

test "of clients that ask for one name at once, just one gets it" {
  with_server(() => {
    replies = simulate(only: [], () => tasks.map_index(3, i => send("client-{i}", "hello a\n")))
    expect replies.count(reply => reply == "ok\n") == 1
    expect replies.count(reply => reply.starts_with("error name_taken ")) == 2
  })
}

test "a name is one short word" {
  with_server(() => {
    join("Boom_2.left-{"x".repeat(20)}")
    for i, name in ["", "a b", "a\x1bb", "é", "x".repeat(33)] {
      expect_refused_and_closed("client-{i}", "hello {name}\n", "bad_name")
    }
  })
}

test "names that differ in case are different senders, and any blanks may part a line's words" {
  with_server(() => {
    send_ok("tank", ["hello tank", "filter 0:0", "send 5#01"])
    send_ok("Tank", ["hello Tank", "\tsend  \t5#02 "])
    expect send("tank", "advance 600\n") == "frame 1 600 Tank 00000005#02\nok 600\n"
    expect send("tank", "clashes\n") == "clash 00000005 ties 1 senders Tank tank\nok\n"
  })
}

test "a client that has a name may stay silent" {
  with_server(() => {
    join("display")
    wait(1h)
    expect_refused("display", "hello display", "already_named")
  })
}
