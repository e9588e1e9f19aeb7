// Commands from clients that have frames still to read.
import server/scenarios { wait }
import ../clients { StalledClient, join, lines_before_error, receive, send, send_ok }
import ../main { with_server }
import ../traffic {
  expect_too_slow, frame_micros, round_lines, round_micros, round_send, round_size,
  rounds_in_history, rounds_to_stall, send_rounds,
}

with scenarios

test "a listener that's behind hears the frames that had ended under its old masks" {
  with_server(() => {
    join("a")
    late = StalledClient(["hello late", "filter 0:0"])
    send_rounds("a", rounds_to_stall)
    expect late.ask("filter") == round_lines("a", 0, rounds_to_stall * round_size) + "ok\n"

    send_rounds("a", 1)
    expect late.ask("filter 0:0") == "ok\n"
  })
}

test "a sender that's behind hears its own frames by the echo setting that it had as they ended" {
  (before, after) = each(("echo off", "echo on"), ("echo on", "echo off"))
  with_server(() => {
    join("a")
    late = StalledClient(["hello late", "filter 0:0", "send 2#", before])
    send_rounds("a", rounds_to_stall)
    count = rounds_to_stall * round_size
    end = count * frame_micros + 268
    expect send("a", "advance 268\n") == "ok {end}\n"

    own = if before == "echo on" { "frame {count} {end} late 00000002#\n" } else { "" }
    expect late.ask(after) == round_lines("a", 0, count) + own + "ok\n"
  })
}

test "every ok comes after the frames that had ended, however far behind its client is" {
  command = each("send 2#", "withdraw 2", "advance 0", "time", "load", "waits", "clashes")
  with_server(() => {
    join("a")
    late = StalledClient(["hello late", "filter 0:0"])
    send_rounds("a", rounds_to_stall)
    output = late.ask(command)
    reply = output.strip_prefix(round_lines("a", 0, rounds_to_stall * round_size)) else ""
    expect reply.lines().last() is some(last) and last.starts_with("ok")
    expect not reply.contains("frame")
  })
}

test "a sender that's more than 8,192 frames behind catches up, and its frame is then accepted" {
  set_time_limit(120s)
  with_server(() => {
    join("a")
    late = StalledClient(["hello late", "filter 0:0"])
    rounds = 8192.ceil_div(round_size) + rounds_to_stall
    send_rounds("a", rounds)
    expect late.ask("send 2#") == round_lines("a", 0, rounds * round_size) + "ok\n"

    end = rounds * round_micros + 268
    expect send("a", "filter 0:0\nadvance 268\n")
      == "ok\nframe {rounds * round_size} {end} late 00000002#\nok {end}\n"
  })
}

test "a client that's two full buses behind advances a third, and hears them all before its ok" {
  set_time_limit(300s)
  with_server(() => {
    late = StalledClient(["hello late", "filter 0:0"])
    join("test")
    for i in 0..32 { join("s{i}") }
    for bus in 1..=3 {
      for i in 0..32 { send_ok("s{i}", List.filled(256, "send 7#0011223344556677")) }
      if bus < 3 {
        expect send("test", "advance 4292608\n") == "ok {bus * 4_292_608}\n"
      }
    }

    frames = List.filled_by(24_576, number => {
      "frame {number} {(number + 1) * 524} s{number / 256 % 32} 00000007#0011223344556677\n"
    })

    expect late.ask("advance 4292608") == frames.join("") + "ok 12877824\n"
  })
}

test "a listener may fall 100,000 frames behind, and a newcomer starts at the present" {
  set_time_limit(120s)
  with_server(() => {
    join("a")
    patient = StalledClient(["hello patient", "filter 0:0"])
    too_slow = StalledClient(["hello too_slow", "filter 0:0"])
    send_rounds("a", rounds_in_history)
    expect patient.ask("filter") == round_lines("a", 0, 100_000) + "ok\n"

    // The history now forgets frames that the other listener hasn't been sent.
    send_rounds("a", rounds_to_stall)
    expect_too_slow(too_slow.ask("time"), "a")

    count = (rounds_in_history + rounds_to_stall) * round_size
    send_ok("newcomer", ["hello newcomer", "filter 0:0"])
    send_rounds("a", 1)
    expect receive("newcomer") == round_lines("a", count, count + round_size)
  })
}

// Each client stops reading. One's command is obeyed before the history leaves it behind, and the
// others' come too late.
test "a command either takes effect and gets its ok, or gets too_slow and leaves no trace" {
  set_time_limit(300s)
  with_server(() => {
    var frames = ""
    for i in 0..rounds_to_stall {
      join("a{i}")
      send_ok("a{i}", List.filled(round_size, round_send))
      frames.add(round_lines("a{i}", i * round_size, (i + 1) * round_size))
    }

    end = rounds_to_stall * round_micros
    in_time = StalledClient(["hello in_time", "filter 0:0"])
    in_time.socket.add("advance {end}\n")
    wait(1s)
    expect send("a0", "time\n") == "ok {end}\n"

    late_sender = StalledClient(["hello late_sender", "filter 0:0"])
    late_advancer = StalledClient(["hello late_advancer", "filter 0:0"])
    late_withdrawer = StalledClient(["hello late_withdrawer", "filter 0:0", "send 8#"])
    send_rounds("a0", rounds_in_history + rounds_to_stall)
    reports = send("a0", "load\nwaits\n")
    outputs = [
      late_sender.ask("send 7#AA"),
      late_advancer.ask("advance 1000"),
      late_withdrawer.ask("withdraw 8"),
    ]
    for output in outputs { _ = lines_before_error(output, "too_slow") }
    expect send("a0", "load\nwaits\n") == reports

    expect lines_before_error(in_time.read_to_end(), "too_slow") == "{frames}ok {end}\n"
  })
}
