// Listeners that stop reading for a long time, as a program at a breakpoint does.
import server/scenarios { checkpoint, wait }
import ../clients { expect_refused_and_closed, join, send }
import ../main { with_server }
import ../traffic {
  expect_too_slow, frame_micros, paused_log, round_lines, round_micros, round_size,
  rounds_in_history, rounds_to_stall, send_rounds,
}

with scenarios

test "a paused listener keeps its name, and later hears everything" {
  set_time_limit(120s)
  with_server(() => {
    log = paused_log(80)
    wait(10m)
    expect_refused_and_closed("impostor", "hello log\n", "name_taken")
    expect log.ask("time") == round_lines("tractor", 0, 20_000) + "ok 10480000\n"
  })
}

test "a paused listener that's past the limit hears whole lines, and then too_slow" {
  set_time_limit(300s)
  with_server(() => {
    log = paused_log(rounds_in_history + rounds_to_stall)
    wait(10m)
    expect_too_slow(log.read_to_end(), "tractor")

    // It hasn't closed its end, but that doesn't keep its name or its place from others.
    wait(1m)
    for i in 0..254 { join("client-{i}") }
    join("log")
  })
}

test "a listener that's past the limit is told so, though it sends and pauses as it reads" {
  set_time_limit(300s)
  with_server(() => {
    log = paused_log(rounds_in_history + rounds_to_stall)
    var output = ""
    while not output.contains("error") or not output.ends_with("\n") {
      output.add(log.read_some(4096))
      wait(1m)
      log.socket.add("send 1#\n")
    }

    expect_too_slow(output + log.read_to_end(), "tractor")
    expect send("successor", "hello log\nload\n").ends_with(" waiting 0\n")
  })
}

test "a paused listener's name is freed when it's killed" {
  set_time_limit(120s)
  with_server(() => {
    log = paused_log(80)
    wait(10m)
    Net.close(log.socket)
    expect send("successor", "hello log\ntime\n") == "ok\nok 10480000\n"
  })
}

type Rounds = Int where 0 <= it <= 10
type Minutes = Int where 0 <= it <= 600

// The frames may come while the listener is partway through a command, and it may pause again after
// it has read a few of them.
data Pause { rounds: Rounds, minutes: Minutes, splits_command: Bool, reads_early: Bool }
type Pauses = List<Pause> where it.size <= 3

fn expect_to_hear_everything(pauses: [Pause]) {
  with_server(() => {
    log = paused_log(0)
    var count = 0
    for pause in pauses {
      log.socket.add(if pause.splits_command { "ti" } else { "" })
      send_rounds("tractor", pause.rounds)
      log.socket.add(if pause.splits_command { "me\n" } else { "time\n" })
      wait(1m * pause.minutes)
      early = if pause.reads_early { log.read_some(pause.rounds * 5000 + 1) } else { "" }
      wait(1m * pause.minutes)
      expect_refused_and_closed("impostor-{checkpoint().at}", "hello log\n", "name_taken")

      end = count + pause.rounds * round_size
      expect log.read_reply(early)
        == round_lines("tractor", count, end) + "ok {end * frame_micros}\n"
      count = end
    }
  })
}

test "however a listener pauses, it keeps its name and hears just what it's owed" (pauses: Pauses) {
  set_time_limit(300s)
  expect_to_hear_everything(pauses)
}

// The network's buffers fill before, during or after the last lines are written.
test "however its connection is to end, a paused listener first gets all that it's owed" {
  set_time_limit(300s)
  rounds = each(0..8)
  (last_input, last_line) = each(
    ("bogus\n", "error unknown_command that isn't a command\n"),
    ("x".repeat(2000), "error line_too_long the line is too long\n"),
    ("", ""),
    ("send 1#", ""),
  )
  with_server(() => {
    log = paused_log(rounds)
    log.socket.add("time\n{last_input}")
    if last_line == "" { Net.shutdown(log.socket) }
    wait(10m)
    expect log.read_to_end()
      == round_lines("tractor", 0, rounds * round_size) + "ok {rounds * round_micros}\n{last_line}"
    join("log")
  })
}
