// The traffic that the scenes put through the wire, and what a listener should hear of it.
import server/scenarios { checkpoint }
import ./clients { StalledClient, join, lines_before_error, send }

// The tractor's speed, the sprayer's answer to it, and the filter that the sprayer hears it by.
pub const speed_frame = "0CFE48F0#E803000000000000"
pub const answer_frame = "18CB0080#0A"
pub const speed_filter = "filter 00FE4800:03FFFF00"

// A round is this many frames of eight bytes from one sender, and just the time that they take.
pub const round_size = 250
pub const frame_micros = 524
pub const round_micros = round_size * frame_micros
pub const round_send = "send 1#0123456789ABCDEF"

// The simulated network holds 64 KB that a client hasn't read, which is about six rounds.
pub const rounds_to_stall = 12
pub const rounds_in_history = 100_000 / round_size

// Each round is answered at once, whoever is paused.
pub fn send_rounds(sender: Str, rounds: Int) {
  for _ in 0..rounds {
    since = checkpoint()
    reply = send(sender, "{round_send}\n".repeat(round_size) + "advance {round_micros}\n")
    expect reply.starts_with("ok\n".repeat(round_size) + "ok ")
    expect reply.count("ok") == round_size + 1 and checkpoint().at - since.at < 500
  }
}

// Returns the listener "log", which has read none of these rounds from "tractor".
pub fn paused_log(rounds: Int) -> StalledClient {
  join("tractor")
  log = StalledClient(["hello log", "filter 0:0"])
  send_rounds("tractor", rounds)
  log
}

// The lines for the frames with these numbers, on a wire that has carried only rounds.
pub fn round_lines(sender: Str, from: Int, to: Int) -> Text {
  var text = ""
  for number in from..to {
    text.add("frame {number} {(number + 1) * frame_micros} {sender} 00000001#0123456789ABCDEF\n")
  }

  text
}

// Expects the first frames of the sender's rounds, in whole lines with no gap, and then too_slow.
pub fn expect_too_slow(output: Str, sender: Str) {
  heard = lines_before_error(output, "too_slow")
  expect heard == round_lines(sender, 0, heard.count("\n"))
}

// Uses 5,000 identifiers, and returns a `waits` reply that's too long for the network to hold.
pub fn make_long_report(sender: Str) -> Text {
  var report = ""
  for round in 0..20 {
    ids = List.filled_by(250, i => (round * 250 + i).hex(8).upper_ascii())
    reply = send(sender, ids.map(id => "send {id}#\nadvance 268\n").join(""))
    expect reply.count("ok") == 500
    for id in ids { report.add("wait {id} worst 0 waiting 0\n") }
  }

  "{report}ok\n"
}
