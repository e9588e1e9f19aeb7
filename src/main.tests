// Runs the real main on a simulated network and clock. The tests here are of its flags, and the
// rest are in src/scenes/, with a file for each subject.
import server/scenarios
import ./clients { send, send_ok }

with scenarios

pub fn with_server_at(bitrate: Str, scenario: fn()) {
  scenarios.run(main, settings: ["--listen", "127.0.0.1:8090", "--bitrate", bitrate], scenario)
}

pub fn with_server(scenario: fn()) {
  scenarios.run(main, settings: ["--listen", "127.0.0.1:8090"], scenario)
}

test "--bitrate sets how long a frame takes" {
  with_server_at("500000", () => {
    send_ok("a", ["hello a", "filter 0:0", "echo on", "send 1#"])
    expect send("a", "advance 134\n") == "frame 0 134 a 00000001#\nok 134\n"
  })
}

test "a bitrate that doesn't divide 1,000,000 is refused before the server listens" {
  scenarios.run(main, autostart: false, () => {
    expect scenarios.run_command("--listen 127.0.0.1:8090 --bitrate 300000")
      == scenarios.CommandResult {
        exit_code: 2,
        stderr: "error: --bitrate: has to divide 1000000\n",
      }
  })
}
