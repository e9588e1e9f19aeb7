// A broker that behaves like the shared wire between a tractor and its implements.

import cli
import net
import tasks
import server/listener
import ./hub { Hub, SharedBus }
import ./lifecycle
import ./wire { Bitrate }

data Options is cli.Cli {
  listen: net.Address,         // where clients connect
  bitrate: Bitrate = 250_000,  // the speed of the wire, in bits a second
}

fn main() {
  Options { listen: address, bitrate } = cli.read<Options>("tractor-bus")
  with SharedBus = Hub(bitrate) {
    has_listened = listener.serve(
      address.host,
      address.port,
      lifecycle.options,
      port => Console.line("listening on {address.line_with_port(port)}"),
      connection => lifecycle.handle_connection(edit connection),
      lifecycle.send_goodbye,
    )
    if not has_listened { tasks.quit(1) }
  }
}
