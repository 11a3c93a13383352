// replay-guard --listen HOST:PORT
//
// Takes in telemetry over UDP. README.md describes the protocol.
import cli
import net
import serving
import tasks
import ./ingest
import ./state { Shared, State }

data Options is cli.Cli {
  listen: net.Address,  // where sensors send their datagrams
}

fn main() {
  options = cli.read<Options>("replay-guard")
  _serving = serving.begin()
  socket = net.listen_udp(options.listen.host, options.listen.port)
  Console.line("listening on {options.listen}")
  with Shared = State.new() {
    tasks.cancel_when(() => ingest.serve(socket), () => { _ = Signal.wait_for_term() })
  }
}
