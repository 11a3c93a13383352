// replay-guard --listen HOST:PORT --data FOLDER
//
// Takes in telemetry over UDP. README.md describes the protocol.
import cli
import net
import serving
import tasks
import server/wal
import ./ingest
import ./journal { Journal }

// Nothing is sent but the replies that have waited for the disk.
claim never uses Udp except [net.listen_udp, Udp.receive, Udp.receive_now, ingest.answer]

data Options is cli.Cli {
  listen: net.Address,  // where sensors send their datagrams
  data: cli.File,       // the folder for the log, which is created if it's missing
}

fn serve(address: net.Address) {
  // The restart after a crash needs a checkpoint, or repeated crashes would keep growing the log.
  _ = tasks.within(10s, () => {
    while wal.is_checkpoint_due() and tasks.sleep(10ms) is :woke {}
  })

  socket = net.listen_udp(address.host, address.port)
  Console.line("listening on {address}")
  tasks.cancel_when(() => ingest.serve(socket), () => { _ = Signal.wait_for_term() })
}

// The exit code is 2 for a bad option, 3 if the data is in use, 4 if it's damaged, and 1 for any
// other failure.
fn main() {
  options = cli.read<Options>("replay-guard")
  _serving = serving.begin()
  (log, recovered) = journal.open(options.data.path())
  with wal.Wal = take log {
    with Journal = take recovered {
      tasks.cancel_when(() => serve(options.listen), journal.run_writer)
    }
  }
}
