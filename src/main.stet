// replay-guard --listen HOST:PORT --data FOLDER [--max-senders N] [--keys FILE [--signed-only]]
//   [--tell-highest]
//
// Takes in telemetry over UDP. README.md describes the protocol.
import cli
import io
import net
import serving
import tasks
import server/wal
import ./admission { Policy }
import ./ingest
import ./journal { Journal }
import ./keyring { Keyring }
import ./outbox
import ./start_mark
import ./state

// Nothing is sent but the replies that have waited for the disk.
claim never uses Udp except [net.listen_udp, Udp.receive, Udp.receive_now, ingest.answer]
claim never uses Journal.offer except [ingest.answer]

// The log and the state only change together, except as the log is read back at the start.
claim never uses wal.write except [journal.LoggedState.commit]
claim never uses state.State.apply except [journal.LoggedState.commit, journal.open]
claim never uses wal.Checkpoint.put except [journal.LoggedState.dump]

// Once the server has listened, its folder can be told from a new one.
claim before net.listen_udp { start_mark.leave returned _ }

// Readings leave the backlog, and files are written, in no other way.
claim never uses Journal.note_draft except [outbox.pass_on]

claim never uses files except [
  files.read,
  wal.Wal,
  journal.open,
  start_mark.leave,
  journal.run_writer,
  io.make_folders,
  outbox.take_over_drafts,
  outbox.pass_on,
]

data Options is cli.Cli {
  listen: net.Address,            // where sensors send their datagrams
  data: cli.File,                 // the folder for the log and the outbox
  max_senders: Size = 1_000_000,  // with this many senders, a new one needs a key
  keys: cli.File?,                // the file of senders' keys
  signed_only: Bool,              // refuse every unsigned reading
  tell_highest: Bool,             // give the sender's highest number in a DUP or OLD reply
} where not signed_only or keys is not none, "--signed-only needs --keys"

fn serve(address: net.Address, data: Path, tells_highest: Bool) {
  // The restart after a crash needs a checkpoint, or repeated crashes would keep growing the log.
  _ = tasks.within(10s, () => {
    while wal.is_checkpoint_due() and tasks.sleep(10ms) is :woke {}
  })

  outbox_folder: Path = "{data}/outbox"
  io.make_folders(outbox_folder)
  if not start_mark.exists(data) { outbox.take_over_drafts(data, outbox_folder) }
  start_mark.leave(data)
  socket = net.listen_udp(address.host, address.port)
  Console.line("listening on {address}")
  tasks.cancel_when(
    () => ingest.serve(socket, tells_highest),
    () => {
      tasks.cancel_when(() => outbox.run(data, outbox_folder), () => { _ = Signal.wait_for_term() })
    },
  )

  outbox.pass_on(data, outbox_folder) catch e {
    Log.line("readings will wait for the next start: {e}")
  }
}

// The exit code is 2 for a bad option or key file, 3 if the data is in use, 4 if it's damaged, and
// 1 for any other failure.
fn main() {
  options = cli.read<Options>("replay-guard", reject_repeats: true)
  keys = if options.keys is some(file) { keyring.load(file.path()) } else { Keyring.new() }
  policy = Policy { keyring: keys, is_signed_only: options.signed_only }
  _serving = serving.begin()
  data = options.data.path()
  (log, recovered) = journal.open(data, options.max_senders, policy)
  with wal.Wal = take log {
    with Journal = take recovered {
      tasks.cancel_when(() => serve(options.listen, data, options.tell_highest), journal.run_writer)
    }
  }
}
