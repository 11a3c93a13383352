// replay-guard --listen HOST:PORT --data FOLDER [--max-senders N] [--keys FILE [--signed-only]]
//   [--tell-highest]
//
// Takes in telemetry over UDP. README.md describes the protocol.
import cli
import io
import net
import serving
import tasks
import server/wal
import ./admission { Policy }
import ./ingest
import ./journal { Journal }
import ./keyring { Keyring }
import ./outbox { Outbox }
import ./start_mark
import ./state

// Nothing is sent but the replies that have waited for the disk.
claim never uses Udp except [net.listen_udp, Udp.receive, Udp.receive_now, ingest.answer]
claim never uses Journal.offer except [ingest.answer]

// The log and the state only change together, except as the log is read back at the start.
claim never uses wal.write except [journal.LoggedState.commit]
claim never uses state.State.apply except [journal.LoggedState.commit, journal.open]
claim never uses wal.Checkpoint.put except [journal.LoggedState.dump]

// Once the server has listened, its folder can be told from a new one.
claim before net.listen_udp { start_mark.leave returned _ }

// Readings leave the backlog, and files are written, in no other way.
claim never uses Journal.note_draft except [Outbox.pass_on]

claim never uses files except [
  files.read,
  wal.Wal,
  journal.open,
  start_mark.leave,
  journal.run_writer,
  io.make_folders,
  Outbox.take_over_drafts,
  Outbox.pass_on,
]

data Options is cli.Cli {
  listen: net.Address,            // where sensors send their datagrams
  data: cli.File,                 // the folder for the log and the outbox
  max_senders: Size = 1_000_000,  // with this many senders, a new one needs a key
  keys: cli.File?,                // the file of senders' keys
  signed_only: Bool,              // refuse every unsigned reading
  tell_highest: Bool,             // give the sender's highest number in a DUP or OLD reply
} where not signed_only or keys is not none, "--signed-only needs --keys"

// Gets the data folder ready. The log's writer has to be running.
fn prepare(data_folder: Path) -> Outbox {
  // The restart after a crash needs a checkpoint, or repeated crashes would keep growing the log.
  _ = tasks.within(10s, () => {
    while wal.is_checkpoint_due() and tasks.sleep(10ms) is :woke {}
  })

  outbox = Outbox.open(data_folder)

  // Old drafts are taken over before the mark is left, so that a crash can't skip them. They're
  // ignored from then on, since an outbox that's put back later could have the draft of a batch
  // that has appeared since.
  if not start_mark.exists(data_folder) { outbox.take_over_drafts() }
  start_mark.leave(data_folder)
  outbox
}

// Answers sensors and passes their readings on, until the server is told to stop.
fn serve(socket: net.Socket, outbox: Outbox, tells_highest: Bool) {
  tasks.cancel_when(
    () => ingest.serve(socket, tells_highest),
    () => tasks.cancel_when(() => outbox.run(), () => { _ = Signal.wait_for_term() }),
  )
}

// The readings are safe in the log, so a failure here doesn't spoil the shutdown.
fn pass_on_last_batch(outbox: Outbox) {
  outbox.pass_on() catch e { Log.line("readings will wait for the next start: {e}") }
}

fn run(address: net.Address, data_folder: Path, tells_highest: Bool) {
  outbox = prepare(data_folder)
  socket = net.listen_udp(address.host, address.port)
  Console.line("listening on {address}")
  serve(socket, outbox, tells_highest)
  pass_on_last_batch(outbox)
}

// The exit code is 2 for a bad option or key file, 3 if the data is in use, 4 if it's damaged, and
// 1 for any other failure.
fn main() {
  options = cli.read<Options>("replay-guard", reject_repeats: true)
  keys = if options.keys is some(file) { keyring.load(file.path()) } else { Keyring.new() }
  policy = Policy { keyring: keys, is_signed_only: options.signed_only }
  _serving = serving.begin()
  data_folder = options.data.path()
  (log, recovered) = journal.open(data_folder, options.max_senders, policy)
  with wal.Wal = take log {
    with Journal = take recovered {
      tasks.cancel_when(
        () => run(options.listen, data_folder, options.tell_highest),
        journal.run_writer,
      )
    }
  }
}
