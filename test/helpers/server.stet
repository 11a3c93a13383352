// Starts and stops the built server. Its path is in PROGRAM, and its data goes in the folder
// `data`.
import exec
import net

pub data Setup {
  options: List<Text> = [],  // those after --listen and --data
  memory: Literal? = none,   // a limit such as "16M", which a scene can't set
  log_file: Path? = none,    // where it logs, in place of the script's standard error
}

// Unlike `start_server`, this doesn't wait for it to listen.
pub fn launch(port: net.Port, setup: Setup = Setup {}) -> exec.Child {
  program = Env.get("PROGRAM") else panic("PROGRAM isn't set")
  required: List<Text> = ["--listen", "127.0.0.1:{port}", "--data", "data"]
  var start = exec.Start { output: :pipe, error: :inherit }
  if setup.log_file is some(path) { start.error = :file(path, :truncate) }
  if setup.memory is some(limit) {
    start.settings.push(exec.EnvVar { name: "STET_MEMORY", value: "{limit}" })
  }

  :started(server) = exec.start(exec.any_program(program, required + setup.options), start)
    else panic("the server didn't start")
  server
}

pub fn start_server(port: net.Port, setup: Setup = Setup {}) -> exec.Child {
  server = launch(port, setup)
  if Exec.stream(server, :output)?.next() is none { panic("the server didn't start") }
  server
}

pub fn kill(take server: exec.Child) { _ = exec.stop(server, :kill, 10s) }

pub fn expect_clean_stop(take server: exec.Child) {
  if exec.stop(server, :term, 30s) is not :exited(0) { panic("the server didn't stop cleanly") }
}
