// Starts and stops the built server for a script.
import exec
import net
import server/listener

pub const token: Literal = "a-token-for-the-script"
pub const bo_token: Literal = "another-administrator's"

// As a port to listen on, this lets the system choose.
pub const any_port: net.Port = 0

pub data Setup {
  hosts_port: net.Port = any_port,
  consoles_port: net.Port? = none,  // for --admin-listen
  folder: Text? = none,             // for --data
  log: exec.Stdio = :discard,
  memory: Setting? = none,   // for STET_MEMORY
  descriptors: Int? = none,  // how many files it may have open
}

// With no second address, `consoles_port` is the hosts'.
pub data Server { process: exec.Child, hosts_port: net.Port, consoles_port: net.Port }

// Starts the server for the administrators ann and bo, and waits until it listens.
pub fn start(setup: Setup) -> Server {
  process = launch(setup)
  pipe = Exec.stream(process, :output) else panic("the output isn't a pipe")
  var output = listener.wrap_outgoing(pipe, 2m)
  hosts_port = read_port(edit output, "listening on")
  consoles_port = if setup.consoles_port is none {
    hosts_port
  } else {
    read_port(edit output, "listening for consoles on")
  }

  Server { process, hosts_port, consoles_port }
}

// Starts it without waiting, for a script that expects it not to listen.
pub fn launch(setup: Setup) -> exec.Child {
  var args: List<Text> = ["--listen", "127.0.0.1:{setup.hosts_port}"]
  if setup.consoles_port is some(port) { args += ["--admin-listen", "127.0.0.1:{port}"] }
  if setup.folder is some(folder) { args += ["--data", folder] }

  tokens = exec.EnvVar { name: "ADMIN_TOKENS", value: "ann:{token},bo:{bo_token}" }
  var options = exec.Start { output: :pipe, error: setup.log, settings: [tokens] }
  if setup.memory is some(memory) {
    options.settings.push(exec.EnvVar { name: "STET_MEMORY", value: memory })
  }

  if setup.descriptors is some(count) {
    options.limits.push(exec.ResourceLimit { resource: :files, soft: count, hard: count })
  }

  program = Env.get("PROGRAM") else panic("PROGRAM isn't set")
  :started(process) =
    exec.start(exec.any_program(program, args), options) else panic("the server didn't start")
  process
}

// Reads the next line that the server prints, which has to be `words` and then an address.
fn read_port(edit output: listener.Connection, words: Str) -> net.Port {
  line = output.read_line(1_000).utf8_lossy()
  number = line.strip_prefix("{words} 127.0.0.1:")?.to_int() else panic("it printed {line}")
  net.Port.of(number) else panic("it printed {line}")
}

pub fn Server.log_pipe(self) -> net.ConnId {
  Exec.stream(@process, :error) else panic("the log isn't a pipe")
}

// What it had logged can still be read afterward.
pub fn Server.kill(self) {
  _ = Exec.signal(@process, :kill, false)
  _ = Exec.wait_without_reaping(@process)
}

pub fn Server.stop_cleanly(take self) {
  if exec.stop(@process, :term, 30s) is not :exited(0) { panic("the server didn't stop cleanly") }
}
