// Starts the built server for a script, and talks to it.
import exec
import net
import server/listener

pub const token: Literal = "a-token-for-the-script"
pub const bo_token: Literal = "another-administrator's"

// Starts the server, for the administrators ann and bo. `ready_port` reads what it prints.
pub fn start(args: [Text], options: exec.Start = exec.Start {}) -> exec.Child {
  program = Env.get("PROGRAM") else panic("PROGRAM isn't set")
  tokens = exec.EnvVar { name: "ADMIN_TOKENS", value: "ann:{token},bo:{bo_token}" }
  piped = exec.Start { ..options, output: :pipe, settings: options.settings + [tokens] }
  :started(server) =
    exec.start(exec.any_program(program, args), piped) else panic("the server didn't start")
  server
}

pub data Server { process: exec.Child, hosts_port: net.Port, consoles_port: net.Port }

pub fn start_on_both_addresses(folder: Text, options: exec.Start = exec.Start {}) -> Server {
  process =
    start(["--listen", "127.0.0.1:0", "--admin-listen", "127.0.0.1:0", "--data", folder], options)
  var output = read_stream(process, :output)
  hosts_port = ready_port(edit output, "listening on")
  consoles_port = ready_port(edit output, "listening for consoles on")
  Server { process, hosts_port, consoles_port }
}

pub fn read_stream(server: exec.Child, stream: exec.Stream) -> listener.Connection {
  listener.wrap_outgoing(Exec.stream(server, stream) else panic("that isn't a pipe"), 2m)
}

// Reads the next line that the server prints, which has to be `words` and then an address.
pub fn ready_port(edit output: listener.Connection, words: Str) -> net.Port {
  line = output.read_line(1_000).utf8_lossy()
  number = line.strip_prefix("{words} 127.0.0.1:")?.to_int() else panic("it printed {line}")
  net.Port.of(number) else panic("it printed {line}")
}

// Returns the first line of the reply. Anything after that may be dropped.
pub fn request(socket: net.Conn, line: Str) -> Text {
  var connection = listener.wrap_outgoing(socket.id(), 2m)
  connection.send("{line}\n")
  connection.read_line(1_000).utf8_lossy()
}

pub fn expect_reply(socket: net.Conn, line: Str, expected: Str) {
  received = request(socket, line)
  if received != expected { panic("{line} should get {expected}, but got {received}") }
}

pub fn sign_in(port: net.Port) -> net.Conn {
  socket = net.connect("127.0.0.1", port)
  expect_reply(socket, "AUTH {token}", "OK")
  socket
}

// Reads a whole answer, which has to have `count` offers. Returns false if it's try_later.
pub fn read_answer(edit connection: listener.Connection, count: Int) -> Bool {
  heading = connection.read_line(1_000).utf8_lossy()
  if heading == "ERR try_later" { return false }
  if heading != "OK {count}" { panic("a host should get OK {count}, but got {heading}") }
  for _ in 0..count {
    if not connection.read_line(1_000).starts_with("INSTALL ") { panic("that's not an offer") }
  }

  true
}

// Asks as a host that then closes its sending side.
pub fn expect_answer(port: net.Port, line: Str, count: Int) {
  socket = net.connect("127.0.0.1", port)
  var connection = listener.wrap_outgoing(socket.id(), 2m)
  connection.send("{line}\n")
  Net.shutdown(socket)
  if not read_answer(edit connection, count) { panic("a lone host got try_later") }
}
