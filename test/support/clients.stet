// Talks to the built server, as a host or a console does. A wrong reply is a panic.
import net
import tasks
import server/listener
import ./built { token }

// `make_changes` uses this many at once.
const console_count = 100

// ## On a connection that's open

// Returns the first line of the reply. Anything after that may be dropped.
pub fn request(socket: net.Conn, line: Str) -> Text {
  var connection = listener.wrap_outgoing(socket.id(), 2m)
  connection.send("{line}\n")
  connection.read_line(1_000).utf8_lossy()
}

pub fn expect_reply(socket: net.Conn, line: Str, expected: Str) {
  received = request(socket, line)
  if received != expected { panic("{line} should get {expected}, but got {received}") }
}

// Reads a whole answer, which has to have `count` offers. Returns false if it's try_later.
pub fn read_answer(edit connection: listener.Connection, count: Int) -> Bool {
  heading = connection.read_line(1_000).utf8_lossy()
  if heading == "ERR try_later" { return false }
  if heading != "OK {count}" { panic("a host should get OK {count}, but got {heading}") }
  for _ in 0..count {
    if not connection.read_line(1_000).starts_with("INSTALL ") { panic("that's not an offer") }
  }

  true
}

// ## On a new connection

pub fn sign_in(port: net.Port) -> net.Conn {
  socket = net.connect("127.0.0.1", port)
  expect_reply(socket, "AUTH {token}", "OK")
  socket
}

// Asks as a host that then closes its sending side.
pub fn expect_answer(port: net.Port, line: Str, count: Int) {
  socket = net.connect("127.0.0.1", port)
  var connection = listener.wrap_outgoing(socket.id(), 2m)
  connection.send("{line}\n")
  Net.shutdown(socket)
  if not read_answer(edit connection, count) { panic("a lone host got try_later") }
}

// Sends all the requests before it reads, and checks the first lines that come back.
pub fn expect_batch(port: net.Port, requests: [Text], expected: [Text]) {
  socket = net.connect("127.0.0.1", port)
  var connection = listener.wrap_outgoing(socket.id(), 2m)
  connection.send("{requests.join("\n")}\n")
  for line in expected {
    received = connection.read_line(line.size + 1_000).utf8_lossy()
    if received != line { panic("expected {line}, but got {received}") }
  }
}

pub fn expect_admin_reply(port: net.Port, line: Text, expected: Text) {
  expect_batch(port, ["AUTH {token}", line], ["OK", expected])
}

pub fn make_changes_in_order(port: net.Port, changes: List<Text>) {
  expect_batch(port, ["AUTH {token}"] + changes, List.filled(1 + changes.size, Text("OK")))
}

// Shares the changes among many consoles, so that they share the waits for the disk.
pub fn make_changes(port: net.Port, changes: [Text]) {
  _ = tasks.map_index(console_count, console => {
    var share = List<Text>()
    for at in console..changes.size by console_count { share.push(changes[at]) }
    make_changes_in_order(port, share)
  })
}
