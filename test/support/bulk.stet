// Sends requests in bulk, for the scripts that fill the built server to its limits.
import net
import tasks
import server/listener
import ./built { token }

const console_count = 100

// Returns a name of the greatest length.
pub fn name(number: Int) -> Text { "p{number.zero_pad(127)}" }

// Sends the requests on one new connection, and checks the first lines that come back.
pub fn expect_reply(port: net.Port, requests: [Text], expected: [Text]) {
  socket = net.connect("127.0.0.1", port)
  var connection = listener.wrap_outgoing(socket.id(), 2m)
  connection.send("{requests.join("\n")}\n")
  for line in expected {
    received = connection.read_line(line.size + 1_000).utf8_lossy()
    if received != line { panic("expected {line}, but got {received}") }
  }
}

pub fn expect_admin_reply(port: net.Port, request: Text, expected: Text) {
  expect_reply(port, ["AUTH {token}", request], ["OK", expected])
}

// Shares the changes among many consoles, so that they share the waits for the disk.
pub fn make_changes(port: net.Port, changes: [Text]) {
  _ = tasks.map_index(console_count, console => {
    var requests: List<Text> = ["AUTH {token}"]
    for at in console..changes.size by console_count { requests.push(changes[at]) }
    expect_reply(port, requests, List.filled(requests.size, Text("OK")))
  })
}

pub fn names(from: Int, to: Int) -> List<Text> { List.filled_by(to - from, at => name(from + at)) }
