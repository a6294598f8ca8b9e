// Runs the built server for the scripts that fill it to its limits.
import exec
import net
import tasks
import server/listener

const console_count = 100
pub const token: Literal = "a-token-for-the-script"

// Returns a name of the greatest length.
pub fn name(number: Int) -> Text { "p{number.zero_pad(127)}" }

pub fn start_server(port: net.Port) -> exec.Child {
  program = Env.get("PROGRAM") else panic("PROGRAM isn't set")
  command = exec.any_program(program, ["--listen", "127.0.0.1:{port}"])
  tokens = exec.EnvVar { name: "ADMIN_TOKENS", value: "ann:{token}" }
  :started(server) = exec.start(command, exec.Start { output: :pipe, settings: [tokens] })
    else panic("the server didn't start")
  if Exec.stream(server, :output)?.next() is none { panic("the server didn't start") }
  server
}

pub fn stop_cleanly(take server: exec.Child) {
  if exec.stop(server, :term, 30s) is not :exited(0) { panic("the server didn't stop cleanly") }
}

// Sends the requests on one new connection, and checks the first lines that come back.
pub fn expect_reply(port: net.Port, requests: [Text], expected: [Text]) {
  socket = net.connect("127.0.0.1", port)
  var connection = listener.wrap_outgoing(socket.id(), 2m)
  connection.send("{requests.join("\n")}\n")
  for line in expected {
    received = connection.read_line(line.size + 1_000).utf8_lossy()
    if received != line { panic("expected {line}, but got {received}") }
  }
}

pub fn expect_admin_reply(port: net.Port, request: Text, expected: Text) {
  expect_reply(port, ["AUTH {token}", request], ["OK", expected])
}

// Shares the changes among many consoles, so that they share the waits for the disk.
pub fn make_changes(port: net.Port, changes: [Text]) {
  _ = tasks.map_index(console_count, console => {
    var requests: List<Text> = ["AUTH {token}"]
    for at in console..changes.size by console_count { requests.push(changes[at]) }
    expect_reply(port, requests, List.filled(requests.size, Text("OK")))
  })
}

pub fn names(from: Int, to: Int) -> List<Text> { List.filled_by(to - from, at => name(from + at)) }
