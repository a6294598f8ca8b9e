// Kills the built server while consoles approve patches, and looks in its log for the author of
// each one that it kept. A scene's log can't fall behind or fail, and here it does both.
import io
import net
import tasks
import ./support/built { Setup }
import ./support/clients { expect_reply, request, sign_in }

const console_count = 20

// Together, the consoles log several times what a pipe holds.
const approvals_each = 200

type AdminConsole { id: Int, author: Text, socket: net.Conn }
data Approval { author: Text, patch: Text }

fn sign_in_consoles(port: net.Port) -> List<AdminConsole> {
  var consoles = List<AdminConsole>()
  for id in 0..console_count {
    (author, token) = if id % 2 == 0 { ("ann", built.token) } else { ("bo", built.bo_token) }
    socket = net.connect("127.0.0.1", port)
    expect_reply(socket, "AUTH {token}", "OK")
    consoles.push(AdminConsole { id, author, socket })
  }

  consoles
}

// Goes on until it doesn't get OK, and returns all that it sent.
fn AdminConsole.approve_new_patches(self) -> List<Approval> {
  var sent = List<Approval>()
  for number in 0..approvals_each {
    patch = "p{@id}-{number}"
    sent.push(Approval { author: @author, patch })
    reply = request(@socket, "APPROVE {patch}") catch _ { break }
    if reply != "OK" { break }
  }

  sent
}

fn approve_at_once(consoles: [AdminConsole]) -> List<Approval> {
  tasks.map(consoles, console => console.approve_new_patches()).flat_map(sent => sent)
}

// Starts the server again, and returns how many of the approvals it kept.
fn count_kept(folder: Text, sent: [Approval], log: [u8]) -> Int {
  lines = Set.of(log.utf8_lossy().lines().map(line => Text(line)))
  server = built.start(Setup { folder })
  console = sign_in(server.hosts_port)
  kept = sent.filter(approval => request(console, "SHOW {approval.patch}") != "ERR unknown_patch")
  for approval in kept {
    line = "admin {approval.author} asked for the change approve(\"{approval.patch}\")"
    if not lines.has(line) {
      panic("{approval.patch} was kept in {folder}, with no author")
    }
  }

  kept.size
}

fn check_log_in_a_file() {
  server = built.start(Setup { folder: "file", log: :file("file.log", :truncate) })
  consoles = sign_in_consoles(server.hosts_port)
  watcher = sign_in(server.hosts_port)
  (sent, _) = tasks.all(
    () => approve_at_once(consoles),
    () => {
      while request(watcher, "SHOW p0-50") != "OK approved" {}
      server.kill()
    },
  )
  if count_kept("file", sent, io.read("file.log")) <= 50 { panic("approvals were lost") }
}

fn check_log_that_nobody_reads() {
  server = built.start(Setup { folder: "unread", log: :pipe })
  sent = approve_at_once(sign_in_consoles(server.hosts_port))

  // Hosts don't wait for the log.
  if not request(net.connect("127.0.0.1", server.hosts_port), "ASK").starts_with("OK ") {
    panic("a host got no answer")
  }

  server.kill()
  var log = List<u8>()
  while Net.read(server.log_pipe(), edit log, 1 << 16) is :ok(_) {}
  if count_kept("unread", sent, log) == 0 { panic("nothing was approved") }
}

// However the log fails, nothing changes without it, and the console is told so.
fn expect_no_changes(port: net.Port) {
  console = sign_in(port)
  expect_reply(console, "APPROVE unlogged", "ERR try_later")
  expect_reply(console, "SHOW unlogged", "ERR unknown_patch")
}

fn check_log_on_a_full_disk() {
  server = built.start(Setup { folder: "full", log: :file("/dev/full", :append) })
  expect_no_changes(server.hosts_port)
}

fn check_log_whose_reader_is_gone() {
  server = built.start(Setup { folder: "gone", log: :pipe })
  _ = server.log_pipe().into_owner()
  expect_no_changes(server.hosts_port)
}

fn check_log_that_catches_up() {
  server = built.start(Setup { folder: "slow", log: :pipe })
  consoles = sign_in_consoles(server.hosts_port)
  _ = approve_at_once(consoles)
  expect_no_changes(server.hosts_port)

  var log = List<u8>()
  (_, sent) = tasks.all(
    () => while Net.read(server.log_pipe(), edit log, 1 << 16) is :ok(_) {},
    () => {
      approvals = approve_at_once(consoles)
      server.kill()
      approvals
    },
  )
  if count_kept("slow", sent, log) != console_count * approvals_each { panic("some were refused") }
}

fn main() {
  check_log_in_a_file()
  check_log_on_a_full_disk()
  check_log_whose_reader_is_gone()
  check_log_that_nobody_reads()
  check_log_that_catches_up()
}
