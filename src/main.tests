// A scene is a test that runs the real main on a simulated network, disk and clock. This file has
// their helpers, and those about starting. The rest are in scenes/, which has a file for each
// subject.
import server/scenarios {
  Checkpoint, checkpoint, close, connect_to, kill, run_command, send_sigterm, start, write_bytes,
}

with scenarios

pub const token = "a-token-for-the-tests"
pub const bo_token = "another-administrator's"

// Starts the server, and signs in on the connection named "admin".
pub fn with_server(settings: [Str] = [], files: [(Str, [u8])] = [], scenario: fn()) {
  tokens = "ADMIN_TOKENS=ann:{token},bo:{bo_token}"
  usual: List<Str> = ["--listen", "127.0.0.1:8090", tokens]
  scenarios.run(main, settings: usual + settings, files: files, () => {
    sign_in("admin")
    scenario()
  })
}

pub const both_addresses: List<Text> = [
  "--listen", "127.0.0.1:8090", "--admin-listen", "127.0.0.1:9000",
]

// The connection named "console" goes to the second address, and hasn't signed in.
pub fn with_both_addresses(scenario: fn()) {
  with_server(() => {
    start(both_addresses)
    connect_to("console", 9000)
    scenario()
  })
}

pub fn sign_in(connection: Str) { expect send(connection, "AUTH {token}") == "OK" }

// Sends a request on the named connection, which stays open. Returns the reply without its last
// newline, or an empty text if there wasn't one.
pub fn send(connection: Str, request: Str) -> Text {
  write_bytes(connection, "{request}\n", 10s).bytes().utf8_lossy().trim_suffix("\n")
}

// Each has to get OK.
pub fn make_changes(requests: [Str]) {
  for request in requests { expect send("admin", request) == "OK" }
}

// Each pair is a request and the reply that it has to get.
pub fn expect_replies(connection: Str, exchanges: [(Str, Str)]) {
  for (request, reply) in exchanges { expect send(connection, request) == reply }
}

// Runs `check` three times: now, after a kill, when the server runs its saved changes again, and
// after a clean stop, when it loads a snapshot. "admin" is signed in each time.
pub fn now_and_after_restarts(check: fn()) {
  check()
  for is_killed in [true, false] {
    if is_killed { kill() } else { send_sigterm() }
    start([])
    close("admin")
    sign_in("admin")
    check()
  }
}

// ## Starting

test "the server prints each address that it listens on, the hosts' first" {
  with_server(() => {
    expect Checkpoint {}.output() == "listening on 127.0.0.1:8090\n"
    since = checkpoint()
    start(both_addresses)
    expect since.output()
      == "listening on 127.0.0.1:8090\nlistening for consoles on 127.0.0.1:9000\n"
  })
}

fn expect_to_sign_in_with(secret: Str) {
  scenarios.run(main, settings: ["--listen", "127.0.0.1:8090", "ADMIN_TOKENS=ann:{secret}"], () => {
    expect send("admin", "AUTH {secret}") == "OK"
    make_changes(["APPROVE a"])
  })
}

test "a token may be a phrase with spaces in it" {
  expect_to_sign_in_with("correct horse  battery staple")
}

// In this form, the server refuses a token of over 16,384 bytes, or one with a comma, a quote, a
// control character, or a space at an end.
test "any token that ADMIN_TOKENS can hold signs in" (words: [Text; 3]) {
  var middle = ""
  for letter in words.join(" ").chars {
    if letter is not ',' | '"' and not letter.is_unsafe_to_print() { middle.push_char(letter) }
  }

  expect_to_sign_in_with("a{middle.first_bytes(16_382)}z")
}

test "the server doesn't start without usable ADMIN_TOKENS" {
  settings: List<Str> = each([], ["ADMIN_TOKENS="], ["ADMIN_TOKENS=ann:"], ["ADMIN_TOKENS=ann"])
  scenarios.run(main, autostart: false, settings: settings, () => {
    ended = run_command("--listen 127.0.0.1:8090")
    expect ended.exit_code == 2 and ended.stdout == "" and ended.stderr.contains("ADMIN_TOKENS")
  })
}
