// These tests run the real main on a simulated network, disk and clock.
import server/scenarios { checkpoint, power_loss, send_sigterm, start, write_bytes }

with scenarios

const token = "a-token-for-the-tests"

// Starts the server, and signs in on the connection named "admin".
fn with_server(scenario: fn()) {
  scenarios.run(main, settings: ["--listen", "127.0.0.1:8090", "ADMIN_TOKENS=ann:{token}"], () => {
    sign_in("admin")
    scenario()
  })
}

fn sign_in(connection: Str) { expect send(connection, "AUTH {token}") == "OK" }

// Sends a request on the named connection, which stays open. Returns the reply without its last
// newline, or an empty text if there wasn't one.
fn send(connection: Str, request: Str) -> Text {
  write_bytes(connection, "{request}\n", 10s).bytes().utf8_lossy().trim_suffix("\n")
}

test "a host is offered the approved patches that it lacks" {
  with_server(() => {
    expect send("host", "ASK") == "OK 0"
    for name in ["a", "b", "a"] { expect send("admin", "APPROVE {name}") == "OK" }
    expect send("host", "ASK") == "OK 2\nINSTALL a newest\nINSTALL b newest"
    expect send("host", "ASK a never-heard-of a\r") == "OK 1\nINSTALL b newest"
    expect send("host", "ASK b a") == "OK 0"
  })
}

test "a revoked patch isn't offered until it's reinstated" {
  with_server(() => {
    expect send("admin", "REVOKE a") == "ERR unknown_patch"
    expect send("admin", "REINSTATE a") == "ERR unknown_patch"
    expect send("admin", "APPROVE a") == "OK"
    expect send("admin", "REINSTATE a") == "ERR not_revoked"

    for _ in 0..2 { expect send("admin", "REVOKE a") == "OK" }
    expect send("admin", "APPROVE a") == "ERR revoked"
    expect send("host", "ASK") == "OK 0"

    expect send("admin", "REINSTATE a") == "OK"
    expect send("host", "ASK") == "OK 1\nINSTALL a newest"
  })
}

test "a record that would form a cycle is refused" {
  with_server(() => {
    for request in ["SUPERSEDE b a", "SUPERSEDE c b", "SUPERSEDE c b", "APPROVE c"] {
      expect send("admin", request) == "OK"
    }

    for request in ["SUPERSEDE a c", "SUPERSEDE b c", "SUPERSEDE c c", "SUPERSEDE x x"] {
      expect send("admin", request) == "ERR cycle"
    }

    expect send("admin", "REVOKE x") == "ERR unknown_patch"
    expect send("host", "ASK") == "OK 1\nINSTALL c newest"
  })
}

test "an administrator can see what holds a patch back" {
  with_server(() => {
    expect send("admin", "SHOW a") == "ERR unknown_patch"
    for request in ["APPROVE a", "SUPERSEDE b a", "SUPERSEDE c b", "REVOKE b"] {
      expect send("admin", request) == "OK"
    }

    expect send("admin", "SHOW a") == "OK approved superseded c"
    expect send("admin", "SHOW b") == "OK revoked superseded c"
    expect send("admin", "SHOW c") == "OK pending"
    expect send("admin", "REVOKE c") == "OK"
    expect send("admin", "SHOW a") == "OK approved"
  })
}

test "a connection that hasn't signed in can only ask what to install" {
  attempt = each("APPROVE c", "REVOKE a", "REINSTATE b", "SUPERSEDE c a", "SHOW a")
  (greeting, word) = each(("", "not_admin"), ("AUTH {token}x\n", "bad_token"))
  with_server(() => {
    for request in ["APPROVE a", "APPROVE b", "REVOKE b"] { expect send("admin", request) == "OK" }
    reply = write_bytes("stranger", "{greeting}{attempt}\n", 1s)
    expect reply.bytes().utf8_lossy() == "ERR {word}\n" and reply.is_closed()
    expect send("host", "ASK") == "OK 1\nINSTALL a newest"
  })
}

test "the log says who made a change" {
  with_server(() => {
    since = checkpoint()
    expect send("admin", "APPROVE a") == "OK"
    expect since.log_lines() == [`admin ann made the change approve("a")`]
  })
}

test "a bad line closes the connection, and the lines after it aren't run" {
  (line, word) = each(
    ("", "bad_request"),
    ("HELLO", "bad_request"),
    ("APPROVE a b", "bad_request"),
    ("ASK a,b", "bad_name"),
  )
  with_server(() => {
    reply = write_bytes("admin", "{line}\nAPPROVE a\n", 1s)
    expect reply.bytes().utf8_lossy() == "ERR {word}\n" and reply.is_closed()
    expect send("host", "ASK") == "OK 0"
  })
}

test "confirmed changes survive a power failure and a shutdown" {
  with_server(() => {
    for request in ["APPROVE a", "SUPERSEDE b a", "APPROVE b", "REVOKE b"] {
      expect send("admin", request) == "OK"
    }

    power_loss()
    start([])
    expect send("second", "ASK") == "OK 1\nINSTALL a fallback b"

    send_sigterm()
    start([])
    expect send("third", "ASK") == "OK 1\nINSTALL a fallback b"
    sign_in("third")
    expect send("third", "SUPERSEDE a b") == "ERR cycle"
    expect send("third", "APPROVE b") == "ERR revoked"
  })
}

test "a shutdown doesn't wait for an idle client" {
  with_server(() => {
    expect send("host", "ASK") == "OK 0"
    since = checkpoint()
    send_sigterm()
    expect since.exit_codes() == [0]
    expect checkpoint().at - since.at < 1000
  })
}
