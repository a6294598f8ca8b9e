// Who may do what, on either address.
import server/scenarios { Checkpoint, count_writes_containing, send_sigterm, start, write_bytes }
import ../main { bo_token, make_changes, send, sign_in, token, with_both_addresses, with_server }

with scenarios

test "a connection that hasn't signed in can only ask what to install" {
  attempt = each(
    "APPROVE c",
    "REVOKE a",
    "REINSTATE b",
    "SUPERSEDE c a",
    "UNSUPERSEDE b a",
    "TRIAL c canary a",
    "ENDTRIAL a",
    "RELEASE a",
    "FORGET a",
    "SHOW a",
    "SHOW c",
    "TRIALS",
  )
  (greeting, word) = each(("", "not_admin"), ("AUTH {token}x\n", "bad_token"))
  with_server(() => {
    make_changes(["APPROVE a", "APPROVE b", "REVOKE b"])
    reply = write_bytes("stranger", "{greeting}{attempt}\n", 1s)
    expect reply.bytes().utf8_lossy() == "ERR {word}\n" and reply.is_closed()
    expect send("host", "ASK") == "OK 1\nINSTALL a newest"
  })
}

test "the consoles' address gives no rights without a token" {
  attempt = each("REVOKE a", "APPROVE b", "SHOW a")
  (greeting, word) = each(("", "not_admin"), ("AUTH {token}x\n", "bad_token"))
  with_both_addresses(() => {
    sign_in("first")
    expect send("first", "APPROVE a") == "OK"
    reply = write_bytes("console", "{greeting}{attempt}\n", 1s)
    expect reply.bytes().utf8_lossy() == "ERR {word}\n" and reply.is_closed()
    expect send("host", "ASK") == "OK 1\nINSTALL a newest"
  })
}

test "a wrong token closes even a connection that had signed in" {
  wrong = each("ann", "ann:{token}", Text(token[1..]), token.upper_ascii())
  with_server(() => {
    reply = write_bytes("admin", "AUTH {wrong}\nAPPROVE a\n", 1s)
    expect reply.bytes().utf8_lossy() == "ERR bad_token\n" and reply.is_closed()
    expect send("host", "ASK") == "OK 0"
  })
}

test "an administrator who was removed at a restart can't sign in, and their changes stay" {
  with_server(() => {
    make_changes(["APPROVE a"])
    start(["ADMIN_TOKENS=bo:{bo_token}"])
    expect send("second", "AUTH {token}") == "ERR bad_token"
    expect send("third", "AUTH {bo_token}") == "OK"
    expect send("third", "SHOW a") == "OK approved"
  })
}

test "a token is never sent back, logged or saved, even from a mistyped line" {
  (line, expected) = each(
    ("AUTH {token}", "OK"),
    ("AUTH {token}x", "ERR bad_token"),
    (" AUTH\t{token} \r", "OK"),
    ("AUTH {token} x", "ERR bad_token"),
    ("auth {token}", "ERR bad_request"),
    ("ASK {token},", "ERR bad_name"),
  )
  with_server(() => {
    expect send("stranger", line) == expected
    make_changes(["APPROVE a"])
    send_sigterm()
    for secret in [token, bo_token] {
      expect Checkpoint {}.places_reached(secret) == [] and count_writes_containing(secret) == 0
    }
  })
}
