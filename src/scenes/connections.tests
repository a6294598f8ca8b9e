// Bad lines, batches, timeouts and shutting down, on either address.
import server/scenarios { checkpoint, close, send_sigterm, set_disk_fault, wait, write_bytes }
import ../main { make_changes, send, sign_in, token, with_both_addresses, with_server }

with scenarios

test "both addresses serve the same patches" {
  with_both_addresses(() => {
    sign_in("first")
    expect send("first", "APPROVE a") == "OK"
    expect send("console", "ASK") == "OK 1\nINSTALL a newest"
    sign_in("console")
    expect send("console", "REVOKE a") == "OK"
    expect send("host", "ASK") == "OK 0"
  })
}

test "a reply doesn't wait for the changes that were sent after its request" {
  (first, expected) = each(
    ("ASK", "OK 1\nINSTALL a newest"),
    ("SHOW a", "OK approved"),
    ("REVOKE a", "OK"),
    ("REINSTATE a", "ERR not_revoked"),
    ("AUTH {token}", "OK"),
  )
  with_server(() => {
    make_changes(["APPROVE a"])
    set_disk_fault(:slow(1s))
    reply = write_bytes("admin", "{first}\nAPPROVE b\nAPPROVE c\n", 1500ms)
    expect reply.bytes().utf8_lossy() == "{expected}\n"
  })
}

// ## Bad lines

test "a bad line closes the connection, and the lines after it aren't run" {
  (line, word) = each(
    ("", "bad_request"),
    ("HELLO", "bad_request"),
    ("AUTH ", "bad_request"),
    ("APPROVE a b", "bad_request"),
    ("UNSUPERSEDE a", "bad_request"),
    ("UNSUPERSEDE a -b", "bad_name"),
    ("ASK a,b", "bad_name"),
    ("ASKAS", "bad_request"),
    ("ASKAS a/b", "bad_name"),
    ("ASKAS canary a,b", "bad_name"),
    ("TRIAL a", "bad_request"),
    ("TRIAL a b,c", "bad_name"),
    ("TRIAL a canary -b", "bad_name"),
    ("TRIALS a", "bad_request"),
    ("FORGET", "bad_request"),
    ("FORGET a b", "bad_request"),
    ("FORGET a/b", "bad_name"),
  )
  with_server(() => {
    reply = write_bytes("admin", "{line}\nAPPROVE a\n", 1s)
    expect reply.bytes().utf8_lossy() == "ERR {word}\n" and reply.is_closed()
    expect send("host", "ASK") == "OK 0"
  })
}

test "a line that isn't text closes the connection" {
  with_server(() => {
    reply = write_bytes("admin", concat(["APPROVE a", [0xff], "\nAPPROVE a\n"]), 1s)
    expect reply.bytes().utf8_lossy() == "ERR bad_request\n" and reply.is_closed()
    expect send("host", "ASK") == "OK 0"
  })
}

test "a request that's cut off isn't run" {
  with_server(() => {
    expect write_bytes("admin", "APPROVE a", 1s).bytes().is_empty()
    close("admin")
    expect send("host", "ASK") == "OK 0"
  })
}

// ## Timeouts

test "a connection is closed after five idle minutes, and each request starts that time again" {
  with_server(() => {
    for _ in 0..2 {
      expect send("host", "ASK") == "OK 0"
      expect not write_bytes("host", "", 4m + 55s).is_closed()
    }

    last_words = write_bytes("host", "", 10s)
    expect last_words.bytes().is_empty() and last_words.is_closed()
  })
}

// Sends the start of `APPROVE a` over 55 s, and is never silent for long.
fn drip_request(connection: Str) {
  for piece in ["AP", "PR", "OV", "E ", "a"] {
    reply = write_bytes(connection, piece, 11s)
    expect reply.bytes().is_empty() and not reply.is_closed()
  }
}

test "a request may take most of a minute to arrive, even after a long pause" {
  with_server(() => {
    wait(4m + 30s)
    drip_request("admin")
    expect send("admin", "") == "OK"
    expect send("host", "ASK") == "OK 1\nINSTALL a newest"
  })
}

test "a request that takes over a minute closes the connection, and isn't run" {
  with_server(() => {
    drip_request("admin")
    last_words = write_bytes("admin", "", 10s)
    expect last_words.bytes().is_empty() and last_words.is_closed()
    expect send("host", "ASK") == "OK 0"
  })
}

test "a host's request may also take most of a minute to arrive, and no longer" {
  with_server(() => {
    for host in ["quick", "slow"] {
      for piece in ["ASK ", "a ".repeat(200), "b ".repeat(5_000), "c", "\r"] {
        expect not write_bytes(host, piece, 11s).is_closed()
      }

      if host == "quick" { expect send(host, "") == "OK 0" }
    }

    last_words = write_bytes("slow", "", 10s)
    expect last_words.bytes().is_empty() and last_words.is_closed()
  })
}

test "the consoles' address has the same two timeouts" {
  (start_of_request, limit) = each(("", 5m), ("APPROVE a", 1m))
  with_both_addresses(() => {
    sign_in("console")
    expect not write_bytes("console", start_of_request, limit - 5s).is_closed()
    last_words = write_bytes("console", "", 10s)
    expect last_words.bytes().is_empty() and last_words.is_closed()
  })
}

// ## Shutting down

test "a shutdown closes an idle connection at once, and sends it nothing" {
  with_server(() => {
    expect send("host", "ASK") == "OK 0"
    since = checkpoint()
    send_sigterm()
    expect since.exit_codes() == [0]
    expect checkpoint().at - since.at < 1000

    last_words = write_bytes("host", "", 1s)
    expect last_words.bytes().is_empty() and last_words.is_closed()
  })
}

test "a shutdown finishes a console's change, though the hosts' address has nothing to wait for" {
  with_both_addresses(() => {
    sign_in("console")
    set_disk_fault(:slow(1s))
    expect write_bytes("console", "APPROVE a\n", 100ms).bytes().is_empty()
    since = checkpoint()
    send_sigterm()
    expect since.exit_codes() == [0]

    last_words = write_bytes("console", "", 1s)
    expect last_words.bytes().utf8_lossy() == "OK\n" and last_words.is_closed()
  })
}
