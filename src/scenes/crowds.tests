// More hosts than the engine can answer at once, some of which give up.
import tasks
import server/scenarios { checkpoint, close, send_sigterm, set_disk_fault, start, write_bytes }
import ../main { both_addresses, send, sign_in, with_both_addresses, with_server }

with scenarios

// Work takes no time in a scene, so here a slow save is what keeps the hosts' questions waiting.
test "a revocation goes ahead of a crowd of hosts that are waiting for answers" {
  request = each("ASK b\n", "ASKAS canary b\n")
  hosts = List.filled_by(100, number => "host-{number}")
  with_both_addresses(() => {
    sign_in("first")
    sign_in("console")
    expect send("first", "APPROVE a") == "OK"
    set_disk_fault(:slow(2s))
    _ = write_bytes("first", "APPROVE b\n", 100ms)
    _ = tasks.map(hosts, host => write_bytes(host, request, 100ms))
    expect send("console", "REVOKE a") == "OK"

    answers = tasks.map(hosts, host => write_bytes(host, "", 10s).bytes().utf8_lossy())
    expect answers.all(answer => answer is "OK 0\n" | "OK 1\nINSTALL a newest\n")
    expect answers.count(answer => answer != "OK 0\n") <= 32
  })
}

// A console makes a slow change every second for a minute, and each holds up the hosts' answers.
fn keep_the_engine_busy() {
  sign_in("first")
  set_disk_fault(:slow(1s))
  _ = write_bytes("first", "APPROVE a\n".repeat(60), 100ms)
}

fn give_up(count: Int) {
  _ = tasks.map_index(count, number => {
    _ = write_bytes("gone-{number}", "ASK a\n", 100ms)
    close("gone-{number}")
  })
}

test "a host is answered in time, though 400 before it have given up" {
  with_both_addresses(() => {
    keep_the_engine_busy()
    give_up(400)
    expect send("host", "ASK a") == "OK 0"
  })
}

// Hangs up whenever its patience runs out, and asks again at once.
fn is_answered_by(deadline: MonotonicTime, host: Str, patience: Duration) -> Bool {
  while Clock.monotonic() < deadline {
    reply = write_bytes(host, "ASK a\n", patience)
    close(host)
    if reply.bytes().utf8_lossy() == "OK 0\n" { return true }
  }

  false
}

// The engine can answer these hosts three times over while it's busy.
test "however soon hosts give up and ask again, they're all answered" {
  patience = each(3s, 5s)
  has_two_addresses = each(true, false)
  with_server(() => {
    if has_two_addresses { start(both_addresses) }
    keep_the_engine_busy()
    deadline = Clock.monotonic() + 40s
    expect tasks
      .map_index(400, number => is_answered_by(deadline, "host-{number}", patience))
      .all(is_answered => is_answered)
  })
}

test "a host that waits is answered, though others keep coming after it" {
  with_both_addresses(() => {
    keep_the_engine_busy()
    give_up(50)
    expect write_bytes("patient", "ASK a\n", 100ms).bytes().is_empty()
    _ = tasks.map_index(100, number => write_bytes("eager-{number}", "ASK a\n".repeat(60), 100ms))
    expect write_bytes("patient", "", 10s).bytes().utf8_lossy() == "OK 0\n"
  })
}

test "the log doesn't grow with the number of hosts that go unanswered" {
  with_both_addresses(() => {
    keep_the_engine_busy()
    give_up(400)
    since = checkpoint()
    send_sigterm()
    expect since.log_lines().count(line => not line.contains("admin ann")) < 40
  })
}
