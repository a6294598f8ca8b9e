// Fills the built server to its limits, with the longest names, and checks its answers before and
// after it's killed or stopped. Half of the patches form one deep chain, and the rest stand alone.
import net
import settings
import tasks
import server/listener
import ./support/built { Setup, token }
import ./support/clients { expect_admin_reply, expect_batch, make_changes, read_answer }
import ./support/long_names { name, names }

const patch_count = 50_000
const record_count = 100_000
const chain_size = 25_010
const host_count = 100
const batch_size = 90_000

// A console sends 12 MB of requests before it reads a reply, which is more than the sockets hold.
fn check_long_batch(port: net.Port) {
  expect_admin_reply(port, "SUPERSEDE {name(1)} {name(0)}", "OK")
  requests: List<Text> = ["AUTH {token}"] + List.filled(batch_size, "SHOW {name(0)}")
  replies: List<Text> = ["OK"] + List.filled(batch_size, "OK pending superseded {name(1)}")
  expect_batch(port, requests, replies)
}

// So does a host, and its first answers are more than they hold.
fn check_hosts_batch(port: net.Port) {
  socket = net.connect("127.0.0.1", port)
  var connection = listener.wrap_outgoing(socket.id(), 2m)
  connection.send("{"ASK\n".repeat(5)}{ask_with(0, batch_size)}\n")
  for count in List.filled(5, 1 + patch_count - chain_size) + [0] {
    if not read_answer(edit connection, count) { panic("a host got try_later") }
  }
}

fn fill(port: net.Port) {
  make_changes(port, List.filled_by(patch_count, number => "APPROVE {name(number)}"))

  // The oldest patch has just one replacement, so there's only one that its fallback can name.
  var records: List<Text> = ["SUPERSEDE {name(1)} {name(0)}"]
  for distance in 1..=4 {
    for newer in distance + 1..chain_size {
      records.push("SUPERSEDE {name(newer)} {name(newer - distance)}")
    }
  }

  make_changes(port, records[..record_count])
}

fn check_limits(port: net.Port) {
  expect_admin_reply(port, "APPROVE one-more", "ERR too_many_patches")
  expect_admin_reply(port, "SUPERSEDE {name(9)} {name(0)}", "ERR too_many_records")
  expect_admin_reply(port, "SUPERSEDE {name(0)} {name(9)}", "ERR too_many_records")
  expect_admin_reply(port, "SUPERSEDE {name(0)} {name(0)}", "ERR cycle")
  expect_admin_reply(port, "SUPERSEDE {name(1)} {name(0)}", "OK")
  expect_batch(port, ["ASK{" a".repeat(2 * patch_count + 1)}"], ["ERR too_long"])
  expect_batch(port, ["{ask_with(0, 2 * patch_count)}x"], ["ERR too_long"])
}

// A removed record leaves room for just one more. It ends with the records that it began with.
fn check_removal(port: net.Port) {
  (first, other) = ("{name(1)} {name(0)}", "{name(9)} {name(0)}")
  expect_admin_reply(port, "UNSUPERSEDE {first}", "OK")
  expect_admin_reply(port, "SHOW {name(0)}", "OK approved")
  expect_admin_reply(port, "SUPERSEDE {other}", "OK")
  expect_admin_reply(port, "SUPERSEDE {first}", "ERR too_many_records")
  expect_admin_reply(port, "UNSUPERSEDE {other}", "OK")
  expect_admin_reply(port, "SUPERSEDE {first}", "OK")
}

fn ask_with(from: Int, to: Int) -> Text { "ASK {names(from, to).join(" ")}" }

// `offer` is what the deep chain should offer.
fn check_answers(port: net.Port, offer: Text) {
  expect_batch(port, [ask_with(0, 2 * patch_count)], ["OK 0"])
  expect_batch(port, [ask_with(chain_size, patch_count)], ["OK 1", offer])
  _ = tasks.map_index(host_count, _ => {
    expect_batch(port, ["ASK"], ["OK {1 + patch_count - chain_size}"])
  })
}

fn main() {
  port = settings.port("PORT") else panic("PORT isn't set")
  setup = Setup { hosts_port: port }
  server = built.start(setup)
  check_long_batch(port)
  fill(port)
  check_hosts_batch(port)
  check_removal(port)
  check_limits(port)
  check_answers(port, "INSTALL {name(chain_size - 1)} newest")

  // Only the chain's two ends are left, and the newest still holds back the oldest.
  make_changes(port, List.filled_by(chain_size - 2, at => "REVOKE {name(at + 1)}"))
  expect_admin_reply(port, "SHOW {name(0)}", "OK approved superseded {name(chain_size - 1)}")
  expect_admin_reply(port, "REVOKE {name(chain_size - 1)}", "OK")

  server.kill()
  restarted = built.start(setup)
  check_answers(port, "INSTALL {name(0)} fallback {name(1)}")
  restarted.stop_cleanly()

  // This start loads everything from a snapshot, and tests its chains.
  reloaded = built.start(setup)
  check_limits(port)
  check_answers(port, "INSTALL {name(0)} fallback {name(1)}")
  reloaded.stop_cleanly()
}
