// Fills the built server with patches and records, with the longest names, and forgets the patches
// that the most records name. The newer half of the patches replace "upper", which replaces
// "lower", which replaces the older half. "side" is between the two halves too.
import net
import settings
import ./support/built { Setup }
import ./support/clients { expect_admin_reply, expect_batch, make_changes }
import ./support/long_names { name, names }

const half = 24_998
const forgotten_count = 1_000

fn older_half() -> List<Text> { names(0, half) }
fn newer_half() -> List<Text> { names(half, 2 * half) }

fn fill(port: net.Port) {
  make_changes(port, (older_half() + newer_half()).map(patch => "APPROVE {patch}"))
  for hub in ["upper", "side"] {
    make_changes(port, newer_half().map(newer => "SUPERSEDE {newer} {hub}"))
  }

  // A trial is the quickest way to make many records.
  olders = older_half()
  for hub in ["lower", "side"] {
    make_changes(
      port,
      olders.chunks(100).map(some_olders => "TRIAL {hub} web {some_olders.join(" ")}"),
    )
    expect_admin_reply(port, "RELEASE {hub}", "OK")
  }

  make_changes(
    port,
    ["SUPERSEDE upper lower"] + names(0, 7).map(older => "TRIAL tried web {older}"),
  )
}

// A forgotten patch leaves room for just one more, and for as many records as named it.
fn check_freed_places(port: net.Port) {
  expect_admin_reply(port, "APPROVE new-1", "ERR too_many_patches")
  expect_admin_reply(port, "SUPERSEDE side lower", "ERR too_many_records")
  expect_admin_reply(port, "FORGET {name(0)}", "OK")
  expect_admin_reply(port, "APPROVE new-1", "OK")
  expect_admin_reply(port, "APPROVE new-2", "ERR too_many_patches")
  make_changes(port, ["SUPERSEDE side new-1", "SUPERSEDE lower new-1", "TRIAL tried web new-1"])
  expect_admin_reply(port, "SUPERSEDE side lower", "ERR too_many_records")
}

fn check_answers(port: net.Port) {
  expect_batch(port, ["ASK"], ["OK 1"])
  expect_batch(port, ["ASK {newer_half().join(" ")}"], ["OK 0"])
  expect_admin_reply(port, "SHOW lower", "ERR unknown_patch")
  expect_admin_reply(port, "SHOW {name(forgotten_count - 1)}", "ERR unknown_patch")
  expect_admin_reply(port, "UNSUPERSEDE upper {name(half - 1)}", "OK")
  expect_admin_reply(port, "SUPERSEDE upper {name(half - 1)}", "OK")
}

fn main() {
  port = settings.port("PORT") else panic("PORT isn't set")
  setup = Setup { hosts_port: port }
  server = built.start(setup)
  fill(port)
  check_freed_places(port)
  expect_admin_reply(port, "FORGET {name(half)}", "ERR holds_back")

  // The first moves half of the patches under "upper". The second would take 600 million records.
  expect_admin_reply(port, "FORGET lower", "OK")
  expect_admin_reply(port, "FORGET upper", "ERR too_many_records")
  make_changes(port, names(1, forgotten_count).map(patch => "FORGET {patch}"))

  server.kill()
  restarted = built.start(setup)
  check_answers(port)
  restarted.stop_cleanly()

  reloaded = built.start(setup)
  check_answers(port)
  reloaded.stop_cleanly()
}
