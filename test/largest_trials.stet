// Fills the built server with as many trials, groups and trials' records as it takes, with the
// longest names, and then releases them all. Each trial replaces the one before it.
import net
import settings
import tasks
import ./support/built { Setup, token }
import ./support/clients { expect_admin_reply, expect_batch, make_changes, make_changes_in_order }
import ./support/long_names { name, names }

const trial_count = 1_000
const approved_count = 50_000 - trial_count - 2
const host_count = 100

fn tried(trial: Int) -> Text { name(approved_count + trial) }
fn groups() -> List<Text> { names(0, 16) }

// Between them, the trials replace every approved patch.
fn olders(trial: Int) -> List<Text> {
  previous = if trial == 0 { name(approved_count - 1) } else { tried(trial - 1) }
  [previous] + List.filled_by(99, at => name((99 * trial + at) % approved_count))
}

fn with_records(trial: Int) -> Text { "TRIAL {tried(trial)} {name(0)} {olders(trial).join(" ")}" }

fn fill(port: net.Port) {
  make_changes(port, names(0, approved_count).map(patch => "APPROVE {patch}"))
  make_changes_in_order(
    port,
    List.filled_by(trial_count, trial => "TRIAL {tried(trial)} {name(0)}"),
  )
  for group in groups() {
    make_changes(port, List.filled_by(trial_count, trial => "TRIAL {tried(trial)} {group}"))
  }

  make_changes(port, List.filled_by(trial_count, with_records))
}

fn check_limits(port: net.Port) {
  expect_admin_reply(port, "TRIAL {tried(0)} one-more", "ERR too_many_groups")
  expect_admin_reply(port, "TRIAL one-more canary", "ERR too_many_trials")
  expect_admin_reply(port, "TRIAL {tried(0)} {name(15)} {name(200)}", "ERR too_many_records")
  expect_admin_reply(port, "SUPERSEDE {tried(1)} {tried(0)}", "ERR too_many_records")
  expect_admin_reply(port, with_records(0), "OK")
}

fn check_answers(port: net.Port) {
  newest = tried(trial_count - 1)
  _ = tasks.map_index(host_count, _ => {
    expect_batch(port, ["ASKAS {name(15)}"], ["OK 1", "INSTALL {newest} newest trial"])
  })

  expect_batch(port, ["ASK"], ["OK {approved_count}"])
  expect_batch(port, ["ASKAS other"], ["OK {approved_count}"])

  listing = List.filled_by(trial_count, trial => {
    "TRIAL {tried(trial)} running {groups().join(",")} {olders(trial).join(",")}"
  })

  opening: List<Text> = ["OK", "OK {trial_count}"]
  expect_batch(port, ["AUTH {token}", "TRIALS"], opening + listing)
}

fn check_longest_question(port: net.Port) {
  longest = "ASKAS {name(15)} {names(0, 100_000).join(" ")}"
  expect_batch(port, [longest], ["OK 0"])
  expect_batch(port, ["{longest}x"], ["ERR too_long"])
  expect_batch(port, ["ASKAS canary{" a".repeat(100_001)}"], ["ERR too_long"])
}

// A trial that ends leaves room for another, and for its records. This ends with the same records.
fn check_ending(port: net.Port) {
  last = trial_count - 1
  expect_admin_reply(port, "ENDTRIAL {tried(last)}", "OK")
  expect_admin_reply(port, "TRIAL {tried(0)} {name(0)} {tried(last - 1)}", "ERR cycle")
  expect_admin_reply(port, "SUPERSEDE {name(0)} {tried(last - 1)}", "ERR cycle")
  make_changes_in_order(port, ["TRIAL one-more canary", "ENDTRIAL one-more", with_records(last)])
}

// Trials' records and ordinary ones share one limit, which doesn't stop a release.
fn check_last_record(port: net.Port) {
  expect_admin_reply(port, "UNSUPERSEDE {tried(0)} {name(0)}", "OK")
  expect_admin_reply(port, "TRIAL last canary {name(0)} {name(1)}", "ERR too_many_records")
  expect_admin_reply(port, "TRIAL last canary {name(0)}", "OK")
  expect_admin_reply(port, "SUPERSEDE {tried(0)} {name(0)}", "ERR too_many_records")
  expect_admin_reply(port, "TRIAL after-last canary", "ERR too_many_patches")
  expect_admin_reply(port, "RELEASE last", "OK")
  expect_batch(port, ["ASK"], ["OK 1", "INSTALL last newest"])
}

fn main() {
  port = settings.port("PORT") else panic("PORT isn't set")
  setup = Setup { hosts_port: port }
  server = built.start(setup)
  fill(port)
  check_limits(port)
  check_longest_question(port)

  server.kill()
  restarted = built.start(setup)
  check_answers(port)
  restarted.stop_cleanly()

  // This start loads everything from a snapshot, and searches it for cycles.
  reloaded = built.start(setup)
  check_limits(port)
  check_answers(port)
  check_ending(port)
  make_changes(port, List.filled_by(trial_count, trial => "RELEASE {tried(trial)}"))
  check_last_record(port)
  reloaded.stop_cleanly()
}
