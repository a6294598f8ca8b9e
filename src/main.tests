// These tests run the real main on a simulated network, disk and clock.
import codec
import concurrency_check { Call, Timing }
import tasks
import server/scenarios {
  Checkpoint, checkpoint, close, connect_to, count_writes_containing, kill, power_loss, run_command,
  send_sigterm, set_disk_fault, start, wait, write_bytes, write_bytes_until,
}
import ./model { Label, Model, Step }

with scenarios

pub const token = "a-token-for-the-tests"
pub const bo_token = "another-administrator's"

// Starts the server, and signs in on the connection named "admin".
pub fn with_server(scenario: fn()) {
  tokens = "ADMIN_TOKENS=ann:{token},bo:{bo_token}"
  scenarios.run(main, settings: ["--listen", "127.0.0.1:8090", tokens], () => {
    sign_in("admin")
    scenario()
  })
}

pub fn sign_in(connection: Str) { expect send(connection, "AUTH {token}") == "OK" }

// Sends a request on the named connection, which stays open. Returns the reply without its last
// newline, or an empty text if there wasn't one.
pub fn send(connection: Str, request: Str) -> Text {
  write_bytes(connection, "{request}\n", 10s).bytes().utf8_lossy().trim_suffix("\n")
}

// Each has to get OK.
pub fn make_changes(requests: [Str]) {
  for request in requests { expect send("admin", request) == "OK" }
}

// Each pair is a request and the reply that it has to get.
pub fn expect_replies(connection: Str, exchanges: [(Str, Str)]) {
  for (request, reply) in exchanges { expect send(connection, request) == reply }
}

// Runs `check` three times: now, after a kill, when the server runs its saved changes again, and
// after a clean stop, when it loads a snapshot. "admin" is signed in each time.
pub fn now_and_after_restarts(check: fn()) {
  check()
  for is_killed in [true, false] {
    if is_killed { kill() } else { send_sigterm() }
    start([])
    close("admin")
    sign_in("admin")
    check()
  }
}

fn expect_to_sign_in_with(secret: Str) {
  scenarios.run(main, settings: ["--listen", "127.0.0.1:8090", "ADMIN_TOKENS=ann:{secret}"], () => {
    expect send("admin", "AUTH {secret}") == "OK"
    make_changes(["APPROVE a"])
  })
}

test "a token may be a phrase with spaces in it" {
  expect_to_sign_in_with("correct horse  battery staple")
}

// In this form, the server refuses a token of over 16,384 bytes, or one with a comma, a quote, a
// control character, or a space at an end.
test "any token that ADMIN_TOKENS can hold signs in" (words: [Text; 3]) {
  var middle = ""
  for letter in words.join(" ").chars {
    if letter is not ',' | '"' and not letter.is_unsafe_to_print() { middle.push_char(letter) }
  }

  expect_to_sign_in_with("a{middle.first_bytes(16_382)}z")
}

test "the server doesn't start without usable ADMIN_TOKENS" {
  settings: List<Str> = each([], ["ADMIN_TOKENS="], ["ADMIN_TOKENS=ann:"], ["ADMIN_TOKENS=ann"])
  scenarios.run(main, autostart: false, settings: settings, () => {
    ended = run_command("--listen 127.0.0.1:8090")
    expect ended.exit_code == 2 and ended.stdout == "" and ended.stderr.contains("ADMIN_TOKENS")
  })
}

test "confirmed changes survive a power failure and a shutdown" {
  with_server(() => {
    make_changes(["APPROVE a", "SUPERSEDE b a", "APPROVE b", "REVOKE b"])
    power_loss()
    start([])
    expect send("second", "ASK") == "OK 1\nINSTALL a fallback b"

    send_sigterm()
    start([])
    expect send("third", "ASK") == "OK 1\nINSTALL a fallback b"
    sign_in("third")
    expect send("third", "SUPERSEDE a b") == "ERR cycle"
    expect send("third", "APPROVE b") == "ERR revoked"
  })
}

// What the server left at a clean stop before it had UNSUPERSEDE. `a`, `b` and `c` were approved,
// `a` was recorded as replacing `b` and `c` as replacing `a`, and `c` was revoked.
const earlier_snapshot: Text =
  "CgoKCgoKCgoKCgoKCgoKCgoKCgoKCgoKCgoKCgoKCgoKCgoKCgoKCgoKCgoKCgoxOTU0MjUzOTEgIzIgMTQ3Cgo1"
    + "Mjc1NjY1OTkgMCBTg6ZFv46kqGZBYQBBYgFBYwJiogIdDjDxAAIBAEMBAQGjAt8wpM1BYcB0oEFiwHSgQWPAErIK"
    + "CjIxODQyMTM0OTYgMSAK"

// As `with_server`, but it starts on earlier data. One of the two files is in use at a time, and
// `encoded` is that one in base64.
fn with_saved_data(file_number: Int, encoded: Str, scenario: fn()) {
  saved = codec.from_base64(encoded) else panic("that isn't base64")
  scenarios.run(
    main,
    settings: ["--listen", "127.0.0.1:8090", "ADMIN_TOKENS=ann:{token}", "DATA_NEW_RULES=1"],
    files: [
      ("data/state_machine.{1 - file_number}", "\n{"-".repeat(62)}\n".bytes),
      ("data/state_machine.{file_number}", saved[..]),
    ],
    () => {
      sign_in("admin")
      scenario()
    },
  )
}

test "data that an earlier server saved still opens, and its records can be removed" {
  with_saved_data(1, earlier_snapshot, () => {
    expect send("host", "ASK") == "OK 1\nINSTALL a fallback c"
    make_changes(["UNSUPERSEDE a b"])
    expect send("host", "ASK") == "OK 2\nINSTALL a fallback c\nINSTALL b newest"
  })
}

test "each data folder has a catalog of its own" {
  with_server(() => {
    make_changes(["APPROVE a"])
    start(["--listen", "127.0.0.1:8090", "--data", "other"])
    expect send("second", "ASK") == "OK 0"
    start(["--listen", "127.0.0.1:8090", "--data", "data"])
    expect send("third", "ASK") == "OK 1\nINSTALL a newest"
  })
}

test "with DATA_THERE=1, the server starts only on a folder that has its data" {
  with_server(() => {
    make_changes(["APPROVE a"])
    send_sigterm()
    ended = run_command("DATA_THERE=1 --listen 127.0.0.1:8090 --data empty")
    expect ended.exit_code == 2 and ended.stdout == "" and ended.stderr.contains("DATA_THERE")

    start(["DATA_THERE=1", "--listen", "127.0.0.1:8090", "--data", "data"])
    expect send("host", "ASK") == "OK 1\nINSTALL a newest"
  })
}

test "on a full disk, a change is refused and hosts still get answers" {
  with_server(() => {
    make_changes(["APPROVE a"])
    set_disk_fault(:full)
    expect send("admin", "REVOKE a") == "ERR try_later"
    expect send("host", "ASK") == "OK 1\nINSTALL a newest"

    set_disk_fault(:ok)
    make_changes(["REVOKE a"])
    expect send("host", "ASK") == "OK 0"
  })
}

// ## Reinstating

// What the server left at a clean stop before it had FORGET. `a` was approved, `b` and `c` were
// pending, and `d` and `e` were on trial. All five were revoked, and then `c` was reinstated.
const snapshot_before_forget: Text =
  "CgoKCgoKCgoKCgoKCgoKCgoKCgoKCgoKCgoKCgoKCgoKCgoKCgoKCgoKCgoKCjM5Nzk4ODA4NTIgIzIgMTkxCgox"
    + "NTA1MzUwMjY1IDAgU4U9FaZFv46kqMrwZANhQ3dlYgRhQ3dlYmpBYQBBYgFBYwJBZANBZQRiogIdDjDxAAEAAkUA"
    + "AAADBKUC3zCkzUFhwBKyQWLAErJBY8B0oEFkwBKyQWXAErKhAh0OMPEAAwoKMjE4NDIxMzQ5NiAxIAo="

// What it left at a kill after the same changes, which a start has to run again.
const log_before_forget: Text =
  "CjIxODQyMTM0OTYgMSAKCjkwODQ0Nzk1NSAxNSBThT0VpkW/jqSoyvBgYGJgQGBgCgoxMjg5MzU3NzQ0IDQ5IFRi"
    + "dWlsZIAZyiZG6tDvCgozMTU2MzQ2NjQzIDQ5IEPBKvRBYQoKMTY4MjQ2NzQ1MCAxMDEgQ8LHIkFiQWEKCjI0NDA5"
    + "NDk0ODYgMTI2IEPCxyJBY0FhCgozMDI2NTA2NzQ4IDE1MSBDw6REQWRDd2ViYUFhCgoxNDU5MDIyMjg2IDE4MSBD"
    + "w6REQWVDd2ViYAoKMTQzOTI3MzgxNSAyMDkgQ8E1lkFhCgozMzI2NzM0MTM3IDIzMiBDwTWWQWIKCjQyNDcwODk1"
    + "MTYgMjU1IEPBNZZBYwoKMzY2NTE3MTk0MyAyNzggQ8Hb00FjCgozOTE0NzI1NDI4IDMwMSBDwTWWQWQKCjI2NjAx"
    + "MzAzMzIgMzI0IEPBNZZBZQo="

test "a patch that an earlier server revoked is reinstated as that server would have" {
  (file_number, encoded) = each((1, snapshot_before_forget), (0, log_before_forget))
  with_saved_data(file_number, encoded, () => {
    make_changes(["REVOKE b", "ENDTRIAL e"])
    for name in ["a", "b", "d", "e"] { make_changes(["REINSTATE {name}"]) }
    expect_replies("admin", [
      ("SHOW a", "OK approved superseded c"),
      ("SHOW b", "OK approved"),
      ("SHOW c", "OK approved"),
      ("SHOW d", "OK trial"),
      ("SHOW e", "OK approved"),
    ])

    // A new revocation goes by the new rule.
    make_changes(["REVOKE d", "ENDTRIAL d", "REINSTATE d"])
    expect send("admin", "SHOW d") == "OK pending"
  })
}

// ## Forgetting

// What the server left at a kill before it had `holds_back`. `a` and `b` were approved, `b`
// replaced `a` and was forgotten, and then `c` was approved and replaced `a`.
const log_before_holds_back: Text =
  "CjIxODQyMTM0OTYgMSAKCjkwODQ0Nzk1NSAxNSBThT0VpkW/jqSoyvBgYGJgQGBgCgozNzE0NTAwOTgwIDQ5IFRi"
    + "dWlsZC0ef8NBw7vjCgozMTU2MzQ2NjQzIDQ5IEPBKvRBYQoKODY5OTgxNjIyIDEwMSBDwSr0QWIKCjM2OTE0NzU2"
    + "MzQgMTIzIEPCxyJBYkFhCgoyMTA1MTc0MzY0IDE0OCBDwUAZQWIKCjExNDM5NzM1OSAxNzEgQ8Eq9EFjCgoxNzYy"
    + "MDYxMjM0IDE5MyBDwsciQWNBYQo="

test "a patch that an earlier server forgot stays forgotten, though it would now be refused" {
  with_saved_data(0, log_before_holds_back, () => {
    expect_replies("admin", [
      ("SHOW b", "ERR unknown_patch"),
      ("ASK", "OK 1\nINSTALL c newest"),
      ("FORGET c", "ERR holds_back"),
    ])
  })
}

// ## The consoles' own address

pub const both_addresses: List<Text> = [
  "--listen", "127.0.0.1:8090", "--admin-listen", "127.0.0.1:9000",
]

// The connection named "console" goes to the second address, and hasn't signed in.
pub fn with_both_addresses(scenario: fn()) {
  with_server(() => {
    start(both_addresses)
    connect_to("console", 9000)
    scenario()
  })
}

test "the server prints each address that it listens on, the hosts' first" {
  with_server(() => {
    expect Checkpoint {}.output() == "listening on 127.0.0.1:8090\n"
    since = checkpoint()
    start(both_addresses)
    expect since.output()
      == "listening on 127.0.0.1:8090\nlistening for consoles on 127.0.0.1:9000\n"
  })
}

// Work takes no time in a scene, so here a slow save is what keeps the hosts' questions waiting.
test "a revocation goes ahead of a crowd of hosts that are waiting for answers" {
  request = each("ASK b\n", "ASKAS canary b\n")
  hosts = List.filled_by(100, number => "host-{number}")
  with_both_addresses(() => {
    sign_in("first")
    sign_in("console")
    expect send("first", "APPROVE a") == "OK"
    set_disk_fault(:slow(2s))
    _ = write_bytes("first", "APPROVE b\n", 100ms)
    _ = tasks.map(hosts, host => write_bytes(host, request, 100ms))
    expect send("console", "REVOKE a") == "OK"

    answers = tasks.map(hosts, host => write_bytes(host, "", 10s).bytes().utf8_lossy())
    expect answers.all(answer => answer is "OK 0\n" | "OK 1\nINSTALL a newest\n")
    expect answers.count(answer => answer != "OK 0\n") <= 32
  })
}

// ## Hosts that give up

// A console makes a slow change every second for a minute, and each holds up the hosts' answers.
fn keep_the_engine_busy() {
  sign_in("first")
  set_disk_fault(:slow(1s))
  _ = write_bytes("first", "APPROVE a\n".repeat(60), 100ms)
}

fn give_up(count: Int) {
  _ = tasks.map_index(count, number => {
    _ = write_bytes("gone-{number}", "ASK a\n", 100ms)
    close("gone-{number}")
  })
}

test "a host is answered in time, though 400 before it have given up" {
  with_both_addresses(() => {
    keep_the_engine_busy()
    give_up(400)
    expect send("host", "ASK a") == "OK 0"
  })
}

// Hangs up whenever its patience runs out, and asks again at once.
fn is_answered_by(deadline: MonotonicTime, host: Str, patience: Duration) -> Bool {
  while Clock.monotonic() < deadline {
    reply = write_bytes(host, "ASK a\n", patience)
    close(host)
    if reply.bytes().utf8_lossy() == "OK 0\n" { return true }
  }

  false
}

// The engine can answer these hosts three times over while it's busy.
test "however soon hosts give up and ask again, they're all answered" {
  patience = each(3s, 5s)
  has_two_addresses = each(true, false)
  with_server(() => {
    if has_two_addresses { start(both_addresses) }
    keep_the_engine_busy()
    deadline = Clock.monotonic() + 40s
    expect tasks
      .map_index(400, number => is_answered_by(deadline, "host-{number}", patience))
      .all(is_answered => is_answered)
  })
}

test "a host that waits is answered, though others keep coming after it" {
  with_both_addresses(() => {
    keep_the_engine_busy()
    give_up(50)
    expect write_bytes("patient", "ASK a\n", 100ms).bytes().is_empty()
    _ = tasks.map_index(100, number => write_bytes("eager-{number}", "ASK a\n".repeat(60), 100ms))
    expect write_bytes("patient", "", 10s).bytes().utf8_lossy() == "OK 0\n"
  })
}

test "the log doesn't grow with the number of hosts that go unanswered" {
  with_both_addresses(() => {
    keep_the_engine_busy()
    give_up(400)
    since = checkpoint()
    send_sigterm()
    expect since.log_lines().count(line => not line.contains("admin ann")) < 40
  })
}

// ## Hosts and consoles at once

// Returns the step's reply, or none if the client can't tell what happened. A fault may have closed
// the connection, so a change signs in again in the same write.
fn take_step(connection: Str, step: Step) -> Text? {
  (greeting, welcome) = if step is :ask(_) | :ask_as(_, _) {
    ("", "")
  } else {
    ("AUTH {token}\n", "OK\n")
  }

  // A scene can't go on once a fault has canceled one of its own waits.
  received = tasks.uncanceled(
    forever,
    () => write_bytes_until(
      connection,
      "{greeting}{step.request()}\n",
      10s,
      so_far => so_far.bytes().size > welcome.size,
    ),
  )
  reply = received.bytes().utf8_lossy().trim_prefix(welcome).trim_suffix("\n")
  if reply is "" | "ERR maybe_saved" { none } else { reply }
}

// Takes the steps in turn, and records when each ran and what it got.
fn take_steps(connection: Str, steps: [Step]) -> List<Call<Step, Text>> {
  pace = Timing { gaps: [0s, 1ms, 150ms] }
  steps.map(step => concurrency_check.call_or_unknown(step, pace, _ => take_step(connection, step)))
}

fn were_all_served(calls: [Call<Step, Text>]) -> Bool {
  calls.all(call => call.result is some(reply) and reply != "ERR try_later")
}

// Runs each script on a connection of its own, all at once.
fn race(scripts: [List<Step>]) -> List<List<Call<Step, Text>>> {
  tasks.map_index(scripts.size, at => take_steps("client-{at}", scripts[at]))
}

// Two consoles change the chains while two hosts ask, and a third console looks. Whichever of `c`
// and `d` is recorded as the other's replacement first makes the second record a cycle.
const contest: List<List<Step>> = [
  [:revoke(:b), :supersede(:c, :d), :approve(:c), :reinstate(:c), :unsupersede(:d, :c)],
  [:approve(:b), :supersede(:d, :c), :revoke(:c), :reinstate(:b), :unsupersede(:b, :a)],
  [:ask([]), :ask([]), :ask([]), :ask([]), :ask([])],
  [:ask([:b]), :ask([:a]), :ask([:d])],
  [:show(:a), :show(:d), :show(:c)],
]

// Three consoles start, widen, revoke, release and drop trials, while hosts in each group ask.
const trial_contest: List<List<Step>> = [
  [:trial(:c, :canary, [:b, :d]), :revoke(:c), :reinstate(:c), :release(:c)],
  [:trial(:c, :web, [:a]), :trial(:b, :web, [:c]), :release(:b), :end_trial(:c)],
  [:supersede(:d, :c), :trials, :approve(:c), :show(:c)],
  [:ask_as(:canary, []), :ask_as(:canary, []), :ask_as(:canary, [:c]), :ask_as(:canary, [])],
  [:ask_as(:web, []), :ask([]), :ask_as(:web, []), :ask([])],
]

// Three consoles forget patches while others name them again, and while two hosts ask.
const forgetting_contest: List<List<Step>> = [
  [:supersede(:c, :b), :approve(:c), :forget(:b), :forget(:a)],
  [:trial(:e, :canary, [:b, :d]), :revoke(:b), :reinstate(:b), :forget(:e)],
  [:forget(:d), :approve(:d), :forget(:b), :show(:a)],
  [:ask([]), :ask([:c]), :ask([]), :ask([])],
  [:ask_as(:canary, []), :ask_as(:canary, [:e]), :ask_as(:canary, [])],
]

const opening: List<Step> = [:approve(:a), :supersede(:b, :a), :approve(:d)]

// A lost change may not show in any answer to a host, but it does in one of these.
fn look_at_everything() -> List<Step> {
  Label.all.map(label => Step.show(label))
    + [:trials, :ask([]), :ask_as(:canary, []), :ask_as(:web, [])]
}

// A request that got "try_later" must have had no effect.
fn fits(edit state: Model, call: Call<Step, Text>) -> Bool {
  call.result == "ERR try_later" or state.accepts(call.request, call.result else "")
}

fn expect_serial_order(take calls: List<List<Call<Step, Text>>>) {
  expect concurrency_check.find_violation(Model {}, concurrency_check.merge(calls), fits) is none
}

test "answers during approvals, revocations, trials and forgetting match some serial order" {
  scripts = each(contest, trial_contest, forgetting_contest)
  with_server(() => {
    opened = take_steps("admin", opening)
    set_disk_fault(:slow(200ms))  // so that requests arrive while a change is being saved
    raced = simulate(only: [], () => race(scripts))
    expect raced.all(were_all_served)
    expect_serial_order([opened] + raced)
  })
}

test "replies on the two addresses together match some serial order" {
  with_both_addresses(() => {
    for console in ["client-0", "client-1"] { connect_to(console, 9000) }
    opened = take_steps("console", opening)
    set_disk_fault(:slow(200ms))
    raced = simulate(only: [], () => race(contest))
    expect raced.all(were_all_served)
    expect_serial_order([opened] + raced)
  })
}

test "any three consoles and a host at once get replies that match some serial order" (
  consoles: [[Step; 4]; 3],
) {
  set_time_limit(120s)
  host: List<Step> = List.filled(4, Step.ask([]))
  with_server(() => {
    opened = take_steps("admin", opening + [:revoke(:b)])
    set_disk_fault(:slow(200ms), optional: true)
    raced = race(consoles.map(steps => copy steps[..]) + [host])
    closed = take_steps("afterward", look_at_everything())
    expect raced.all(were_all_served) and were_all_served(closed)
    expect_serial_order([opened] + raced + [closed])
  })
}

// This runs many times, each with a different crash, power loss, full disk or failed sync.
fn expect_nothing_lost(scripts: [List<Step>]) {
  with_server(() => {
    opened = take_steps("admin", opening)
    raced = simulate(() => race(scripts))

    power_loss()
    start([])
    closed = take_steps("afterward", look_at_everything() + [:reinstate(:b), :ask([])])
    expect were_all_served(closed)
    expect_serial_order([opened] + raced + [closed])
  })
}

test "whatever fails, no change that was confirmed or shown to a host is lost" {
  set_time_limit(120s)
  expect_nothing_lost(contest)
}

test "whatever fails, no trial or release is lost or left half made" {
  set_time_limit(120s)
  expect_nothing_lost(trial_contest)
}

test "whatever fails, no forgotten patch comes back or is left half forgotten" {
  set_time_limit(120s)
  expect_nothing_lost(forgetting_contest)
}
