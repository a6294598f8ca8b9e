// Hosts and consoles at once, with and without faults. Their replies have to be the model's, in
// some serial order.
import concurrency_check { Call, Timing }
import tasks
import server/scenarios { connect_to, power_loss, set_disk_fault, start, write_bytes_until }
import ../main { token, with_both_addresses, with_server }
import ../model { Label, Model, Step }

with scenarios

// Returns the step's reply, or none if the client can't tell what happened. A fault may have closed
// the connection, so a change signs in again in the same write.
fn take_step(connection: Str, step: Step) -> Text? {
  (greeting, welcome) = if step is :ask(_) | :ask_as(_, _) {
    ("", "")
  } else {
    ("AUTH {token}\n", "OK\n")
  }

  // A scene can't go on once a fault has canceled one of its own waits.
  received = tasks.uncanceled(
    forever,
    () => write_bytes_until(
      connection,
      "{greeting}{step.request()}\n",
      10s,
      so_far => so_far.bytes().size > welcome.size,
    ),
  )
  reply = received.bytes().utf8_lossy().trim_prefix(welcome).trim_suffix("\n")
  if reply is "" | "ERR maybe_saved" { none } else { reply }
}

// Takes the steps in turn, and records when each ran and what it got.
fn take_steps(connection: Str, steps: [Step]) -> List<Call<Step, Text>> {
  pace = Timing { gaps: [0s, 1ms, 150ms] }
  steps.map(step => concurrency_check.call_or_unknown(step, pace, _ => take_step(connection, step)))
}

fn were_all_served(calls: [Call<Step, Text>]) -> Bool {
  calls.all(call => call.result is some(reply) and reply != "ERR try_later")
}

// Runs each script on a connection of its own, all at once.
fn race(scripts: [List<Step>]) -> List<List<Call<Step, Text>>> {
  tasks.map_index(scripts.size, at => take_steps("client-{at}", scripts[at]))
}

// Two consoles change the chains while two hosts ask, and a third console looks. Whichever of `c`
// and `d` is recorded as the other's replacement first makes the second record a cycle.
const contest: List<List<Step>> = [
  [:revoke(:b), :supersede(:c, :d), :approve(:c), :reinstate(:c), :unsupersede(:d, :c)],
  [:approve(:b), :supersede(:d, :c), :revoke(:c), :reinstate(:b), :unsupersede(:b, :a)],
  [:ask([]), :ask([]), :ask([]), :ask([]), :ask([])],
  [:ask([:b]), :ask([:a]), :ask([:d])],
  [:show(:a), :show(:d), :show(:c)],
]

// Three consoles start, widen, revoke, release and drop trials, while hosts in each group ask.
const trial_contest: List<List<Step>> = [
  [:trial(:c, :canary, [:b, :d]), :revoke(:c), :reinstate(:c), :release(:c)],
  [:trial(:c, :web, [:a]), :trial(:b, :web, [:c]), :release(:b), :end_trial(:c)],
  [:supersede(:d, :c), :trials, :approve(:c), :show(:c)],
  [:ask_as(:canary, []), :ask_as(:canary, []), :ask_as(:canary, [:c]), :ask_as(:canary, [])],
  [:ask_as(:web, []), :ask([]), :ask_as(:web, []), :ask([])],
]

// Three consoles forget patches while others name them again, and while two hosts ask.
const forgetting_contest: List<List<Step>> = [
  [:supersede(:c, :b), :approve(:c), :forget(:b), :forget(:a)],
  [:trial(:e, :canary, [:b, :d]), :revoke(:b), :reinstate(:b), :forget(:e)],
  [:forget(:d), :approve(:d), :forget(:b), :show(:a)],
  [:ask([]), :ask([:c]), :ask([]), :ask([])],
  [:ask_as(:canary, []), :ask_as(:canary, [:e]), :ask_as(:canary, [])],
]

const opening: List<Step> = [:approve(:a), :supersede(:b, :a), :approve(:d)]

// A lost change may not show in any answer to a host, but it does in one of these.
fn look_at_everything() -> List<Step> {
  Label.all.map(label => Step.show(label))
    + [:trials, :ask([]), :ask_as(:canary, []), :ask_as(:web, [])]
}

// A request that got "try_later" must have had no effect.
fn fits(edit state: Model, call: Call<Step, Text>) -> Bool {
  call.result == "ERR try_later" or state.accepts(call.request, call.result else "")
}

fn expect_serial_order(take calls: List<List<Call<Step, Text>>>) {
  expect concurrency_check.find_violation(Model {}, concurrency_check.merge(calls), fits) is none
}

test "answers during approvals, revocations, trials and forgetting match some serial order" {
  scripts = each(contest, trial_contest, forgetting_contest)
  with_server(() => {
    opened = take_steps("admin", opening)
    set_disk_fault(:slow(200ms))  // so that requests arrive while a change is being saved
    raced = simulate(only: [], () => race(scripts))
    expect raced.all(were_all_served)
    expect_serial_order([opened] + raced)
  })
}

test "replies on the two addresses together match some serial order" {
  with_both_addresses(() => {
    for console in ["client-0", "client-1"] { connect_to(console, 9000) }
    opened = take_steps("console", opening)
    set_disk_fault(:slow(200ms))
    raced = simulate(only: [], () => race(contest))
    expect raced.all(were_all_served)
    expect_serial_order([opened] + raced)
  })
}

test "any three consoles and a host at once get replies that match some serial order" (
  consoles: [[Step; 4]; 3],
) {
  set_time_limit(120s)
  host: List<Step> = List.filled(4, Step.ask([]))
  with_server(() => {
    opened = take_steps("admin", opening + [:revoke(:b)])
    set_disk_fault(:slow(200ms), optional: true)
    raced = race(consoles.map(steps => copy steps[..]) + [host])
    closed = take_steps("afterward", look_at_everything())
    expect raced.all(were_all_served) and were_all_served(closed)
    expect_serial_order([opened] + raced + [closed])
  })
}

// This runs many times, each with a different crash, power loss, full disk or failed sync.
fn expect_nothing_lost(scripts: [List<Step>]) {
  with_server(() => {
    opened = take_steps("admin", opening)
    raced = simulate(() => race(scripts))

    power_loss()
    start([])
    closed = take_steps("afterward", look_at_everything() + [:reinstate(:b), :ask([])])
    expect were_all_served(closed)
    expect_serial_order([opened] + raced + [closed])
  })
}

test "whatever fails, no change that was confirmed or shown to a host is lost" {
  set_time_limit(120s)
  expect_nothing_lost(contest)
}

test "whatever fails, no trial or release is lost or left half made" {
  set_time_limit(120s)
  expect_nothing_lost(trial_contest)
}

test "whatever fails, no forgotten patch comes back or is left half forgotten" {
  set_time_limit(120s)
  expect_nothing_lost(forgetting_contest)
}
