// 14,000 hosts boot at once. Each hangs up if its answer is late, and asks again. This needs 20,000
// file descriptors.
import net
import tasks
import server/listener
import ../test/support/built { any_port, Setup }
import ../test/support/clients { expect_answer, make_changes, read_answer }

const package_count = 5_000
const host_count = 14_000

fn version(package: Int, number: Int) -> Text { "package-{package}-v{number}" }

// Each package has ten versions, except that 100 lack the last, and 50 of those have it on trial.
fn fill(port: net.Port) {
  var approvals = List<Text>(), records = List<Text>()
  for package in 0..package_count {
    for number in 0..(if package < 100 { 9 } else { 10 }) {
      patch = version(package, number)
      approvals.push("APPROVE {patch}")
      if number > 0 {
        records.push("SUPERSEDE {patch} {version(package, number - 1)}")
      }
    }

    if package < 50 {
      records.push("TRIAL {version(package, 9)} canary {version(package, 8)}")
    }
  }

  make_changes(port, approvals)
  make_changes(port, records)
}

// Returns whether the host got its answer.
fn ask_once(port: net.Port, patience: Duration) -> Bool {
  socket = net.connect("127.0.0.1", port)
  var connection = listener.wrap_outgoing(socket.id(), patience)
  connection.send("ASKAS canary\n")
  read_answer(edit connection, package_count)
}

fn ask_until_answered(port: net.Port, patience: Duration, deadline: MonotonicTime) -> Bool {
  while Clock.monotonic() < deadline {
    is_answered = ask_once(port, patience) catch _ { false }
    if is_answered { return Clock.monotonic() < deadline }
    _ = tasks.sleep(Duration.from_ms(Random.below(2 * patience.ms())))
  }

  false
}

// A fast machine can outrun hosts that wait for 10 s, so some storms are less patient.
fn check_storms(port: net.Port) {
  for patience in [10s, 3s] {
    began = Clock.monotonic()
    outcomes = tasks.map_index(host_count, _ => ask_until_answered(port, patience, began + 2m))
    answered = outcomes.count(is_answered => is_answered)
    Console.print("{answered} hosts were answered in {Clock.monotonic() - began}")
    if answered < host_count { panic("some hosts had no answer in two minutes") }
    expect_answer(port, "ASK", package_count)
  }
}

fn main() {
  server = built.start(Setup { consoles_port: any_port })
  fill(server.hosts_port)
  check_storms(server.hosts_port)
  server.stop_cleanly()

  one_address = built.start(Setup {})
  check_storms(one_address.hosts_port)
}
