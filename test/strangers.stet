// Floods a full server's first address in every way that we know of, with the least memory that it
// takes. Consoles go on making changes, which need snapshots, and the log stays small.
import io
import net
import tasks
import ./support/built { any_port, Setup }
import ./support/clients { expect_answer, expect_reply, make_changes, request, sign_in }
import ./support/floods { Flood, unfinished_ask }
import ./support/long_names { name, names }

const flood_time = 3s
const console_count = 16

// A serial console takes this many bytes a second.
const max_log_rate = 11_500

fn all_floods() -> List<Flood> {
  short_names = List.filled_by(100_000, number => number.hex(1))
  [
    Flood { opening: "", per_second: 2_000, kept: 4_000 },
    Flood { opening: "AUTH wrong\n", per_second: 2_000, kept: 4_000 },
    Flood { opening: "AUTH {"a".repeat(12_000_000)}\n", per_second: 10, kept: 40 },
    // Requests that never end
    Flood { opening: unfinished_ask(2_000), per_second: 2_000, kept: 4_000 },
    Flood { opening: unfinished_ask(30_000), per_second: 2_000, kept: 4_000 },
    Flood { opening: unfinished_ask(250_000), per_second: 500, kept: 1_000 },
    Flood { opening: unfinished_ask(6_000_000), per_second: 20, kept: 80 },
    // Requests that take much memory once they're parsed
    Flood { opening: "ASK {short_names[..1_000].join(" ")}\n", per_second: 1_000, kept: 4_000 },
    Flood { opening: "ASK {short_names.join(" ")}\n", per_second: 100, kept: 400 },
    Flood { opening: "ASK {names(50_000, 150_000).join(" ")}\n", per_second: 10, kept: 40 },
    // Answers that aren't read, with and without more requests behind them
    Flood { opening: "ASK\n", per_second: 100, kept: 400 },
    Flood { opening: "ASK\n{unfinished_ask(6_000_000)}", per_second: 20, kept: 80 },
  ]
}

fn fill(port: net.Port) {
  make_changes(port, names(0, 49_000).map(patch => "APPROVE {patch}"))
  olders = names(0, 100).join(" ")
  make_changes(port, names(49_000, 50_000).map(patch => "TRIAL {patch} canary {olders}"))
}

// A FORGET is slow in a full catalog, which brings the next snapshot sooner.
fn keep_changing(port: net.Port, patch: Text) {
  console = sign_in(port)
  deadline = Clock.monotonic() + flood_time
  while Clock.monotonic() < deadline {
    for verb in ["REVOKE", "FORGET", "APPROVE"] { expect_reply(console, "{verb} {patch}", "OK") }
  }
}

// Hosts that have left keep their memory until they've had their turns.
fn expect_recovery(port: net.Port, ask: Str) {
  for _ in 0..60 {
    reply = request(net.connect("127.0.0.1", port), ask)
    if reply == "OK 49000" { return }
    if reply != "ERR try_later" { panic("a host got {reply}") }
    _ = tasks.sleep(1s)
  }

  panic("hosts still get no answer")
}

// `lines` are those that one flood added.
fn check_log(flood: Int, lines: Str) {
  // Once the runtime has to stop tasks, it's luck whether a snapshot's is among them.
  if lines.contains("task stopped") { panic("flood {flood} used up the memory") }
  size = lines.lines().filter(line => not line.starts_with("admin ann ")).sum(line => line.size)
  if size > max_log_rate * flood_time.seconds() { panic("flood {flood} logged {size} bytes") }
}

fn main() {
  server = built.start(Setup {
    consoles_port: any_port,
    log: :file("server.log", :truncate),
    memory: "256M",
  })

  fill(server.hosts_port)
  longest_ask = "ASKAS {name(0)} {names(50_000, 150_000).join(" ")}"
  expect_answer(server.hosts_port, longest_ask, 49_000)

  for number, flood in all_floods() {
    log_start = io.read("server.log").size
    flood.during(server.hosts_port, () => {
      _ = tasks.map_index(console_count, at => keep_changing(server.consoles_port, name(100 + at)))
    })

    expect_recovery(server.hosts_port, "ASK")
    check_log(number, io.read("server.log")[log_start..].utf8_lossy())
  }

  expect_recovery(server.hosts_port, longest_ask)
  server.stop_cleanly()
}
