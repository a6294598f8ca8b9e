// Floods the built server's first address in every way that we know of, with little memory.
import io
import tasks
import ./support/bulk { names }
import ./support/floods { Flood, unfinished_ask }

const flood_time = 4s

// A serial console takes this many bytes a second.
const max_log_rate = 11_500

fn all_floods() -> List<Flood> {
  short_names = List.filled_by(100_000, number => number.hex(1))
  [
    Flood { opening: "", per_second: 2_000, kept: 4_000 },
    Flood { opening: "AUTH wrong\n", per_second: 2_000, kept: 4_000 },
    Flood { opening: "AUTH {"a".repeat(12_000_000)}\n", per_second: 10, kept: 40 },
    // Requests that never end
    Flood { opening: unfinished_ask(2_000), per_second: 2_000, kept: 4_000 },
    Flood { opening: unfinished_ask(30_000), per_second: 2_000, kept: 4_000 },
    Flood { opening: unfinished_ask(250_000), per_second: 500, kept: 1_000 },
    Flood { opening: unfinished_ask(6_000_000), per_second: 20, kept: 80 },
    // Requests that take much memory once they're parsed
    Flood { opening: "ASK {short_names[..1_000].join(" ")}\n", per_second: 1_000, kept: 4_000 },
    Flood { opening: "ASK {short_names.join(" ")}\n", per_second: 100, kept: 400 },
    Flood { opening: "ASK {names(50_000, 150_000).join(" ")}\n", per_second: 10, kept: 40 },
    // Answers that aren't read, with and without more requests behind them
    Flood { opening: "ASK\n", per_second: 100, kept: 400 },
    Flood { opening: "ASK\n{unfinished_ask(6_000_000)}", per_second: 20, kept: 80 },
  ]
}

fn main() {
  for number, flood in all_floods() {
    log: Path = "flood.log"
    server = floods.start_server("data-{number}", "256M", log: :file(log, :truncate))
    flood.during(server.hosts_port, () => { _ = tasks.sleep(flood_time) })
    size = io.read(log).size
    if size > max_log_rate * flood_time.seconds() { panic("flood {number} logged {size} bytes") }
  }
}
