// Hosts flood the built server while its log is slow. slow/flooded_log.stet has a longer flood.
import ./support/floods { Flood, unfinished_ask }
import ./support/slow_log

fn main() {
  flood = Flood { opening: unfinished_ask(30_000), per_second: 2_000, kept: 4_000 }
  slow_log.check_revocations("256M", flood, 2)
}
