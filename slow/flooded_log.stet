// Hosts flood the built server for a minute while its log is slow. This needs 20,000 file
// descriptors.
import ../test/support/floods { Flood, unfinished_ask }
import ../test/support/slow_log

fn main() {
  flood = Flood { opening: unfinished_ask(30_000), per_second: 2_000, kept: 10_000 }
  slow_log.check_revocations("512M", flood, 11)
}
