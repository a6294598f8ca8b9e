// Limits how much is logged. Hosts can make the server and its libraries log a line for each
// connection, and a change has to wait until the log's reader has caught up.
import rate_limit { Bucket, BucketLimit }
import system { LogLevel, LogRecord }

const rate: BucketLimit = BucketLimit { n: 1, per: 1s, burst: 20 }

pub shared type LimitedLog { bucket: Bucket, left_out: Int = 0 }

pub fn LimitedLog.new() -> LimitedLog {
  LimitedLog { bucket: Bucket.full(rate, Clock.monotonic()) }
}

pub LimitedLog is Log {
  fn line(edit self, line: LogLine) {
    if @admit() { Log.line(line) }
  }

  fn record(edit self, record: LogRecord) {
    if @admit() { Log.record(record) }
  }

  fn is_enabled(self, level: LogLevel) -> Bool { Log.is_enabled(level) }
}

fn LimitedLog.admit(edit self) -> Bool {
  if @bucket.try_take(rate, Clock.monotonic()) is not :allowed {
    @left_out += 1
    return false
  }

  if @left_out > 0 {
    Log.line("({@left_out} lines about connections were left out)")
  }

  @left_out = 0
  true
}
