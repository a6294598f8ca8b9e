// Logs who asked for each change, where a kill can't lose it.
import runtime
import tasks
import ./admin { Admin }
import ./engine { Command }
import ./patch { Name }

// How long a change waits for a log whose reader is behind.
const max_log_wait = 5s

// The lines about changes go here, since a connection's `Log` may leave lines out.
pub port AuditLog {
  line(line: LogLine)
}

// Passes every line to the `Log` that's in force where this is provided.
pub data WholeLog {}

pub WholeLog is AuditLog {
  fn line(self, line: LogLine) { Log.line(line) }
}

// Returns whether the line has left the process. Logging alone doesn't ensure that: it keeps
// lines in memory while a pipe is full, and drops those that it can't keep or write.
pub fn log_request(author: Admin, command: Command) -> Bool {
  lost_before = runtime.read(:log_lost)
  AuditLog.line("admin {author.name} asked for the change {describe(command)}")
  wait_for_log() and runtime.read(:log_lost) == lost_before
}

// The log shows a command by its case's name, so renaming a case changes what operators read.
pub fn describe(command: Command) -> LogLine {
  if command is :trial(name, group, olders) {
    describe_trial(name, group, olders)
  } else {
    "{command}"
  }
}

// The log cuts any one value at 1,000 bytes, which would lose most of a long TRIAL's patches.
fn describe_trial(name: Name, group: Name, olders: [Name]) -> LogLine {
  var line: LogLine = "trial({quoted_line(name)}, {quoted_line(group)}, ["
  for at, older in olders {
    if at > 0 { line.add(", ") }
    line.add(quoted_line(older))
  }

  line.add("])")
  line
}

// Returns false if lines are still waiting. `Stderr.write` would stop hosts' answers as it waited.
fn wait_for_log() -> Bool {
  deadline = Clock.monotonic() + max_log_wait
  while runtime.read(:log_behind_ms) is some(ms) and ms > 0 {
    if Clock.monotonic() >= deadline or tasks.sleep(5ms) is not :woke { return false }
  }

  true
}
