// Keeps hosts from using the memory that the server needs. At three quarters of the limit the
// runtime starts to stop tasks, and if one of those is making a snapshot, the server exits.
//
// At the least limit, hosts get no more once 88 MB are in use, of which a full catalog has 26. What
// they were already allowed can add 50 MB to that, and so can a snapshot.
import runtime
import tasks
import server/config

// This is enough for a full catalog, a snapshot of it, and the longest request and its answer.
const least_limit = 256 << 20

// This outlasts a snapshot, so a lone host isn't turned away because of one.
const max_wait = 2s

// What a host needs memory for, and the 32nds of the limit that may be in use when it gets some.
// Each has more than the one before, so hosts that are stuck there leave room for others to finish.
pub table Need       | parts: Int {
  unfinished_request | 8
  arrived_request    | 9
  answer             | 11
}

fn has_room_for(need: Need) -> Bool {
  limit = runtime.read(:memory_limit) else return true
  used = runtime.read(:memory) else return true
  used <= limit / 32 * need.parts
}

// Whether any host would now have to wait for memory. An unfinished request is the first to.
pub fn is_short() -> Bool { not has_room_for(:unfinished_request) }

pub data NoRoom {}

pub NoRoom is Shown {
  fn text(self) -> LogLine { "hosts are using all the memory that they may" }
}

// Fails if there's still no room after a short wait. The need may change meanwhile.
pub fn wait_for_room(need: fn() -> Need) fails NoRoom {
  deadline = Clock.monotonic() + max_wait
  while not has_room_for(need()) {
    if Clock.monotonic() >= deadline or tasks.sleep(50ms) is not :woke { fail NoRoom {} }
  }
}

// How many hosts at a time may be allowed something that can take tens of megabytes.
pub fn max_large_users() -> Size {
  limit = runtime.read(:memory_limit) else return Size.max_items()
  max(limit / least_limit, 1)
}

// Fails if the process's limit is below the least, and main then exits with 1.
pub fn check_limit() {
  limit = runtime.read(:memory_limit) else return
  if limit < least_limit {
    fail config.exit_error(
      1,
      "the server needs a memory limit of at least {least_limit >> 20}M, but has {limit >> 20}M. Raise STET_MEMORY, or the container's limit",
    )
  }
}
