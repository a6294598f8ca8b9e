// Makes sure that the server has the memory that it needs.
import runtime
import server/config

// This is enough for a full catalog, a snapshot of it, and the longest request and its answer.
const least_limit = 256 << 20

// Fails if the process's limit is lower than that, and main then exits with 1.
pub fn check_limit() {
  limit = runtime.read(:memory_limit) else return
  if limit < least_limit {
    fail config.exit_error(
      1,
      "the server needs a memory limit of at least {least_limit >> 20}M, but has {limit >> 20}M. Raise STET_MEMORY, or the container's limit",
    )
  }
}
