// Lemmas about the patches that a search reaches.
part of supersedence

spec fn is_listed(reached: [u32], id: Int) -> Bool {
  any other in reached { other == id }
}

// Whether the patch at `at` is replaced by one that counts, or by one that was reached before it.
spec fn is_led_to(records: [Record], counts: [Bool], reached: [u32], at: Int) -> Bool {
  0 <= at < reached.size and any record in records {
    record.older == reached[at]
      and record.newer < counts.size
      and (counts[record.newer] or any early in 0..at { reached[early] == record.newer })
  }
}

// Whether the search has followed each record that it should.
spec fn is_complete(records: [Record], counts: [Bool], reached: [u32]) -> Bool {
  every record in records {
    record.newer < counts.size
      and if counts[record.newer] or is_listed(reached, record.newer) {
        is_listed(reached, record.older)
      }
  }
}

proof fn reached_is_superseded(records: [Record], counts: [Bool], reached: [u32], at: Int) {
  require 0 <= at < reached.size
  require every other in 0..reached.size { is_led_to(records, counts, reached, other) }
  claim is_superseded(records, counts, reached[at])
  decreases at

  prove every early in 0..at { is_superseded(records, counts, reached[early]) } by {
    reached_is_superseded(records, counts, reached, early)
  }

  prove is_led_to(records, counts, reached, at)
  prove every record in records { supersedes(records, record.newer, record.older) } by {
    record_supersedes(records, record)
  }

  prove every record in records {
    every top in 0..counts.size {
      if supersedes(records, top, record.newer) { supersedes(records, top, record.older) }
    }
  } by {
    record_extends_path(records, top, record)
  }
}

proof fn path_is_reached(
  records: [Record],
  counts: [Bool],
  reached: [u32],
  newer: Int,
  older: Int,
  steps: Int,
) {
  require is_complete(records, counts, reached), 0 <= newer < counts.size, counts[newer]
  require has_path(records, newer, older, steps)
  claim is_listed(reached, older)
  decreases steps

  prove every record in records {
    if has_path(records, newer, record.newer, steps - 1) { is_listed(reached, record.newer) }
  } by {
    path_is_reached(records, counts, reached, newer, record.newer, steps - 1)
  }
}

proof fn search_is_exact(records: [Record], counts: [Bool], reached: [u32], older: Int) {
  require is_complete(records, counts, reached)
  require every at in 0..reached.size { is_led_to(records, counts, reached, at) }
  claim is_listed(reached, older) == is_superseded(records, counts, older)

  prove every at, id in reached { is_superseded(records, counts, id) } by {
    reached_is_superseded(records, counts, reached, at)
  }

  prove every newer in 0..counts.size {
    every steps: Steps {
      if counts[newer] and has_path(records, newer, older, steps.count) {
        is_listed(reached, older)
      }
    }
  } by {
    path_is_reached(records, counts, reached, newer, older, steps.count)
  }
}
