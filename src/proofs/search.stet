// Lemmas about the patches that a search reaches.
part of supersedence

spec fn is_listed(reached: [u32], id: Int) -> Bool {
  any other in reached { other == id }
}

// Whether the patch at `at` is replaced by one that counts, or by one that was reached before it.
spec fn is_led_to(records: [Record], counts: [Bool], reached: [u32], at: Int) -> Bool {
  0 <= at < reached.size and any record in records {
    record.older == reached[at]
      and record.newer < counts.size
      and (counts[record.newer] or any early in 0..at { reached[early] == record.newer })
  }
}

// Whether `found` has been passed down along each of the records.
spec fn is_passed_down(records: [Record], counts: [Bool], found: [Bool]) -> Bool {
  found.size == counts.size and every record in records {
    record.newer < counts.size
      and record.older < counts.size
      and if counts[record.newer] or found[record.newer] { found[record.older] }
  }
}

proof fn record_passes_down(records: [Record], counts: [Bool], record: Record) {
  require records.has(record), record.newer < counts.size
  require counts[record.newer] or is_superseded(records, counts, record.newer)
  claim is_superseded(records, counts, record.older)

  record_supersedes(records, record)
  prove every top in 0..counts.size {
    if supersedes(records, top, record.newer) { supersedes(records, top, record.older) }
  } by {
    record_extends_path(records, top, record)
  }
}

proof fn reached_is_superseded(records: [Record], counts: [Bool], reached: [u32], at: Int) {
  require 0 <= at < reached.size
  require every other in 0..reached.size { is_led_to(records, counts, reached, other) }
  claim is_superseded(records, counts, reached[at])
  decreases at

  prove every early in 0..at { is_superseded(records, counts, reached[early]) } by {
    reached_is_superseded(records, counts, reached, early)
  }

  prove every record in records {
    if record.newer < counts.size
        and (counts[record.newer] or is_superseded(records, counts, record.newer)) {
      is_superseded(records, counts, record.older)
    }
  } by {
    record_passes_down(records, counts, record)
  }
}

proof fn path_is_found(
  records: [Record],
  counts: [Bool],
  found: [Bool],
  newer: Int,
  older: Int,
  steps: Int,
) {
  require is_passed_down(records, counts, found), 0 <= newer < counts.size, counts[newer]
  require has_path(records, newer, older, steps)
  claim 0 <= older < found.size and found[older]
  decreases steps

  prove every record in records {
    if has_path(records, newer, record.newer, steps - 1) { found[record.newer] }
  } by {
    path_is_found(records, counts, found, newer, record.newer, steps - 1)
  }
}

proof fn superseder_is_found(
  records: [Record],
  counts: [Bool],
  found: [Bool],
  newer: Int,
  older: Int,
) {
  require is_passed_down(records, counts, found), 0 <= newer < counts.size, counts[newer]
  require supersedes(records, newer, older)
  claim 0 <= older < found.size and found[older]

  prove every steps: Steps {
    if has_path(records, newer, older, steps.count) { 0 <= older < found.size and found[older] }
  } by {
    path_is_found(records, counts, found, newer, older, steps.count)
  }
}

proof fn superseded_are_found(records: [Record], counts: [Bool], found: [Bool]) {
  require is_passed_down(records, counts, found)
  claim every older, is_found in found {
    if is_superseded(records, counts, older) { is_found }
  }

  prove every older in 0..counts.size {
    every newer in 0..counts.size {
      if counts[newer] and supersedes(records, newer, older) { found[older] }
    }
  } by {
    superseder_is_found(records, counts, found, newer, older)
  }
}

// The last record of a path leads from a patch that counts, or from one that's superseded too.
proof fn superseded_has_record(records: [Record], counts: [Bool], older: Int) {
  require is_superseded(records, counts, older)
  claim any record in records {
    record.older == older
      and ((record.newer < counts.size and counts[record.newer])
        or is_superseded(records, counts, record.newer))
  }
}

pub proof fn last_replacer_supersedes(records: [Record], older: Int) {
  claim if last_replacer(records, older) is some(newer) { supersedes(records, newer, older) }

  prove every record in records { supersedes(records, record.newer, record.older) } by {
    record_supersedes(records, record)
  }
}

pub proof fn last_replacer_of_both(first: [Record], second: [Record], older: Int) {
  claim last_replacer(first + second, older)
    == (last_replacer(second, older) else last_replacer(first, older))
  decreases second.size

  if second.size > 0 {
    last_replacer_of_both(first, second[..second.size - 1], older)
  }
}

pub proof fn last_replacer_of_some(records: [Record], is_kept: fn(Record) -> Bool, older: Int) {
  claim if every record in records { record.older != older or is_kept(record) } {
    last_replacer(records.filter(is_kept), older) == last_replacer(records, older)
  }

  decreases records.size

  if records.last() is some(last) {
    rest = records[..records.size - 1]
    last_replacer_of_some(rest, is_kept, older)
  }
}
