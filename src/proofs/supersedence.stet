// Lemmas about paths through supersedence records.
part of supersedence

pub proof fn record_supersedes(records: [Record], record: Record) {
  require records.has(record)
  claim supersedes(records, record.newer, record.older)

  path_supersedes(records, record.newer, record.older, Steps { count: 1 })
}

proof fn path_supersedes(records: [Record], newer: Int, older: Int, steps: Steps) {
  require has_path(records, newer, older, steps.count)
  claim supersedes(records, newer, older)
}

proof fn record_extends_path(records: [Record], top: Int, record: Record) {
  require records.has(record), supersedes(records, top, record.newer)
  claim supersedes(records, top, record.older)

  prove every steps: Steps {
    if has_path(records, top, record.newer, steps.count) { supersedes(records, top, record.older) }
  } by {
    path_supersedes(records, top, record.older, Steps { count: steps.count + 1 })
  }
}

// A path's first record comes no later than its last. That's why there's no cycle.
proof fn path_runs_forward(records: [Record], newer: Int, older: Int, steps: Int) {
  require is_newest_first(records), has_path(records, newer, older, steps)
  claim any last in 0..records.size {
    records[last].older == older and any first in 0..=last { records[first].newer == newer }
  }

  decreases steps

  prove every record in records {
    if has_path(records, newer, record.newer, steps - 1) {
      any last in 0..records.size {
        records[last].older == record.newer
          and any first in 0..=last { records[first].newer == newer }
      }
    }
  } by {
    path_runs_forward(records, newer, record.newer, steps - 1)
  }
}

proof fn superseding_runs_forward(records: [Record], newer: Int, older: Int) {
  require is_newest_first(records), supersedes(records, newer, older)
  claim any last in 0..records.size {
    records[last].older == older and any first in 0..=last { records[first].newer == newer }
  }

  prove every steps: Steps {
    if has_path(records, newer, older, steps.count) {
      any last in 0..records.size {
        records[last].older == older and any first in 0..=last { records[first].newer == newer }
      }
    }
  } by {
    path_runs_forward(records, newer, older, steps.count)
  }
}
