// Lemmas about how paths and cycles change as records come and go.
part of supersedence

pub spec fn leads_to(records: [Record], newer: Int, older: Int) -> Bool {
  newer == older or supersedes(records, newer, older)
}

pub spec fn are_among(records: [Record], more: [Record]) -> Bool {
  every record in records { more.has(record) }
}

proof fn path_has_ends(records: [Record], newer: Int, older: Int, steps: Int) {
  require has_path(records, newer, older, steps)
  claim any first in records { first.newer == newer }
  decreases steps

  prove every record in records {
    if has_path(records, newer, record.newer, steps - 1) {
      any first in records { first.newer == newer }
    }
  } by {
    path_has_ends(records, newer, record.newer, steps - 1)
  }
}

pub proof fn superseding_has_ends(records: [Record], newer: Int, older: Int) {
  claim if supersedes(records, newer, older) {
    (any first in records { first.newer == newer }) and any last in records { last.older == older }
  }

  prove every steps: Steps {
    if has_path(records, newer, older, steps.count) {
      any first in records { first.newer == newer }
    }
  } by {
    path_has_ends(records, newer, older, steps.count)
  }
}

pub proof fn record_leads_on(records: [Record], top: Int, record: Record) {
  require records.has(record), leads_to(records, top, record.newer)
  claim supersedes(records, top, record.older)

  if top == record.newer {
    record_supersedes(records, record)
  } else {
    record_extends_path(records, top, record)
  }
}

proof fn path_leads_on(
  records: [Record],
  more: [Record],
  top: Int,
  newer: Int,
  older: Int,
  steps: Int,
) {
  require are_among(records, more),
    leads_to(more, top, newer),
    has_path(records, newer, older, steps)
  claim supersedes(more, top, older)
  decreases steps

  prove every record in records {
    if record.newer == newer or has_path(records, newer, record.newer, steps - 1) {
      supersedes(more, top, record.older)
    }
  } by {
    if record.newer != newer {
      path_leads_on(records, more, top, newer, record.newer, steps - 1)
    }

    record_leads_on(more, top, record)
  }
}

// With `records` for `more`, this makes superseding transitive. With `newer` for `top`, it says
// that more records lose no path.
pub proof fn superseding_leads_on(
  records: [Record],
  more: [Record],
  top: Int,
  newer: Int,
  older: Int,
) {
  require are_among(records, more), leads_to(more, top, newer)
  claim if supersedes(records, newer, older) { supersedes(more, top, older) }

  prove every steps: Steps {
    if has_path(records, newer, older, steps.count) { supersedes(more, top, older) }
  } by {
    path_leads_on(records, more, top, newer, older, steps.count)
  }
}

// Whether `record` is the first on a path through `more` that isn't one of `records`.
pub spec fn is_first_new(
  records: [Record],
  more: [Record],
  newer: Int,
  older: Int,
  record: Record,
) -> Bool {
  not records.has(record)
    and leads_to(records, newer, record.newer)
    and leads_to(more, record.older, older)
}

spec fn is_old_or_has_new(records: [Record], more: [Record], newer: Int, older: Int) -> Bool {
  supersedes(records, newer, older)
    or any first in more { is_first_new(records, more, newer, older, first) }
}

proof fn record_keeps_first_new(records: [Record], more: [Record], newer: Int, record: Record) {
  require more.has(record)
  require newer == record.newer or is_old_or_has_new(records, more, newer, record.newer)
  claim is_old_or_has_new(records, more, newer, record.older)

  // The path has a new record already, or it's still all old, or this is its first new one.
  if not leads_to(records, newer, record.newer) {
    prove every first in more {
      if is_first_new(records, more, newer, record.newer, first) {
        is_first_new(records, more, newer, record.older, first)
      }
    } by {
      record_leads_on(more, first.older, record)
    }
  } else if records.has(record) {
    record_leads_on(records, newer, record)
  } else {
    prove is_first_new(records, more, newer, record.older, record)
  }
}

proof fn path_is_old_or_has_new(
  records: [Record],
  more: [Record],
  newer: Int,
  older: Int,
  steps: Int,
) {
  require has_path(more, newer, older, steps)
  claim is_old_or_has_new(records, more, newer, older)
  decreases steps

  prove every record in more {
    if record.newer == newer or has_path(more, newer, record.newer, steps - 1) {
      is_old_or_has_new(records, more, newer, record.older)
    }
  } by {
    if record.newer != newer {
      path_is_old_or_has_new(records, more, newer, record.newer, steps - 1)
    }

    record_keeps_first_new(records, more, newer, record)
  }
}

pub proof fn new_path_has_new_record(records: [Record], more: [Record], newer: Int, older: Int) {
  claim if supersedes(more, newer, older) and not supersedes(records, newer, older) {
    any first in more { is_first_new(records, more, newer, older, first) }
  }

  prove every steps: Steps {
    if has_path(more, newer, older, steps.count) { is_old_or_has_new(records, more, newer, older) }
  } by {
    path_is_old_or_has_new(records, more, newer, older, steps.count)
  }
}

// A new cycle has to lead back around one of the new records.
pub proof fn new_cycle_has_new_record(records: [Record], more: [Record]) {
  require are_among(records, more), is_acyclic(records)
  require every record in more {
    records.has(record) or not leads_to(more, record.older, record.newer)
  }

  claim is_acyclic(more)

  prove every id: Size { not supersedes(more, id, id) } by {
    new_path_has_new_record(records, more, id, id)
    prove every first in more {
      if is_first_new(records, more, id, id, first) { leads_to(more, first.older, first.newer) }
    } by {
      superseding_leads_on(records, more, first.older, id, first.newer)
    }
  }
}

pub proof fn record_leads_one_way(records: [Record], record: Record) {
  require records.has(record), is_acyclic(records)
  claim not leads_to(records, record.older, record.newer)

  if leads_to(records, record.older, record.newer) {
    record_leads_on(records, record.older, record)
  }
}

pub proof fn cycle_passes_through(graph: Supersedence, added: [Record]) {
  spec records = graph.records + added
  claim if every record in added { not supersedes(records, record.newer, record.newer) } {
    is_acyclic(records)
  }

  if every record in added { not supersedes(records, record.newer, record.newer) } {
    prove every id: Size { not supersedes(graph.records, id, id) } by { has_no_cycle(graph, id) }
    prove every record in added { not leads_to(records, record.older, record.newer) } by {
      superseding_leads_on(records, records, record.newer, record.older, record.newer)
    }

    new_cycle_has_new_record(graph.records, records)
  }
}

// The order of records makes no difference to paths or chains, and nor do repeats.
pub proof fn same_records_agree(first: [Record], second: [Record]) {
  require are_among(first, second), are_among(second, first)

  claim every a: Size, b: Size { supersedes(first, a, b) == supersedes(second, a, b) } by {
    // Each list has the other's paths.
    superseding_leads_on(first, second, a, a, b)
    superseding_leads_on(second, first, a, a, b)
  }

  claim every a: Size, b: Size { are_connected(first, a, b) == are_connected(second, a, b) } by {
    // Each has the other's walks too.
    if are_connected(first, a, b) { chain_is_shared(first, second, a, a, b) }
    if are_connected(second, a, b) { chain_is_shared(second, first, a, a, b) }
  }
}
