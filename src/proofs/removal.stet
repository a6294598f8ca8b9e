// Lemmas about the paths that are left when a patch is removed.
part of supersedence

// The id that a patch had before `gone` was removed.
pub spec fn earlier_id(id: Int, gone: Int) -> Int {
  if id >= gone { id + 1 } else { id }
}

// Whether each of `records` follows from `others`, in which `id_in_others` gives a patch's id.
pub spec fn are_implied(records: [Record], others: [Record], id_in_others: fn(Int) -> Int) -> Bool {
  every record in records {
    supersedes(others, id_in_others(record.newer), id_in_others(record.older))
  }
}

proof fn path_is_implied(
  records: [Record],
  others: [Record],
  id_in_others: fn(Int) -> Int,
  newer: Int,
  older: Int,
  steps: Int,
) {
  require are_implied(records, others, id_in_others), has_path(records, newer, older, steps)
  claim supersedes(others, id_in_others(newer), id_in_others(older))
  decreases steps

  prove every record in records {
    if has_path(records, newer, record.newer, steps - 1) {
      supersedes(others, id_in_others(newer), id_in_others(record.older))
    }
  } by {
    path_is_implied(records, others, id_in_others, newer, record.newer, steps - 1)
    superseding_leads_on(
      others,
      others,
      id_in_others(newer),
      id_in_others(record.newer),
      id_in_others(record.older),
    )
  }
}

pub proof fn superseding_is_implied(
  records: [Record],
  others: [Record],
  id_in_others: fn(Int) -> Int,
  newer: Int,
  older: Int,
) {
  require are_implied(records, others, id_in_others)
  claim if supersedes(records, newer, older) {
    supersedes(others, id_in_others(newer), id_in_others(older))
  }

  prove every steps: Steps {
    if has_path(records, newer, older, steps.count) {
      supersedes(others, id_in_others(newer), id_in_others(older))
    }
  } by {
    path_is_implied(records, others, id_in_others, newer, older, steps.count)
  }
}

// Whether one record leads from `record`'s newer patch to `middle`, and another on to its older
// one.
pub spec fn is_shortcut(records: [Record], middle: Size, record: Record) -> Bool {
  records.has(Record { newer: record.newer, older: middle })
    and records.has(Record { newer: middle, older: record.older })
}

pub proof fn is_among_shortcuts(records: [Record], middle: Size, olders: [Size], record: Record) {
  spec above = Record { newer: record.newer, older: middle }
  claim shortcuts(records, middle, olders).has(record)
    == (records.has(above) and olders.has(record.older) and not records.has(record))

  prove every newer: Size {
    new_records(records, newer, olders).has(record)
      == (newer == record.newer and olders.has(record.older) and not records.has(record))
  }

  prove records.filter(other => other.older == middle).has(above) == records.has(above)
}

pub proof fn shortcut_is_implied(records: [Record], middle: Size, record: Record) {
  require records.has(record) or is_shortcut(records, middle, record)
  claim supersedes(records, record.newer, record.older)

  if records.has(record) {
    record_supersedes(records, record)
  } else {
    record_extends_path(records, record.newer, Record { newer: middle, older: record.older })
  }
}

// No shortcut leads to another, which is what `add_records` asks.
pub proof fn shortcuts_are_apart(graph: Supersedence, middle: Size, first: Record, second: Record) {
  require is_shortcut(graph.records, middle, first), is_shortcut(graph.records, middle, second)
  claim not leads_to(graph.records, second.older, first.newer)

  has_no_cycle(graph, middle)
  superseding_leads_on(graph.records, graph.records, middle, second.older, first.newer)
  if leads_to(graph.records, middle, first.newer) {
    record_leads_on(graph.records, middle, Record { newer: first.newer, older: middle })
  }
}

// Whether `record` is `earlier` with the ids that its patches have once `gone` has been removed.
pub spec fn was(record: Record, earlier: Record, gone: Int) -> Bool {
  earlier.newer == earlier_id(record.newer, gone)
    and earlier.older == earlier_id(record.older, gone)
}

// Whether `records` are those of `before` that don't name `gone`, and the shortcuts past it.
pub spec fn is_bypassed(records: [Record], before: [Record], gone: Size) -> Bool {
  every record: Record {
    record.names(gone)
      or records.has(record.renumbered(gone))
        == (before.has(record) or is_shortcut(before, gone, record))
  }
}

// Whether `records` lead from `newer` to `older`, or if that's `gone`, to all that it replaced.
spec fn still_leads(
  records: [Record],
  before: [Record],
  gone: Size,
  newer: Size,
  older: Size,
) -> Bool {
  if older != gone {
    return supersedes(records, renumber(newer, gone), renumber(older, gone))
  }

  every below in before {
    if below.newer == gone {
      supersedes(records, renumber(newer, gone), renumber(below.older, gone))
    }
  }
}

proof fn record_is_bypassed(
  records: [Record],
  before: [Record],
  gone: Size,
  newer: Size,
  record: Record,
) {
  require is_bypassed(records, before, gone), not before.has(Record { newer: gone, older: gone })
  require before.has(record), newer != gone
  require record.newer == newer or still_leads(records, before, gone, newer, record.newer)
  claim still_leads(records, before, gone, newer, record.older)

  if record.older == gone {
    prove every below in before {
      if below.newer == gone {
        supersedes(records, renumber(newer, gone), renumber(below.older, gone))
      }
    } by {
      shortcut = Record { newer: record.newer, older: below.older }
      record_leads_on(records, renumber(newer, gone), shortcut.renumbered(gone))
    }
  } else if record.newer != gone {
    record_leads_on(records, renumber(newer, gone), record.renumbered(gone))
  }
}

proof fn path_is_bypassed(
  records: [Record],
  before: [Record],
  gone: Size,
  newer: Size,
  older: Size,
  steps: Int,
) {
  require is_bypassed(records, before, gone), not before.has(Record { newer: gone, older: gone })
  require has_path(before, newer, older, steps), newer != gone
  claim still_leads(records, before, gone, newer, older)
  decreases steps

  prove every record in before {
    if record.newer == newer or has_path(before, newer, record.newer, steps - 1) {
      still_leads(records, before, gone, newer, record.older)
    }
  } by {
    if record.newer != newer {
      path_is_bypassed(records, before, gone, newer, record.newer, steps - 1)
    }

    record_is_bypassed(records, before, gone, newer, record)
  }
}

// Shortcuts keep every path between the other patches, and make no new one.
pub proof fn bypass_keeps_paths(
  records: [Record],
  before: [Record],
  gone: Size,
  patch_count: Size,
  newer: Size,
  older: Size,
) {
  require is_bypassed(records, before, gone), not before.has(Record { newer: gone, older: gone })
  require every record in records { record.newer < patch_count and record.older < patch_count }
  require newer != gone, older != gone
  claim supersedes(records, renumber(newer, gone), renumber(older, gone))
    == supersedes(before, newer, older)

  prove every steps: Steps {
    if has_path(before, newer, older, steps.count) {
      still_leads(records, before, gone, newer, older)
    }
  } by {
    path_is_bypassed(records, before, gone, newer, older, steps.count)
  }

  prove every record in records {
    supersedes(before, earlier_id(record.newer, gone), earlier_id(record.older, gone))
  } by {
    earlier = Record {
      newer: earlier_id(record.newer, gone),
      older: earlier_id(record.older, gone),
    }

    prove earlier.renumbered(gone) == record
    shortcut_is_implied(before, gone, earlier)
  }

  superseding_is_implied(
    records,
    before,
    id => earlier_id(id, gone),
    renumber(newer, gone),
    renumber(older, gone),
  )
}
