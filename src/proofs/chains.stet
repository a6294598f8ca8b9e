// Lemmas about chains, whose walks may follow a record in either direction.
part of supersedence

proof fn walk_connects(records: [Record], from: Int, to: Int, steps: Steps) {
  require has_walk(records, from, to, steps.count)
  claim are_connected(records, from, to)
}

// Whatever is connected to one end of a record is connected to the other.
proof fn record_extends_walk(records: [Record], from: Int, record: Record) {
  require records.has(record)
  claim are_connected(records, from, record.newer) == are_connected(records, from, record.older)

  prove every steps: Steps {
    if steps.count >= 0 and has_walk(records, from, record.newer, steps.count) {
      are_connected(records, from, record.older)
    }
  } by {
    walk_connects(records, from, record.older, Steps { count: steps.count + 1 })
  }

  prove every steps: Steps {
    if steps.count >= 0 and has_walk(records, from, record.older, steps.count) {
      are_connected(records, from, record.newer)
    }
  } by {
    walk_connects(records, from, record.newer, Steps { count: steps.count + 1 })
  }

  if from == record.newer {
    walk_connects(records, from, record.older, Steps { count: 1 })
  }

  if from == record.older {
    walk_connects(records, from, record.newer, Steps { count: 1 })
  }
}

// Whatever `others` connects to one end of a walk, it connects to the other.
proof fn walk_is_shared(
  records: [Record],
  others: [Record],
  id: Int,
  from: Int,
  to: Int,
  steps: Int,
) {
  require every record in records { others.has(record) }
  require has_walk(records, from, to, steps)
  claim are_connected(others, id, from) == are_connected(others, id, to)
  decreases steps

  if from != to {
    prove every record in records {
      if has_walk(records, from, record.newer, steps - 1)
          or has_walk(records, from, record.older, steps - 1) {
        are_connected(others, id, from) == are_connected(others, id, record.newer)
          and are_connected(others, id, from) == are_connected(others, id, record.older)
      }
    } by {
      record_extends_walk(others, id, record)
      if has_walk(records, from, record.newer, steps - 1) {
        walk_is_shared(records, others, id, from, record.newer, steps - 1)
      } else {
        walk_is_shared(records, others, id, from, record.older, steps - 1)
      }
    }
  }
}

// With `records` for `others`, this makes being connected symmetric and transitive.
proof fn chain_is_shared(records: [Record], others: [Record], id: Int, from: Int, to: Int) {
  require every record in records { others.has(record) }
  require are_connected(records, from, to)
  claim are_connected(others, id, from) == are_connected(others, id, to)

  prove every steps: Steps {
    if has_walk(records, from, to, steps.count) {
      are_connected(others, id, from) == are_connected(others, id, to)
    }
  } by {
    walk_is_shared(records, others, id, from, to, steps.count)
  }
}

proof fn names_outlast_records(records: [Record], more: [Record], chain_of: [Size]) {
  require every record in records { more.has(record) }
  require is_named_from_within(records, chain_of)
  claim is_named_from_within(more, chain_of)

  prove every id, chain in chain_of { are_connected(more, id, chain) } by {
    chain_is_shared(records, more, id, id, chain)
  }
}

proof fn record_joins_chains(
  records: [Record],
  record: Record,
  newer_chain: Int,
  older_chain: Int,
  id: Int,
) {
  require records.has(record)
  require are_connected(records, record.newer, newer_chain)
  require are_connected(records, record.older, older_chain)
  claim are_connected(records, id, newer_chain) == are_connected(records, id, older_chain)

  record_extends_walk(records, id, record)

  // The record's newer end stands for its whole chain, and so does its older end.
  chain_is_shared(records, records, id, record.newer, newer_chain)
  chain_is_shared(records, records, id, record.older, older_chain)
}

// Whether the two ends of each record have the same label.
spec fn follows_records(records: [Record], labels: [Size]) -> Bool {
  every record in records {
    record.newer < labels.size
      and record.older < labels.size
      and labels[record.newer] == labels[record.older]
  }
}

proof fn walk_keeps_label(records: [Record], labels: [Size], from: Int, to: Int, steps: Int) {
  require follows_records(records, labels), has_walk(records, from, to, steps)
  claim labels.get(from) == labels.get(to)
  decreases steps

  if from != to {
    prove every record in records {
      if has_walk(records, from, record.newer, steps - 1)
          or has_walk(records, from, record.older, steps - 1) {
        labels.get(from) == labels.get(record.newer)
      }
    } by {
      if has_walk(records, from, record.newer, steps - 1) {
        walk_keeps_label(records, labels, from, record.newer, steps - 1)
      } else {
        walk_keeps_label(records, labels, from, record.older, steps - 1)
      }
    }
  }
}

proof fn labels_tell_chains(records: [Record], labels: [Size], a: Int, b: Int) {
  require follows_records(records, labels), is_named_from_within(records, labels)
  require 0 <= a < labels.size, 0 <= b < labels.size
  claim (labels[a] == labels[b]) == are_connected(records, a, b)

  chain_is_shared(records, records, a, b, labels[b])
  prove every steps: Steps {
    if has_walk(records, a, b, steps.count) { labels[a] == labels[b] }
  } by {
    walk_keeps_label(records, labels, a, b, steps.count)
  }
}
