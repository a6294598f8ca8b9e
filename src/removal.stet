// Takes a patch out of the records. Ids are positions, so each later patch moves down by one.
part of supersedence

// The id that another patch has once `gone` has been removed.
pub fn renumber(id: Size, gone: Size) -> Size {
  if id > gone { id - 1 } else { id }
}

pub fn Record.renumbered(self, gone: Size) -> Record {
  Record { newer: renumber(@newer, gone), older: renumber(@older, gone) }
}

pub fn Record.names(self, id: Size) -> Bool { @newer == id or @older == id }

// Returns the records that don't name `gone`, in the same order and with the new ids.
pub fn without_patch(records: [Record], gone: Size) -> List<Record> {
  claim every record: Record {
    if not record.names(gone) { result.has(record.renumbered(gone)) == records.has(record) }
  }

  records.filter(record => not record.names(gone)).map(record => record.renumbered(gone))
}

// The records that lead past `middle`, from each patch that replaces it to each of `olders`, apart
// from those that `records` has already.
pub spec fn shortcuts(records: [Record], middle: Size, olders: [Size]) -> [Record] {
  records
    .filter(record => record.older == middle)
    .flat_map(above => new_records(records, above.newer, olders))
}

spec fn new_records(records: [Record], newer: Size, olders: [Size]) -> [Record] {
  olders.map(older => Record { newer, older }).filter(record => not records.has(record))
}

// Finds those, or gives up once there are more than `limit`, since there may be hundreds of
// millions.
pub fn find_shortcuts(
  records: [Record],
  middle: Size,
  olders: [Size],
  limit: Size,
) -> List<Record>? {
  claim if result is some(found) {
    found == shortcuts(records, middle, olders)
  } else {
    shortcuts(records, middle, olders).size > limit
  }

  replacements = records.filter(record => record.older == middle)
  if replacements.is_empty() or olders.is_empty() { return [] }

  recorded = Set.of(records)
  var found = List<Record>()
  for at, above in replacements {
    invariant found == replacements[..at].flat_map(done => new_records(records, done.newer, olders))

    found += olders
      .map(older => Record { newer: above.newer, older })
      .filter(shortcut => not recorded.has(shortcut))
    proof flat_map_join(
      replacements[..at + 1],
      replacements[at + 1..],
      done => new_records(records, done.newer, olders),
    )
    if found.size > limit { return none }
  }

  found
}

// Removes the patch and its records. Its chain may come apart, so the chains are worked out again.
pub fn Supersedence.remove_patch(edit self, gone: Size) {
  require gone < @patch_count()
  claim @records == without_patch(old @records, gone)
  claim @chain_of.size == old @chain_of.size - 1

  @records = without_patch(@records, gone)
  @chain_of = find_chains(@records, @chain_of.size - 1)
}
