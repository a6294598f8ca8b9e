// Takes a patch out of the records. Ids are positions, so each later patch moves down by one.
part of supersedence

// The id that another patch has once `gone` has been removed.
pub fn renumber(id: Size, gone: Size) -> Size {
  if id > gone { id - 1 } else { id }
}

pub fn Record.names(self, id: Size) -> Bool { @newer == id or @older == id }

// Returns the records that don't name `gone`, in the same order and with the new ids.
pub fn without_patch(records: [Record], gone: Size) -> List<Record> {
  records.filter(record => not record.names(gone)).map(record => Record {
    newer: renumber(record.newer, gone),
    older: renumber(record.older, gone),
  })
}

// Removes the patch and its records. Its chain may come apart, so the chains are worked out again.
pub fn Supersedence.remove_patch(edit self, gone: Size) {
  require gone < @patch_count()

  @records = without_patch(@records, gone)
  @chain_of = find_chains(@records, @chain_of.size - 1)
}
