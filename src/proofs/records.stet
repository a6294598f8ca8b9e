// Lemmas about all of a catalog's records together.
part of catalog

// A path that the ordinary records lack has to reach a trial's record by them first.
proof fn path_is_ordinary_or_leads_to_trial(state: Catalog, newer: Size, older: Size) {
  spec ordinary = state.supersedence.records
  claim if supersedence.supersedes(ordinary, newer, older) {
    supersedence.supersedes(state.all_records(), newer, older)
  } else if supersedence.supersedes(state.all_records(), newer, older) {
    any record in state.trial_records { supersedence.leads_to(ordinary, newer, record.newer) }
  }

  supersedence.superseding_leads_on(ordinary, state.all_records(), newer, newer, older)

  // The path's first record that isn't ordinary is the trial's.
  supersedence.new_path_has_new_record(ordinary, state.all_records(), newer, older)
}

// The rest show that a change has made no cycle. Until that's known, the changed value isn't a
// Catalog and has no `all_records`, so each takes its two fields, and the catalog as it was
// `before`.

proof fn fewer_stay_acyclic(before: Catalog, ordinary: Supersedence, tried: [Record]) {
  spec records = ordinary.records + tried

  require supersedence.are_among(records, before.all_records())

  claim supersedence.is_acyclic(records)

  prove every id: Size { not supersedence.supersedes(records, id, id) } by {
    supersedence.superseding_leads_on(records, before.all_records(), id, id, id)
  }
}

// The new records are all `newer`'s, and none of their older patches led back to it.
proof fn more_stay_acyclic(before: Catalog, ordinary: Supersedence, tried: [Record], newer: Size) {
  spec records = ordinary.records + tried

  require supersedence.are_among(before.all_records(), records)
  require every record in records {
    before.all_records().has(record)
      or (record.newer == newer
        and not supersedence.leads_to(before.all_records(), record.older, newer))
  }

  claim supersedence.is_acyclic(records)

  prove every record in records {
    if not before.all_records().has(record) {
      not supersedence.leads_to(records, record.older, newer)
    }
  } by {
    supersedence.new_path_has_new_record(before.all_records(), records, record.older, newer)
  }

  supersedence.new_cycle_has_new_record(before.all_records(), records)
}

proof fn shortcuts_stay_acyclic(
  before: Catalog,
  ordinary: Supersedence,
  tried: [Record],
  middle: Size,
) {
  spec records = ordinary.records + tried

  require every record in records {
    before.all_records().has(record)
      or supersedence.is_shortcut(before.all_records(), middle, record)
  }

  claim supersedence.is_acyclic(records)

  prove every record in records {
    supersedence.supersedes(before.all_records(), record.newer, record.older)
  } by {
    supersedence.shortcut_is_implied(before.all_records(), middle, record)
  }

  prove every id: Size { not supersedence.supersedes(records, id, id) } by {
    supersedence.superseding_is_implied(records, before.all_records(), same => same, id, id)
  }
}

proof fn renumbered_stay_acyclic(
  before: Catalog,
  ordinary: Supersedence,
  tried: [Record],
  gone: Size,
) {
  spec records = ordinary.records + tried

  require every record in records {
    any earlier in before.all_records() { supersedence.was(record, earlier, gone) }
  }

  claim supersedence.is_acyclic(records)

  prove every id: Size { not supersedence.supersedes(records, id, id) } by {
    supersedence.superseding_is_implied(
      records,
      before.all_records(),
      other => supersedence.earlier_id(other, gone),
      id,
      id,
    )
  }
}
