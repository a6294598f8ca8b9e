// Lemmas about which hosts a change to a trial leaves alone.
part of catalog

pub spec fn Catalog.status_at(self, id: Int) -> Status? { @patches.get(id)?.status }

// Whether all that decides an answer in the group is as it was `before`.
pub spec fn Catalog.applies_as(self, before: Catalog, group: Name?) -> Bool {
  (now, then) = (@records_for(group), before.records_for(group))
  has_same_patches = every id, patch in before.patches {
    @id_of(patch.name) == id and (@status_at(id) == :revoked) == (patch.status is :revoked)
  }

  has_same_approvals = every name: Name {
    @is_approved_for(group, name) == before.is_approved_for(group, name)
  }

  // No reason is given for a patch that's held back.
  has_same_reasons = every older: Size {
    supersedence.last_replacer(now, older) == supersedence.last_replacer(then, older)
      or any record in then {
        record.older == older and before.status_at(record.newer) != :revoked
      }
  }

  has_same_patches
    and has_same_approvals
    and has_same_reasons
    and supersedence.are_among(now, then)
    and supersedence.are_among(then, now)
}

pub proof fn widening_leaves_alone(
  after: Catalog,
  before: Catalog,
  name: Name,
  added: Name,
  olders: [Name],
  group: Name?,
) {
  require after.has_only_widened(before, name, added, olders), after.has_kept_order(before)
  require not after.is_in_trial_of(name, group), before.status_of(name) is none | some(:pending)
  claim after.applies_as(before, group)
  claim every id: Size {
    after.is_tried_in(group, id) == before.is_tried_in(group, id)
  }

  prove every id: Size {
    after.is_tried_in(group, id) == before.is_tried_in(group, id)
  }

  new = after.trial_records[before.trial_records.size..]
  filter_none(new, record => after.is_tried_in(group, record.newer))
  filter_same(
    before.trial_records,
    record => after.is_tried_in(group, record.newer),
    record => before.is_tried_in(group, record.newer),
  )
  prove after.records_for(group) == before.records_for(group)
}

proof fn filters_commute(records: [Record], first: fn(Record) -> Bool, second: fn(Record) -> Bool) {
  claim records.filter(first).filter(second) == records.filter(second).filter(first)
}

proof fn dropping_filters_records(after: Catalog, before: Catalog, name: Name, group: Name?) {
  require after.has_dropped_trial(before, name)

  spec id = before.rank(name)
  spec tried = before.trial_records.filter(record => before.is_tried_in(group, record.newer))
  claim after.records_for(group)
    == after.supersedence.records + tried.filter(record => record.newer != id)

  filter_same(
    after.trial_records,
    record => after.is_tried_in(group, record.newer),
    record => before.is_tried_in(group, record.newer),
  )
  filters_commute(
    before.trial_records,
    record => record.newer != id,
    record => before.is_tried_in(group, record.newer),
  )
}

pub proof fn ending_leaves_alone(after: Catalog, before: Catalog, name: Name, group: Name?) {
  require after.has_only_ended(before, name), not before.is_in_trial_of(name, group)
  claim after.applies_as(before, group)
  claim every id: Size {
    after.is_tried_in(group, id) == before.is_tried_in(group, id)
  }

  dropping_filters_records(after, before, name, group)
  tried = before.trial_records.filter(record => before.is_tried_in(group, record.newer))
  filter_all(tried, record => record.newer != before.rank(name))
}

proof fn release_moves_records(after: Catalog, before: Catalog, name: Name, record: Record) {
  require after.has_only_released(before, name), after.has_kept_order(before)
  claim after.supersedence.records.has(record)
    == (before.supersedence.records.has(record)
      or (record.newer == before.rank(name) and before.trial_records.has(record)))

  prove every at, patch in after.patches { at < before.patches.size } by {
    prove before.status_of(patch.name) is not none
  }

  if record.newer < before.patches.size and record.older < before.patches.size {
    (newer, older) = (before.patches[record.newer].name, before.patches[record.older].name)
    prove after.replaces(newer, older) == after.supersedence.records.has(record)
  }
}

pub proof fn release_leaves_alone(after: Catalog, before: Catalog, name: Name, group: Name?) {
  require after.has_only_released(before, name), after.has_kept_order(before)
  require before.is_in_trial_of(name, group), before.status_of(name) != :revoked
  claim after.applies_as(before, group)

  id = before.rank(name)
  tried = before.trial_records.filter(record => before.is_tried_in(group, record.newer))
  left = tried.filter(record => record.newer != id)
  dropping_filters_records(after, before, name, group)
  prove every record: Record {
    after.records_for(group).has(record) == before.records_for(group).has(record)
  } by {
    release_moves_records(after, before, name, record)
  }

  prove every older: Size {
    if every record in before.trial_records { record.newer != id or record.older != older } {
      supersedence.last_replacer(after.records_for(group), older)
        == supersedence.last_replacer(before.records_for(group), older)
    }
  } by {
    supersedence.last_replacer_of_both(after.supersedence.records, left, older)
    supersedence.last_replacer_of_both(before.supersedence.records, tried, older)
    supersedence.last_replacer_of_some(tried, record => record.newer != id, older)
  }

  prove every record in before.trial_records {
    if record.newer == id { before.records_for(group).has(record) }
  }
}
