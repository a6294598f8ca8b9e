// Making and removing ordinary records, and refusing a cycle among all the records.
part of catalog

// Whether the record is there now, with any new patch pending, and all else is as it was `before`.
pub spec fn Catalog.has_only_recorded(self, before: Catalog, newer: Name, older: Name) -> Bool {
  has_one_more_record = every first: Name, second: Name {
    is_new = first == newer and second == older
    @replaces(first, second) == (is_new or before.replaces(first, second))
  }

  has_one_more_record and @has_same_trials(before) and every name: Name {
    is_added = before.status_of(name) is none and (name == newer or name == older)
    @status_of(name) == if is_added { :pending } else { before.status_of(name) }
  }
}

// Whether the record is gone and its place is free, and all else is as it was `before`.
pub spec fn Catalog.has_only_removed(self, before: Catalog, newer: Name, older: Name) -> Bool {
  has_one_less_record = every first: Name, second: Name {
    is_removed = first == newer and second == older
    @replaces(first, second) == (before.replaces(first, second) and not is_removed)
  }

  has_one_less_record
    and @supersedence.records.size < before.supersedence.records.size
    and @patches == before.patches
    and @has_same_trials(before)
}

// Records that `newer` replaces `older`. A patch that's new to the catalog is added as pending.
pub fn Catalog.supersede(edit self, newer: Name, older: Name) fails Refusal {
  spec is_cycle = newer == older or (old self).supersedes_by_all(older, newer)
  spec has_room =
    (old self).has_room_for(newer, older) and (old self).all_records().size < max_records
  claim succeeds == (not is_cycle and (has_room or (old self).replaces(newer, older)))
  claim if fails { identical(self, old self) } else { @supersedes(newer, older) }
  claim if succeeds { @has_only_recorded(old self, newer, older) }
  claim if (old self).replaces(newer, older) { succeeds and identical(self, old self) }
  claim @patches.size <= max(old @patches.size, max_patches)
  claim @all_records().size <= max((old self).all_records().size, max_records)

  // No decision is lost, and a record approves nothing.
  claim @patches[..old @patches.size] == old @patches
  claim every patch in @patches[old @patches.size..] { patch.status is :pending }

  if newer == older { fail Refusal.cycle }
  known = @record_between(newer, older)
  if known is some(record) and @supersedence.records.has(record) { return }

  if @record_count() >= max_records { fail Refusal.too_many_records }
  new_count = [newer, older].count(name => not @ids.has(name))
  if @patches.size + new_count > max_patches { fail Refusal.too_many_patches }

  // A cycle is found in one of two ways. If it may run through a trial's record, that takes a slow
  // search of all the records. A patch that's new can't be part of one.
  if known is some(record) {
    proof path_is_ordinary_or_leads_to_trial(self, record.older, record.newer)
    if @may_lead_to_a_trial(record.older) and @would_form_cycle(record.newer, [record.older]) {
      fail Refusal.cycle
    }
  }

  older_id = @find_or_add(older)
  newer_id = @find_or_add(newer)
  record = Record { newer: newer_id, older: older_id }
  proof supersedence.superseding_has_ends(@all_records(), older_id, newer_id)

  // Any other cycle is among the ordinary records, which find it as they look for the record's
  // place. Both patches were known then, so the refusal leaves nothing behind.
  @supersedence.add_record(record) catch _ { fail Refusal.cycle }
  proof more_stay_acyclic(old self, @supersedence, @trial_records, record.newer)
  proof supersedence.record_supersedes(@supersedence.records, record)
}

// Returns false if no ordinary records lead from this patch to one that has a trial's record.
// That's nearly always so, and this is much faster than a search.
fn Catalog.may_lead_to_a_trial(self, id: Size) -> Bool {
  claim result or every record in @trial_records {
    not supersedence.leads_to(@supersedence.records, id, record.newer)
  }

  if @trial_records.is_empty() { return false }
  is_on_trial = supersedence.flags_for(@trials.keys(), @patches.size)
  @trials.has(id) or @supersedence.records.any(record => is_on_trial[record.older])
}

// Whether records that `newer` replaces `olders` would form a cycle with all the others.
fn Catalog.would_form_cycle(self, newer: Size, olders: [Size]) -> Bool {
  require newer < @patches.size and olders.all(older => older < @patches.size)
  claim result == any older in olders { supersedence.leads_to(@all_records(), older, newer) }

  records = @supersedence.records + @trial_records
  olders.has(newer) or supersedence.any_supersedes(records, @patches.size, olders, newer)
}

// Removes the one record that `supersede` made of these names.
pub fn Catalog.unsupersede(edit self, newer: Name, older: Name) fails Refusal {
  claim succeeds == (old self).replaces(newer, older)
  claim if fails { identical(self, old self) } else { @has_only_removed(old self, newer, older) }

  record = @record_between(newer, older) else fail Refusal.unknown_patch
  if not @supersedence.records.has(record) { fail Refusal.no_such_record }
  @supersedence.remove_record(record)
  proof fewer_stay_acyclic(old self, @supersedence, @trial_records)
}

// Returns the record that these names would make, or none if either is unknown.
fn Catalog.record_between(self, newer: Name, older: Name) -> Record? {
  Record { newer: try @id_of(newer), older: try @id_of(older) }
}
