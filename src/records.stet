// Making and removing ordinary records, and refusing a cycle among all the records.
part of catalog

// Whether the record is there now, with any new patch pending, and all else is as it was `before`.
pub spec fn Catalog.has_only_recorded(self, before: Catalog, newer: Name, older: Name) -> Bool {
  has_one_more_record = every first: Name, second: Name {
    is_new = first == newer and second == older
    @replaces(first, second) == (is_new or before.replaces(first, second))
  }

  has_one_more_record and @has_same_trials(before) and every name: Name {
    is_added = before.status_of(name) is none and (name == newer or name == older)
    @status_of(name) == if is_added { :pending } else { before.status_of(name) }
  }
}

// Whether the record is gone and its place is free, and all else is as it was `before`.
pub spec fn Catalog.has_only_removed(self, before: Catalog, newer: Name, older: Name) -> Bool {
  has_one_less_record = every first: Name, second: Name {
    is_removed = first == newer and second == older
    @replaces(first, second) == (before.replaces(first, second) and not is_removed)
  }

  has_one_less_record
    and @supersedence.records.size < before.supersedence.records.size
    and @patches == before.patches
    and @has_same_trials(before)
}

// Records that `newer` replaces `older`. A patch that's new to the catalog is added as pending.
pub fn Catalog.supersede(edit self, newer: Name, older: Name) fails Refusal {
  spec is_cycle = newer == older or (old self).supersedes_by_all(older, newer)
  spec has_room =
    (old self).has_room_for(newer, older) and (old self).all_records().size < max_records
  claim succeeds == (not is_cycle and (has_room or (old self).replaces(newer, older)))
  claim if fails { identical(self, old self) } else { @supersedes(newer, older) }
  claim if succeeds { @has_only_recorded(old self, newer, older) }

  // No decision or earlier record is lost, and a record approves nothing.
  claim @patches[..old @patches.size] == old @patches
  claim every patch in @patches[old @patches.size..] { patch.status is :pending }
  claim every record in old @supersedence.records { @supersedence.records.has(record) }

  // No other record appears.
  claim every record in @supersedence.records {
    (old @supersedence.records).has(record)
      or (@id_of(newer) == record.newer and @id_of(older) == record.older)
  }

  if newer == older { fail Refusal.cycle }
  if @has_record(newer, older) {
    proof if @id_of(newer) is some(newer_id) and @id_of(older) is some(older_id) {
      known = Record { newer: newer_id, older: older_id }
      supersedence.record_leads_one_way(@all_records(), known)
    }

    return
  }

  if @record_count() >= max_records { fail Refusal.too_many_records }
  new_count = [newer, older].count(name => not @ids.has(name))
  if @patches.size + new_count > max_patches { fail Refusal.too_many_patches }

  if @closes_cycle_through_trials(newer, older) { fail Refusal.cycle }

  // A patch that's added here can't be part of a cycle, so a refusal leaves nothing behind.
  older_id = @find_or_add(older)
  newer_id = @find_or_add(newer)
  record = Record { newer: newer_id, older: older_id }
  proof supersedence.superseding_is_in_range((old self).supersedence, older_id, newer_id)
  proof supersedence.superseding_has_ends(@all_records(), older_id, newer_id)
  @add_record(record) catch _ { fail Refusal.cycle }
  proof supersedence.record_supersedes(@supersedence.records, record)
}

fn Catalog.add_record(edit self, record: Record) fails supersedence.Cycle {
  proved require record.newer < @patches.size and record.older < @patches.size
  proved require if supersedence.supersedes(@all_records(), record.older, record.newer) {
    supersedence.supersedes(@supersedence.records, record.older, record.newer)
  }

  @supersedence.add_record(record)
  proof supersedence.more_stay_acyclic(
    (old self).all_records(),
    @supersedence.records + @trial_records,
    record.newer,
  )
}

// Removes the one record that `supersede` made of these names.
pub fn Catalog.unsupersede(edit self, newer: Name, older: Name) fails Refusal {
  claim succeeds == (old self).replaces(newer, older)
  claim if fails { identical(self, old self) } else { @has_only_removed(old self, newer, older) }

  newer_id = @id_of(newer) else fail Refusal.unknown_patch
  older_id = @id_of(older) else fail Refusal.unknown_patch
  record = Record { newer: newer_id, older: older_id }
  if not @supersedence.records.has(record) { fail Refusal.no_such_record }
  @supersedence.remove_record(record)
  proof supersedence.fewer_stay_acyclic(
    @supersedence.records + @trial_records,
    (old self).all_records(),
  )
}

fn Catalog.has_record(self, newer: Name, older: Name) -> Bool {
  newer_id = @id_of(newer) else return false
  older_id = @id_of(older) else return false
  @supersedence.records.has(Record { newer: newer_id, older: older_id })
}

// Finds the cycles that `Supersedence.add_record` would miss, and may leave it the others.
fn Catalog.closes_cycle_through_trials(self, newer: Name, older: Name) -> Bool {
  proved require newer != older
  claim @supersedes_by_all(older, newer) == (result or @supersedes(older, newer))

  newer_id = @id_of(newer) else return false
  older_id = @id_of(older) else return false
  proof supersedence.superseding_leads_on(
    @supersedence.records,
    @all_records(),
    older_id,
    older_id,
    newer_id,
  )

  // A path that the ordinary records lack has to reach a trial by them first.
  proof supersedence.new_path_has_new_record(
    @supersedence.records,
    @all_records(),
    older_id,
    newer_id,
  )
  @may_lead_to_a_trial(older_id) and @would_form_cycle(newer_id, [older_id])
}

// This is much faster than a search, and is nearly always false.
fn Catalog.may_lead_to_a_trial(self, id: Size) -> Bool {
  claim result or every record in @trial_records {
    not supersedence.leads_to(@supersedence.records, id, record.newer)
  }

  if @trial_records.is_empty() { return false }
  is_on_trial = supersedence.flags_for(@trials.keys(), @patches.size)
  @trials.has(id) or @supersedence.records.any(record => is_on_trial[record.older])
}

// Whether records that `newer` replaces `olders` would form a cycle with all the others.
fn Catalog.would_form_cycle(self, newer: Size, olders: [Size]) -> Bool {
  require newer < @patches.size and olders.all(older => older < @patches.size)
  claim result == any older in olders { supersedence.leads_to(@all_records(), older, newer) }

  records = @supersedence.records + @trial_records
  olders.has(newer) or supersedence.any_supersedes(records, @patches.size, olders, newer)
}
