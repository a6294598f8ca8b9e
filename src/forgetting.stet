// Forgetting a patch, which frees its place and those of its records.
part of catalog

// The refusal that a FORGET has to get, or none if it has to be accepted.
pub spec fn Catalog.refusal_for_forgetting(self, name: Name) -> Refusal? {
  id = @id_of(name) else return :unknown_patch
  if @is_on_trial(name) { return :on_trial }
  if @is_last_to_hold_back(name) { return :holds_back }
  if @count_records_after_forgetting(id) > max_records { :too_many_records } else { none }
}

// Whether the patch isn't revoked and replaces another, and every patch that supersedes it by
// ordinary records is revoked.
pub spec fn Catalog.is_last_to_hold_back(self, name: Name) -> Bool {
  @status_of(name) != :revoked
    and (any record in @supersedence.records { @id_of(name) == record.newer })
    and every other in @patches {
      if @supersedes(other.name, name) { other.status is :revoked }
    }
}

pub spec fn Catalog.count_records_after_forgetting(self, id: Size) -> Int {
  olders = @find_replaced_by(id)
  @all_records().count(record => record.newer != id and record.older != id)
    + supersedence.shortcuts(@supersedence.records, id, olders).size
    + supersedence.shortcuts(@trial_records, id, olders).size
}

// Whether the patch and its records are gone, with shortcuts in their place, and all else is as it
// was `before`.
pub spec fn Catalog.has_only_forgotten(self, before: Catalog, name: Name) -> Bool {
  id = before.id_of(name) else return false
  has_records = every newer: Name, older: Name {
    is_shortcut = before.replaces(newer, name) and before.replaces(name, older)
    @replaces(newer, older)
      == (newer != name and older != name and (is_shortcut or before.replaces(newer, older)))
  }

  has_trial_records = every newer: Name, older: Name {
    is_shortcut = before.replaces_on_trial(newer, name) and before.replaces(name, older)
    @replaces_on_trial(newer, older)
      == (older != name and (is_shortcut or before.replaces_on_trial(newer, older)))
  }

  @has_other_patches_of(before, name)
    and has_records
    and has_trial_records
    and @all_records().size == before.count_records_after_forgetting(id)
}

// Whether the patch is unknown, and the others have the order, statuses and groups that they had
// `before`.
pub spec fn Catalog.has_other_patches_of(self, before: Catalog, name: Name) -> Bool {
  id = before.id_of(name) else return false
  @patches == before.patches[..id] + before.patches[id + 1..]
    and @trials.size == before.trials.size
    and every other: Name {
      @status_of(other) == (if other == name { none } else { before.status_of(other) })
        and @is_on_trial(other) == before.is_on_trial(other)
        and @groups_of(other) == before.groups_of(other)
    }
}

pub fn Catalog.forget(edit self, name: Name) fails Refusal {
  claim if (old self).refusal_for_forgetting(name) is some(due) {
    fails refusal and refusal == due
  } else {
    succeeds
  }

  claim if fails { identical(self, old self) } else { @has_only_forgotten(old self, name) }

  // However full the catalog is, a patch that has no trial and replaces no other can be forgotten.
  claim if fails refusal and (refusal == :too_many_records or refusal == :holds_back) {
    (old self).all_records().size > max_records
      or any record in old @supersedence.records { (old self).id_of(name) == record.newer }
  }

  id = @find_off_trial(name)
  if @patches[id].status is not :revoked
      and @supersedence.records.any(record => record.newer == id)
      and not @supersedence.find_superseded(@find_unrevoked())[id] {
    fail Refusal.holds_back
  }

  @splice_out(id)
}

fn Catalog.find_off_trial(self, name: Name) -> Size fails Refusal {
  id = @id_of(name) else fail Refusal.unknown_patch
  if @trials.has(id) { fail Refusal.on_trial }
  id
}

// Removes the patch, and each one that replaced it takes over what it replaced. Otherwise
// forgetting the middle of a chain would let out its oldest patch, even to hosts that have the
// newest.
fn Catalog.splice_out(edit self, id: Size) fails Refusal {
  proved require id < @patches.size and not @trials.has(id)

  spec name = (old self).patches[id].name
  claim if (old self).count_records_after_forgetting(id) > max_records {
    fails refusal and refusal == :too_many_records
  } else {
    succeeds
  }

  claim if fails { identical(self, old self) } else { @has_only_forgotten(old self, name) }

  // The patch has no trial, so only ordinary records lead down from it.
  olders = @find_replaced_by(id)
  ordinary = supersedence.find_shortcuts(@supersedence.records, id, olders, max_records)
    else fail Refusal.too_many_records
  tried = supersedence.find_shortcuts(@trial_records, id, olders, max_records)
    else fail Refusal.too_many_records
  kept_count = @supersedence.records.count(record => not record.names(id))
    + @trial_records.count(record => not record.names(id))
  if kept_count + ordinary.size + tried.size > max_records { fail Refusal.too_many_records }

  prove @are_shortcuts(id, ordinary, tried) by { shortcuts_are_found(self, id, ordinary, tried) }
  @add_shortcuts(id, ordinary, tried)
  spec bridged = self
  @remove_patch(id)
  proof removal_forgets(self, bridged, old self, name, ordinary, tried)
}

// Returns them in the order in which the server heard of them.
fn Catalog.find_replaced_by(self, id: Size) -> List<Size> {
  claim every older: Size {
    result.has(older) == @supersedence.records.has(Record { newer: id, older })
  }

  @supersedence.records.filter(record => record.newer == id).map(record => record.older).sorted()
}

fn Catalog.add_shortcuts(edit self, middle: Size, ordinary: [Record], tried: [Record]) {
  proved require every record in ordinary {
    supersedence.is_shortcut(@supersedence.records, middle, record)
  }

  proved require every record in tried {
    @trials.has(record.newer) and supersedence.is_shortcut(@all_records(), middle, record)
  }

  claim is_permutation(@supersedence.records, old @supersedence.records + ordinary)
  claim @trial_records == old @trial_records + tried

  prove every first in ordinary {
    every second in ordinary {
      not supersedence.leads_to(@supersedence.records, second.older, first.newer)
    }
  } by {
    supersedence.shortcuts_are_apart(@supersedence, middle, first, second)
  }

  if not ordinary.is_empty() { @supersedence.add_records(ordinary) }
  @trial_records.extend(tried)
  proof shortcuts_stay_acyclic(old self, @supersedence, @trial_records, middle)
}

fn Catalog.remove_patch(edit self, gone: Size) {
  proved require gone < @patches.size and not @trials.has(gone)
  claim @is_without(old self, gone)

  patch = @patches.remove(gone)
  @ids.swap_remove(patch.name)
  for _, edit id in @ids { id = supersedence.renumber(id, gone) }
  @supersedence.remove_patch(gone)
  @trial_records = supersedence.without_patch(@trial_records, gone)

  @trials = renumber_trials(@trials, gone)
  proof renumbered_stay_acyclic(old self, @supersedence, @trial_records, gone)
}

fn renumber_trials(trials: Map<Size, List<Name>>, gone: Size) -> Map<Size, List<Name>> {
  proved require not trials.has(gone)
  claim result.size == trials.size
  claim every id: Size {
    id == gone or result.get(supersedence.renumber(id, gone)) == trials.get(id)
  }

  claim every id, _ in result {
    any earlier in trials.keys() { id == supersedence.renumber(earlier, gone) }
  }

  Map.of(trials.keys(), id => (supersedence.renumber(id, gone), copy trials[id]))
}
