// Trials, which let a patch and its records count for some groups of hosts before the rest.
part of catalog

pub const max_trials = 1_000
pub const max_groups = 16  // in one trial

pub spec fn Catalog.is_on_trial(self, name: Name) -> Bool {
  @id_of(name) is some(id) and @trials.has(id)
}

pub spec fn Catalog.has_same_trials(self, before: Catalog) -> Bool {
  identical(@trials, before.trials) and @trial_records == before.trial_records
}

// The groups of the patch's trial, which are none if it has no trial.
pub spec fn Catalog.groups_of(self, name: Name) -> [Name] {
  if @id_of(name) is some(id) and @trials.get(id) is some(groups) { groups } else { [] }
}

// Whether the trial of `newer` has a record that it replaces `older`.
pub spec fn Catalog.replaces_on_trial(self, newer: Name, older: Name) -> Bool {
  any record in @trial_records {
    @id_of(newer) == record.newer and @id_of(older) == record.older
  }
}

// Whether the patch with this id is on trial in the group. A host that sends ASK has none for a
// group.
pub spec fn Catalog.is_tried_in(self, group: Name?, id: Size) -> Bool {
  group is some(name) and @trials.get(id) is some(groups) and groups.has(name)
}

// The same, by the patch's name.
pub spec fn Catalog.is_in_trial_of(self, name: Name, group: Name?) -> Bool {
  @id_of(name) is some(id) and @is_tried_in(group, id)
}

// How many different patches among `olders` the trial of `name` has no record for.
pub spec fn Catalog.count_new_records(self, name: Name, olders: [Name]) -> Int {
  Set.of(olders.filter(older => not @replaces_on_trial(name, older))).size
}

// The refusal that a TRIAL has to get, or none if it has to be accepted.
pub spec fn Catalog.refusal_for_trial(self, name: Name, group: Name, olders: [Name]) -> Refusal? {
  if @status_of(name) == :revoked { return :revoked }
  if @status_of(name) == :approved { return :already_approved }
  if any older in olders { @status_of(older) is none } { return :unknown_patch }
  if @status_of(name) is none and @patches.size >= max_patches { return :too_many_patches }

  if not @is_on_trial(name) and @trials.size >= max_trials { return :too_many_trials }
  if not @groups_of(name).has(group) and @groups_of(name).size >= max_groups {
    return :too_many_groups
  }

  new_count = @count_new_records(name, olders)
  if new_count > 0 and @all_records().size + new_count > max_records { return :too_many_records }

  if any older in olders { older == name or @supersedes_by_all(older, name) } { return :cycle }
  none
}

// Whether the patch's trial has the group and all of these records.
pub spec fn Catalog.has_in_trial(self, name: Name, group: Name, olders: [Name]) -> Bool {
  @groups_of(name).has(group) and every older in olders { @replaces_on_trial(name, older) }
}

// Whether the trial has the group and the records now, with its patch pending, and all else is as
// it was `before`.
pub spec fn Catalog.has_only_widened(
  self,
  before: Catalog,
  name: Name,
  group: Name,
  olders: [Name],
) -> Bool {
  groups = before.groups_of(name)
  has_group = @groups_of(name) == if groups.has(group) { groups } else { groups + [group] }
  has_records = every newer: Name, older: Name {
    is_new = newer == name and olders.has(older)
    @replaces_on_trial(newer, older) == (is_new or before.replaces_on_trial(newer, older))
  }

  has_statuses = every other: Name {
    @status_of(other) == if other == name { :pending } else { before.status_of(other) }
  }

  has_other_trials = every id: Size {
    @id_of(name) == id or @trials.get(id) == before.trials.get(id)
  }

  // What's ignored takes no place, and new records go last.
  old_count = before.trial_records.size
  has_order = @trial_records.size == old_count + before.count_new_records(name, olders)
    and @trial_records[..old_count] == before.trial_records
    and every record in @trial_records[old_count..] { @id_of(name) == record.newer }

  has_group
    and has_records
    and has_statuses
    and has_other_trials
    and has_order
    and @supersedence.records == before.supersedence.records
}

// Whether the patch's trial and its records are gone, and the other trials are as they were
// `before`.
pub spec fn Catalog.has_dropped_trial(self, before: Catalog, name: Name) -> Bool {
  before.id_of(name) is some(id)
    and @trial_records == before.trial_records.filter(record => record.newer != id)
    and @trials.size == before.trials.size - 1
    and every other: Size {
      @trials.get(other) == if other == id { none } else { before.trials.get(other) }
    }
}

// Whether that's the only change.
pub spec fn Catalog.has_only_ended(self, before: Catalog, name: Name) -> Bool {
  @has_dropped_trial(before, name)
    and @patches == before.patches
    and @supersedence.records == before.supersedence.records
}

// Whether the trial has ended with its patch approved and its records ordinary, and all else is as
// it was `before`.
pub spec fn Catalog.has_only_released(self, before: Catalog, name: Name) -> Bool {
  has_records = every newer: Name, older: Name {
    is_released = newer == name and before.replaces_on_trial(newer, older)
    @replaces(newer, older) == (is_released or before.replaces(newer, older))
  }

  has_same_reasons = every older: Size {
    if every record in before.trial_records {
      before.id_of(name) != record.newer or record.older != older
    } {
      supersedence.last_replacer(@supersedence.records, older)
        == supersedence.last_replacer(before.supersedence.records, older)
    }
  }

  has_records and has_same_reasons and @has_dropped_trial(before, name) and every other: Name {
    @status_of(other) == if other == name { :approved } else { before.status_of(other) }
  }
}

// Returns the ids of the patches that are on trial in the group.
pub fn Catalog.find_trials_in(self, group: Name?) -> List<Size> {
  claim every id: Size { result.has(id) == @is_tried_in(group, id) }

  name = group else return []
  @trials.keys().filter(id => @trials[id].has(name))
}

// Starts a trial of `name`, or adds the group and the records to the one that it has.
pub fn Catalog.start_or_widen_trial(edit self, name: Name, group: Name, olders: [Name])
    fails Refusal {
  claim if (old self).refusal_for_trial(name, group, olders) is some(due) {
    fails refusal and refusal == due
  } else {
    succeeds
  }

  claim if fails {
    identical(self, old self)
  } else {
    @has_only_widened(old self, name, group, olders)
  }

  claim if (old self).has_in_trial(name, group, olders) { identical(self, old self) }
  claim @has_kept_order(old self)
  claim @patches.size <= max(old @patches.size, max_patches)
  claim @trials.size <= max(old @trials.size, max_trials)

  known = @id_of(name)
  if known is some(id) {
    match @patches[id].status {
      :revoked => fail Refusal.revoked
      :approved => fail Refusal.already_approved
      :pending => {}
    }
  }

  if not olders.all(older => @ids.has(older)) { fail Refusal.unknown_patch }
  if known is none and @patches.size >= max_patches { fail Refusal.too_many_patches }
  if known is some(id) and @trials.get(id) is some(groups) {
    if groups.size >= max_groups and not groups.has(group) { fail Refusal.too_many_groups }
  } else if @trials.size >= max_trials {
    fail Refusal.too_many_trials
  }

  added = @find_new_olders(name, olders)
  if not added.is_empty() and @record_count() + added.size > max_records {
    fail Refusal.too_many_records
  }

  // A patch that's new can't be part of a cycle.
  if known is some(id) and not added.is_empty() and @would_form_cycle(id, added) {
    fail Refusal.cycle
  }

  prove every record in @trial_records {
    not supersedence.leads_to(@all_records(), record.older, record.newer)
  } by {
    supersedence.record_leads_one_way(@all_records(), record)
  }

  newer = @find_or_add(name)
  prove every older in added { not supersedence.leads_to(@all_records(), older, newer) } by {
    supersedence.superseding_has_ends(@all_records(), older, newer)
  }

  prove if (old self).has_in_trial(name, group, olders) { added.is_empty() } by {
    if not added.is_empty() { prove added.has(added[0]) and added[0] < old @patches.size }
  }

  prove every older: Name {
    (@id_of(older) is some(id) and added.has(id))
      == (olders.has(older) and not (old self).replaces_on_trial(name, older))
  }

  prove every first: Name, second: Name {
    @replaces_on_trial(first, second) == (old self).replaces_on_trial(first, second)
  }

  @add_to_trial(newer, group, added)
}

fn Catalog.add_to_trial(edit self, newer: Size, group: Name, olders: [Size]) {
  proved require newer < @patches.size and @patches[newer].status is :pending
  proved require every older in olders {
    older < @patches.size and not supersedence.leads_to(@all_records(), older, newer)
  }

  claim every first: Name, second: Name {
    is_new = @id_of(first) == newer and @id_of(second) is some(older) and olders.has(older)
    @replaces_on_trial(first, second) == (is_new or (old self).replaces_on_trial(first, second))
  }

  @trials.get_or_insert(newer, []).push_unique(group)
  @trial_records.append(olders.map(older => Record { newer, older }))
  proof more_stay_acyclic(old self, @supersedence, @trial_records, newer)
}

// Approves the patch for everyone, makes its trial's records ordinary, and ends the trial.
pub fn Catalog.release(edit self, name: Name) fails Refusal {
  // No limit or cycle can stop it.
  claim succeeds == ((old self).is_on_trial(name) and (old self).status_of(name) != :revoked)
  claim if fails { identical(self, old self) } else { @has_only_released(old self, name) }

  // A pair that was both ordinary and the trial's now counts once.
  claim if succeeds {
    @supersedence.records.size
      == old @supersedence.records.size + (old @trial_records).count(
        record => @id_of(name) == record.newer and not (old @supersedence.records).has(record)
      )
  }

  claim @all_records().size <= (old self).all_records().size

  id = @find_trial(name)
  if @patches[id].status is :revoked { fail Refusal.revoked }

  already_ordinary = Set.of(@supersedence.records.filter(record => record.newer == id))
  added = @trial_records.filter(record => record.newer == id and not already_ordinary.has(record))
  prove every record in added {
    not supersedence.leads_to(@supersedence.records, record.older, id)
  } by {
    supersedence.record_leads_one_way(@all_records(), record)
    supersedence.superseding_leads_on(
      @supersedence.records,
      @all_records(),
      record.older,
      record.older,
      id,
    )
  }

  prove every record in @trial_records {
    if record.newer == id {
      already_ordinary.has(record) == @supersedence.records.has(record)
    }
  }

  prove added.size + @trial_records.filter(record => record.newer != id).size <= @trial_records.size
  @drop_trial(id)
  @supersedence.add_records(added)
  @patches[id].status = :approved
  proof fewer_stay_acyclic(old self, @supersedence, @trial_records)
}

// Drops the patch's trial and its records. The patch stays pending or revoked.
pub fn Catalog.end_trial(edit self, name: Name) fails Refusal {
  claim succeeds == (old self).is_on_trial(name)
  claim if fails { identical(self, old self) } else { @has_only_ended(old self, name) }

  @drop_trial(@find_trial(name))
}

fn Catalog.find_trial(self, name: Name) -> Size fails Refusal {
  if @id_of(name) is some(id) and @trials.has(id) { id } else { fail Refusal.no_trial }
}

fn Catalog.drop_trial(edit self, id: Size) {
  @trial_records.retain(record => record.newer != id)
  @trials.swap_remove(id)
  proof fewer_stay_acyclic(old self, @supersedence, @trial_records)
}

// Returns the ids of those `olders` that the trial of `name` has no record for, each once.
fn Catalog.find_new_olders(self, name: Name, olders: [Name]) -> List<Size> {
  proved require every older in olders { @ids.has(older) }
  claim result.size == @count_new_records(name, olders)
  claim every id in result { id < @patches.size }
  claim every id, patch in @patches {
    result.has(id) == (olders.has(patch.name) and not @replaces_on_trial(name, patch.name))
  }

  newer = @id_of(name)
  recorded = @trial_records.filter(record => newer == record.newer).map(record => record.older)
  is_recorded = supersedence.flags_for(recorded, @patches.size)
  prove every older in olders { is_recorded[@ids[older]] == @replaces_on_trial(name, older) }
  Set.of(olders.filter(older => not is_recorded[@ids[older]])).map(older => @ids[older])
}

// What an administrator is told of a trial. The lists are in the order in which they were added.
pub data Trial { name: Name, is_revoked: Bool, groups: List<Name>, olders: List<Name> }

// Returns the trials in the order in which the server heard of their patches.
pub fn Catalog.list_trials(self) -> List<Trial> {
  claim result.size == @trials.size
  claim every trial in result {
    @is_on_trial(trial.name)
      and trial.is_revoked == (@status_of(trial.name) == :revoked)
      and trial.groups == @groups_of(trial.name)
  }

  claim every trial in result {
    records = @trial_records.filter(record => @id_of(trial.name) == record.newer)
    trial.olders.size == records.size
      and every at, record in records { @id_of(trial.olders[at]) == record.older }
  }

  claim every late in 0..result.size {
    every early in 0..late { @rank(result[early].name) < @rank(result[late].name) }
  }

  records_of = @trial_records.group_by(record => record.newer)
  @trials.keys().sorted().map(id => Trial {
    name: @patches[id].name,
    is_revoked: @patches[id].status is :revoked,
    groups: @trials[id],
    olders: if records_of.get(id) is some(records) {
      records.map(record => copy @patches[record.older].name)
    } else {
      []
    },
  })
}
