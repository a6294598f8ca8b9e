// Trials, which let a patch and its records count for some groups of hosts before the rest.
part of catalog

pub const max_trials = 1_000
pub const max_groups = 16  // in one trial

// The ordinary records and all the trials'. A pair that's both is here twice.
pub spec fn Catalog.all_records(self) -> [Record] { @supersedence.records + @trial_records }

pub spec fn Catalog.is_on_trial(self, name: Name) -> Bool {
  @id_of(name) is some(id) and @trials.has(id)
}

// The groups of the patch's trial, which are none if it has no trial.
pub spec fn Catalog.groups_of(self, name: Name) -> [Name] {
  if @id_of(name) is some(id) and @trials.get(id) is some(groups) { groups } else { [] }
}

// Whether the trial of `newer` has a record that it replaces `older`.
pub spec fn Catalog.replaces_on_trial(self, newer: Name, older: Name) -> Bool {
  any record in @trial_records {
    @id_of(newer) == record.newer and @id_of(older) == record.older
  }
}

// Whether `newer` supersedes `older` by all the records together, whatever their groups.
pub spec fn Catalog.supersedes_by_all(self, newer: Name, older: Name) -> Bool {
  @id_of(newer) is some(newer_id)
    and @id_of(older) is some(older_id)
    and supersedence.supersedes(@all_records(), newer_id, older_id)
}

// Whether the patch with this id is on trial in the group. A host that sends ASK has none for a
// group.
pub spec fn Catalog.is_tried_in(self, group: Name?, id: Size) -> Bool {
  group is some(name) and @trials.get(id) is some(groups) and groups.has(name)
}

// The records that apply to a host in the group.
pub spec fn Catalog.records_for(self, group: Name?) -> [Record] {
  @supersedence.records + @trial_records.filter(record => @is_tried_in(group, record.newer))
}

// Whether the patch is approved, or counts as approved in the group since it's on trial there.
pub spec fn Catalog.is_approved_for(self, group: Name?, name: Name) -> Bool {
  @id_of(name) is some(id)
    and (@patches[id].status is :approved
      or (@is_tried_in(group, id) and @patches[id].status is not :revoked))
}

// Whether `newer` supersedes `older` by the records that apply in the group.
pub spec fn Catalog.supersedes_for(self, group: Name?, newer: Name, older: Name) -> Bool {
  @id_of(newer) is some(newer_id)
    and @id_of(older) is some(older_id)
    and supersedence.supersedes(@records_for(group), newer_id, older_id)
}

// Whether those records connect the two patches, in either direction, or they're the same patch.
pub spec fn Catalog.are_in_one_chain(self, group: Name?, first: Name, second: Name) -> Bool {
  @id_of(first) is some(first_id)
    and @id_of(second) is some(second_id)
    and supersedence.are_connected(@records_for(group), first_id, second_id)
}

// How many different patches among `olders` the trial of `name` has no record for.
pub spec fn Catalog.count_new_records(self, name: Name, olders: [Name]) -> Int {
  Set.of(olders.filter(older => not @replaces_on_trial(name, older))).size
}

// Whether the trial has the group and the records now, with its patch pending, and all else is as
// it was `before`.
pub spec fn Catalog.has_only_widened(
  self,
  before: Catalog,
  name: Name,
  group: Name,
  olders: [Name],
) -> Bool {
  groups = before.groups_of(name)
  has_group = @groups_of(name) == if groups.has(group) { groups } else { groups + [group] }
  has_records = every newer: Name, older: Name {
    is_new = newer == name and olders.has(older)
    @replaces_on_trial(newer, older) == (is_new or before.replaces_on_trial(newer, older))
  }

  has_group and has_records and @supersedence.records == before.supersedence.records
}

// Whether the patch's trial and its records are gone, and the other trials are as they were
// `before`.
pub spec fn Catalog.has_dropped_trial(self, before: Catalog, name: Name) -> Bool {
  before.id_of(name) is some(id)
    and @trial_records == before.trial_records.filter(record => record.newer != id)
    and @trials.size == before.trials.size - 1
    and every other: Size {
      @trials.get(other) == if other == id { none } else { before.trials.get(other) }
    }
}

// Whether that's the only change.
pub spec fn Catalog.has_only_ended(self, before: Catalog, name: Name) -> Bool {
  @has_dropped_trial(before, name)
    and @patches == before.patches
    and @supersedence.records == before.supersedence.records
}

// Whether the trial has ended with its patch approved and its records ordinary, and all else is as
// it was `before`.
pub spec fn Catalog.has_only_released(self, before: Catalog, name: Name) -> Bool {
  has_records = every newer: Name, older: Name {
    is_released = newer == name and before.replaces_on_trial(newer, older)
    @replaces(newer, older) == (is_released or before.replaces(newer, older))
  }

  has_records and @has_dropped_trial(before, name) and every other: Name {
    @status_of(other) == if other == name { :approved } else { before.status_of(other) }
  }
}

fn Catalog.record_count(self) -> Int { @supersedence.records.size + @trial_records.size }

// Returns the ids of the patches that are on trial in the group.
pub fn Catalog.find_trials_in(self, group: Name?) -> List<Size> {
  name = group else return []
  @trials.keys().filter(id => @trials[id].has(name))
}

// Starts a trial of `name`, or adds the group and the records to the one that it has.
pub fn Catalog.start_or_widen_trial(edit self, name: Name, group: Name, olders: [Name])
    fails Refusal {
  known = @id_of(name)
  if known is some(id) {
    match @patches[id].status {
      :revoked => fail Refusal.revoked
      :approved => fail Refusal.already_approved
      :pending => {}
    }
  }

  if not olders.all(older => @ids.has(older)) { fail Refusal.unknown_patch }
  if known is none and @patches.size >= max_patches { fail Refusal.too_many_patches }
  if known is some(id) and @trials.get(id) is some(groups) {
    if groups.size >= max_groups and not groups.has(group) { fail Refusal.too_many_groups }
  } else if @trials.size >= max_trials {
    fail Refusal.too_many_trials
  }

  added = @find_new_olders(name, olders)
  if not added.is_empty() and @record_count() + added.size > max_records {
    fail Refusal.too_many_records
  }

  // A patch that's new can't be part of a cycle.
  if known is some(id) and not added.is_empty() and @would_form_cycle(id, added) {
    fail Refusal.cycle
  }

  newer = @find_or_add(name)
  @trials.get_or_insert(newer, []).push_unique(group)
  @trial_records.append(added.map(older => Record { newer, older }))
}

// Approves the patch for everyone, makes its trial's records ordinary, and ends the trial.
pub fn Catalog.release(edit self, name: Name) fails Refusal {
  id = @find_trial(name)
  if @patches[id].status is :revoked { fail Refusal.revoked }

  already_ordinary = Set.of(@supersedence.records.filter(record => record.newer == id))
  added = @trial_records.filter(record => record.newer == id and not already_ordinary.has(record))
  @drop_trial(id)
  @supersedence.add_records(added)
  @patches[id].status = :approved
}

// Drops the patch's trial and its records. The patch stays pending or revoked.
pub fn Catalog.end_trial(edit self, name: Name) fails Refusal { @drop_trial(@find_trial(name)) }

fn Catalog.find_trial(self, name: Name) -> Size fails Refusal {
  if @id_of(name) is some(id) and @trials.has(id) { id } else { fail Refusal.no_trial }
}

fn Catalog.drop_trial(edit self, id: Size) {
  @trial_records.retain(record => record.newer != id)
  @trials.swap_remove(id)
}

// Returns the ids of those `olders` that the trial of `name` has no record for, each once.
fn Catalog.find_new_olders(self, name: Name, olders: [Name]) -> List<Size> {
  proved require every older in olders { @ids.has(older) }

  newer = @id_of(name)
  recorded = @trial_records.filter(record => newer == record.newer).map(record => record.older)
  is_recorded = supersedence.flags_for(recorded, @patches.size)
  Set.of(olders.filter(older => not is_recorded[@ids[older]])).map(older => @ids[older])
}

// If this is false, the patch supersedes others by ordinary records alone.
fn Catalog.may_lead_to_a_trial(self, id: Size) -> Bool {
  if @trial_records.is_empty() { return false }
  is_on_trial = supersedence.flags_for(@trials.keys(), @patches.size)
  @trials.has(id) or @supersedence.records.any(record => is_on_trial[record.older])
}

// Whether records that `newer` replaces `olders` would form a cycle with all the others.
fn Catalog.would_form_cycle(self, newer: Size, olders: [Size]) -> Bool {
  require newer < @patches.size and olders.all(older => older < @patches.size)

  records = @supersedence.records + @trial_records
  olders.has(newer) or supersedence.any_supersedes(records, @patches.size, olders, newer)
}

// What an administrator is told of a trial. The lists are in the order in which they were added.
pub data Trial { name: Name, is_revoked: Bool, groups: List<Name>, olders: List<Name> }

// Returns the trials in the order in which the server heard of their patches.
pub fn Catalog.list_trials(self) -> List<Trial> {
  records_of = @trial_records.group_by(record => record.newer)
  @trials.keys().sorted().map(id => Trial {
    name: @patches[id].name,
    is_revoked: @patches[id].status is :revoked,
    groups: @trials[id],
    olders: if records_of.get(id) is some(records) {
      records.map(record => copy @patches[record.older].name)
    } else {
      []
    },
  })
}
