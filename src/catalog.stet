// All that the server knows and saves, and the rules for changing it.
part forgetting, old_builds, snapshot, trials, proofs/forgetting, proofs/trials

import bytes { Bytes }
import ./patch { Name, Patch, Status }
import ./supersedence { Record, Supersedence }

pub const max_patches = 50_000
pub const max_records = 100_000  // ordinary ones and trials' together

// Why a change wasn't made. The client gets "ERR" and the case's name.
pub type Refusal =
  | unknown_patch     // No approval, record or trial has named the patch, or it was forgotten.
  | revoked           // A revoked patch has to be reinstated, and can't just be approved.
  | not_revoked       // Only a revoked patch can be reinstated.
  | cycle             // The record would make a patch supersede itself.
  | too_many_patches  // The catalog has no room for another patch.
  | too_many_records  // It has no room for another supersedence record.
  | no_such_record    // That very record isn't there, though others may imply it.
  | on_trial          // A patch that has a trial can't just be approved or forgotten.
  | already_approved  // Every host may have the patch, so there's nothing to try.
  | too_many_trials   // There's no room for another trial until one ends.
  | too_many_groups   // The trial has no room for another group.
  | no_trial          // The patch isn't on trial.
  | holds_back        // Forgetting the patch would let out what it replaces.

pub type Catalog {
  // In the order in which the server first heard of them. A patch's id is its position here.
  pub readonly patches: List<Patch> = [],
  ids: Map<Name, Size> = Map(),
  // The ordinary records, which apply to every host.
  pub readonly supersedence: Supersedence = Supersedence.new(),
  // The groups of each patch that's on trial, by its id. A running trial's patch is pending.
  pub readonly trials: Map<Size, List<Name>> = Map(),
  // In the order in which they were added. Each belongs to the trial of its newer patch.
  pub readonly trial_records: List<Record> = [],
}
  claim @supersedence.chain_of.size == @patches.size
  claim every name, id in @ids { id < @patches.size and @patches[id].name == name }
  claim every id, patch in @patches { @ids.get(patch.name) == id }
  claim every id, _ in @trials { id < @patches.size and @patches[id].status is not :approved }
  claim every record in @trial_records {
    @trials.has(record.newer) and record.older < @patches.size
  }
  // No patch supersedes itself, even by all the records together. So any trial can be released.
  claim supersedence.is_acyclic(@supersedence.records + @trial_records)

pub Catalog is Bytes

pub fn Catalog.new() -> Catalog { Catalog {} }

pub fn Catalog.id_of(self, name: Name) -> Size? {
  // Other claims find patches with this too, so it's tied to `patches` here.
  claim if result is some(id) {
    id < @patches.size and @patches[id].name == name
  } else {
    every patch in @patches { patch.name != name }
  }

  @ids.get(name)
}

pub spec fn Catalog.status_of(self, name: Name) -> Status? { @patches[try @id_of(name)].status }

pub spec fn Catalog.is_revoked_unapproved(self, name: Name) -> Bool {
  @id_of(name) is some(id) and @patches[id].is_revoked_unapproved
}

// Whether the patch isn't approved, and has no approval to get back.
pub spec fn Catalog.is_unapproved(self, name: Name) -> Bool {
  if @status_of(name) == :revoked {
    @is_revoked_unapproved(name)
  } else {
    @status_of(name) != :approved
  }
}

// Whether the patch is approved for everyone, or will be once it's reinstated.
pub spec fn Catalog.has_approval(self, name: Name) -> Bool {
  not @is_unapproved(name) and not @is_on_trial(name)
}

// How many patches the server had heard of before this one.
pub spec fn Catalog.rank(self, name: Name) -> Int { @id_of(name) else @patches.size }

// Whether each patch that was known `before` has the same place in the order.
pub spec fn Catalog.has_kept_order(self, before: Catalog) -> Bool {
  every id, patch in before.patches { @id_of(patch.name) == id }
}

// Whether `newer` supersedes `older`, directly or through other patches.
pub spec fn Catalog.supersedes(self, newer: Name, older: Name) -> Bool {
  @id_of(newer) is some(newer_id)
    and @id_of(older) is some(older_id)
    and supersedence.supersedes(@supersedence.records, newer_id, older_id)
}

// Whether a record says that `newer` replaces `older`, with no patch between them.
pub spec fn Catalog.replaces(self, newer: Name, older: Name) -> Bool {
  any record in @supersedence.records {
    @id_of(newer) == record.newer and @id_of(older) == record.older
  }
}

// Whether there's room for those of the patches that the server hasn't heard of.
pub spec fn Catalog.has_room_for(self, first: Name, second: Name) -> Bool {
  @patches.size + [first, second].count(name => @status_of(name) is none) <= max_patches
}

// Whether `name` now has `status`, and the records, trials and other statuses are as they were
// `before`.
pub spec fn Catalog.has_only_set(self, before: Catalog, name: Name, status: Status) -> Bool {
  @supersedence.records == before.supersedence.records
    and @has_same_trials(before)
    and every other: Name {
      @status_of(other) == if other == name { status } else { before.status_of(other) }
    }
}

// A patch on trial goes back to pending, so only its trial's groups get it.
pub spec fn Catalog.has_only_reinstated(self, before: Catalog, name: Name) -> Bool {
  is_pending = before.is_on_trial(name) or before.is_revoked_unapproved(name)
  @has_only_set(before, name, if is_pending { :pending } else { :approved })
}

// Whether the record is there now, with any new patch pending, and all else is as it was `before`.
pub spec fn Catalog.has_only_recorded(self, before: Catalog, newer: Name, older: Name) -> Bool {
  has_one_more_record = every first: Name, second: Name {
    is_new = first == newer and second == older
    @replaces(first, second) == (is_new or before.replaces(first, second))
  }

  has_one_more_record and @has_same_trials(before) and every name: Name {
    is_added = before.status_of(name) is none and (name == newer or name == older)
    @status_of(name) == if is_added { :pending } else { before.status_of(name) }
  }
}

// Whether the record is gone and its place is free, and all else is as it was `before`.
pub spec fn Catalog.has_only_removed(self, before: Catalog, newer: Name, older: Name) -> Bool {
  has_one_less_record = every first: Name, second: Name {
    is_removed = first == newer and second == older
    @replaces(first, second) == (before.replaces(first, second) and not is_removed)
  }

  has_one_less_record
    and @supersedence.records.size < before.supersedence.records.size
    and @patches == before.patches
    and @has_same_trials(before)
}

// Returns, for each patch, whether it isn't revoked. Those patches hold back what they supersede.
pub fn Catalog.find_unrevoked(self) -> List<Bool> {
  @patches.map(patch => patch.status is not :revoked)
}

// What an administrator needs to know to tell why a patch is or isn't on offer.
pub data Standing { status: Status, is_on_trial: Bool, blocker: Name? }

pub fn Catalog.standing_of(self, name: Name) -> Standing? {
  claim result?.status == @status_of(name)
  claim if result is some(standing) { standing.is_on_trial == @is_on_trial(name) }

  // It names a patch that's holding this one back, whenever there is one.
  claim if result is some(standing) {
    if standing.blocker is some(newer) {
      @supersedes(newer, name) and @status_of(newer) != :revoked
    } else {
      every other in @patches {
        if @supersedes(other.name, name) { other.status is :revoked }
      }
    }
  }

  id = try @id_of(name)
  blocker = @supersedence.trace_superseder(@find_unrevoked(), id)
  Standing {
    status: @patches[id].status,
    is_on_trial: @trials.has(id),
    blocker: blocker.map(newer => copy @patches[newer].name),
  }
}

pub fn Catalog.approve(edit self, name: Name) fails Refusal {
  spec status = (old self).status_of(name)
  claim fails
    == (status == :revoked
      or (old self).is_on_trial(name)
      or (status is none and old @patches.size >= max_patches))
  claim if fails { identical(self, old self) } else { @has_only_set(old self, name, :approved) }

  if not @ids.has(name) and @patches.size >= max_patches { fail Refusal.too_many_patches }
  id = @find_or_add(name)
  if @patches[id].status is :revoked { fail Refusal.revoked }
  if @trials.has(id) { fail Refusal.on_trial }
  @patches[id].status = :approved
}

// An unknown name is refused, or a typing mistake would get OK while the bad patch stayed on offer.
pub fn Catalog.revoke(edit self, name: Name) fails Refusal {
  // A known patch can always be revoked, however full the catalog is.
  claim fails == ((old self).status_of(name) is none)
  claim if fails { identical(self, old self) } else { @has_only_set(old self, name, :revoked) }

  id = @id_of(name) else fail Refusal.unknown_patch
  edit patch = @patches[id]
  if patch.status is :revoked { return }
  patch.is_revoked_unapproved = patch.status is :pending
  patch.status = :revoked
}

// Gives a patch back the status that it had when it was revoked. That resumes any trial of it.
pub fn Catalog.reinstate(edit self, name: Name) fails Refusal {
  claim succeeds == ((old self).status_of(name) == :revoked)
  claim if fails { identical(self, old self) } else { @has_only_reinstated(old self, name) }

  id = @id_of(name) else fail Refusal.unknown_patch
  edit patch = @patches[id]
  if patch.status is not :revoked { fail Refusal.not_revoked }
  patch.status = if patch.is_revoked_unapproved or @trials.has(id) { :pending } else { :approved }
  patch.is_revoked_unapproved = false
}

// Records that `newer` replaces `older`. A patch that's new to the catalog is added as pending.
pub fn Catalog.supersede(edit self, newer: Name, older: Name) fails Refusal {
  spec is_cycle = newer == older or (old self).supersedes_by_all(older, newer)
  spec has_room =
    (old self).has_room_for(newer, older) and (old self).all_records().size < max_records
  claim succeeds == (not is_cycle and (has_room or (old self).replaces(newer, older)))
  claim if fails { identical(self, old self) } else { @supersedes(newer, older) }
  claim if succeeds { @has_only_recorded(old self, newer, older) }

  // No decision or earlier record is lost, and a record approves nothing.
  claim @patches[..old @patches.size] == old @patches
  claim every patch in @patches[old @patches.size..] { patch.status is :pending }
  claim every record in old @supersedence.records { @supersedence.records.has(record) }

  // No other record appears.
  claim every record in @supersedence.records {
    (old @supersedence.records).has(record)
      or (@id_of(newer) == record.newer and @id_of(older) == record.older)
  }

  if newer == older { fail Refusal.cycle }
  if @has_record(newer, older) {
    proof if @id_of(newer) is some(newer_id) and @id_of(older) is some(older_id) {
      known = Record { newer: newer_id, older: older_id }
      supersedence.record_leads_one_way(@all_records(), known)
    }

    return
  }

  if @record_count() >= max_records { fail Refusal.too_many_records }
  new_count = [newer, older].count(name => not @ids.has(name))
  if @patches.size + new_count > max_patches { fail Refusal.too_many_patches }

  if @closes_cycle_through_trials(newer, older) { fail Refusal.cycle }

  // A patch that's added here can't be part of a cycle, so a refusal leaves nothing behind.
  older_id = @find_or_add(older)
  newer_id = @find_or_add(newer)
  record = Record { newer: newer_id, older: older_id }
  proof supersedence.superseding_is_in_range((old self).supersedence, older_id, newer_id)
  proof supersedence.superseding_has_ends(@all_records(), older_id, newer_id)
  @add_record(record) catch _ { fail Refusal.cycle }
  proof supersedence.record_supersedes(@supersedence.records, record)
}

fn Catalog.add_record(edit self, record: Record) fails supersedence.Cycle {
  proved require record.newer < @patches.size and record.older < @patches.size
  proved require if supersedence.supersedes(@all_records(), record.older, record.newer) {
    supersedence.supersedes(@supersedence.records, record.older, record.newer)
  }

  @supersedence.add_record(record)
  proof supersedence.more_stay_acyclic(
    (old self).all_records(),
    @supersedence.records + @trial_records,
    record.newer,
  )
}

// Removes the one record that `supersede` made of these names.
pub fn Catalog.unsupersede(edit self, newer: Name, older: Name) fails Refusal {
  claim succeeds == (old self).replaces(newer, older)
  claim if fails { identical(self, old self) } else { @has_only_removed(old self, newer, older) }

  newer_id = @id_of(newer) else fail Refusal.unknown_patch
  older_id = @id_of(older) else fail Refusal.unknown_patch
  record = Record { newer: newer_id, older: older_id }
  if not @supersedence.records.has(record) { fail Refusal.no_such_record }
  @supersedence.remove_record(record)
  proof supersedence.fewer_stay_acyclic(
    @supersedence.records + @trial_records,
    (old self).all_records(),
  )
}

fn Catalog.has_record(self, newer: Name, older: Name) -> Bool {
  newer_id = @id_of(newer) else return false
  older_id = @id_of(older) else return false
  @supersedence.records.has(Record { newer: newer_id, older: older_id })
}

fn Catalog.find_or_add(edit self, name: Name) -> Size {
  if @id_of(name) is some(id) { return id }
  id = @patches.size
  @patches.push(Patch { name, status: :pending })
  @ids[name] = id
  @supersedence.add_patch()
  id
}
