// All that the server knows and saves, and the rules for changing it.
part forgetting
part old_builds
part records
part snapshot
part trials
part proofs/forgetting
part proofs/records
part proofs/trials

import bytes { Bytes }
import ./patch { Name, Patch, Status }
import ./supersedence { Record, Supersedence }

pub const max_patches = 50_000
pub const max_records = 100_000  // ordinary ones and trials' together

// Why a change wasn't made. The client gets "ERR" and the case's name.
pub type Refusal =
  | unknown_patch     // No approval, record or trial has named the patch, or it was forgotten.
  | revoked           // A revoked patch has to be reinstated, and can't just be approved.
  | not_revoked       // Only a revoked patch can be reinstated.
  | cycle             // The record would make a patch supersede itself.
  | too_many_patches  // The catalog has no room for another patch.
  | too_many_records  // It has no room for another supersedence record.
  | no_such_record    // That very record isn't there, though others may imply it.
  | on_trial          // A patch that has a trial can't just be approved or forgotten.
  | already_approved  // Every host may have the patch, so there's nothing to try.
  | too_many_trials   // There's no room for another trial until one ends.
  | too_many_groups   // The trial has no room for another group.
  | no_trial          // The patch isn't on trial.
  | holds_back        // Forgetting the patch would let out what it replaces.

pub type Catalog {
  // In the order in which the server first heard of them. A patch's id is its position here.
  pub readonly patches: List<Patch> = [],
  ids: Map<Name, Size> = Map(),
  // The ordinary records, which apply to every host.
  pub readonly supersedence: Supersedence = Supersedence.new(),
  // The groups of each patch that's on trial, by its id. A running trial's patch is pending.
  pub readonly trials: Map<Size, List<Name>> = Map(),
  // In the order in which they were added. Each belongs to the trial of its newer patch.
  pub readonly trial_records: List<Record> = [],
}
  claim @supersedence.chain_of.size == @patches.size
  claim every name, id in @ids { id < @patches.size and @patches[id].name == name }
  claim every id, patch in @patches { @ids.get(patch.name) == id }
  claim every id, _ in @trials { id < @patches.size and @patches[id].status is not :approved }
  claim every record in @trial_records {
    @trials.has(record.newer) and record.older < @patches.size
  }
  // No patch supersedes itself, even by all the records together. So any trial can be released.
  claim supersedence.is_acyclic(@supersedence.records + @trial_records)

pub Catalog is Bytes

pub fn Catalog.new() -> Catalog { Catalog {} }

pub fn Catalog.id_of(self, name: Name) -> Size? {
  // Other claims find patches with this too, so it's tied to `patches` here.
  claim if result is some(id) {
    id < @patches.size and @patches[id].name == name
  } else {
    every patch in @patches { patch.name != name }
  }

  @ids.get(name)
}

pub spec fn Catalog.status_of(self, name: Name) -> Status? { @patches[try @id_of(name)].status }

pub spec fn Catalog.is_revoked_unapproved(self, name: Name) -> Bool {
  @id_of(name) is some(id) and @patches[id].is_revoked_unapproved
}

// Whether the patch isn't approved, and has no approval to get back.
pub spec fn Catalog.is_unapproved(self, name: Name) -> Bool {
  if @status_of(name) == :revoked {
    @is_revoked_unapproved(name)
  } else {
    @status_of(name) != :approved
  }
}

// Whether the patch is approved for everyone, or will be once it's reinstated.
pub spec fn Catalog.has_approval(self, name: Name) -> Bool {
  not @is_unapproved(name) and not @is_on_trial(name)
}

// How many patches the server had heard of before this one.
pub spec fn Catalog.rank(self, name: Name) -> Int { @id_of(name) else @patches.size }

// Whether each patch that was known `before` has the same place in the order.
pub spec fn Catalog.has_kept_order(self, before: Catalog) -> Bool {
  every id, patch in before.patches { @id_of(patch.name) == id }
}

// The ordinary records and all the trials'. A pair that's both is here twice.
pub spec fn Catalog.all_records(self) -> [Record] { @supersedence.records + @trial_records }

fn Catalog.record_count(self) -> Int { @supersedence.records.size + @trial_records.size }

// Whether `newer` supersedes `older` by ordinary records, directly or through other patches.
pub spec fn Catalog.supersedes(self, newer: Name, older: Name) -> Bool {
  @id_of(newer) is some(newer_id)
    and @id_of(older) is some(older_id)
    and supersedence.supersedes(@supersedence.records, newer_id, older_id)
}

// Whether `newer` supersedes `older` by all the records together, whatever their groups.
pub spec fn Catalog.supersedes_by_all(self, newer: Name, older: Name) -> Bool {
  @id_of(newer) is some(newer_id)
    and @id_of(older) is some(older_id)
    and supersedence.supersedes(@all_records(), newer_id, older_id)
}

// Whether an ordinary record says that `newer` replaces `older`, with no patch between them.
pub spec fn Catalog.replaces(self, newer: Name, older: Name) -> Bool {
  any record in @supersedence.records {
    @id_of(newer) == record.newer and @id_of(older) == record.older
  }
}

// The records that apply to a host in the group.
pub spec fn Catalog.records_for(self, group: Name?) -> [Record] {
  @supersedence.records + @trial_records.filter(record => @is_tried_in(group, record.newer))
}

// Whether the patch is approved, or counts as approved in the group since it's on trial there.
pub spec fn Catalog.is_approved_for(self, group: Name?, name: Name) -> Bool {
  @id_of(name) is some(id)
    and (@patches[id].status is :approved
      or (@is_tried_in(group, id) and @patches[id].status is not :revoked))
}

// Whether `newer` supersedes `older` by the records that apply in the group.
pub spec fn Catalog.supersedes_for(self, group: Name?, newer: Name, older: Name) -> Bool {
  @id_of(newer) is some(newer_id)
    and @id_of(older) is some(older_id)
    and supersedence.supersedes(@records_for(group), newer_id, older_id)
}

// Whether those records connect the two patches, in either direction, or they're the same patch.
pub spec fn Catalog.are_in_one_chain(self, group: Name?, first: Name, second: Name) -> Bool {
  @id_of(first) is some(first_id)
    and @id_of(second) is some(second_id)
    and supersedence.are_connected(@records_for(group), first_id, second_id)
}

// Whether there's room for those of the patches that the server hasn't heard of.
pub spec fn Catalog.has_room_for(self, first: Name, second: Name) -> Bool {
  @patches.size + [first, second].count(name => @status_of(name) is none) <= max_patches
}

// Whether `name` now has `status`, and the records, trials and other statuses are as they were
// `before`.
pub spec fn Catalog.has_only_set(self, before: Catalog, name: Name, status: Status) -> Bool {
  @supersedence.records == before.supersedence.records
    and @has_same_trials(before)
    and every other: Name {
      @status_of(other) == if other == name { status } else { before.status_of(other) }
    }
}

// A patch on trial goes back to pending, so only its trial's groups get it.
pub spec fn Catalog.has_only_reinstated(self, before: Catalog, name: Name) -> Bool {
  is_pending = before.is_on_trial(name) or before.is_revoked_unapproved(name)
  @has_only_set(before, name, if is_pending { :pending } else { :approved })
}

// Returns, for each patch, whether it isn't revoked. Those patches hold back what they supersede.
pub fn Catalog.find_unrevoked(self) -> List<Bool> {
  @patches.map(patch => patch.status is not :revoked)
}

// What an administrator needs to know to tell why a patch is or isn't on offer.
pub data Standing { status: Status, is_on_trial: Bool, blocker: Name? }

pub fn Catalog.standing_of(self, name: Name) -> Standing? {
  claim result?.status == @status_of(name)
  claim if result is some(standing) { standing.is_on_trial == @is_on_trial(name) }

  // It names a patch that's holding this one back, whenever there is one.
  claim if result is some(standing) {
    if standing.blocker is some(newer) {
      @supersedes(newer, name) and @status_of(newer) != :revoked
    } else {
      every other in @patches {
        if @supersedes(other.name, name) { other.status is :revoked }
      }
    }
  }

  id = try @id_of(name)
  blocker = @supersedence.trace_superseder(@find_unrevoked(), id)
  Standing {
    status: @patches[id].status,
    is_on_trial: @trials.has(id),
    blocker: blocker.map(newer => copy @patches[newer].name),
  }
}

pub fn Catalog.approve(edit self, name: Name) fails Refusal {
  spec status = (old self).status_of(name)
  claim fails
    == (status == :revoked
      or (old self).is_on_trial(name)
      or (status is none and old @patches.size >= max_patches))
  claim if fails { identical(self, old self) } else { @has_only_set(old self, name, :approved) }

  if not @ids.has(name) and @patches.size >= max_patches { fail Refusal.too_many_patches }
  id = @find_or_add(name)
  if @patches[id].status is :revoked { fail Refusal.revoked }
  if @trials.has(id) { fail Refusal.on_trial }
  @patches[id].status = :approved
}

// An unknown name is refused, or a typing mistake would get OK while the bad patch stayed on offer.
pub fn Catalog.revoke(edit self, name: Name) fails Refusal {
  // A known patch can always be revoked, however full the catalog is.
  claim fails == ((old self).status_of(name) is none)
  claim if fails { identical(self, old self) } else { @has_only_set(old self, name, :revoked) }

  id = @id_of(name) else fail Refusal.unknown_patch
  edit patch = @patches[id]
  if patch.status is :revoked { return }
  patch.is_revoked_unapproved = patch.status is :pending
  patch.status = :revoked
}

// Gives a patch back the status that it had when it was revoked. That resumes any trial of it.
pub fn Catalog.reinstate(edit self, name: Name) fails Refusal {
  claim succeeds == ((old self).status_of(name) == :revoked)
  claim if fails { identical(self, old self) } else { @has_only_reinstated(old self, name) }

  id = @id_of(name) else fail Refusal.unknown_patch
  edit patch = @patches[id]
  if patch.status is not :revoked { fail Refusal.not_revoked }
  patch.status = if patch.is_revoked_unapproved or @trials.has(id) { :pending } else { :approved }
  patch.is_revoked_unapproved = false
}

fn Catalog.find_or_add(edit self, name: Name) -> Size {
  if @id_of(name) is some(id) { return id }
  id = @patches.size
  @patches.push(Patch { name, status: :pending })
  @ids[name] = id
  @supersedence.add_patch()
  id
}
