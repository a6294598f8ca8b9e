// All that the server knows and saves, and the rules for changing it.
import bytes { Bytes }
import ./patch { Name, Patch, Status }
import ./supersedence { Record, Supersedence }

pub const max_patches = 50_000
pub const max_records = 100_000

// Why a change wasn't made. The client gets "ERR" and the case's name.
pub type Refusal =
  | unknown_patch     // No approval or record has named the patch.
  | revoked           // A revoked patch has to be reinstated, and can't just be approved.
  | not_revoked       // Only a revoked patch can be reinstated.
  | cycle             // The record would make a patch supersede itself.
  | too_many_patches  // The catalog has no room for another patch.
  | too_many_records  // It has no room for another supersedence record.

pub type Catalog {
  // In the order in which the server first heard of them. A patch's id is its position here.
  pub readonly patches: List<Patch> = [],
  ids: Map<Name, Size> = Map(),
  pub readonly supersedence: Supersedence = Supersedence.new(),
}

pub Catalog is Bytes

pub fn Catalog.new() -> Catalog { Catalog {} }

pub fn Catalog.id_of(self, name: Name) -> Size? { @ids.get(name) }

// Returns, for each patch, one that supersedes it and isn't revoked, if there is one.
pub fn Catalog.find_blockers(self) -> List<Size?> {
  @supersedence.find_superseders(@patches.map(patch => patch.status is not :revoked))
}

// What an administrator needs to know to tell why a patch is or isn't on offer.
pub data Standing { status: Status, blocker: Name? }

pub fn Catalog.standing_of(self, name: Name) -> Standing? {
  id = try @id_of(name)
  blocker = @find_blockers()[id]
  Standing { status: @patches[id].status, blocker: blocker.map(newer => copy @patches[newer].name) }
}

pub fn Catalog.approve(edit self, name: Name) fails Refusal {
  if not @ids.has(name) and @patches.size >= max_patches { fail Refusal.too_many_patches }
  id = @find_or_add(name)
  if @patches[id].status is :revoked { fail Refusal.revoked }
  @patches[id].status = :approved
}

// An unknown name is refused, or a typing mistake would get OK while the bad patch stayed on offer.
pub fn Catalog.revoke(edit self, name: Name) fails Refusal {
  id = @id_of(name) else fail Refusal.unknown_patch
  @patches[id].status = :revoked
}

// Approves a patch that was revoked.
pub fn Catalog.reinstate(edit self, name: Name) fails Refusal {
  id = @id_of(name) else fail Refusal.unknown_patch
  if @patches[id].status is not :revoked { fail Refusal.not_revoked }
  @patches[id].status = :approved
}

// Records that `newer` replaces `older`. A patch that's new to the catalog is added as pending.
pub fn Catalog.supersede(edit self, newer: Name, older: Name) fails Refusal {
  if newer == older { fail Refusal.cycle }
  if @has_record(newer, older) { return }
  if @supersedence.records.size >= max_records { fail Refusal.too_many_records }
  new_count = [newer, older].count(name => not @ids.has(name))
  if @patches.size + new_count > max_patches { fail Refusal.too_many_patches }

  // A patch that's added here can't be part of a cycle, so a refusal leaves nothing behind.
  older_id = @find_or_add(older)
  newer_id = @find_or_add(newer)
  @supersedence.add_record(Record { newer: newer_id, older: older_id }) catch _ {
    fail Refusal.cycle
  }
}

fn Catalog.has_record(self, newer: Name, older: Name) -> Bool {
  newer_id = @id_of(newer) else return false
  older_id = @id_of(older) else return false
  @supersedence.records.has(Record { newer: newer_id, older: older_id })
}

fn Catalog.find_or_add(edit self, name: Name) -> Size {
  if @id_of(name) is some(id) { return id }
  id = @patches.size
  @patches.push(Patch { name, status: :pending })
  @ids[name] = id
  @supersedence.add_patch()
  id
}
