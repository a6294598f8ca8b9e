// All that the server knows and saves, and the rules for changing it.
import bytes { Bytes }
import ./patch { Name, Patch }

pub const max_patches = 50_000

// Why a change wasn't made. The client gets "ERR" and the case's name.
pub type Refusal =
  | unknown_patch     // No approval or record has named the patch.
  | revoked           // A revoked patch has to be reinstated, and can't just be approved.
  | not_revoked       // Only a revoked patch can be reinstated.
  | too_many_patches  // The catalog has no room for another patch.

pub type Catalog {
  // In the order in which the server first heard of them. A patch's id is its position here.
  pub readonly patches: List<Patch> = [],
  ids: Map<Name, Size> = Map(),
}

pub Catalog is Bytes

pub fn Catalog.new() -> Catalog { Catalog {} }

pub fn Catalog.id_of(self, name: Name) -> Size? { @ids.get(name) }

pub fn Catalog.approve(edit self, name: Name) fails Refusal {
  if not @ids.has(name) and @patches.size >= max_patches { fail Refusal.too_many_patches }
  id = @find_or_add(name)
  if @patches[id].status is :revoked { fail Refusal.revoked }
  @patches[id].status = :approved
}

// An unknown name is refused, or a typing mistake would get OK while the bad patch stayed on offer.
pub fn Catalog.revoke(edit self, name: Name) fails Refusal {
  id = @id_of(name) else fail Refusal.unknown_patch
  @patches[id].status = :revoked
}

// Approves a patch that was revoked.
pub fn Catalog.reinstate(edit self, name: Name) fails Refusal {
  id = @id_of(name) else fail Refusal.unknown_patch
  if @patches[id].status is not :revoked { fail Refusal.not_revoked }
  @patches[id].status = :approved
}

fn Catalog.find_or_add(edit self, name: Name) -> Size {
  if @id_of(name) is some(id) { return id }
  id = @patches.size
  @patches.push(Patch { name, status: :pending })
  @ids[name] = id
  id
}
