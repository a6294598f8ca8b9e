// Decides what a host should install.
import ./catalog { Catalog }
import ./patch { Name }

pub type Reason =
  | newest                   // Nothing supersedes the patch.
  | fallback(revoked: Name)  // All that supersede it are revoked, and this is one of them.

pub data Offer { name: Name, reason: Reason }

// Returns what to offer a host that has the `installed` patches.
pub fn choose(catalog: Catalog, installed: Set<Name>) -> List<Offer> {
  patches = catalog.patches
  is_revoked = patches.map(patch => patch.status is :revoked)
  revoked_superseders = catalog.supersedence.find_superseders(is_revoked)
  choose_ids(catalog, installed).map(id => Offer {
    name: patches[id].name,
    reason: if revoked_superseders[id] is some(newer) {
      :fallback(patches[newer].name)
    } else {
      :newest
    },
  })
}

// A chain that forks or merges may have several patches to offer. The one that the server heard of
// last goes first, and the others wait until the host has it.
fn choose_ids(catalog: Catalog, installed: Set<Name>) -> List<Size> {
  chain_of = catalog.supersedence.chain_of
  blockers = catalog.find_blockers()
  var choice_for_chain = List<Size?>.filled(catalog.patches.size, none)
  for id, patch in catalog.patches {
    if patch.status is :approved and blockers[id] is none and not installed.has(patch.name) {
      choice_for_chain[chain_of[id]] = id
    }
  }

  var chosen = List<Size>()
  for id, chain in chain_of {
    if choice_for_chain[chain] == id { chosen.push(id) }
  }

  chosen
}
