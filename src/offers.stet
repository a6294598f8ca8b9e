// Decides what a host should install.
import ./catalog { Catalog }
import ./patch { Name }
import ./supersedence

pub type Reason =
  | newest                   // Nothing supersedes the patch.
  | fallback(revoked: Name)  // All that supersede it are revoked, and this is one of them.

pub data Offer { name: Name, reason: Reason }

// Whether a patch may be offered: it's approved, the host lacks it, and every patch that supersedes
// it has been revoked.
spec fn is_due(catalog: Catalog, installed: Set<Name>, name: Name) -> Bool {
  catalog.status_of(name) == :approved
    and not installed.has(name)
    and every other in catalog.patches {
      if catalog.supersedes(other.name, name) { other.status is :revoked }
    }
}

spec fn has_true_reason(catalog: Catalog, offer: Offer) -> Bool {
  match offer.reason {
    :newest => every other in catalog.patches { not catalog.supersedes(other.name, offer.name) }
    :fallback(newer) =>
      catalog.supersedes(newer, offer.name) and catalog.status_of(newer) == :revoked
  }
}

// How many patches the server had heard of before this one.
spec fn rank(catalog: Catalog, name: Name) -> Int { catalog.id_of(name) else catalog.patches.size }

// Returns what to offer a host that has the `installed` patches.
pub fn choose(catalog: Catalog, installed: Set<Name>) -> List<Offer> {
  claim every offer in result { is_due(catalog, installed, offer.name) }
  claim every offer in result { has_true_reason(catalog, offer) }

  // No chain is in the answer twice.
  claim every late in 0..result.size {
    every early in 0..late {
      not catalog.are_in_one_chain(result[early].name, result[late].name)
    }
  }

  // No chain that has a patch for this host is left out, and it offers the one heard of last.
  claim every patch in catalog.patches {
    if is_due(catalog, installed, patch.name) {
      any offer in result {
        catalog.are_in_one_chain(offer.name, patch.name)
          and rank(catalog, offer.name) >= rank(catalog, patch.name)
      }
    }
  }

  // Patches are listed in the order in which the server heard of them.
  claim every late in 0..result.size {
    every early in 0..late {
      rank(catalog, result[early].name) < rank(catalog, result[late].name)
    }
  }

  // A host is never taken back from a good patch to one that it replaced.
  claim every offer in result {
    every name in installed {
      if catalog.supersedes(name, offer.name) { catalog.status_of(name) == :revoked }
    }
  }

  proof supersedence.labels_are_chains(catalog.supersedence)
  patches = catalog.patches
  is_revoked = patches.map(patch => patch.status is :revoked)
  revoked_superseders = catalog.supersedence.find_superseders(is_revoked)
  choose_ids(catalog, installed).map(id => Offer {
    name: patches[id].name,
    reason: if revoked_superseders[id] is some(newer) {
      :fallback(patches[newer].name)
    } else {
      :newest
    },
  })
}

// A chain that forks or merges may have several patches to offer. The one that the server heard of
// last goes first, and the others wait until the host has it.
fn choose_ids(catalog: Catalog, installed: Set<Name>) -> List<Size> {
  spec chains = catalog.supersedence.chain_of
  claim every id in result {
    id < catalog.patches.size and is_due(catalog, installed, catalog.patches[id].name)
  }

  claim every late in 0..result.size {
    every early in 0..late {
      result[early] < result[late] and chains[result[early]] != chains[result[late]]
    }
  }

  claim every id, patch in catalog.patches {
    if is_due(catalog, installed, patch.name) {
      any other in result { chains[other] == chains[id] and other >= id }
    }
  }

  chain_of = catalog.supersedence.chain_of
  blockers = catalog.find_blockers()
  prove every id, patch in catalog.patches {
    is_due(catalog, installed, patch.name)
      == (patch.status is :approved and blockers[id] is none and not installed.has(patch.name))
  }

  var choice_for_chain = List<Size?>.filled(catalog.patches.size, none)
  for id, patch in catalog.patches {
    invariant every chain, choice in choice_for_chain {
      if choice is some(picked) {
        picked < id
          and chain_of[picked] == chain
          and is_due(catalog, installed, catalog.patches[picked].name)
      }
    }

    invariant every done in 0..id {
      if is_due(catalog, installed, catalog.patches[done].name) {
        choice_for_chain[chain_of[done]] is some(picked) and picked >= done
      }
    }

    if patch.status is :approved and blockers[id] is none and not installed.has(patch.name) {
      choice_for_chain[chain_of[id]] = id
    }
  }

  var chosen = List<Size>()
  for id, chain in chain_of {
    invariant every picked in chosen {
      picked < id and choice_for_chain[chain_of[picked]] == picked
    }

    invariant every late in 0..chosen.size {
      every early in 0..late { chosen[early] < chosen[late] }
    }

    invariant every done in 0..id {
      if choice_for_chain[chain_of[done]] == done { chosen.has(done) }
    }

    if choice_for_chain[chain] == id { chosen.push(id) }
  }

  chosen
}
