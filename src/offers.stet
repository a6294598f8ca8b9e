// Decides what a host should install.
part proofs/offers

import ./catalog { Catalog }
import ./patch { Name }
import ./supersedence
import ./view { View }

pub type Reason =
  | newest                   // Nothing supersedes the patch.
  | fallback(revoked: Name)  // All that supersede it are revoked, and this is one of them.

pub data Offer { name: Name, reason: Reason, is_on_trial: Bool }

// Whether a patch may be offered in the group: it's approved there, the host lacks it, and every
// patch that supersedes it there has been revoked.
spec fn is_due(catalog: Catalog, group: Name?, installed: Set<Name>, name: Name) -> Bool {
  catalog.is_approved_for(group, name)
    and not installed.has(name)
    and every other in catalog.patches {
      if catalog.supersedes_for(group, other.name, name) { other.status is :revoked }
    }
}

spec fn has_true_reason(catalog: Catalog, group: Name?, offer: Offer) -> Bool {
  match offer.reason {
    :newest => every other in catalog.patches {
      not catalog.supersedes_for(group, other.name, offer.name)
    }
    :fallback(newer) =>
      catalog.supersedes_for(group, newer, offer.name) and catalog.status_of(newer) == :revoked
  }
}

// Returns what to offer a host that's in `group`, if any, and has the `installed` patches.
pub fn choose(catalog: Catalog, group: Name?, installed: Set<Name>) -> List<Offer> {
  claim every offer in result { is_due(catalog, group, installed, offer.name) }
  claim every offer in result { has_true_reason(catalog, group, offer) }
  claim every offer in result { offer.is_on_trial == catalog.is_on_trial(offer.name) }

  // No chain is in the answer twice.
  claim every late in 0..result.size {
    every early in 0..late {
      not catalog.are_in_one_chain(group, result[early].name, result[late].name)
    }
  }

  // No chain that has a patch for this host is left out, and it offers the one heard of last.
  claim every patch in catalog.patches {
    if is_due(catalog, group, installed, patch.name) {
      any offer in result {
        catalog.are_in_one_chain(group, offer.name, patch.name)
          and catalog.rank(offer.name) >= catalog.rank(patch.name)
      }
    }
  }

  // Patches are listed in the order in which the server heard of them.
  claim every late in 0..result.size {
    every early in 0..late {
      catalog.rank(result[early].name) < catalog.rank(result[late].name)
    }
  }

  // A host is never taken back from a good patch to one that it replaced.
  claim every offer in result {
    every name in installed {
      if catalog.supersedes_for(group, name, offer.name) { catalog.status_of(name) == :revoked }
    }
  }

  // No revoked patch gets out, and an unapproved one reaches only a group that its trial names.
  claim every offer in result {
    catalog.status_of(offer.name) == :approved
      or (catalog.status_of(offer.name) == :pending
        and group is some(name)
        and catalog.groups_of(offer.name).has(name))
  }

  // Nothing is left open, not even which of several true reasons is given.
  claim is_answer(catalog, group, installed, result)

  view = View.of(catalog, group)
  patches = catalog.patches
  can_offer = List.filled_by(patches.size, id => {
    is_approved =
      patches[id].status is :approved or (view.is_tried[id] and patches[id].status is :pending)
    is_approved and not view.is_held_back[id] and not installed.has(patches[id].name)
  })

  prove every id, patch in patches {
    can_offer[id] == is_due(catalog, group, installed, patch.name)
  }

  // Nothing holds these back, so any patch that replaces one has been revoked.
  prove every id, replacer in view.replacers {
    if replacer is some(newer) {
      newer < patches.size and supersedence.supersedes(catalog.records_for(group), newer, id)
    }
  } by {
    supersedence.last_replacer_supersedes(catalog.records_for(group), id)
  }

  choose_ids(can_offer, view.chain_of).map(id => Offer {
    name: patches[id].name,
    reason: if view.replacers[id] is some(newer) {
      :fallback(patches[newer].name)
    } else {
      :newest
    },
    is_on_trial: view.is_tried[id],
  })
}

// Whether two answers have the same patches, reasons and order.
pub spec fn has_same_lines(first: [Offer], second: [Offer]) -> Bool {
  first.size == second.size and every at, offer in first {
    offer.name == second[at].name and offer.reason == second[at].reason
  }
}

// A chain that forks or merges may have several patches to offer. The one that the server heard of
// last goes first, and the others wait until the host has it.
fn choose_ids(can_offer: [Bool], chain_of: [Size]) -> List<Size> {
  require chain_of.size == can_offer.size and chain_of.all(chain => chain < chain_of.size)
  claim every id in result { id < can_offer.size and can_offer[id] }
  claim every late in 0..result.size {
    every early in 0..late {
      result[early] < result[late] and chain_of[result[early]] != chain_of[result[late]]
    }
  }

  claim every id, is_candidate in can_offer {
    if is_candidate {
      any other in result { chain_of[other] == chain_of[id] and other >= id }
    }
  }

  var choice_for_chain = List<Size?>.filled(chain_of.size, none)
  for id, is_candidate in can_offer {
    invariant every chain, choice in choice_for_chain {
      if choice is some(picked) {
        picked < id and chain_of[picked] == chain and can_offer[picked]
      }
    }

    invariant every done in 0..id {
      if can_offer[done] {
        choice_for_chain[chain_of[done]] is some(picked) and picked >= done
      }
    }

    if is_candidate { choice_for_chain[chain_of[id]] = id }
  }

  var chosen = List<Size>()
  for id, chain in chain_of {
    // Only a chain's choice is picked, so no chain is picked twice.
    invariant every picked in chosen {
      picked < id and choice_for_chain[chain_of[picked]] == picked
    }

    // The answer stays in the order of the ids.
    invariant every late in 0..chosen.size {
      every early in 0..late { chosen[early] < chosen[late] }
    }

    invariant every done in 0..id {
      if choice_for_chain[chain_of[done]] == done { chosen.has(done) }
    }

    if choice_for_chain[chain] == id { chosen.push(id) }
  }

  chosen
}
