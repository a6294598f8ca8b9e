// Works out which approvals and records apply to a host, and what follows from them.
import ./catalog { Catalog }
import ./patch { Name }
import ./supersedence

// Each list has an item for each patch.
pub data View {
  is_tried: List<Bool>,      // It's on trial in the host's group.
  is_held_back: List<Bool>,  // A patch that isn't revoked supersedes it.
  chain_of: List<Size>,      // This is the same for the patches of one chain.
  replacers: List<Size?>,    // The newer patch of the last record that replaces it.
}

// `group` is none for a host that's in no group.
pub fn View.of(catalog: Catalog, group: Name?) -> View {
  spec applying = catalog.records_for(group)
  spec size = catalog.patches.size
  claim result.is_tried.size == size and result.is_held_back.size == size
  claim result.chain_of.size == size and result.replacers.size == size
  claim every id, is_tried in result.is_tried { is_tried == catalog.is_tried_in(group, id) }
  claim every older, is_held_back in result.is_held_back {
    is_held_back == any newer in 0..size {
      catalog.patches[newer].status is not :revoked
        and supersedence.supersedes(applying, newer, older)
    }
  }

  claim every chain in result.chain_of { chain < size }
  claim every a, a_chain in result.chain_of {
    every b, b_chain in result.chain_of {
      (a_chain == b_chain) == supersedence.are_connected(applying, a, b)
    }
  }

  claim every older, newer in result.replacers {
    newer == supersedence.last_replacer(applying, older)
  }

  count = catalog.patches.size
  ordinary = catalog.supersedence
  is_unrevoked = catalog.find_unrevoked()
  is_tried = supersedence.flags_for(catalog.find_trials_in(group), count)
  tried_records = catalog.trial_records.filter(record => is_tried[record.newer])
  prove applying == ordinary.records + tried_records

  // The ordinary records are kept in order and with their chains, so they need no search.
  if tried_records.is_empty() {
    proof supersedence.labels_are_chains(ordinary)
    return View {
      is_tried,
      is_held_back: ordinary.find_superseded(is_unrevoked),
      chain_of: ordinary.chain_of,
      replacers: supersedence.find_last_replacers(ordinary.records, count),
    }
  }

  records = ordinary.records + tried_records
  View {
    is_tried,
    is_held_back: supersedence.find_superseded_in_any_order(records, is_unrevoked),
    chain_of: supersedence.find_chains(records, count),
    replacers: supersedence.find_last_replacers(records, count),
  }
}
