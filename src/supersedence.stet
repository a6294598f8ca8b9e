// Which patches replace which, and the chains that this ties them into. A patch is an id here, and
// ids count up from 0.
part removal
part search
part proofs/chains
part proofs/cycles
part proofs/removal
part proofs/search
part proofs/supersedence

import graph { Graph, UnionFind }

pub data Record { newer: Size, older: Size }

// Whether `newer` supersedes `older`, directly or through other patches.
pub spec fn supersedes(records: [Record], newer: Int, older: Int) -> Bool {
  any steps: Steps { has_path(records, newer, older, steps.count) }
}

pub spec fn is_acyclic(records: [Record]) -> Bool {
  every id: Size { not supersedes(records, id, id) }
}

pub spec data Steps { count: Int }

// Whether at most `steps` records lead from `newer` down to `older`.
pub spec fn has_path(records: [Record], newer: Int, older: Int, steps: Int) -> Bool {
  decreases steps

  steps > 0 and any record in records {
    record.older == older
      and (record.newer == newer or has_path(records, newer, record.newer, steps - 1))
  }
}

// Whether two patches are in one chain: they're the same, or records lead from one to the other,
// each in either direction.
pub spec fn are_connected(records: [Record], from: Int, to: Int) -> Bool {
  any steps: Steps { has_walk(records, from, to, steps.count) }
}

// Whether that takes at most `steps` records.
pub spec fn has_walk(records: [Record], from: Int, to: Int, steps: Int) -> Bool {
  decreases steps

  from == to
    or (steps > 0 and any record in records {
      (record.older == to and has_walk(records, from, record.newer, steps - 1))
        or (record.newer == to and has_walk(records, from, record.older, steps - 1))
    })
}

// All the records that replace a patch come before those in which it replaces another. So one pass
// can follow every path from newer patches to older ones.
spec fn is_newest_first(records: [Record]) -> Bool {
  every late in 0..records.size {
    every early in 0..=late { records[early].newer != records[late].older }
  }
}

// The same test in one pass.
fn check_newest_first(records: [Record]) -> Bool {
  claim result == is_newest_first(records)

  var replacements = Set<Size>()
  for at, record in records {
    invariant every id: Size {
      replacements.has(id) == any early in 0..at { records[early].newer == id }
    }

    replacements.add(record.newer)
    if replacements.has(record.older) { return false }
  }

  true
}

// Whether each patch is connected to the one that names its chain.
spec fn is_named_from_within(records: [Record], chain_of: [Size]) -> Bool {
  every id, chain in chain_of { are_connected(records, id, chain) }
}

// Works out each patch's chain from the records alone, and names it by its first patch.
pub fn find_chains(records: [Record], patch_count: Size) -> List<Size> {
  require records.all(record => record.newer < patch_count and record.older < patch_count)
  claim result.size == patch_count and every chain in result { chain < patch_count }
  claim follows_records(records, result) and is_named_from_within(records, result)

  // Two patches get the same name just when records connect them.
  claim every a, a_chain in result {
    every b, b_chain in result { (a_chain == b_chain) == are_connected(records, a, b) }
  } by {
    labels_tell_chains(records, result, a, b)
  }

  var sets = UnionFind.new()
  for at, record in records {
    invariant every id in 0..patch_count { are_connected(records, id, sets.smallest_in_set(id)) }
    invariant every done in records[..at] {
      sets.smallest_in_set(done.newer) == sets.smallest_in_set(done.older)
    }

    spec before = sets
    _ = sets.union(record.newer, record.older)
    prove every id in 0..patch_count { are_connected(records, id, sets.smallest_in_set(id)) } by {
      record_joins_chains(
        records,
        record,
        before.smallest_in_set(record.newer),
        before.smallest_in_set(record.older),
        id,
      )
    }
  }

  sets.labels(patch_count)
}

// Tests `is_named_from_within` in nearly linear time.
fn check_named_from_within(records: [Record], chain_of: [Size]) -> Bool {
  require chain_of.all(chain => chain < chain_of.size)
  require records.all(record => record.newer < chain_of.size and record.older < chain_of.size)
  claim result == is_named_from_within(records, chain_of)

  roots = find_chains(records, chain_of.size)
  for id, chain in chain_of {
    if roots[id] != roots[chain] { return false }
  }

  true
}

pub type Supersedence {
  pub readonly records: List<Record> = [],
  // Each patch's chain, which is named by the id of one of its patches.
  pub readonly chain_of: List<Size> = [],
}
  claim every record in @records {
    record.newer < @chain_of.size and record.older < @chain_of.size
  }
  claim every chain in @chain_of { chain < @chain_of.size }
  claim is_newest_first(@records)
  // A patch is in the same chain as each one that it replaces.
  claim every record in @records { @chain_of[record.newer] == @chain_of[record.older] }
  // No two chains share a name.
  claim is_named_from_within(@records, @chain_of)

// **Chains.** Two patches have the same label in `chain_of` just when records connect them.
pub proof fn labels_are_chains(graph: Supersedence) {
  claim every a, a_label in graph.chain_of {
    every b, b_label in graph.chain_of {
      (a_label == b_label) == are_connected(graph.records, a, b)
    }
  } by {
    labels_tell_chains(graph.records, graph.chain_of, a, b)
  }
}

// **No cycles.** No patch supersedes itself.
pub proof fn has_no_cycle(graph: Supersedence, id: Int) {
  claim not supersedes(graph.records, id, id)

  if supersedes(graph.records, id, id) { superseding_runs_forward(graph.records, id, id) }
}

// **Restarts.** The checks below never turn away what the server saved.
pub proof fn loads_as_saved(graph: Supersedence) {
  claim if Supersedence.from_stand_in(graph.stand_in()) returns loaded { loaded == graph }
}

// Testing the type's claims as they're written would make a restart take at least quadratic time.
pub Supersedence is StandIn {
  fn stand_in(self) -> (List<Record>, List<Size>) { (@records, @chain_of) }

  fn from_stand_in(take saved: (List<Record>, List<Size>)) -> Supersedence? {
    (records, chain_of) = take saved
    is_sound = check_newest_first(records)
      and chain_of.all(chain => chain < chain_of.size)
      and records.all(record => record.newer < chain_of.size and record.older < chain_of.size)
      and records.all(record => chain_of[record.newer] == chain_of[record.older])
      and check_named_from_within(records, chain_of)
    if is_sound { Supersedence { records, chain_of } } else { none }
  }
}

pub data Cycle {}

pub fn Supersedence.new() -> Supersedence { Supersedence {} }

pub fn Supersedence.patch_count(self) -> Size { @chain_of.size }

// Adds a patch with the next id, in a chain of its own.
pub fn Supersedence.add_patch(edit self) {
  claim @records == old @records and @chain_of == old @chain_of + [old @chain_of.size]

  @chain_of.push(@chain_of.size)
}

// Returns, for each patch, whether it's `top` or one that `top` supersedes.
fn Supersedence.at_or_below(self, top: Size) -> List<Bool> {
  require top < @patch_count()
  claim result.size == @patch_count()
  claim every id, is_below in result { is_below == (id == top or supersedes(@records, top, id)) }

  var is_below = @find_superseded(flags_for([top], @patch_count()))
  is_below[top] = true
  is_below
}

pub fn Supersedence.add_record(edit self, record: Record) fails Cycle {
  require record.newer < @patch_count() and record.older < @patch_count()
  claim fails
    == (record.newer == record.older or supersedes(old @records, record.older, record.newer))
  claim if fails { identical(self, old self) }
  claim if succeeds { is_permutation(@records, old @records + [record]) }

  // The two patches' chains become one, and no others are joined.
  claim @chain_of.size == old @chain_of.size
  claim if succeeds {
    every id, chain in old @chain_of {
      @chain_of[id]
        == if chain == (old @chain_of)[record.newer] {
          (old @chain_of)[record.older]
        } else {
          chain
        }
    }
  }

  if @find_place(record) is some(at) {
    prove not supersedes(@records, record.older, record.newer) by {
      if supersedes(@records, record.older, record.newer) {
        superseding_runs_forward(@records, record.older, record.newer)
      }
    }

    @records.insert(at, record)
  } else {
    is_below = @at_or_below(record.older)
    if is_below[record.newer] { fail Cycle {} }

    prove every other in @records {
      if is_below[other.newer] { is_below[other.older] }
    } by {
      if other.newer != record.older { record_extends_path(@records, record.older, other) }
    }

    // The records that lead down from the older patch have to follow the new one.
    before = @records.filter(other => not is_below[other.newer])
    after = @records.filter(other => is_below[other.newer])

    // So no record in `after` replaces the newer patch of one in `before`.
    prove every other in before { not is_below[other.newer] }
      and every other in after { is_below[other.older] }
    @records = before + [record] + after
    prove is_newest_first(@records)
  }

  prove is_newest_first(@records)

  prove @records.has(record) and every other in old @records { @records.has(other) }
  prove is_named_from_within(@records, @chain_of) by {
    names_outlast_records(old @records, @records, @chain_of)
  }

  (kept, merged) = (@chain_of[record.older], @chain_of[record.newer])
  prove every id, chain in @chain_of {
    if chain == merged { are_connected(@records, id, kept) }
  } by {
    record_joins_chains(@records, record, merged, kept, id)
  }

  if kept != merged {
    @chain_of = @chain_of.map(chain => if chain == merged { kept } else { chain })
  }
}

// Adds records in a few passes, however many they are. Unlike `add_record`, this never
// reorders the records that replace any one patch, so a fallback goes on naming the same reason.
pub fn Supersedence.add_records(edit self, added: [Record]) {
  proved require every record in added {
    record.newer < @patch_count() and record.older < @patch_count()
  }

  proved require every first in added {
    every second in added {
      first.newer != second.older and not supersedes(@records, second.older, first.newer)
    }
  }

  claim is_permutation(@records, old @records + added)
  claim @records.size == old @records.size + added.size
  claim every older: Size {
    if every record in added { record.older != older } {
      last_replacer(@records, older) == last_replacer(old @records, older)
    }
  }

  claim @chain_of.size == old @chain_of.size

  // The records that lead down from the older patches have to follow the new ones.
  is_older = flags_for(added.map(record => record.older), @patch_count())
  is_below = @find_superseded(is_older)
  prove every record in added { is_older[record.older] }
  prove every record in added { not is_older[record.newer] and not is_below[record.newer] }
  prove every other in @records {
    if is_older[other.newer] or is_below[other.newer] { is_below[other.older] }
  } by {
    record_passes_down(@records, is_older, other)
  }

  before = @records.filter(other => not is_below[other.older])
  after = @records.filter(other => is_below[other.older])

  // So no record in `added` or `after` replaces the newer patch of an earlier one.
  prove every other in before { not is_older[other.newer] and not is_below[other.newer] }
  prove every other in after { is_below[other.older] }
  prove before == @records.filter(other => is_below.get(other.older) == false)
  prove after == @records.filter(other => is_below.get(other.older) == true)
  prove is_newest_first(before) and is_newest_first(added) and is_newest_first(after)
  prove every older: Size {
    if every record in added { record.older != older } {
      last_replacer(before + added + after, older) == last_replacer(@records, older)
    }
  } by {
    last_replacer_of_both(before + added, after, older)
    last_replacer_of_both(before, added, older)
    last_replacer_of_some(@records, other => is_below.get(other.older) == false, older)
    last_replacer_of_some(@records, other => is_below.get(other.older) == true, older)
  }

  @records = before + added + after
  prove is_newest_first(@records)
  @chain_of = find_chains(@records, @chain_of.size)
}

// The record's chain may come apart, so the chains are worked out again.
pub fn Supersedence.remove_record(edit self, record: Record) {
  claim @records == (old @records).filter(other => other != record)
  claim @chain_of.size == old @chain_of.size

  @records.retain(other => other != record)
  @chain_of = find_chains(@records, @chain_of.size)
}

// Returns where the record fits without reordering the others. There's nearly always such a place,
// and never one for a record that would form a cycle.
fn Supersedence.find_place(self, record: Record) -> Size? {
  claim if result is some(at) {
    at <= @records.size and record.newer != record.older and every i, other in @records {
      if i < at { other.newer != record.older } else { other.older != record.newer }
    }
  }

  at = @records.find_where(other => other.newer == record.older) else @records.size
  is_blocked =
    record.newer == record.older or @records[at..].any(other => other.older == record.newer)
  if is_blocked { none } else { at }
}
