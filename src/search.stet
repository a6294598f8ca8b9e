// Finds which patches are superseded or replaced, and by which.
part of supersedence

// Whether a patch that `counts` supersedes `older`, directly or through others.
pub spec fn is_superseded(records: [Record], counts: [Bool], older: Int) -> Bool {
  any newer in 0..counts.size { counts[newer] and supersedes(records, newer, older) }
}

// Finds that for each patch in one pass, which the order of the ordinary records allows.
pub fn Supersedence.find_superseded(self, counts: [Bool]) -> List<Bool> {
  require counts.size == @patch_count()
  claim result.size == counts.size
  claim every older, is_found in result { is_found == is_superseded(@records, counts, older) }

  var found = List.filled(counts.size, false)
  for at, record in @records {
    // The records' order means that no later one can change what an earlier one passed down.
    invariant is_passed_down(@records[..at], counts, found)
    invariant every id, is_found in found {
      if is_found { is_superseded(@records, counts, id) }
    }

    if counts[record.newer] or found[record.newer] {
      proof record_passes_down(@records, counts, record)
      found[record.older] = true
    }
  }

  proof superseded_are_found(@records, counts, found)
  found
}

// Returns a patch that `counts` and supersedes `older`, if there is one. It follows the last record
// that leads to such a patch at each step, which decides the one that SHOW names.
pub fn Supersedence.trace_superseder(self, counts: [Bool], older: Size) -> Size? {
  require counts.size == @patch_count() and older < counts.size
  claim if result is some(newer) {
    newer < counts.size and counts[newer] and supersedes(@records, newer, older)
  } else {
    not is_superseded(@records, counts, older)
  }

  is_below = @find_superseded(counts)
  if not is_below[older] { return none }

  // The records that replace a patch come before its own, so one pass backward reaches the top.
  var reached = older
  for at, record in reverse @records {
    invariant reached < counts.size and is_below[reached] and leads_to(@records, reached, older)
    invariant every later in @records[at..] {
      if later.older == reached { not counts[later.newer] and not is_below[later.newer] }
    }

    if record.older == reached {
      proof superseding_leads_on(@records, @records, record.newer, reached, older)
      if counts[record.newer] { return record.newer }
      if is_below[record.newer] { reached = record.newer }
    }
  }

  // Some record leads up from each patch that's reached, so the loop has returned by now.
  proof superseded_has_record(@records, counts, reached)
  none
}

// As `find_superseded`, for ordinary records and trials' together, which are in no order. It has to
// build a graph, which is several times slower, so use it only where a trial's record counts.
pub fn find_superseded_in_any_order(records: [Record], counts: [Bool]) -> List<Bool> {
  require records.all(record => record.newer < counts.size and record.older < counts.size)
  claim result.size == counts.size
  claim every older, is_found in result { is_found == is_superseded(records, counts, older) }

  edges: List<(Int, Int)> = records.map(record => (record.newer, record.older))
  downward = Graph.from_edges(counts.size, edges) else panic("the limits are far below a Graph's")
  replaced: List<Int> = records.filter(record => counts[record.newer]).map(record => record.older)
  reached = downward.reachable(replaced)

  prove every record in records {
    if counts[record.newer] or is_listed(reached, record.newer) { is_listed(reached, record.older) }
  }

  prove every at in 0..reached.size { is_led_to(records, counts, reached, at) }

  var found = List.filled(counts.size, false)
  for at, id in reached {
    invariant every other, is_found in found { is_found == is_listed(reached[..at], other) }

    found[id] = true
  }

  prove every at, id in reached { is_superseded(records, counts, id) } by {
    reached_is_superseded(records, counts, reached, at)
  }

  proof superseded_are_found(records, counts, found)
  found
}

// Whether one of `tops` supersedes `bottom`.
pub fn any_supersedes(records: [Record], patch_count: Size, tops: [Size], bottom: Size) -> Bool {
  require records.all(record => record.newer < patch_count and record.older < patch_count)
  require tops.all(top => top < patch_count) and bottom < patch_count
  claim result == any top in tops { supersedes(records, top, bottom) }

  // Nothing has replaced the newest patch of a chain, so most new records need no search.
  records.any(record => record.older == bottom)
    and find_superseded_in_any_order(records, flags_for(tops, patch_count))[bottom]
}

// The newer patch of the last record that replaces `older`, if there is one.
pub spec fn last_replacer(records: [Record], older: Int) -> Size? {
  claim if result is some(newer) {
    any record in records { record.newer == newer and record.older == older }
  } else {
    every record in records { record.older != older }
  }

  last = records.last() else return none
  if last.older == older { last.newer } else { last_replacer(records[..records.size - 1], older) }
}

// Finds that for each patch.
pub fn find_last_replacers(records: [Record], patch_count: Size) -> List<Size?> {
  require records.all(record => record.older < patch_count)
  claim result.size == patch_count
  claim every older, newer in result { newer == last_replacer(records, older) }

  var found = List<Size?>.filled(patch_count, none)
  for record in records { found[record.older] = record.newer }
  found
}

// Returns, for each patch, whether it's one of `ids`.
pub fn flags_for(ids: [Size], patch_count: Size) -> List<Bool> {
  require ids.all(id => id < patch_count)
  claim result.size == patch_count and every id, flag in result { flag == ids.has(id) }

  var flags = List.filled(patch_count, false)
  for id in ids { flags[id] = true }
  flags
}
