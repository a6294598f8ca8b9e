// Which patches replace which, and the chains that this ties them into. A patch is an id here, and
// ids count up from 0.
import bytes { Bytes }

pub data Record { newer: Size, older: Size }

pub type Supersedence {
  // All the records that replace a patch come before those in which it replaces another. So one
  // pass can follow every path from newer patches to older ones.
  pub readonly records: List<Record> = [],
  // Each patch's chain, which is named by the id of one of its patches.
  pub readonly chain_of: List<Size> = [],
}

pub Supersedence is Bytes

pub data Cycle {}

pub fn Supersedence.new() -> Supersedence { Supersedence {} }

pub fn Supersedence.patch_count(self) -> Size { @chain_of.size }

// Adds a patch with the next id, in a chain of its own.
pub fn Supersedence.add_patch(edit self) { @chain_of.push(@chain_of.size) }

// Returns, for each patch, one that `counts` and supersedes it, directly or through others. It has
// none for a patch if there's no such one.
pub fn Supersedence.find_superseders(self, counts: [Bool]) -> List<Size?> {
  require counts.size == @patch_count()

  var found = List<Size?>.filled(counts.size, none)
  for record in @records {
    if counts[record.newer] {
      found[record.older] = record.newer
    } else if found[record.newer] is some(superseder) {
      found[record.older] = superseder
    }
  }

  found
}

// Returns, for each patch, whether it's `top` or one that `top` supersedes.
fn Supersedence.at_or_below(self, top: Size) -> List<Bool> {
  require top < @patch_count()

  found = @find_superseders(List.filled_by(@patch_count(), id => id == top))
  List.filled_by(@patch_count(), id => id == top or found[id] is not none)
}

pub fn Supersedence.add_record(edit self, record: Record) fails Cycle {
  require record.newer < @patch_count() and record.older < @patch_count()

  if @find_place(record) is some(at) {
    @records.insert(at, record)
  } else {
    is_below = @at_or_below(record.older)
    if is_below[record.newer] { fail Cycle {} }

    // The records that lead down from the older patch have to follow the new one.
    before = @records.filter(other => not is_below[other.newer])
    after = @records.filter(other => is_below[other.newer])
    @records = before + [record] + after
  }

  (kept, merged) = (@chain_of[record.older], @chain_of[record.newer])
  if kept != merged {
    @chain_of = @chain_of.map(chain => if chain == merged { kept } else { chain })
  }
}

// Returns where the record fits without reordering the others. There's nearly always such a place,
// and never one for a record that would form a cycle.
fn Supersedence.find_place(self, record: Record) -> Size? {
  at = @records.find_where(other => other.newer == record.older) else @records.size
  is_blocked =
    record.newer == record.older or @records[at..].any(other => other.older == record.newer)
  if is_blocked { none } else { at }
}
