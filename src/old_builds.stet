// Two commands as earlier builds ran them. No request leads here. But a build that's killed leaves
// its latest commands in the data folder, and they have to come out the same when they're run
// again.
part of catalog

// The REVOKE of a build that had no FORGET. It doesn't note that a patch wasn't approved, so
// reinstating a pending one approves it.
pub fn Catalog.revoke_as_if_approved(edit self, name: Name) fails Refusal {
  id = @id_of(name) else fail Refusal.unknown_patch
  @patches[id].status = :revoked
}

// The FORGET of a build that never refused one with `holds_back`. It may let out an older patch.
pub fn Catalog.forget_even_if_holding_back(edit self, name: Name) fails Refusal {
  claim if (old self).refusal_even_if_holding_back(name) is some(due) {
    fails refusal and refusal == due
  } else {
    succeeds
  }

  claim if fails { identical(self, old self) } else { @has_only_forgotten(old self, name) }

  @splice_out(@find_off_trial(name))
}

// The refusal that such a FORGET has to get, or none if it has to be accepted.
pub spec fn Catalog.refusal_even_if_holding_back(self, name: Name) -> Refusal? {
  id = @id_of(name) else return :unknown_patch
  if @is_on_trial(name) { return :on_trial }
  if @count_records_after_forgetting(id) > max_records { :too_many_records } else { none }
}
