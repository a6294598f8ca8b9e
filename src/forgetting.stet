// Forgetting a patch, which frees its place and those of its records.
part of catalog

// The refusal that a FORGET has to get, or none if it has to be accepted.
pub spec fn Catalog.refusal_for_forgetting(self, name: Name) -> Refusal? {
  if @status_of(name) is none { return :unknown_patch }
  if @is_on_trial(name) { :on_trial } else { none }
}

// Whether the patch is gone, and the others are as they were `before`, in the same order.
pub spec fn Catalog.has_only_forgotten(self, before: Catalog, name: Name) -> Bool {
  @patches == before.patches.filter(patch => patch.name != name)
}

pub fn Catalog.forget(edit self, name: Name) fails Refusal {
  id = @id_of(name) else fail Refusal.unknown_patch
  if @trials.has(id) { fail Refusal.on_trial }
  @remove_patch(id)
}

fn Catalog.remove_patch(edit self, gone: Size) {
  patch = @patches.remove(gone)
  @ids.swap_remove(patch.name)
  for _, edit id in @ids { id = supersedence.renumber(id, gone) }
  @supersedence.remove_patch(gone)
  @trial_records = supersedence.without_patch(@trial_records, gone)

  var trials = Map<Size, List<Name>>()
  for id, groups in @trials { trials[supersedence.renumber(id, gone)] = groups }
  @trials = trials
}
