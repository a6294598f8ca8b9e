// Forgetting a patch, which frees its place and those of its records.
part of catalog

// The refusal that a FORGET has to get, or none if it has to be accepted.
pub spec fn Catalog.refusal_for_forgetting(self, name: Name) -> Refusal? {
  if @status_of(name) is none { return :unknown_patch }
  if @is_on_trial(name) { :on_trial } else { none }
}

// Whether the patch is gone, and the others are as they were `before`, in the same order.
pub spec fn Catalog.has_only_forgotten(self, before: Catalog, name: Name) -> Bool {
  @patches == before.patches.filter(patch => patch.name != name)
}

// Each patch that replaced this one takes over what it replaced. Otherwise forgetting the middle of
// a chain would let out its oldest patch, even to hosts that have the newest.
pub fn Catalog.forget(edit self, name: Name) fails Refusal {
  id = @id_of(name) else fail Refusal.unknown_patch
  if @trials.has(id) { fail Refusal.on_trial }

  // The patch has no trial, so only ordinary records lead down from it.
  olders = @find_replaced_by(id)
  ordinary = supersedence.find_shortcuts(@supersedence.records, id, olders, max_records)
    else fail Refusal.too_many_records
  tried = supersedence.find_shortcuts(@trial_records, id, olders, max_records)
    else fail Refusal.too_many_records
  kept_count = @supersedence.records.count(record => not record.names(id))
    + @trial_records.count(record => not record.names(id))
  if kept_count + ordinary.size + tried.size > max_records { fail Refusal.too_many_records }

  @add_shortcuts(ordinary, tried)
  @remove_patch(id)
}

// Returns them in the order in which the server heard of them.
fn Catalog.find_replaced_by(self, id: Size) -> List<Size> {
  @supersedence.records.filter(record => record.newer == id).map(record => record.older).sorted()
}

fn Catalog.add_shortcuts(edit self, ordinary: [Record], tried: [Record]) {
  if not ordinary.is_empty() { @supersedence.add_records(ordinary) }
  @trial_records.extend(tried)
}

fn Catalog.remove_patch(edit self, gone: Size) {
  patch = @patches.remove(gone)
  @ids.swap_remove(patch.name)
  for _, edit id in @ids { id = supersedence.renumber(id, gone) }
  @supersedence.remove_patch(gone)
  @trial_records = supersedence.without_patch(@trial_records, gone)

  var trials = Map<Size, List<Name>>()
  for id, groups in @trials { trials[supersedence.renumber(id, gone)] = groups }
  @trials = trials
}
