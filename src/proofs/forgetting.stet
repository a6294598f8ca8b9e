// Lemmas about what forgetting a patch leaves, by ids and by names.
part of catalog

// Whether these are just the records that have to be added before `middle` is removed.
spec fn Catalog.are_shortcuts(self, middle: Size, ordinary: [Record], tried: [Record]) -> Bool {
  every record: Record {
    above = Record { newer: record.newer, older: middle }
    is_below = @supersedence.records.has(Record { newer: middle, older: record.older })
    ordinary.has(record)
        == (is_below and @supersedence.records.has(above) and not @supersedence.records.has(record))
      and tried.has(record)
        == (is_below and @trial_records.has(above) and not @trial_records.has(record))
  }
}

proof fn shortcuts_are_found(state: Catalog, middle: Size, ordinary: [Record], tried: [Record]) {
  spec olders = state.find_replaced_by(middle)

  require ordinary == supersedence.shortcuts(state.supersedence.records, middle, olders)
  require tried == supersedence.shortcuts(state.trial_records, middle, olders)

  claim state.are_shortcuts(middle, ordinary, tried)

  prove every record: Record {
    above = Record { newer: record.newer, older: middle }
    ordinary.has(record)
        == (state.supersedence.records.has(above)
          and olders.has(record.older)
          and not state.supersedence.records.has(record))
      and tried.has(record)
        == (state.trial_records.has(above)
          and olders.has(record.older)
          and not state.trial_records.has(record))
  } by {
    supersedence.is_among_shortcuts(state.supersedence.records, middle, olders, record)
    supersedence.is_among_shortcuts(state.trial_records, middle, olders, record)
  }
}

// Whether this is `before` without the patch and its records, and with the others' new ids.
spec fn Catalog.is_without(self, before: Catalog, gone: Size) -> Bool {
  gone < before.patches.size
    and @patches == before.patches[..gone] + before.patches[gone + 1..]
    and @supersedence.records == supersedence.without_patch(before.supersedence.records, gone)
    and @trial_records == supersedence.without_patch(before.trial_records, gone)
    and @trials.size == before.trials.size
    and every id: Size {
      id == gone or @trials.get(supersedence.renumber(id, gone)) == before.trials.get(id)
    }
}

proof fn id_moves_down(after: Catalog, before: Catalog, gone: Size, name: Name) {
  require gone < before.patches.size
  require after.patches == before.patches[..gone] + before.patches[gone + 1..]
  claim if before.id_of(name) is some(id) and id != gone {
    after.id_of(name) == supersedence.renumber(id, gone)
  } else {
    after.id_of(name) is none
  }
}

proof fn replaces_by_ids(state: Catalog, newer: Name, older: Name) {
  claim if state.id_of(newer) is some(newer_id) and state.id_of(older) is some(older_id) {
    record = Record { newer: newer_id, older: older_id }
    state.replaces(newer, older) == state.supersedence.records.has(record)
      and state.replaces_on_trial(newer, older) == state.trial_records.has(record)
  } else {
    not state.replaces(newer, older) and not state.replaces_on_trial(newer, older)
  }
}

proof fn removal_keeps_records(
  after: Catalog,
  before: Catalog,
  name: Name,
  newer: Name,
  older: Name,
) {
  require before.id_of(name) is some(gone) and after.is_without(before, gone)

  spec is_kept = newer != name and older != name
  claim after.replaces(newer, older) == (is_kept and before.replaces(newer, older))
  claim after.replaces_on_trial(newer, older)
    == (is_kept and before.replaces_on_trial(newer, older))

  id_moves_down(after, before, before.rank(name), newer)
  id_moves_down(after, before, before.rank(name), older)
  replaces_by_ids(before, newer, older)
}

// Whether this is `before` with these records added.
spec fn Catalog.is_with(self, before: Catalog, ordinary: [Record], tried: [Record]) -> Bool {
  @patches == before.patches
    and identical(@ids, before.ids)
    and identical(@trials, before.trials)
    and is_permutation(@supersedence.records, before.supersedence.records + ordinary)
    and @trial_records == before.trial_records + tried
}

proof fn shortcuts_by_names(
  after: Catalog,
  before: Catalog,
  name: Name,
  ordinary: [Record],
  tried: [Record],
  newer: Name,
  older: Name,
) {
  require before.id_of(name) is some(id) and before.are_shortcuts(id, ordinary, tried)
  require after.is_with(before, ordinary, tried)

  spec is_below = before.replaces(name, older)
  claim after.replaces(newer, older)
    == (before.replaces(newer, older) or (is_below and before.replaces(newer, name)))
  claim after.replaces_on_trial(newer, older)
    == (before.replaces_on_trial(newer, older)
      or (is_below and before.replaces_on_trial(newer, name)))

  replaces_by_ids(after, newer, older)
  replaces_by_ids(before, newer, older)
}

proof fn removal_keeps_count(
  after: Catalog,
  bridged: Catalog,
  before: Catalog,
  id: Size,
  ordinary: [Record],
  tried: [Record],
) {
  require before.are_shortcuts(id, ordinary, tried)
  require bridged.is_with(before, ordinary, tried), after.is_without(bridged, id)
  claim after.all_records().size
    == before.all_records().count(record => record.newer != id and record.older != id)
      + ordinary.size
      + tried.size

  prove every record in ordinary { not record.names(id) }
  prove every record in tried { not record.names(id) }

  filter_all(ordinary, record => not record.names(id))
  filter_all(tried, record => not record.names(id))
  permutation_filter(
    bridged.supersedence.records,
    before.supersedence.records + ordinary,
    record => not record.names(id),
  )
}

// `bridged` is the catalog once it has the shortcuts.
proof fn removal_forgets(
  after: Catalog,
  bridged: Catalog,
  before: Catalog,
  name: Name,
  ordinary: [Record],
  tried: [Record],
) {
  spec id = before.rank(name)

  require before.id_of(name) is not none, not before.is_on_trial(name)
  require before.are_shortcuts(id, ordinary, tried)
  require bridged.is_with(before, ordinary, tried), after.is_without(bridged, id)
  require before.count_records_after_forgetting(id)
    == before.all_records().count(record => record.newer != id and record.older != id)
      + ordinary.size
      + tried.size

  claim after.has_only_forgotten(before, name)

  removal_keeps_count(after, bridged, before, id, ordinary, tried)
  prove every other: Name {
    after.status_of(other) == (if other == name { none } else { before.status_of(other) })
      and after.is_on_trial(other) == before.is_on_trial(other)
      and after.groups_of(other) == before.groups_of(other)
  } by {
    id_moves_down(after, before, id, other)
  }

  prove every newer: Name, older: Name {
    is_shortcut = before.replaces(newer, name) and before.replaces(name, older)
    after.replaces(newer, older)
      == (newer != name and older != name and (is_shortcut or before.replaces(newer, older)))
  } by {
    removal_keeps_records(after, bridged, name, newer, older)
    shortcuts_by_names(bridged, before, name, ordinary, tried, newer, older)
  }

  prove every newer: Name, older: Name {
    is_shortcut = before.replaces_on_trial(newer, name) and before.replaces(name, older)
    after.replaces_on_trial(newer, older)
      == (older != name and (is_shortcut or before.replaces_on_trial(newer, older)))
  } by {
    // The trials' records go the same two steps: shortcuts come, and the patch's own records go.
    shortcuts_by_names(bridged, before, name, ordinary, tried, newer, older)
    removal_keeps_records(after, bridged, name, newer, older)
  }
}

proof fn applies_by_names(state: Catalog, group: Name?, newer: Name, older: Name) {
  claim if state.id_of(newer) is some(newer_id) and state.id_of(older) is some(older_id) {
    state.records_for(group).has(Record { newer: newer_id, older: older_id })
      == (state.replaces(newer, older)
        or (state.replaces_on_trial(newer, older)
          and group is some(name)
          and state.groups_of(newer).has(name)))
  }
}

proof fn forgetting_bypasses(
  after: Catalog,
  before: Catalog,
  name: Name,
  group: Name?,
  record: Record,
) {
  spec gone = before.rank(name)

  require after.has_only_forgotten(before, name), not before.is_on_trial(name)
  require not record.names(gone)

  claim after.records_for(group).has(record.renumbered(gone))
    == (before.records_for(group).has(record)
      or supersedence.is_shortcut(before.records_for(group), gone, record))

  if record.newer < before.patches.size and record.older < before.patches.size {
    (newer, older) = (before.patches[record.newer].name, before.patches[record.older].name)
    id_moves_down(after, before, gone, newer)
    id_moves_down(after, before, gone, older)
    applies_by_names(after, group, newer, older)
    applies_by_names(before, group, newer, older)
    applies_by_names(before, group, newer, name)
    applies_by_names(before, group, name, older)
  }
}

pub proof fn forgetting_keeps_superseding(
  after: Catalog,
  before: Catalog,
  name: Name,
  group: Name?,
  newer: Name,
  older: Name,
) {
  require after.has_only_forgotten(before, name), not before.is_on_trial(name)
  require newer != name, older != name
  claim after.supersedes_for(group, newer, older) == before.supersedes_for(group, newer, older)

  gone = before.rank(name)
  (now, then) = (after.records_for(group), before.records_for(group))
  id_moves_down(after, before, gone, newer)
  id_moves_down(after, before, gone, older)
  prove every record: Record {
    if not record.names(gone) {
      now.has(record.renumbered(gone))
        == (then.has(record) or supersedence.is_shortcut(then, gone, record))
    }
  } by {
    forgetting_bypasses(after, before, name, group, record)
  }

  if before.id_of(newer) is some(newer_id) and before.id_of(older) is some(older_id) {
    supersedence.bypass_keeps_paths(now, then, gone, after.patches.size, newer_id, older_id)
  }
}

// Whether a patch that isn't revoked supersedes this one in the group.
pub spec fn Catalog.is_held_back_for(self, group: Name?, name: Name) -> Bool {
  any other in @patches {
    other.status is not :revoked and @supersedes_for(group, other.name, name)
  }
}

// What the forgotten patch held back, a patch that supersedes it holds back too.
proof fn blocker_takes_over(state: Catalog, group: Name?, blocker: Name, name: Name, older: Name) {
  require state.supersedes(blocker, name), state.supersedes_for(group, name, older)
  claim blocker != name and state.supersedes_for(group, blocker, older)

  (ordinary, applying) = (state.supersedence.records, state.records_for(group))
  (top, middle) = (state.rank(blocker), state.rank(name))
  supersedence.has_no_cycle(state.supersedence, middle)

  // The blocker's ordinary path applies in every group, and the forgotten patch's continues it.
  supersedence.superseding_leads_on(ordinary, applying, top, top, middle)
  supersedence.superseding_leads_on(applying, applying, top, middle, state.rank(older))
}

pub proof fn forgetting_keeps_held_back(
  after: Catalog,
  before: Catalog,
  name: Name,
  group: Name?,
  newer: Name,
  older: Name,
) {
  require after.has_only_forgotten(before, name), before.refusal_for_forgetting(name) is none
  require older != name, before.supersedes_for(group, newer, older)
  require before.status_of(newer) != :revoked
  claim after.is_held_back_for(group, older)

  if newer == name {
    supersedence.superseding_has_ends(
      before.records_for(group),
      before.rank(name),
      before.rank(older),
    )
    prove every other in before.patches {
      if other.status is not :revoked and before.supersedes(other.name, name) {
        after.is_held_back_for(group, older)
      }
    } by {
      blocker_takes_over(before, group, other.name, name, older)
      forgetting_keeps_superseding(after, before, name, group, other.name, older)
    }
  } else {
    forgetting_keeps_superseding(after, before, name, group, newer, older)
  }
}
