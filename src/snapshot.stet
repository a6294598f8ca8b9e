// Checks a catalog as it's loaded. A reader can't test the claim about cycles as it's written.
part of catalog

// A Catalog's fields, with none of its claims. Data from before there were trials has the first
// three.
pub data Snapshot {
  patches: List<Patch> = [],
  ids: Map<Name, Size> = Map(),
  supersedence: Supersedence = Supersedence.new(),
  trials: Map<Size, List<Name>> = Map(),
  trial_records: List<Record> = [],
}

pub Catalog is StandIn {
  fn stand_in(self) -> Snapshot {
    Snapshot {
      patches: @patches,
      ids: @ids,
      supersedence: @supersedence,
      trials: @trials,
      trial_records: @trial_records,
    }
  }

  fn from_stand_in(take saved: Snapshot) -> Catalog? {
    if not (saved.has_sound_ids() and saved.has_no_cycle()) { return none }
    Catalog {
      patches: saved.patches,
      ids: saved.ids,
      supersedence: saved.supersedence,
      trials: saved.trials,
      trial_records: saved.trial_records,
    }
  }
}

fn Snapshot.has_sound_ids(self) -> Bool {
  count = @patches.size
  for id, patch in @patches {
    if @ids.get(patch.name) != id { return false }
  }

  @supersedence.patch_count() == count
    and @ids.all((name, id) => id < count and @patches[id].name == name)
    and @trials.all((id, _) => id < count and @patches[id].status is not :approved)
    and @trial_records.all(record => @trials.has(record.newer) and record.older < count)
}

// The ordinary records have been checked, so any cycle passes through a patch that's on trial.
fn Snapshot.has_no_cycle(self) -> Bool {
  proved require @has_sound_ids()
  claim result == supersedence.is_acyclic(@supersedence.records + @trial_records)

  records = @supersedence.records + @trial_records
  proof supersedence.cycle_passes_through(@supersedence, @trial_records)
  @trials.all((id, _) => not supersedence.any_supersedes(records, @patches.size, [id], id))
}

// **Restarts.** These checks never turn away what the server saved.
pub proof fn loads_as_saved(state: Catalog) {
  claim if Catalog.from_stand_in(state.stand_in()) returns loaded { loaded == state }
}
