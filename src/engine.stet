// Runs changes and questions against the catalog, one at a time. Each change is in a log on disk
// before anyone is told of it, or gets an answer that depends on it.
import bytes { Bytes }
import error
import server/state_machine
import ./catalog {
  Catalog, max_groups, max_patches, max_records, max_trials, Refusal, Standing, Trial,
}
import ./offers { Offer }
import ./patch { Name }

// These are what the data folder holds, besides a snapshot.
pub type Command =
  | approve(Name)
  | revoke(Name)
  | reinstate(Name)
  | supersede(newer: Name, older: Name)
  | unsupersede(newer: Name, older: Name)
  | trial(name: Name, group: Name, olders: List<Name>)
  | end_trial(Name)
  | release(Name)
  | forget(Name)
  // Only earlier builds saved these two. See old_builds.stet.
  | revoke_as_if_approved(Name)
  | forget_even_if_holding_back(Name)

// The earlier builds' commands had the plain names first, so on disk they keep them.
pub Command is Bytes {
  revoke as "revoke_v2",
  forget as "forget_v2",
  revoke_as_if_approved as "revoke",
  forget_even_if_holding_back as "forget"
}

pub type Query = ask(group: Name?, installed: Set<Name>) | show(Name) | trials
pub type QueryResult = offers(List<Offer>) | standing(Standing?) | trials(List<Trial>)

pub shared port Engine = state_machine.Machine<Catalog, Command, Query, (), Refusal, QueryResult>

// The refusal that a command has to get, or none if it has to be accepted.
spec fn refusal_for(state: Catalog, command: Command) -> Refusal? {
  match command {
    :approve(name) => match state.status_of(name) {
      some(:revoked) => :revoked
      some(_) if state.is_on_trial(name) => :on_trial
      none if state.patches.size >= max_patches => :too_many_patches
      else => none
    }
    :revoke(name) | :revoke_as_if_approved(name) => if state.status_of(name) is none {
      :unknown_patch
    } else {
      none
    }
    :reinstate(name) => match state.status_of(name) {
      some(:revoked) => none
      some(_) => :not_revoked
      none => :unknown_patch
    }
    :supersede(newer, older) => {
      if newer == older { return :cycle }
      if state.replaces(newer, older) { return none }
      if state.all_records().size >= max_records { return :too_many_records }
      if not state.has_room_for(newer, older) { return :too_many_patches }
      if state.supersedes_by_all(older, newer) { :cycle } else { none }
    }
    :unsupersede(newer, older) => {
      if state.status_of(newer) is none or state.status_of(older) is none { return :unknown_patch }
      if state.replaces(newer, older) { none } else { :no_such_record }
    }
    :trial(name, group, olders) => state.refusal_for_trial(name, group, olders)
    :end_trial(name) => if state.is_on_trial(name) { none } else { :no_trial }
    :release(name) => {
      if not state.is_on_trial(name) { return :no_trial }
      if state.status_of(name) == :revoked { :revoked } else { none }
    }
    :forget(name) => state.refusal_for_forgetting(name)
    :forget_even_if_holding_back(name) => state.refusal_even_if_holding_back(name)
  }
}

// Whether `after` is `before` with the command carried out, and nothing else changed.
spec fn has_carried_out(after: Catalog, before: Catalog, command: Command) -> Bool {
  match command {
    :approve(name) => after.has_only_set(before, name, :approved)
    :reinstate(name) => after.has_only_reinstated(before, name)
    :revoke(name) | :revoke_as_if_approved(name) => after.has_only_set(before, name, :revoked)
    :supersede(newer, older) => after.has_only_recorded(before, newer, older)
    :unsupersede(newer, older) => after.has_only_removed(before, newer, older)
    :trial(name, group, olders) => after.has_only_widened(before, name, group, olders)
    :end_trial(name) => after.has_only_ended(before, name)
    :release(name) => after.has_only_released(before, name)
    :forget(name) | :forget_even_if_holding_back(name) => after.has_only_forgotten(before, name)
  }
}

// Whether the command asks for what is so already.
spec fn is_repeat(state: Catalog, command: Command) -> Bool {
  match command {
    :approve(name) => state.status_of(name) == :approved
    :revoke(name) | :revoke_as_if_approved(name) => state.status_of(name) == :revoked
    // These are refused the second time.
    :reinstate(_) | :unsupersede(_, _) | :end_trial(_) | :release(_) => false
    :forget(_) | :forget_even_if_holding_back(_) => false
    :supersede(newer, older) => state.replaces(newer, older)
    :trial(name, group, olders) =>
      state.status_of(name) != :revoked and state.has_in_trial(name, group, olders)
  }
}

spec fn forgets(command: Command, name: Name) -> Bool {
  command == :forget(name) or command == :forget_even_if_holding_back(name)
}

pub fn execute(edit catalog: Catalog, command: Command) fails Refusal {
  claim if refusal_for(old catalog, command) is some(due) {
    fails refusal and refusal == due
  } else {
    succeeds
  }

  claim if fails {
    identical(catalog, old catalog)
  } else {
    has_carried_out(catalog, old catalog, command)
  }

  // So it's safe to send a change again after its reply was lost.
  claim if is_repeat(old catalog, command) { succeeds and identical(catalog, old catalog) }

  // A patch keeps its place in the order that answers follow. A new record's older patch goes
  // first.
  claim command is :forget(_) | :forget_even_if_holding_back(_)
    or catalog.has_kept_order(old catalog)
  claim if succeeds and command is :supersede(newer, _) and (old catalog).status_of(newer) is none {
    catalog.id_of(newer) == catalog.patches.size - 1
  }

  // A bad patch never comes back by accident, and none is let out unless it was named for that.
  claim every name: Name {
    if (old catalog).status_of(name) == :revoked
        and command != :reinstate(name)
        and not forgets(command, name) {
      catalog.status_of(name) == :revoked
    }
  }

  claim every name: Name {
    if catalog.status_of(name) == :approved and (old catalog).status_of(name) != :approved {
      command == :approve(name) or command == :reinstate(name) or command == :release(name)
    }
  }

  // However often a patch is revoked and reinstated, that gives it no approval and loses it none.
  claim every name: Name {
    is_approval = command == :approve(name) or command == :release(name)
    if (old catalog).is_unapproved(name)
        and not is_approval
        and command != :revoke_as_if_approved(name) {
      catalog.is_unapproved(name)
    }
  }

  claim every name: Name {
    if (old catalog).has_approval(name)
        and not forgets(command, name)
        and command != :revoke_as_if_approved(name) {
      catalog.has_approval(name)
    }
  }

  // A patch on trial gets out to other hosts only by its release.
  claim every name: Name {
    if (old catalog).is_on_trial(name) and command != :release(name) {
      catalog.status_of(name) != :approved
    }
  }

  // A record is never lost by accident, which could let out a patch that it held back.
  claim every newer: Name, older: Name {
    is_forgotten = forgets(command, newer) or forgets(command, older)
    if (old catalog).replaces(newer, older)
        and command != :unsupersede(newer, older)
        and not is_forgotten {
      catalog.replaces(newer, older)
    }
  }

  // No command takes the catalog past its limits.
  claim catalog.patches.size <= max(old catalog.patches.size, max_patches)
  claim catalog.all_records().size <= max((old catalog).all_records().size, max_records)
  claim catalog.trials.size <= max(old catalog.trials.size, max_trials)
  claim every name: Name {
    catalog.groups_of(name).size <= max((old catalog).groups_of(name).size, max_groups)
  }

  match command {
    :approve(name) => catalog.approve(name)
    :revoke(name) => catalog.revoke(name)
    :reinstate(name) => catalog.reinstate(name)
    :supersede(newer, older) => catalog.supersede(newer, older)
    :unsupersede(newer, older) => catalog.unsupersede(newer, older)
    :trial(name, group, olders) => catalog.start_or_widen_trial(name, group, olders)
    :end_trial(name) => catalog.end_trial(name)
    :release(name) => catalog.release(name)
    :forget(name) => catalog.forget(name)
    :revoke_as_if_approved(name) => catalog.revoke_as_if_approved(name)
    :forget_even_if_holding_back(name) => catalog.forget_even_if_holding_back(name)
  }
}

// The rules below are about any change that `execute` accepts, as its claims describe it.

// **Other hosts.** Starting, widening or dropping a trial changes no answer outside its groups.
pub proof fn trial_changes_no_other_answer(
  after: Catalog,
  before: Catalog,
  command: Command,
  group: Name?,
  installed: Set<Name>,
) {
  require refusal_for(before, command) is none
  require has_carried_out(after, before, command), after.has_kept_order(before)
  require match command {
    :trial(name, added, _) => group != added and not before.is_in_trial_of(name, group)
    :end_trial(name) => not before.is_in_trial_of(name, group)
    else => false
  }

  claim if offers.choose(after, group, installed) returns now
      and offers.choose(before, group, installed) returns then {
    now == then
  }

  if command is :trial(name, added, olders) {
    catalog.widening_leaves_alone(after, before, name, added, olders, group)
  }

  if command is :end_trial(name) { catalog.ending_leaves_alone(after, before, name, group) }
  offers.answers_agree(after, before, group, installed)
}

// **Releases.** A release changes no answer in the trial's groups, except to drop the word "trial".
pub proof fn release_changes_one_word(
  after: Catalog,
  before: Catalog,
  name: Name,
  group: Name?,
  installed: Set<Name>,
) {
  require refusal_for(before, :release(name)) is none, before.is_in_trial_of(name, group)
  require has_carried_out(after, before, :release(name)), after.has_kept_order(before)
  claim if offers.choose(after, group, installed) returns now
      and offers.choose(before, group, installed) returns then {
    offers.has_same_lines(now, then) and every at, offer in now {
      offer.is_on_trial == (then[at].is_on_trial and offer.name != name)
    }
  }

  catalog.release_leaves_alone(after, before, name, group)
  offers.answers_agree(after, before, group, installed)
}

// **Forgetting.** The patch is in no answer, and the others supersede one another as they did.
pub proof fn forgetting_keeps_the_rest(
  after: Catalog,
  before: Catalog,
  command: Command,
  name: Name,
  group: Name?,
  installed: Set<Name>,
) {
  require forgets(command, name)
  require refusal_for(before, command) is none, has_carried_out(after, before, command)
  claim if offers.choose(after, group, installed) returns now {
    every offer in now { offer.name != name and offer.reason != :fallback(name) }
  }

  claim every newer: Name, older: Name {
    if newer != name and older != name {
      after.supersedes_for(group, newer, older) == before.supersedes_for(group, newer, older)
    }
  } by {
    catalog.forgetting_keeps_superseding(after, before, name, group, newer, older)
  }

  // So no host is taken back from a good patch that's still known to one that it had replaced.
  claim if offers.choose(after, group, installed) returns now {
    every offer in now {
      every newer in installed {
        if newer != name and before.supersedes_for(group, newer, offer.name) {
          before.status_of(newer) == :revoked
        }
      }
    }
  }
}

// **Holding back.** Forgetting a patch never lets out one that was held back, for any host.
pub proof fn forgetting_lets_nothing_out(
  after: Catalog,
  before: Catalog,
  name: Name,
  group: Name?,
  installed: Set<Name>,
) {
  require refusal_for(before, :forget(name)) is none, has_carried_out(after, before, :forget(name))
  claim if offers.choose(after, group, installed) returns now {
    every offer in now {
      every newer: Name {
        if before.supersedes_for(group, newer, offer.name) { before.status_of(newer) == :revoked }
      }
    }
  }

  prove every newer: Name, older: Name {
    if older != name
        and before.supersedes_for(group, newer, older)
        and before.status_of(newer) != :revoked {
      after.is_held_back_for(group, older)
    }
  } by {
    catalog.forgetting_keeps_held_back(after, before, name, group, newer, older)
  }
}

pub fn look_up(catalog: Catalog, query: Query) -> QueryResult {
  // So the claims of `choose`, `standing_of` and `list_trials` hold of what the server finds.
  claim match query {
    :ask(group, installed) =>
      result is :offers(found) and found == offers.choose(catalog, group, installed)
    :show(name) => result is :standing(found) and found == catalog.standing_of(name)
    :trials => result is :trials(found) and found == catalog.list_trials()
  }

  match query {
    :ask(group, installed) => :offers(offers.choose(catalog, group, installed))
    :show(name) => :standing(catalog.standing_of(name))
    :trials => :trials(catalog.list_trials())
  }
}

// When memory is short, only these are refused, so a bad patch can still be revoked.
table may_grow(command: Command) -> Bool {
  :approve(_) or :supersede(_, _) or :trial(_, _, _)           => true
  :revoke(_) or :reinstate(_) or :unsupersede(_, _)            => false
  :end_trial(_) or :release(_) or :forget(_)                   => false
  :revoke_as_if_approved(_) or :forget_even_if_holding_back(_) => false
}

claim every name: Name { not may_grow(:revoke(name)) and not may_grow(:release(name)) }

// Loads the catalog from `folder`, and takes calls for as long as `serve` runs.
pub fn run(folder: Path, serve: concurrent fn() fails error.Error) {
  config = state_machine.Config<Command> { may_grow }
  state_machine.run(Engine, folder, Catalog.new, config, execute, look_up, serve)
}
