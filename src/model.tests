// A slow, plain model of the server, written from SPEC.md, README.md and NOTES.md. It calls none of
// the server's code, and judges the text of each reply.

// With so few names, random steps often meet.
pub type Label = a | b | c | d | e | f

pub type Group = canary | web

pub type Step =
  | approve(Label)
  | revoke(Label)
  | reinstate(Label)
  | supersede(newer: Label, older: Label)
  | unsupersede(newer: Label, older: Label)
  | trial(label: Label, group: Group, olders: List<Label>)
  | end_trial(Label)
  | release(Label)
  | forget(Label)
  | ask(installed: List<Label>)
  | ask_as(group: Group, installed: List<Label>)
  | show(Label)
  | trials

pub fn Step.request(self) -> Text {
  match self {
    :approve(label) => "APPROVE {label.name}"
    :revoke(label) => "REVOKE {label.name}"
    :reinstate(label) => "REINSTATE {label.name}"
    :supersede(newer, older) => "SUPERSEDE {newer.name} {older.name}"
    :unsupersede(newer, older) => "UNSUPERSEDE {newer.name} {older.name}"
    :trial(label, group, olders) => "TRIAL {label.name} {group.name} {words(olders)}"
    :end_trial(label) => "ENDTRIAL {label.name}"
    :release(label) => "RELEASE {label.name}"
    :forget(label) => "FORGET {label.name}"
    :ask(installed) => "ASK {words(installed)}"
    :ask_as(group, installed) => "ASKAS {group.name} {words(installed)}"
    :show(label) => "SHOW {label.name}"
    :trials => "TRIALS"
  }
}

fn words(labels: [Label]) -> Text { labels.map(label => label.name).join(" ") }

pub data Trial { groups: List<Group> = [], olders: List<Label> = [] }

pub data Model {
  known: List<Label> = [],       // in the order in which they were first named
  approved: Set<Label> = Set(),  // A patch stays here while it's revoked.
  revoked: Set<Label> = Set(),
  records: Set<(Label, Label)> = Set(),  // the newer patch, and then the older
  trials: Map<Label, Trial> = Map(),
}

// Takes the step, and returns whether `reply`, without its last newline, is right for it.
pub fn Model.accepts(edit self, step: Step, reply: Str) -> Bool {
  match step {
    :approve(label) => {
      if @revoked.has(label) { return reply == "ERR revoked" }
      if @trials.has(label) { return reply == "ERR on_trial" }
      @known.push_unique(label)
      @approved.add(label)
    }
    :revoke(label) => {
      if not @known.has(label) { return reply == "ERR unknown_patch" }
      @revoked.add(label)
    }
    :reinstate(label) => {
      if not @known.has(label) { return reply == "ERR unknown_patch" }
      if not @revoked.has(label) { return reply == "ERR not_revoked" }
      @revoked.swap_remove(label)
    }
    :supersede(newer, older) => {
      if @would_form_cycle(newer, older) { return reply == "ERR cycle" }
      @known.push_unique(older)
      @known.push_unique(newer)
      @records.add((newer, older))
    }
    :unsupersede(newer, older) => {
      if not @known.has(newer) or not @known.has(older) { return reply == "ERR unknown_patch" }
      if not @records.has((newer, older)) { return reply == "ERR no_such_record" }
      @records.swap_remove((newer, older))
    }
    :trial(label, group, olders) => {
      if olders.size > 100 { return reply == "ERR too_long" }
      if @revoked.has(label) { return reply == "ERR revoked" }
      if @approved.has(label) { return reply == "ERR already_approved" }
      if not olders.all(older => @known.has(older)) { return reply == "ERR unknown_patch" }
      if olders.any(older => @would_form_cycle(label, older)) { return reply == "ERR cycle" }
      @known.push_unique(label)
      edit trial = @trials.get_or_insert(label, Trial {})
      trial.groups.push_unique(group)
      for older in olders { trial.olders.push_unique(older) }
    }
    :end_trial(label) => if @trials.swap_remove(label) is none { return reply == "ERR no_trial" }
    :release(label) => {
      trial = @trials.get(label) else return reply == "ERR no_trial"
      if @revoked.has(label) { return reply == "ERR revoked" }
      @make_ordinary(label, trial)
      @trials.swap_remove(label)
    }
    :forget(label) => {
      if not @known.has(label) { return reply == "ERR unknown_patch" }
      if @trials.has(label) { return reply == "ERR on_trial" }
      if @is_needed_to_hold_back(label) { return reply == "ERR holds_back" }
      @forget(label)
    }
    :trials => return reply == @listing()
    :ask(installed) => return @is_right_answer(installed, reply.lines())
    :ask_as(group, installed) => {
      var local = copy self
      for label, trial in @trials {
        if trial.groups.has(group) { local.make_ordinary(label, trial) }
      }

      return local.is_right_answer(installed, reply.lines())
    }
    :show(label) => return @right_standings(label).any(line => line == reply)
  }

  reply == "OK"
}

fn Model.is_needed_to_hold_back(self, label: Label) -> Bool {
  not @revoked.has(label)
    and @known.any(older => @records.has((label, older)))
    and not @known.any(newer => @supersedes(newer, label) and not @revoked.has(newer))
}

fn Model.forget(edit self, label: Label) {
  for older in @known {
    if not @records.has((label, older)) { continue }
    for newer in @known {
      if @records.has((newer, label)) { @records.add((newer, older)) }
    }
  }

  for _, edit trial in @trials {
    if trial.olders.has(label) {
      for older in @known.filter(other => @records.has((label, other))) {
        trial.olders.push_unique(older)
      }
    }
  }

  @known.retain(other => other != label)
  @approved.swap_remove(label)
  @revoked.swap_remove(label)
  @records.retain(((newer, older)) => newer != label and older != label)
  for _, edit trial in @trials { trial.olders.retain(older => older != label) }
}

fn Model.would_form_cycle(self, newer: Label, older: Label) -> Bool {
  var together = copy self
  for label, trial in @trials { together.make_ordinary(label, trial) }
  newer == older or together.supersedes(older, newer)
}

fn Model.make_ordinary(edit self, label: Label, trial: Trial) {
  @approved.add(label)
  for older in trial.olders { @records.add((label, older)) }
}

fn Model.listing(self) -> Text {
  var text = "OK {@trials.size}"
  for label in @known {
    trial = @trials.get(label) else continue
    state = if @revoked.has(label) { "revoked" } else { "running" }
    groups = trial.groups.map(group => group.name).join(",")
    olders = trial.olders.map(older => older.name).join(",")
    text.add("\nTRIAL {label.name} {state} {groups} {if olders == "" { "-" } else { olders }}")
  }

  text
}

fn Model.is_right_answer(self, installed: [Label], lines: [Str]) -> Bool {
  due = @known.filter(label => @is_in_force(label) and not installed.has(label))
  offered = due.filter(label => due.filter(other => @chain(label).has(other)).last() == label)
  if lines.size != 1 + offered.size or lines[0] != "OK {offered.size}" { return false }
  for at, label in offered {
    if not @right_lines(label).any(line => line == lines[1 + at]) { return false }
  }

  true
}

fn Model.right_lines(self, label: Label) -> List<Text> {
  replacements = @known.filter(other => @records.has((other, label)))
  ending = if @trials.has(label) { " trial" } else { "" }
  if replacements.is_empty() { return ["INSTALL {label.name} newest{ending}"] }
  replacements.map(other => "INSTALL {label.name} fallback {other.name}{ending}")
}

fn Model.right_standings(self, label: Label) -> List<Text> {
  if not @known.has(label) { return ["ERR unknown_patch"] }
  status = if @revoked.has(label) {
    "revoked"
  } else if @approved.has(label) {
    "approved"
  } else if @trials.has(label) {
    "trial"
  } else {
    "pending"
  }

  blockers = @known.filter(other => @supersedes(other, label) and not @revoked.has(other))
  if blockers.is_empty() { return ["OK {status}"] }
  blockers.map(other => "OK {status} superseded {other.name}")
}

fn Model.is_in_force(self, label: Label) -> Bool {
  superseders = @known.filter(other => @supersedes(other, label))
  @approved.has(label) and not @revoked.has(label) and superseders.all(other => @revoked.has(other))
}

fn Model.supersedes(self, newer: Label, older: Label) -> Bool {
  @records.any(((from, to)) => from == newer and (to == older or @supersedes(to, older)))
}

fn Model.chain(self, label: Label) -> Set<Label> {
  var members = Set.of([label])
  for _ in Label.all {
    for (newer, older) in @records {
      if members.has(newer) or members.has(older) { members.extend([newer, older]) }
    }
  }

  members
}
