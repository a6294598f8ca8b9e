// A slow, plain model of the server, written from SPEC.md and NOTES.md. It calls none of the
// server's code, and judges the text of each reply.

// With so few names, random steps often meet.
pub type Label = a | b | c | d | e | f

pub type Step =
  | approve(Label)
  | revoke(Label)
  | reinstate(Label)
  | supersede(newer: Label, older: Label)
  | unsupersede(newer: Label, older: Label)
  | ask(installed: List<Label>)
  | show(Label)

pub fn Step.request(self) -> Text {
  match self {
    :approve(label) => "APPROVE {label.name}"
    :revoke(label) => "REVOKE {label.name}"
    :reinstate(label) => "REINSTATE {label.name}"
    :supersede(newer, older) => "SUPERSEDE {newer.name} {older.name}"
    :unsupersede(newer, older) => "UNSUPERSEDE {newer.name} {older.name}"
    :ask(installed) => "ASK {installed.map(label => label.name).join(" ")}"
    :show(label) => "SHOW {label.name}"
  }
}

pub data Model {
  known: List<Label> = [],  // in the order in which they were first named
  approved: Set<Label> = Set(),
  revoked: Set<Label> = Set(),
  records: Set<(Label, Label)> = Set(),  // the newer patch, and then the older
}

// Takes the step, and returns whether `reply`, without its last newline, is right for it.
pub fn Model.accepts(edit self, step: Step, reply: Str) -> Bool {
  match step {
    :approve(label) => {
      if @revoked.has(label) { return reply == "ERR revoked" }
      @known.push_unique(label)
      @approved.add(label)
    }
    :revoke(label) => {
      if not @known.has(label) { return reply == "ERR unknown_patch" }
      @revoked.add(label)
    }
    :reinstate(label) => {
      if not @known.has(label) { return reply == "ERR unknown_patch" }
      if not @revoked.has(label) { return reply == "ERR not_revoked" }
      @revoked.swap_remove(label)
      @approved.add(label)
    }
    :supersede(newer, older) => {
      if newer == older or @supersedes(older, newer) { return reply == "ERR cycle" }
      @known.push_unique(older)
      @known.push_unique(newer)
      @records.add((newer, older))
    }
    :unsupersede(newer, older) => {
      if not @known.has(newer) or not @known.has(older) { return reply == "ERR unknown_patch" }
      if not @records.has((newer, older)) { return reply == "ERR no_such_record" }
      @records.swap_remove((newer, older))
    }
    :ask(installed) => return @is_right_answer(installed, reply.lines())
    :show(label) => return @right_standings(label).any(line => line == reply)
  }

  reply == "OK"
}

fn Model.is_right_answer(self, installed: [Label], lines: [Str]) -> Bool {
  due = @known.filter(label => @is_in_force(label) and not installed.has(label))
  offered = due.filter(label => due.filter(other => @chain(label).has(other)).last() == label)
  if lines.size != 1 + offered.size or lines[0] != "OK {offered.size}" { return false }
  for at, label in offered {
    if not @right_lines(label).any(line => line == lines[1 + at]) { return false }
  }

  true
}

fn Model.right_lines(self, label: Label) -> List<Text> {
  replacements = @known.filter(other => @records.has((other, label)))
  if replacements.is_empty() { return ["INSTALL {label.name} newest"] }
  replacements.map(other => "INSTALL {label.name} fallback {other.name}")
}

fn Model.right_standings(self, label: Label) -> List<Text> {
  if not @known.has(label) { return ["ERR unknown_patch"] }
  status = if @revoked.has(label) {
    "revoked"
  } else if @approved.has(label) {
    "approved"
  } else {
    "pending"
  }

  blockers = @known.filter(other => @supersedes(other, label) and not @revoked.has(other))
  if blockers.is_empty() { return ["OK {status}"] }
  blockers.map(other => "OK {status} superseded {other.name}")
}

fn Model.is_in_force(self, label: Label) -> Bool {
  superseders = @known.filter(other => @supersedes(other, label))
  @approved.has(label) and not @revoked.has(label) and superseders.all(other => @revoked.has(other))
}

fn Model.supersedes(self, newer: Label, older: Label) -> Bool {
  @records.any(((from, to)) => from == newer and (to == older or @supersedes(to, older)))
}

fn Model.chain(self, label: Label) -> Set<Label> {
  var members = Set.of([label])
  for _ in Label.all {
    for (newer, older) in @records {
      if members.has(newer) or members.has(older) { members.extend([newer, older]) }
    }
  }

  members
}
