import bytes
import ./model { Group, Label, Model, Step }
import ./protocol
import ./view { View }

fn reply_to(edit state: Catalog, request: Str) -> Text {
  parsed = protocol.parse(request) catch e { return "ERR {e.name}" }
  match parsed {
    :query(query) => protocol.format(look_up(state, query)).trim_suffix("\n")
    :command(command) => {
      execute(edit state, command) catch refusal { return "ERR {refusal.name}" }
      "OK"
    }
    :sign_in(_) => panic("the engine doesn't sign anyone in")
  }
}

fn expect_agreement(steps: [Step], installed: [Label]) {
  var state = Catalog.new(), expected = Model {}
  questions = Label.all.map(label => Step.show(label))
    + [:trials, :ask([]), :ask(installed)]
    + Group.all.map(group => Step.ask_as(group, []))
    + Group.all.map(group => Step.ask_as(group, installed))
  for step in steps {
    for probe in [step] + questions {
      expect expected.accepts(probe, reply_to(edit state, probe.request()))
    }
  }

  expect bytes.try_decode<Catalog>(bytes.encode(state)) == state
}

test "every reply agrees with the model" (steps: List<Step>, installed: List<Label>) {
  expect_agreement(steps, installed)
}

// Random steps seldom build a deep chain and then revoke most of it, so this does.
test "tangled chains fall back as the model does" (
  records: [(Label, Label); 8],
  revocations: [Label; 8],
  installed: Label,
) {
  steps = records.map(((newer, older)) => Step.supersede(newer, older))
    + Label.all.map(label => Step.approve(label))
    + revocations.map(label => Step.revoke(label))
  expect_agreement(steps, [installed])
}

// Nor do they often name a record that's there. This removes them all, and makes them backward.
test "tangled chains come apart as the model's do" (
  records: [(Label, Label); 8],
  revocations: [Label; 3],
  installed: Label,
) {
  steps = records.map(((newer, older)) => Step.supersede(newer, older))
    + Label.all.map(label => Step.approve(label))
    + revocations.map(label => Step.revoke(label))
    + records.map(((newer, older)) => Step.unsupersede(newer, older))
    + records.map(((newer, older)) => Step.supersede(older, newer))
  expect_agreement(steps, [installed])
}

// Random steps seldom leave several trials tangled with ordinary records, so this does.
data Tangle {
  approvals: [Label; 3],
  records: [(Label, Label); 4],
  trials: [(Label, Group, Label); 5],
  later_records: [(Label, Label); 2],
  revocations: [Label; 3],
}

fn Tangle.steps(self) -> List<Step> {
  @approvals.map(label => Step.approve(label))
    + @records.map(((newer, older)) => Step.supersede(newer, older))
    + @trials.map(((label, group, older)) => Step.trial(label, group, [older]))
    + @later_records.map(((newer, older)) => Step.supersede(newer, older))
    + @revocations.map(label => Step.revoke(label))
}

test "tangled trials get the model's answers in each group" (tangle: Tangle, installed: Label) {
  expect_agreement(tangle.steps() + Label.all.map(label => Step.reinstate(label)), [installed])
}

test "tangled trials end as the model's do" (tangle: Tangle, installed: Label) {
  backward = tangle.trials.map(((label, _, older)) => Step.supersede(older, label))
  expect_agreement(
    tangle.steps() + Label.all.flat_map(label => [Step.end_trial(label)] + backward),
    [installed],
  )
}

test "tangled trials are released as the model's are" (tangle: Tangle, installed: Label) {
  steps = tangle.steps()
    + Label.all.map(label => Step.release(label))
    + tangle.trials.map(((label, _, older)) => Step.unsupersede(label, older))
  expect_agreement(steps, [installed])
}

test "tangled patches are forgotten as the model's are" (
  tangle: Tangle,
  forgotten: [Label; 4],
  installed: Label,
) {
  steps = tangle.steps()
    + forgotten.flat_map(label => [Step.forget(label), Step.end_trial(label), Step.forget(label)])
    + tangle.steps()
  expect_agreement(steps, [installed])
}

fn state_after(steps: [Step]) -> Catalog {
  var state = Catalog.new()
  for step in steps { _ = reply_to(edit state, step.request()) }
  state
}

fn answers_to(take state: Catalog, start: Str) -> List<Text> {
  [reply_to(edit state, start)]
    + Label.all.map(label => reply_to(edit state, "{start} {label.name}"))
}

// The model takes any true reason, but here the very same one has to be given.
test "starting, widening or dropping a trial changes no answer outside its groups" (
  tangle: Tangle,
  label: Label,
  olders: [Label; 2],
) {
  before = state_after(tangle.steps())
  step = each(Step.trial(label, :canary, olders), Step.end_trial(label))
  after = state_after(tangle.steps() + [step])
  expect answers_to(after, "ASK") == answers_to(before, "ASK")
  if not tangle.trials.any(((tried, group, _)) => tried == label and group is :web) {
    expect answers_to(after, "ASKAS web") == answers_to(before, "ASKAS web")
  }
}

// This asks nothing of how the records change, so it doesn't share a mistake with the model.
test "forgetting a patch lets out no other that was held back" (tangle: Tangle, label: Label) {
  var state = state_after(tangle.steps() + [:end_trial(label)])
  if each(false, true) { _ = reply_to(edit state, "REVOKE {label.name}") }
  before = held_back_in_each_group(state)
  if reply_to(edit state, "FORGET {label.name}") == "ERR holds_back" { return }
  expect held_back_in_each_group(state)
    == before.map(names => names.filter(name => name != label.name))
}

fn held_back_in_each_group(state: Catalog) -> List<List<Name>> {
  groups: List<Name?> = [none, "canary", "web"]
  groups.map(group => {
    is_held_back = View.of(state, group).is_held_back
    state.patches
      .filter(patch => state.id_of(patch.name) is some(id) and is_held_back[id])
      .map(patch => copy patch.name)
  })
}

test "a release changes no answer in the trial's groups, except to drop a word" (tangle: Tangle) {
  (label, group, _) = tangle.trials[each(0..5)]
  var state = state_after(tangle.steps())
  if not state.find_trials_in(Name(group.name)).any(id => state.patches[id].name == label.name) {
    return
  }

  before = answers_to(state, "ASKAS {group.name}")
  if reply_to(edit state, "RELEASE {label.name}") == "ERR revoked" { return }
  expect answers_to(state, "ASKAS {group.name}") == before.map(
    answer => answer.lines()
      .map(line => if line.starts_with("INSTALL {label.name} ") {
        line.trim_suffix(" trial")
      } else {
        line
      })
      .join("\n")
  )
}
