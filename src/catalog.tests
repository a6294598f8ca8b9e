test "the last free place can't take a record of two new patches, and a full catalog still revokes" {
  var state = Catalog.new()
  for number in 1..max_patches { state.approve("p{number}") }

  expect state.supersede("b", "a") fails :too_many_patches
  expect state.id_of("a") is none and state.id_of("b") is none
  state.supersede("b", "p1")

  expect state.approve("c") fails :too_many_patches
  state.approve("b")
  state.supersede("b", "p2")
  state.revoke("b")
}

test "the last two free places can take a record of two new patches" {
  var state = Catalog.new()
  for number in 2..max_patches { state.approve("p{number}") }

  state.supersede("b", "a")
  expect state.supersede("c", "b") fails :too_many_patches
  expect state.supersede("a", "b") fails :cycle
}

test "a snapshot whose trials break a rule isn't loaded" {
  var state = Catalog.new()
  state.approve("a")
  state.supersede("c", "b")
  state.start_or_widen_trial("b", "canary", ["a"])
  state.start_or_widen_trial("d", "web", ["c"])
  var saved = state.stand_in()
  expect Catalog.from_stand_in(saved) == state

  // The ids are those of a to d. These are two cycles, a record with no trial, and an unknown
  // patch.
  (newer, older) = each((1, 1), (1, 3), (2, 0), (1, 4))
  saved.trial_records.push(Record { newer, older })
  expect Catalog.from_stand_in(saved) is none

  saved = state.stand_in()
  saved.trials[each(0, 4)] = ["canary"]  // an approved patch, and an unknown one
  expect Catalog.from_stand_in(saved) is none
}

test "a pair that's both ordinary and a trial's counts twice, until the trial ends" {
  var state = Catalog.new()
  state.start_or_widen_trial("b", "canary", [])
  state.supersede("b", "a")
  state.start_or_widen_trial("b", "canary", ["a", "a"])
  expect state.record_count() == 2

  if each(true, false) { state.release("b") } else { state.end_trial("b") }
  expect state.record_count() == 1 and state.standing_of("a")?.blocker == "b"
}

test "a forgotten patch leaves room for just one more" {
  var state = Catalog.new()
  for number in 0..50_000 { state.approve("p{number}") }

  expect state.approve("new-1") fails :too_many_patches
  state.forget("p0")
  state.approve("new-1")
  expect state.approve("new-2") fails :too_many_patches
}

// `newer_count` patches replace "middle", which replaces `older_count` others.
fn hourglass(newer_count: Int, older_count: Int) -> Catalog {
  var state = Catalog.new()
  for number in 0..newer_count { state.supersede("new{number}", "middle") }
  for number in 0..older_count { state.supersede("middle", "old{number}") }
  state
}

test "a FORGET may add records right up to the limit, and is refused whole beyond it" {
  var state = hourglass(199, 500)
  state.start_or_widen_trial("tried", "canary", ["middle"])
  state.supersede("new0", "old0")  // This one isn't added again.
  state.supersede("y", "x")

  before = copy state
  expect state.forget("middle") fails :too_many_records
  expect state == before

  state.forget("x")
  state.forget("middle")
  expect state.record_count() == 100_000 and state.trial_records.size == 500
}

test "holds_back comes before too_many_records" {
  var state = hourglass(400, 400)
  for number in 0..400 { state.revoke("new{number}") }

  expect state.forget("middle") fails :holds_back
  state.revoke("middle")
  expect state.forget("middle") fails :too_many_records
}

test "a FORGET that would add millions of records is refused" {
  var state = hourglass(2_000, 2_000)
  expect state.forget("middle") fails :too_many_records
}
