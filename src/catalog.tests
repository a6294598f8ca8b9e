test "the last free place can't take a record of two new patches, and a full catalog still revokes" {
  var state = Catalog.new()
  for number in 1..max_patches { state.approve("p{number}") }

  expect state.supersede("b", "a") fails :too_many_patches
  expect state.id_of("a") is none and state.id_of("b") is none
  state.supersede("b", "p1")

  expect state.approve("c") fails :too_many_patches
  state.approve("b")
  state.supersede("b", "p2")
  state.revoke("b")
}

test "the last two free places can take a record of two new patches" {
  var state = Catalog.new()
  for number in 2..max_patches { state.approve("p{number}") }

  state.supersede("b", "a")
  expect state.supersede("c", "b") fails :too_many_patches
  expect state.supersede("a", "b") fails :cycle
}
