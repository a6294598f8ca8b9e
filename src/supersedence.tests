fn build(patch_count: Size, records: [(Size, Size)]) -> Supersedence {
  var built = Supersedence.new()
  for _ in 0..patch_count { built.add_patch() }
  for (newer, older) in records { built.add_record(Record { newer, older }) }
  built
}

fn Supersedence.superseders(self, counts: [Bool]) -> List<Size?> {
  List.filled_by(counts.size, older => @trace_superseder(counts, older))
}

test "a superseder is found through other patches, in whatever order they were recorded" {
  records: List<(Size, Size)> =
    each([(1, 0), (2, 1), (3, 2)], [(3, 2), (2, 1), (1, 0)], [(1, 0), (3, 2), (2, 1)])
  built = build(5, records)
  expect built.superseders([false, false, false, true, true]) == [3, 3, 3, none, none]
  expect built.superseders([true, true, false, false, true]) == [1, none, none, none, none]
}

test "of several superseders, the one that the last record leads to is named" {
  built = build(5, [(1, 0), (2, 0), (3, 1), (4, 2)])
  expect built.trace_superseder([false, true, true, true, true], 0) == 2
  expect built.trace_superseder([false, true, false, true, true], 0) == 4
  expect built.trace_superseder([false, false, false, true, false], 0) == 3
}

test "a cycle of any length is refused, and a shortcut isn't one" {
  var built = build(3, [(1, 0), (2, 1)])
  expect built.add_record(Record { newer: 0, older: each(0, 1, 2) }) fails Cycle {}
  expect built == build(3, [(1, 0), (2, 1)])
  built.add_record(Record { newer: 2, older: 0 })
}

test "forks and merges are in one chain" {
  chain_of = build(6, [(1, 0), (2, 0), (4, 3), (4, 2)]).chain_of
  expect chain_of.map(chain => chain == chain_of[0]) == [true, true, true, true, true, false]
}

test "removing a record splits its chain, unless other records still connect it" {
  var built = build(5, [(1, 0), (2, 1), (2, 0), (4, 3)])
  built.remove_record(Record { newer: 2, older: 0 })
  expect built.chain_of == [0, 0, 0, 3, 3]
  built.remove_record(Record { newer: 1, older: 0 })
  expect built.chain_of == [0, 1, 1, 3, 3]
  expect built.superseders([true; 5]) == [none, 2, none, 4, none]
  built.add_record(Record { newer: 0, older: 2 })
}

test "saved records that break a rule aren't loaded" {
  (down, up) = (Record { newer: 1, older: 0 }, Record { newer: 0, older: 1 })
  expect Supersedence.from_stand_in(([down], [0, 0])) == build(2, [(1, 0)])
  expect Supersedence.from_stand_in(([down, up], [0, 0])) is none
  expect Supersedence.from_stand_in(([down], [0, 1])) is none
  expect Supersedence.from_stand_in(([down], [0])) is none
  expect Supersedence.from_stand_in(([], [1])) is none
}

test "saved labels that join patches with no record between them aren't loaded" {
  (first, second) = (Record { newer: 1, older: 0 }, Record { newer: 3, older: 2 })
  expect Supersedence.from_stand_in(([], [0, 0])) is none
  expect Supersedence.from_stand_in(([first], [0, 0, 0])) is none
  expect Supersedence.from_stand_in(([first, second], [0, 0, 0, 0])) is none
  expect Supersedence.from_stand_in(([first, second], [0, 0, 2, 2])) == build(4, [(1, 0), (3, 2)])
}

type SmallId = Int where 0 <= it < 6

test "a search of records in any order finds what a pass over the ordered ones does" (
  pairs: List<(SmallId, SmallId)>,
  counts: [Bool; 6],
) {
  var built = build(6, []), as_given = List<Record>()
  for (newer, older) in pairs {
    built.add_record(Record { newer, older }) catch _ { continue }
    as_given.push(Record { newer, older })
  }

  expected = built.superseders(counts).map(superseder => superseder is not none)
  expect find_superseded_in_any_order(as_given, counts) == expected
  expect built.find_superseded(counts) == expected
}

test "a search ends on a cycle, whose patches supersede themselves" {
  records = [(0, 1), (3, 2), (1, 2), (2, 0)].map(((newer, older)) => Record { newer, older })
  expect any_supersedes(records, 4, [each(0, 1, 2, 3)], 0)
  expect not any_supersedes(records, 4, [0, 1, 2, 3], 3)
  expect not any_supersedes(records, 4, [], 0)
}

test "records that are added together leave each patch's replacements in their order" {
  var built = build(4, [(1, 0), (2, 0)])
  built.add_records([Record { newer: 3, older: 1 }])
  expect find_last_replacers(built.records, 4) == [2, 3, none, none]
  expect built.superseders([false, false, false, true]) == [3, 3, none, none]
  expect built.chain_of == [0, 0, 0, 0]
}
