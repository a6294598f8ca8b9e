// Lemmas about when two catalogs give a host the same answer.
part of offers

// Whether the answer holds what the rules say, line for line, apart from the word "trial".
spec fn is_answer(catalog: Catalog, group: Name?, installed: Set<Name>, answer: [Offer]) -> Bool {
  (every offer in answer {
    is_chosen(catalog, group, installed, offer.name) and names_last_replacer(catalog, group, offer)
  })
    and (every patch in catalog.patches {
      if is_chosen(catalog, group, installed, patch.name) {
        any offer in answer { offer.name == patch.name }
      }
    })
    and every late in 0..answer.size {
      every early in 0..late {
        catalog.rank(answer[early].name) < catalog.rank(answer[late].name)
      }
    }
}

// Whether the patch is due, and is the last such one of its chain that the server heard of.
spec fn is_chosen(catalog: Catalog, group: Name?, installed: Set<Name>, name: Name) -> Bool {
  is_due(catalog, group, installed, name) and every id, other in catalog.patches {
    if is_due(catalog, group, installed, other.name)
        and catalog.are_in_one_chain(group, name, other.name) {
      id <= catalog.rank(name)
    }
  }
}

spec fn names_last_replacer(catalog: Catalog, group: Name?, offer: Offer) -> Bool {
  replacer = supersedence.last_replacer(catalog.records_for(group), catalog.rank(offer.name))
  match offer.reason {
    :newest => replacer is none
    :fallback(newer) => replacer is not none and replacer == catalog.id_of(newer)
  }
}

proof fn same_are_due(
  after: Catalog,
  before: Catalog,
  group: Name?,
  installed: Set<Name>,
  name: Name,
) {
  require after.applies_as(before, group)
  claim is_due(after, group, installed, name) == is_due(before, group, installed, name)

  supersedence.same_records_agree(after.records_for(group), before.records_for(group))
  prove every id, other in after.patches {
    if after.supersedes_for(group, other.name, name) { id < before.patches.size }
  } by {
    supersedence.superseding_has_ends(before.records_for(group), id, after.rank(name))
  }
}

proof fn same_are_chosen(
  after: Catalog,
  before: Catalog,
  group: Name?,
  installed: Set<Name>,
  name: Name,
) {
  require after.applies_as(before, group)
  claim is_chosen(after, group, installed, name) == is_chosen(before, group, installed, name)
  claim if is_chosen(before, group, installed, name) { after.id_of(name) == before.id_of(name) }

  supersedence.same_records_agree(after.records_for(group), before.records_for(group))
  prove every other: Name {
    is_due(after, group, installed, other) == is_due(before, group, installed, other)
  } by {
    same_are_due(after, before, group, installed, other)
  }
}

proof fn same_reason_is_given(
  after: Catalog,
  before: Catalog,
  group: Name?,
  installed: Set<Name>,
  now: Offer,
  then: Offer,
) {
  require after.applies_as(before, group),
    now.name == then.name,
    is_due(before, group, installed, then.name)
  require names_last_replacer(after, group, now), names_last_replacer(before, group, then)
  claim now.reason == then.reason

  prove every record in before.records_for(group) {
    if record.older == before.rank(then.name) { before.status_at(record.newer) == :revoked }
  } by {
    supersedence.record_supersedes(before.records_for(group), record)
  }
}

proof fn same_answer_is_given(
  after: Catalog,
  before: Catalog,
  group: Name?,
  installed: Set<Name>,
  now: [Offer],
  then: [Offer],
) {
  require after.applies_as(before, group)
  require is_answer(after, group, installed, now), is_answer(before, group, installed, then)
  claim has_same_lines(now, then)

  prove every name: Name {
    is_chosen(after, group, installed, name) == is_chosen(before, group, installed, name)
      and if is_chosen(before, group, installed, name) { after.id_of(name) == before.id_of(name) }
  } by {
    same_are_chosen(after, before, group, installed, name)
  }

  now_ids = now.map(offer => after.rank(offer.name))
  then_ids = then.map(offer => before.rank(offer.name))
  prove every offer in now {
    any other in then { other.name == offer.name }
  }

  prove every offer in then {
    any other in now { other.name == offer.name }
  }

  prove every id in now_ids { then_ids.has(id) }
  same_members_sorted(now_ids, then_ids, (a, b) => a < b)
  prove every at, offer in now {
    offer.name == then[at].name and offer.reason == then[at].reason
  } by {
    same_reason_is_given(after, before, group, installed, offer, then[at])
  }
}

pub proof fn answers_agree(after: Catalog, before: Catalog, group: Name?, installed: Set<Name>) {
  require after.applies_as(before, group)
  claim if choose(after, group, installed) returns now
      and choose(before, group, installed) returns then {
    has_same_lines(now, then)
  }

  if choose(after, group, installed) returns now and choose(before, group, installed) returns then {
    same_answer_is_given(after, before, group, installed, now, then)
  }
}
