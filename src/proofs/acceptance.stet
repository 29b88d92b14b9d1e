part of acceptance

spec fn lists(partners: Map<Id, List<Id>>, one: Id, another: Id) -> Bool {
  partners.get(one) is some(others) and others.has(another)
}

// All that a standing claim or a pair joins to this registration has been found.
spec fn is_followed(
  changes: Map<Id, Action>,
  partners: Map<Id, List<Id>>,
  found: Set<Id>,
  record: Id,
) -> Bool {
  groups.has_neighbors(changes, found, record) and every other: Id {
    if lists(partners, record, other) { found.has(other) }
  }
}

// No standing claim and no pair leads out of it.
spec fn is_whole(changes: Map<Id, Action>, pairs: [Suggestion], members: Set<Id>) -> Bool {
  (every member in members { groups.has_neighbors(changes, members, member) })
    and every pair in pairs { members.has(pair.first) == members.has(pair.second) }
}

// It would do no harm to make one group of them. The comment on largest_group says why this has
// a 5.
spec fn is_harmless(changes: Map<Id, Action>, members: Set<Id>) -> Bool {
  members.size <= 5 and every id: Id {
    if is_between(changes, id, members) {
      not is_standing_denial(changes, id) and not is_retracted_claim(changes, id)
    }
  }
}

spec fn is_cleared(changes: Map<Id, Action>, pairs: [Suggestion], record: Id) -> Bool {
  any members: Set<Id> {
    members.has(record) and is_whole(changes, pairs, members) and is_harmless(changes, members)
  }
}

spec fn holds_group(changes: Map<Id, Action>, members: Set<Id>, record: Id) -> Bool {
  every other: Id {
    if are_linked(changes, record, other) { members.has(other) }
  }
}

// Whatever is newly joined is joined by one of the steps.
proof fn new_joins_are_steps(earlier: Map<Id, Action>, later: Map<Id, Action>, steps: [Step]) {
  require follows(steps, earlier, later)

  claim every a: Id {
    every b: Id {
      if groups.are_joined(later, a, b) {
        groups.are_joined(earlier, a, b) or steps.has(:join(a, b)) or steps.has(:join(b, a))
      }
    }
  }
}

// A group that has grown lies within a harmless set.
proof fn new_links_are_harmless(
  earlier: Replica,
  later: Map<Id, Action>,
  pairs: [Suggestion],
  steps: [Step],
  from: Id,
  to: Id,
) {
  require follows(steps, earlier.changes, later)
  require every step in steps {
    if step is :join(first, second) {
      is_cleared(earlier.changes, pairs, first)
        and any pair in pairs { pair.first == first and pair.second == second }
    }
  }

  claim if are_linked(later, from, to) and not are_linked(earlier.changes, from, to) {
    any members: Set<Id> {
      is_harmless(earlier.changes, members) and holds_group(later, members, from)
    }
  }

  new_joins_are_steps(earlier.changes, later, steps)
  prove if are_linked(later, from, to) and not are_linked(earlier.changes, from, to) {
    any end: Id {
      are_linked(later, from, end) and is_cleared(earlier.changes, pairs, end)
    }
  } by {
    groups.new_links_cross_a_new_join(earlier.changes, later, from, to)
    groups.links_are_an_equivalence(later)
  }

  prove every end: Id {
    every members: Set<Id> {
      if are_linked(later, from, end)
          and members.has(end)
          and is_whole(earlier.changes, pairs, members) {
        holds_group(later, members, from)
      }
    }
  } by {
    prove every member in members { groups.has_neighbors(later, members, member) }
    groups.no_chain_leaves(later, members, end)
    groups.links_are_an_equivalence(later)
  }
}
