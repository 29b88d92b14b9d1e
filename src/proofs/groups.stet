part of groups

pub spec fn has_neighbors(changes: Map<Id, Action>, found: Set<Id>, record: Id) -> Bool {
  every other: Id {
    if are_joined(changes, record, other) { found.has(other) }
  }
}

proof fn linked_to_itself(changes: Map<Id, Action>, record: Id) {
  claim are_linked(changes, record, record)

  prove is_chain(changes, Chain { records: [record] }, record, record)
}

proof fn chain_grows(changes: Map<Id, Action>, start: Id, end: Id, next: Id) {
  require are_linked(changes, start, end), are_joined(changes, end, next)

  claim are_linked(changes, start, next)

  prove every chain: Chain {
    if is_chain(changes, chain, start, end) { are_linked(changes, start, next) }
  } by {
    prove is_chain(changes, Chain { records: chain.records + [next] }, start, next)
  }
}

proof fn chain_stays(
  changes: Map<Id, Action>,
  found: Set<Id>,
  chain: Chain,
  start: Id,
  end: Id,
  at: Int,
) {
  require found.has(start), every each in found { has_neighbors(changes, found, each) }
  require is_chain(changes, chain, start, end), 0 <= at < chain.records.size

  claim found.has(chain.records[at])

  if at > 0 { chain_stays(changes, found, chain, start, end, at - 1) }
}

// A set that has the neighbors of all its members has every chain that starts in it.
pub proof fn no_chain_leaves(changes: Map<Id, Action>, found: Set<Id>, start: Id) {
  require found.has(start), every each in found { has_neighbors(changes, found, each) }

  claim every end: Id {
    if are_linked(changes, start, end) { found.has(end) }
  }

  prove every end: Id {
    every chain: Chain {
      if is_chain(changes, chain, start, end) { found.has(end) }
    }
  } by {
    chain_stays(changes, found, chain, start, end, chain.records.size - 1)
  }
}

proof fn same_links(one: Map<Id, Action>, another: Map<Id, Action>, start: Id) {
  require one == another

  claim every end: Id {
    if are_linked(one, start, end) { are_linked(another, start, end) }
  }

  prove every id: Id { was_retracted(one, id) == was_retracted(another, id) }
  prove every a: Id {
    every b: Id {
      if are_joined(one, a, b) { are_joined(another, a, b) }
    }
  }
}

proof fn chain_turns_back(changes: Map<Id, Action>, chain: Chain, start: Id, end: Id, at: Int) {
  require is_chain(changes, chain, start, end), 0 <= at < chain.records.size
  decreases chain.records.size - at

  claim are_linked(changes, end, chain.records[at])

  if at == chain.records.size - 1 {
    linked_to_itself(changes, end)
  } else {
    chain_turns_back(changes, chain, start, end, at + 1)
    chain_grows(changes, end, chain.records[at + 1], chain.records[at])
  }
}

proof fn links_turn_back(changes: Map<Id, Action>, start: Id, end: Id) {
  claim if are_linked(changes, start, end) { are_linked(changes, end, start) }

  prove every chain: Chain {
    if is_chain(changes, chain, start, end) { are_linked(changes, end, start) }
  } by {
    chain_turns_back(changes, chain, start, end, 0)
  }
}

proof fn chain_joins(
  changes: Map<Id, Action>,
  start: Id,
  chain: Chain,
  middle: Id,
  end: Id,
  at: Int,
) {
  require are_linked(changes, start, middle)
  require is_chain(changes, chain, middle, end), 0 <= at < chain.records.size

  claim are_linked(changes, start, chain.records[at])

  if at > 0 {
    chain_joins(changes, start, chain, middle, end, at - 1)
    chain_grows(changes, start, chain.records[at - 1], chain.records[at])
  }
}

proof fn links_join(changes: Map<Id, Action>, start: Id, middle: Id, end: Id) {
  claim if are_linked(changes, start, middle) and are_linked(changes, middle, end) {
    are_linked(changes, start, end)
  }

  prove every chain: Chain {
    if are_linked(changes, start, middle) and is_chain(changes, chain, middle, end) {
      are_linked(changes, start, end)
    }
  } by {
    chain_joins(changes, start, chain, middle, end, chain.records.size - 1)
  }
}

pub proof fn links_are_an_equivalence(changes: Map<Id, Action>) {
  claim every a: Id { are_linked(changes, a, a) } by { linked_to_itself(changes, a) }
  claim every a: Id {
    every b: Id {
      if are_linked(changes, a, b) { are_linked(changes, b, a) }
    }
  } by {
    links_turn_back(changes, a, b)
  }

  claim every a: Id {
    every b: Id {
      every c: Id {
        if are_linked(changes, a, b) and are_linked(changes, b, c) { are_linked(changes, a, c) }
      }
    }
  } by {
    links_join(changes, a, b, c)
  }
}

proof fn groups_that_meet(changes: Map<Id, Action>, one: Id, shared: Id) {
  require are_linked(changes, one, shared)

  claim every other: Id {
    are_linked(changes, one, other) == are_linked(changes, shared, other)
  }

  claim every other: Id {
    are_linked(changes, other, one) == are_linked(changes, other, shared)
  }

  links_turn_back(changes, one, shared)
  prove every other: Id {
    are_linked(changes, one, other) == are_linked(changes, shared, other)
  } by {
    links_join(changes, one, shared, other)
  }
}

proof fn is_group_of_each_member(changes: Map<Id, Action>, group: Group, member: Id) {
  require any id: Id { is_group_of(changes, group, id) }, group.members.has(member)

  claim is_group_of(changes, group, member)

  prove every id: Id {
    if is_group_of(changes, group, id) { is_group_of(changes, group, member) }
  } by {
    groups_that_meet(changes, id, member)
  }
}

proof fn same_group_if_they_meet(changes: Map<Id, Action>, one: Group, another: Group, shared: Id) {
  require any id: Id { is_group_of(changes, one, id) }
  require any id: Id { is_group_of(changes, another, id) }

  claim if one.members.has(shared) and another.members.has(shared) { one == another }

  if one.members.has(shared) and another.members.has(shared) {
    is_group_of_each_member(changes, one, shared)
    is_group_of_each_member(changes, another, shared)
    same_members_sorted(one.members, another.members, (a, b) => a < b)
  }
}

proof fn lists_no_more(one: Replica, another: Replica) {
  require one.changes == another.changes

  claim if all_groups(one) returns here {
    if all_groups(another) returns there {
      every group in here { there.has(group) }
    }
  }

  if all_groups(one) returns here and all_groups(another) returns there {
    prove every group in here {
      every id, action in one.changes {
        if action is :register(_) and is_group_of(one.changes, group, id) { there.has(group) }
      }
    } by {
      same_links(one.changes, another.changes, id)
      same_links(another.changes, one.changes, id)
      linked_to_itself(one.changes, id)
      prove is_listed(there, id)
      prove every other in there {
        if other.members.has(id) { other == group }
      } by {
        same_group_if_they_meet(another.changes, group, other, id)
      }
    }
  }
}

// The later changes are the earlier ones and one more.
pub spec fn adds(earlier: Map<Id, Action>, later: Map<Id, Action>, id: Id, action: Action) -> Bool {
  not earlier.has(id)
    and later.get(id) == action
    and every other: Id { other == id or later.get(other) == earlier.get(other) }
}

// They're linked already, or the action is a claim that names a member of each one's group.
pub spec fn would_link(changes: Map<Id, Action>, action: Action, from: Id, to: Id) -> Bool {
  are_linked(changes, from, to)
    or (action is :same_person(first, second, _)
      and ((are_linked(changes, from, first) and are_linked(changes, second, to))
        or (are_linked(changes, from, second) and are_linked(changes, first, to))))
}

proof fn new_chain_is_explained(
  earlier: Map<Id, Action>,
  later: Map<Id, Action>,
  id: Id,
  action: Action,
  chain: Chain,
  from: Id,
  to: Id,
  at: Int,
) {
  require adds(earlier, later, id, action)
  require is_chain(later, chain, from, to), 0 <= at < chain.records.size

  claim would_link(earlier, action, from, chain.records[at])

  links_are_an_equivalence(earlier)
  if at > 0 {
    new_chain_is_explained(earlier, later, id, action, chain, from, to, at - 1)
    (previous, next) = (chain.records[at - 1], chain.records[at])
    prove every made: Id {
      if was_retracted(earlier, made) { was_retracted(later, made) }
    }

    if are_joined(earlier, previous, next) { chain_grows(earlier, previous, previous, next) }
  }
}

// A change links nobody, unless it's a claim, and then only the two groups that it names.
pub proof fn links_no_others(
  earlier: Map<Id, Action>,
  later: Map<Id, Action>,
  id: Id,
  action: Action,
  from: Id,
  to: Id,
) {
  require adds(earlier, later, id, action)

  claim if are_linked(later, from, to) { would_link(earlier, action, from, to) }

  prove every chain: Chain {
    if is_chain(later, chain, from, to) { would_link(earlier, action, from, to) }
  } by {
    new_chain_is_explained(earlier, later, id, action, chain, from, to, chain.records.size - 1)
  }
}

// Two members of this registration's later group are joined by a claim, and weren't before.
pub spec fn has_new_join(earlier: Map<Id, Action>, later: Map<Id, Action>, record: Id) -> Bool {
  any a: Id {
    any b: Id {
      are_linked(later, record, a)
        and are_linked(later, record, b)
        and are_joined(later, a, b)
        and not are_joined(earlier, a, b)
    }
  }
}

proof fn chain_is_old_or_has_new_join(
  earlier: Map<Id, Action>,
  later: Map<Id, Action>,
  chain: Chain,
  from: Id,
  to: Id,
  at: Int,
) {
  require is_chain(later, chain, from, to), 0 <= at < chain.records.size

  claim are_linked(later, from, chain.records[at])
  claim are_linked(earlier, from, chain.records[at]) or has_new_join(earlier, later, from)

  if at == 0 {
    linked_to_itself(earlier, from)
    linked_to_itself(later, from)
  } else {
    chain_is_old_or_has_new_join(earlier, later, chain, from, to, at - 1)
    (previous, next) = (chain.records[at - 1], chain.records[at])
    chain_grows(later, from, previous, next)
  }
}

pub proof fn new_links_cross_a_new_join(
  earlier: Map<Id, Action>,
  later: Map<Id, Action>,
  from: Id,
  to: Id,
) {
  claim if are_linked(later, from, to) {
    are_linked(earlier, from, to) or has_new_join(earlier, later, from)
  }

  prove every chain: Chain {
    if is_chain(later, chain, from, to) {
      are_linked(earlier, from, to) or has_new_join(earlier, later, from)
    }
  } by {
    chain_is_old_or_has_new_join(earlier, later, chain, from, to, chain.records.size - 1)
  }
}
