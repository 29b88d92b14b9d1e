part of groups

spec fn has_neighbors(changes: Map<Id, Action>, found: Set<Id>, record: Id) -> Bool {
  every other: Id {
    if are_joined(changes, record, other) { found.has(other) }
  }
}

proof fn linked_to_itself(changes: Map<Id, Action>, record: Id) {
  claim are_linked(changes, record, record)

  prove is_chain(changes, Chain { records: [record] }, record, record)
}

proof fn chain_grows(changes: Map<Id, Action>, start: Id, end: Id, next: Id) {
  require are_linked(changes, start, end), are_joined(changes, end, next)

  claim are_linked(changes, start, next)

  prove every chain: Chain {
    if is_chain(changes, chain, start, end) { are_linked(changes, start, next) }
  } by {
    prove is_chain(changes, Chain { records: chain.records + [next] }, start, next)
  }
}

proof fn chain_stays(
  changes: Map<Id, Action>,
  found: Set<Id>,
  chain: Chain,
  start: Id,
  end: Id,
  at: Int,
) {
  require found.has(start), every each in found { has_neighbors(changes, found, each) }
  require is_chain(changes, chain, start, end), 0 <= at < chain.records.size

  claim found.has(chain.records[at])

  if at > 0 { chain_stays(changes, found, chain, start, end, at - 1) }
}

// A set that has the neighbors of all its members has every chain that starts in it.
proof fn no_chain_leaves(changes: Map<Id, Action>, found: Set<Id>, start: Id) {
  require found.has(start), every each in found { has_neighbors(changes, found, each) }

  claim every end: Id {
    if are_linked(changes, start, end) { found.has(end) }
  }

  prove every end: Id {
    every chain: Chain {
      if is_chain(changes, chain, start, end) { found.has(end) }
    }
  } by {
    chain_stays(changes, found, chain, start, end, chain.records.size - 1)
  }
}

proof fn same_links(one: Map<Id, Action>, another: Map<Id, Action>, start: Id) {
  require one == another

  claim every end: Id {
    if are_linked(one, start, end) { are_linked(another, start, end) }
  }

  prove every id: Id { was_retracted(one, id) == was_retracted(another, id) }
  prove every a: Id {
    every b: Id {
      if are_joined(one, a, b) { are_joined(another, a, b) }
    }
  }
}
