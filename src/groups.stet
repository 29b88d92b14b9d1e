// Works out which registrations are one person. Groups are never stored or sent, only the claims
// are, so a retraction has no merge to undo.
import ./changes { Action, Id }
import ./replica { Replica, was_retracted }

part proofs/groups

// The registrations of one person, in order of their ids.
pub type Group { pub readonly members: List<Id> }
  claim @members.size > 0

// A group goes by its first member, so every shelter picks the same name.
pub fn Group.name(self) -> Id { @members[0] }

// Some claim that hasn't been retracted says that these two are the same person.
pub spec fn are_joined(changes: Map<Id, Action>, a: Id, b: Id) -> Bool {
  any id, action in changes {
    action is :same_person(first, second, _)
      and ((first == a and second == b) or (first == b and second == a))
      and not was_retracted(changes, id)
  }
}

spec data Chain { records: List<Id> }

spec fn is_chain(changes: Map<Id, Action>, chain: Chain, from: Id, to: Id) -> Bool {
  records = chain.records
  records.size > 0
    and records[0] == from
    and records[records.size - 1] == to
    and every i in 1..records.size { are_joined(changes, records[i - 1], records[i]) }
}

pub spec fn are_linked(changes: Map<Id, Action>, from: Id, to: Id) -> Bool {
  any chain: Chain { is_chain(changes, chain, from, to) }
}

// The registrations that a standing claim joins directly to this one.
pub fn neighbors(replica: Replica, record: Id) -> List<Id> {
  claim every other in result { are_joined(replica.changes, record, other) }
  claim every other: Id {
    if are_joined(replica.changes, record, other) { result.has(other) }
  }

  replica.changes_about(record).filter_map(id => {
    :same_person(first, second, _) = replica.changes[id] else return none
    if replica.is_retracted(id) { return none }
    if first == record { second } else if second == record { first } else { none }
  })
}

// A search of one group, nearest first, that goes a step at a time.
type Walk { found: Set<Id>, pending: Deque<Id>, changes_seen: Int = 0 }

// All that it has found is linked to its start, and it has followed the claims of all but those
// that are pending.
spec fn Walk.is_from(self, changes: Map<Id, Action>, start: Id) -> Bool {
  @found.has(start)
    and (every each: Id {
      if @pending.has(each) { @found.has(each) }
    })
    and every each in @found {
      are_linked(changes, start, each)
        and (@pending.has(each) or has_neighbors(changes, @found, each))
    }
}

fn Walk.new(start: Id) -> Walk { Walk { found: Set.of([start]), pending: Deque.of([start]) } }

fn Walk.step(edit self, replica: Replica, start: ProofOnly<Id>) {
  proved require @is_from(replica.changes, start)
  claim @is_from(replica.changes, start)

  record = @pending.pop_front() else return
  @changes_seen += replica.changes_about(record).size
  next = neighbors(replica, record)
  for at, other in next {
    invariant @found.has(start) and @found.has(record)
    invariant every each: Id {
      if @pending.has(each) { @found.has(each) }
    }

    invariant every each in @found { are_linked(replica.changes, start, each) }
    invariant every each in @found {
      each == record or @pending.has(each) or has_neighbors(replica.changes, @found, each)
    }

    invariant every i in 0..at { @found.has(next[i]) }

    proof chain_grows(replica.changes, start, record, other)
    if @found.add(other) { @pending.push_back(other) }
  }
}

fn linked_to(replica: Replica, start: Id) -> Set<Id> {
  claim every other: Id {
    result.has(other) == are_linked(replica.changes, start, other)
  }

  var walk = Walk.new(start)
  proof linked_to_itself(replica.changes, start)
  while not walk.pending.is_empty() { walk.step(replica, proof_only(start)) }

  proof no_chain_leaves(replica.changes, walk.found, start)
  walk.found
}

pub spec fn is_all_linked_to(changes: Map<Id, Action>, members: Set<Id>, record: Id) -> Bool {
  every other: Id { members.has(other) == are_linked(changes, record, other) }
}

// The members of either registration's group, or none if they're in the same one. It takes turns
// between them, so joining someone to a large group doesn't mean going through all of that group.
pub fn smaller_group(replica: Replica, one: Id, another: Id) -> Set<Id>? {
  claim (result is none) == are_linked(replica.changes, one, another)
  claim if result is some(members) {
    is_all_linked_to(replica.changes, members, one)
      or is_all_linked_to(replica.changes, members, another)
  }

  var here = Walk.new(one), there = Walk.new(another)
  proof links_are_an_equivalence(replica.changes)
  while here.pending.first() is some(next_here) and there.pending.first() is some(next_there) {
    invariant here.is_from(replica.changes, one), there.is_from(replica.changes, another)

    if there.found.has(next_here) or here.found.has(next_there) { return none }
    cost_here = here.changes_seen + replica.changes_about(next_here).size
    cost_there = there.changes_seen + replica.changes_about(next_there).size
    if cost_here <= cost_there {
      here.step(replica, proof_only(one))
    } else {
      there.step(replica, proof_only(another))
    }
  }

  prove if here.pending.is_empty() { is_all_linked_to(replica.changes, here.found, one) } by {
    no_chain_leaves(replica.changes, here.found, one)
  }

  prove if there.pending.is_empty() { is_all_linked_to(replica.changes, there.found, another) } by {
    no_chain_leaves(replica.changes, there.found, another)
  }

  whole = if here.pending.is_empty() { here.found } else { there.found }
  if whole.has(one) and whole.has(another) { none } else { whole }
}

// The position of the first of the others that's in this registration's group.
pub fn find_linked(replica: Replica, record: Id, others: [Id]) -> Size? {
  claim if result is some(at) {
    at < others.size and are_linked(replica.changes, record, others[at])
  }

  claim every i in 0..(result else others.size) {
    not are_linked(replica.changes, record, others[i])
  }

  proof links_are_an_equivalence(replica.changes)
  var elsewhere = Set<Id>()  // This saves going through any group twice.
  for at, other in others {
    invariant every each in elsewhere { not are_linked(replica.changes, record, each) }
    invariant every i in 0..at { not are_linked(replica.changes, record, others[i]) }

    if elsewhere.has(other) { continue }
    members = smaller_group(replica, record, other) else return at
    if members.has(record) { return others.find_where(each => members.has(each)) }
    elsewhere.add_all(members)
  }

  none
}

pub fn group_of(replica: Replica, record: Id) -> Group {
  // A group has exactly the registrations that a chain of standing claims links to this one.
  claim every other: Id {
    result.members.has(other) == are_linked(replica.changes, record, other)
  }

  // It lists each of them once, in order.
  claim every i in 1..result.members.size { result.members[i - 1] < result.members[i] }

  proof linked_to_itself(replica.changes, record)
  Group { members: linked_to(replica, record).keys().sorted() }
}

// Shelters that hold the same changes give a registration the same group, whatever their history.
pub proof fn same_changes_give_same_group(one: Replica, another: Replica, record: Id) {
  require one.changes == another.changes  // This ignores the order that they arrived in.

  claim if group_of(one, record) returns here {
    if group_of(another, record) returns there { here.members == there.members }
  }

  same_links(one.changes, another.changes, record)
  same_links(another.changes, one.changes, record)
  if group_of(one, record) returns here and group_of(another, record) returns there {
    same_members_sorted(here.members, there.members, (a, b) => a < b)
  }
}

// The members are exactly those that a chain of standing claims links to the record, in order.
pub spec fn is_group_of(changes: Map<Id, Action>, group: Group, record: Id) -> Bool {
  group.members.strictly_sorted((a, b) => a < b) and every other: Id {
    group.members.has(other) == are_linked(changes, record, other)
  }
}

spec fn is_listed(groups: [Group], record: Id) -> Bool {
  any group in groups { group.members.has(record) }
}

// The groups that these registrations are in, each once, in order of their names.
pub fn groups_of(replica: Replica, records: [Id]) -> List<Group> {
  claim every record in records { is_listed(result, record) }
  claim every group in result {
    any record in records { is_group_of(replica.changes, group, record) }
  }

  claim result.strictly_sorted((a, b) => a.members[0] < b.members[0])

  var groups = List<Group>(), placed = Set<Id>()
  for at, record in records {
    invariant every id: Id { placed.has(id) == is_listed(groups, id) }
    invariant every i in 0..at { placed.has(records[i]) }
    invariant every group in groups {
      any each in records { is_group_of(replica.changes, group, each) }
    }

    invariant every j in 0..groups.size {
      every i in 0..j { groups[i].members[0] != groups[j].members[0] }
    }

    if placed.has(record) { continue }
    group = group_of(replica, record)
    prove every earlier in groups { earlier.members[0] != group.members[0] } by {
      groups_that_meet(replica.changes, record, group.members[0])
    }

    placed.extend(group.members)
    groups.push(group)
  }

  groups.sort_with((a, b) => a.members[0] < b.members[0])
  groups
}

// For each of these registrations, and the others in their groups, the name of its group.
pub fn names_of(replica: Replica, records: [Id]) -> Map<Id, Id> {
  claim every record in records { result.has(record) }
  claim every one, name in result {
    every another, other_name in result {
      (name == other_name) == are_linked(replica.changes, one, another)
    }
  }

  found = groups_of(replica, records)
  var names = Map<Id, Id>()
  for at, group in found {
    invariant every id, name in names { is_name_of(replica.changes, name, id) }
    invariant every id: Id {
      if is_listed(found[..at], id) { names.has(id) }
    }

    prove every member in group.members { is_name_of(replica.changes, group.name(), member) } by {
      is_group_of_each_member(replica.changes, group, member)
    }

    for member in group.members { names[member] = group.name() }
  }

  proof links_are_an_equivalence(replica.changes)
  names
}

// It's the first id in that registration's group.
spec fn is_name_of(changes: Map<Id, Action>, name: Id, record: Id) -> Bool {
  are_linked(changes, record, name) and every other: Id {
    if are_linked(changes, record, other) { name <= other }
  }
}

// The groups of all the registrations that have arrived.
pub fn all_groups(replica: Replica) -> List<Group> {
  // Nobody is left out.
  claim every id, action in replica.changes {
    if action is :register(_) { is_listed(result, id) }
  }

  // Each group is the whole group of a registration that has arrived.
  claim every group in result {
    any id, action in replica.changes {
      action is :register(_) and is_group_of(replica.changes, group, id)
    }
  }

  claim result.strictly_sorted((a, b) => a.members[0] < b.members[0])

  groups_of(replica, replica.changes.filter_map((id, action) => if action is :register(_) {
    id
  } else {
    none
  }))
}

// Nobody is listed in two groups, and so counted twice.
pub proof fn groups_never_overlap(replica: Replica, record: Id, one: Size, another: Size) {
  claim if all_groups(replica) returns groups and one < another < groups.size {
    not (groups[one].members.has(record) and groups[another].members.has(record))
  }

  if all_groups(replica) returns groups and one < another < groups.size {
    same_group_if_they_meet(replica.changes, groups[one], groups[another], record)
  }
}

// Shelters that hold the same changes list the very same groups, in the same order.
pub proof fn same_changes_give_same_groups(one: Replica, another: Replica) {
  require one.changes == another.changes  // This ignores the order that they arrived in.

  claim if all_groups(one) returns here {
    if all_groups(another) returns there { here == there }
  }

  if all_groups(one) returns here and all_groups(another) returns there {
    lists_no_more(one, another)
    lists_no_more(another, one)
    same_members_sorted(here, there, (a, b) => a.members[0] < b.members[0])
  }
}

// A denial neither joins nor splits a group.
pub proof fn a_denial_changes_no_group(
  earlier: Map<Id, Action>,
  later: Map<Id, Action>,
  id: Id,
  action: Action,
  from: Id,
  to: Id,
) {
  require adds(earlier, later, id, action), action is :different_people(_, _, _)

  claim are_linked(later, from, to) == are_linked(earlier, from, to)

  prove every made: Id { was_retracted(earlier, made) == was_retracted(later, made) }
  prove every a: Id {
    every b: Id { are_joined(earlier, a, b) == are_joined(later, a, b) }
  }
}
