part of denials

proof fn one_group_is_enough(
  changes: Map<Id, Action>,
  members: Set<Id>,
  one: Id,
  another: Id,
  id: Id,
) {
  require not are_linked(changes, one, another)
  require groups.is_all_linked_to(changes, members, one)
    or groups.is_all_linked_to(changes, members, another)

  claim if changes.get(id) is some(:different_people(first, second, _))
      and not was_retracted(changes, id) {
    keeps_apart(changes, id, one, another)
      == ((members.has(first) or members.has(second))
        and are_linked(
          changes,
          if members.has(one) { another } else { one },
          if members.has(first) { second } else { first },
        ))
  }

  groups.links_are_an_equivalence(changes)
}
