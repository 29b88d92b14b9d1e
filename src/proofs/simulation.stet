part of simulation

// Equal summaries list the same ids, and each of those names the one change that its author made.
spec fn agree_if_summaries_do(one: Shelter, another: Shelter) -> Bool {
  if one.power is :up(here) and another.power is :up(there) and here.summary == there.summary {
    here.replica.changes == there.replica.changes
  } else {
    true
  }
}

proof fn pair_agrees(shelters: Map<ShelterName, Shelter>, name: ShelterName, other: ShelterName) {
  require are_disks_authentic(shelters), shelters.has(name), shelters.has(other)

  claim agree_if_summaries_do(shelters[name], shelters[other])

  if shelters[name].power is :up(here)
      and shelters[other].power is :up(there)
      and here.summary == there.summary {
    prove every id: Id { here.summary.has(id) == there.summary.has(id) }
  }
}

proof fn equal_summaries_agree(shelters: Map<ShelterName, Shelter>) {
  require are_disks_authentic(shelters)

  claim every name, one in shelters {
    every other, another in shelters { agree_if_summaries_do(one, another) }
  } by {
    pair_agrees(shelters, name, other)
  }
}
