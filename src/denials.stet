// Denials say that two registrations are different people. One never changes a group: it either
// keeps two groups apart, or is disputed because claims have joined them anyway.
import ./changes { Action, Id }
import ./groups { are_linked }
import ./replica { Replica, was_retracted }
import ./verdicts { Verdict }

part proofs/denials

pub spec fn names_any(changes: Map<Id, Action>, id: Id, records: [Id]) -> Bool {
  changes.get(id) is some(:different_people(first, second, _))
    and (records.has(first) or records.has(second))
}

// It's a standing denial, and its registrations are in one group.
pub spec fn is_disputed(changes: Map<Id, Action>, id: Id) -> Bool {
  changes.get(id) is some(:different_people(first, second, _))
    and not was_retracted(changes, id)
    and are_linked(changes, first, second)
}

// These two are in different groups, and it's a standing denial that names a member of each.
pub spec fn keeps_apart(changes: Map<Id, Action>, id: Id, one: Id, another: Id) -> Bool {
  changes.get(id) is some(:different_people(first, second, _))
    and not was_retracted(changes, id)
    and not are_linked(changes, one, another)
    and ((are_linked(changes, one, first) and are_linked(changes, another, second))
      or (are_linked(changes, one, second) and are_linked(changes, another, first)))
}

pub spec fn are_kept_apart(changes: Map<Id, Action>, one: Id, another: Id) -> Bool {
  any id: Id { keeps_apart(changes, id, one, another) }
}

// Every denial that names one of these registrations, retracted or not, in order of their ids.
pub fn about(replica: Replica, records: [Id]) -> List<Verdict> {
  claim every denial in result {
    denial.is_in(replica.changes) and names_any(replica.changes, denial.id, records)
  }

  claim every id: Id {
    if names_any(replica.changes, id, records) {
      any denial in result { denial.id == id }
    }
  }

  claim result.strictly_sorted((a, b) => a.id < b.id)

  var found = Set<Id>()
  for at, record in records {
    invariant every id: Id {
      found.has(id) == names_any(replica.changes, id, records[..at])
    }

    found.extend(replica.changes_about(record).filter(id => replica.denials.has(id)))
  }

  found.keys().sorted().map(id => Verdict.of(id, replica.changes[id]) else panic("it's a denial"))
}

// The first standing denial, by id, that keeps these two registrations' groups apart.
pub fn keeping_apart(replica: Replica, one: Id, another: Id) -> Verdict? {
  claim (result is not none) == are_kept_apart(replica.changes, one, another)
  claim if result is some(denial) {
    denial.is_in(replica.changes)
      and keeps_apart(replica.changes, denial.id, one, another)
      and every id: Id {
        if keeps_apart(replica.changes, id, one, another) { denial.id <= id }
      }
  }

  if replica.denials.is_empty() { return none }

  // Such a denial names a member of each group, so it's enough to look at one group's denials.
  members = try groups.smaller_group(replica, one, another)
  outsider = if members.has(one) { another } else { one }
  standing = about(replica, members.keys()).filter(denial => not replica.is_retracted(denial.id))
  far_ends =
    standing.map(denial => if members.has(denial.first) { denial.second } else { denial.first })
  prove every at, denial in standing {
    keeps_apart(replica.changes, denial.id, one, another)
      == are_linked(replica.changes, outsider, far_ends[at])
  } by {
    one_group_is_enough(replica.changes, members, one, another, denial.id)
  }

  prove every id: Id {
    if keeps_apart(replica.changes, id, one, another) {
      any denial in standing { denial.id == id }
    }
  } by {
    one_group_is_enough(replica.changes, members, one, another, id)
    prove names_any(replica.changes, id, members.keys())
  }

  prove standing.strictly_sorted((a, b) => a.id < b.id)
  standing[try groups.find_linked(replica, outsider, far_ends)]
}
