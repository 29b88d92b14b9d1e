// Denials say that two registrations are different people. One never changes a group: it either
// keeps two groups apart, or is disputed because claims have joined them anyway.
import ./changes { Id }
import ./groups
import ./replica { Replica }

pub data Denial { id: Id, first: Id, second: Id, reason: Text }

// Every denial that names one of these registrations, retracted or not, in order of their ids.
pub fn about(replica: Replica, records: [Id]) -> List<Denial> {
  var found = Set<Id>()
  for record in records {
    for id in replica.changes_about(record) {
      if replica.changes[id] is :different_people(_, _, _) { found.add(id) }
    }
  }

  found.keys().sorted().map(id => {
    :different_people(first, second, reason) = replica.changes[id] else panic("it's a denial")
    Denial { id, first, second, reason }
  })
}

// The first standing denial, by id, that keeps these two registrations' groups apart.
pub fn keeping_apart(replica: Replica, one: Id, another: Id) -> Denial? {
  if replica.denials.is_empty() { return none }

  // Such a denial names a member of each group, so it's enough to look at one group's denials.
  members = try groups.smaller_group(replica, one, another)
  outsider = if members.has(one) { another } else { one }
  standing = about(replica, members.keys()).filter(denial => not replica.is_retracted(denial.id))
  far_ends =
    standing.map(denial => if members.has(denial.first) { denial.second } else { denial.first })
  standing[try groups.find_linked(replica, outsider, far_ends)]
}
