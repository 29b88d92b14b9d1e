// Denials say that two registrations are different people. One never changes a group: it either
// keeps two groups apart, or is disputed because claims have joined them anyway.
import ./changes { Id }
import ./replica { Replica }

pub data Denial { id: Id, first: Id, second: Id, reason: Text }

// Every denial that names one of these registrations, retracted or not, in order of their ids.
pub fn about(replica: Replica, records: [Id]) -> List<Denial> {
  var found = Set<Id>()
  for record in records {
    for id in replica.changes_about(record) {
      if replica.changes[id] is :different_people(_, _, _) { found.add(id) }
    }
  }

  found.keys().sorted().map(id => {
    :different_people(first, second, reason) = replica.changes[id] else panic("it's a denial")
    Denial { id, first, second, reason }
  })
}
