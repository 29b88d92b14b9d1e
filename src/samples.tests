// Short ways to write changes in tests.
import ./changes { Change, Correction, Field, Id }
import ./replica { Replica }

pub fn id(text: Str) -> Id { Id.parse(text) else panic("a test has a bad id") }

pub fn registration(own_id: Str, name: Str) -> Change {
  Change { id: id(own_id), action: :register([(:name, name)]) }
}

pub fn same_person(own_id: Str, first: Str, second: Str) -> Change {
  Change { id: id(own_id), action: :same_person(id(first), id(second), "") }
}

pub fn denial(own_id: Str, first: Str, second: Str) -> Change {
  Change { id: id(own_id), action: :different_people(id(first), id(second), "") }
}

pub fn retraction(own_id: Str, verdict_id: Str) -> Change {
  Change { id: id(own_id), action: :retract(id(verdict_id)) }
}

pub fn correction(own_id: Str, record: Str, field: Field, value: Str, replaces: [Str]) -> Change {
  action = Correction { record: id(record), field, value, replaces: replaces.map(text => id(text)) }
  Change { id: id(own_id), action: :correct(action) }
}

pub fn replica_of(changes: [Change]) -> Replica {
  var replica = Replica.new()
  for change in changes { replica.add(change) }
  replica
}
