// Short ways to write changes and requests in tests.
import ./changes { Change, Correction, Field, Id }
import ./node { Request }
import ./replica { Replica }

pub fn id(text: Str) -> Id { Id.parse(text) else panic("a test has a bad id") }

pub fn registration(own_id: Str, name: Str) -> Change { registration_with(own_id, [(:name, name)]) }

pub fn registration_with(own_id: Str, details: [(Field, Text)]) -> Change {
  Change { id: id(own_id), action: :register(details) }
}

pub fn same_person(own_id: Str, first: Str, second: Str, reason: Str = "") -> Change {
  Change { id: id(own_id), action: :same_person(id(first), id(second), reason) }
}

pub fn denial(own_id: Str, first: Str, second: Str, reason: Str = "") -> Change {
  Change { id: id(own_id), action: :different_people(id(first), id(second), reason) }
}

pub fn retraction(own_id: Str, verdict_id: Str) -> Change {
  Change { id: id(own_id), action: :retract(id(verdict_id)) }
}

pub fn correction(own_id: Str, record: Str, field: Field, value: Str, replaces: [Str]) -> Change {
  action = Correction { record: id(record), field, value, replaces: replaces.map(text => id(text)) }
  Change { id: id(own_id), action: :correct(action) }
}

pub fn ask_to_register(name: Str) -> Request { :register([(:name, name)]) }

pub fn ask_to_claim(first: Str, second: Str) -> Request { :same_person(id(first), id(second), "") }

pub fn replica_of(changes: [Change]) -> Replica {
  var replica = Replica.new()
  for change in changes { replica.add(change) }
  replica
}
