// The changes that shelters make and exchange. A change is never altered once it's made.
import bytes { Bytes }

pub type ShelterName = Text where is_shelter_name(it)

// Each shelter numbers its own changes from 1, so it needs nobody's help to pick an id.
pub type Serial = Int where it >= 1

// Names a change. A registration, a claim or a denial goes by the id of the change that made it.
pub data Id { shelter: ShelterName, serial: Serial }

Id is Ordered
pub Id is Bytes

pub Id is Shown {
  fn text(self) -> Text { "{@shelter}-{@serial}" }
}

pub type Field = name | born | home | phone | note

pub type Action =
  | register(details: List<(Field, Text)>)
  | same_person(first: Id, second: Id, reason: Text)  // A claim.
  | retract(verdict_id: Id)                           // It names a claim or a denial.
  | correct(Correction)
  | different_people(first: Id, second: Id, reason: Text)  // A denial.

// A new value for one detail of a registration. An empty value clears the detail.
pub data Correction {
  record: Id,
  field: Field,
  value: Text,
  // Each shelter's latest correction to this detail that the author had heard of. It replaces
  // those, and the same shelters' earlier ones, whether or not the ones between ever arrive.
  replaces: List<Id>,
}

pub data Change { id: Id, action: Action }

pub Change is Bytes

fn is_shelter_name(name: Str) -> Bool {
  name.size > 0 and name.bytes.all(byte => byte is 'a'..='z' | '0'..='9' | '_')
}

// Reads an id such as north-3.
pub fn Id.parse(text: Str) -> Id? {
  (shelter, digits) = text.cut('-')
  serial = try (try digits).parse_digits(10)
  Id { shelter: try ShelterName.of(shelter), serial: try Serial.of(serial) }
}

// The registrations, the claim or the denial that this action is about.
pub fn Action.subjects(self) -> List<Id> {
  match self {
    :register(_) => []
    :same_person(first, second, _) | :different_people(first, second, _) => [first, second]
    :retract(verdict_id) => [verdict_id]
    :correct(correction) => [correction.record]
  }
}

test "an id reads back from its text" (id: Id) { expect Id.parse("{id}") == id }

test "other text isn't an id" {
  expect Id.parse(each("", "north", "north-", "-1", "north-0", "north--1", "North-1", "a-1-2"))
    is none
}
