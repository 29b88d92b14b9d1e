import random
import ./changes { Change }
import ./samples { id, registration, replica_of, retraction, same_person }

fn people() -> List<Change> {
  [registration("a-1", "Ana"), registration("b-1", "Anna"), registration("c-1", "A. Silva")]
}

fn shown(changes: [Change]) -> Text {
  all_groups(replica_of(changes))
    .map(group => group.members.map(id => "{id}").join(" "))
    .join(" / ")
}

test "claims join registrations directly and through a chain" {
  expect shown(people()) == "a-1 / b-1 / c-1"
  expect shown(people() + [same_person("a-2", "c-1", "a-1")]) == "a-1 c-1 / b-1"
  expect shown(people() + [same_person("a-2", "c-1", "a-1"), same_person("b-2", "b-1", "c-1")])
    == "a-1 b-1 c-1"
}

test "a retraction splits a group only when no other chain connects it" {
  ring = people() + [
    same_person("a-2", "a-1", "b-1"),
    same_person("b-2", "b-1", "c-1"),
    same_person("c-2", "c-1", "a-1"),
  ]
  expect shown(ring + [retraction("a-3", "a-2")]) == "a-1 b-1 c-1"
  expect shown(ring + [retraction("a-3", "a-2"), retraction("b-3", "b-2")]) == "a-1 c-1 / b-1"
}

test "a pair stays together until both shelters' claims are retracted" {
  both = people() + [same_person("a-2", "a-1", "b-1"), same_person("b-2", "b-1", "a-1")]
  expect shown(both + [retraction("a-3", "a-2")]) == "a-1 b-1 / c-1"
  expect shown(both + [retraction("a-3", "a-2"), retraction("b-3", "b-2")]) == "a-1 / b-1 / c-1"
}

test "a chain counts before the registration in its middle has arrived" {
  expect shown(people() + [same_person("a-2", "a-1", "z-1"), same_person("b-2", "z-1", "b-1")])
    == "a-1 b-1 z-1 / c-1"
}

test "the groups don't depend on the order of arrival, or on repeats" (seed: u32) {
  changes = people()
    + [same_person("a-2", "a-1", "b-1"), same_person("b-2", "b-1", "c-1"), retraction("c-2", "a-2")]
  var arrivals = changes + changes, rng = random.new(seed)
  rng.shuffle(edit arrivals)
  expect shown(arrivals) == "a-1 / b-1 c-1"
}

test "registrations that share a group give it once, and other groups are left out" {
  replica = replica_of(people() + [registration("d-1", "Bo"), same_person("a-2", "a-1", "c-1")])
  found = groups_of(replica, [id("d-1"), id("c-1"), id("a-1"), id("d-1")])
  expect found.map(group => group.members) == [[id("a-1"), id("c-1")], [id("d-1")]]
}
