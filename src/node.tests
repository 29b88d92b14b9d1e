import ./disk { SimulatedDisk }
import ./journal { PowerCut, Storage }
import ./samples { id }

with Storage = SimulatedDisk.new()

fn register(name: Str) -> Request { :register([(:name, name)]) }

fn same_person(first: Str, second: Str) -> Request { :same_person(id(first), id(second), "") }

// Holds the registrations north-1 and north-2, and the claim north-3 that joins them.
fn north_with_a_claim() -> Node {
  var node = Node.start("north")
  for request in [register("Ana"), register("Anna"), same_person("north-1", "north-2")] {
    _ = node.submit(request)
  }

  node
}

test "a restart keeps every change, and carries on numbering" {
  earlier = north_with_a_claim()
  var node = Node.start("north")
  expect node.replica.changes == earlier.replica.changes
  expect node.submit(register("Bo")) == id("north-4")
}

test "a change that's torn by a power cut is neither confirmed nor kept" {
  var node = north_with_a_claim()
  Storage.cut_power_in_next_write(50)
  expect node.submit(:retract(id("north-3"))) fails PowerCut {}
  expect node.replica.changes.size == 3
  expect Node.start("north").replica.changes == node.replica.changes
}

test "requests that make no sense here are refused, and change nothing" {
  var node = north_with_a_claim()
  saved = Storage.contents()
  expect node.submit(register(" ")) fails :no_details
  expect node.submit(same_person("north-1", "south-1")) fails :unknown_registration(_)
  expect node.submit(same_person("north-3", "north-1")) fails :unknown_registration(_)
  expect node.submit(same_person("north-1", "north-1")) fails :same_registration
  expect node.submit(same_person("north-2", "north-1")) fails :already_claimed(_)
  expect node.submit(:retract(id(each("north-1", "south-1")))) fails :unknown_claim(_)
  expect node.submit(:correct(id("north-3"), :name, "Bo")) fails :unknown_registration(_)
  expect node.replica.changes.size == 3 and Storage.contents() == saved
}

test "a pair can be claimed again after a retraction, as a new claim" {
  var node = north_with_a_claim()
  _ = node.submit(:retract(id("north-3")))
  expect node.submit(:retract(id("north-3"))) fails :already_retracted(_)

  again = node.submit(same_person("north-1", "north-2"))
  expect node.replica.is_retracted(id("north-3")) and not node.replica.is_retracted(again)
}

test "a correction replaces the earlier ones that this shelter holds" {
  var node = north_with_a_claim()
  for phone in ["555", "556"] { _ = node.submit(:correct(id("north-1"), :phone, phone)) }
  expect details.values(node.replica, id("north-1"), :phone) == ["556"]
}
