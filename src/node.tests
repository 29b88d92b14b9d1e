import ./disk { SimulatedDisk }
import ./journal { PowerCut, Storage }
import ./samples {
  ask_to_claim, ask_to_register, correction, id, registration, replica_of, retraction, same_person,
}

type FakeRadio { sent: List<(Text, Message)> = [] }

FakeRadio is Radio {
  fn send(edit self, to: Str, message: Message) { @sent.push((to, message)) }
}

with Storage = SimulatedDisk.new(), Radio = FakeRadio {}

// Holds the registrations north-1 and north-2, and the claim north-3 that joins them.
fn north_with_a_claim() -> Node {
  var node = Node.start("north", ["south", "east"])
  for request in [
    ask_to_register("Ana"),
    ask_to_register("Anna"),
    ask_to_claim("north-1", "north-2"),
  ] {
    _ = node.submit(request)
  }

  node
}

test "a restart keeps every change, and carries on numbering" {
  earlier = north_with_a_claim()
  var node = Node.start("north", ["south", "east"])
  expect node.replica.changes == earlier.replica.changes
  expect node.submit(ask_to_register("Bo")) == id("north-4")
}

test "a change that's torn by a power cut is not confirmed, sent or kept" {
  var node = north_with_a_claim()
  sent_before = Radio.sent.size
  Storage.cut_power_in_next_write(50)
  expect node.submit(:retract(id("north-3"))) fails PowerCut {}
  expect Radio.sent.size == sent_before
  expect node.replica.changes.size == 3
  expect Node.start("north", ["south", "east"]).replica.changes == node.replica.changes
}

test "requests that make no sense here are refused, and change nothing" {
  var node = north_with_a_claim()
  saved = Storage.contents()
  expect node.submit(ask_to_register(" ")) fails :no_details
  expect node.submit(ask_to_claim("north-1", "south-1")) fails :unknown_registration(_)
  expect node.submit(ask_to_claim("north-3", "north-1")) fails :unknown_registration(_)
  expect node.submit(ask_to_claim("north-1", "north-1")) fails :same_registration
  expect node.submit(ask_to_claim("north-2", "north-1")) fails :repeated_verdict(_)
  expect node.submit(:retract(id(each("north-1", "south-1")))) fails :unknown_verdict(_)
  expect node.submit(:correct(id("north-3"), :name, "Bo")) fails :unknown_registration(_)
  expect node.replica.changes.size == 3 and Storage.contents() == saved
}

test "a pair can be claimed again after a retraction, as a new claim" {
  var node = north_with_a_claim()
  _ = node.submit(:retract(id("north-3")))
  expect node.submit(:retract(id("north-3"))) fails :already_retracted(_)

  again = node.submit(ask_to_claim("north-1", "north-2"))
  expect node.replica.is_retracted(id("north-3")) and not node.replica.is_retracted(again)
}

// Has received all that north_with_a_claim holds.
fn south_with_norths_claim() -> Node {
  var node = Node.start("south", ["north"])
  node.receive("north", :changes([
    registration("north-1", "Ana"),
    registration("north-2", "Anna"),
    same_person("north-3", "north-1", "north-2"),
  ]))

  node
}

test "a shelter can make its own claim about a pair that another has claimed, and it survives" {
  var node = south_with_norths_claim()
  own = node.submit(each(ask_to_claim("north-1", "north-2"), ask_to_claim("north-2", "north-1")))
  node.receive("north", :changes([retraction("north-4", "north-3")]))
  expect node.replica.is_retracted(id("north-3")) and not node.replica.is_retracted(own)
  expect node.submit(ask_to_claim("north-1", "north-2")) fails :repeated_verdict(own)
}

test "a shelter can retract another's claim" {
  var node = south_with_norths_claim()
  expect node.submit(:retract(id("north-3"))) == id("south-1")
  expect node.replica.is_retracted(id("north-3"))
}

test "a denial stops a claim through a chain, after the other refusals, until it's retracted" {
  var node = north_with_a_claim()
  _ = node.submit(ask_to_register("Bo"))
  node.receive("south", :changes([
    samples.denial("south-1", "north-4", "north-1"),
    same_person("south-2", "north-4", "south-9"),
  ]))

  saved = Storage.contents()
  request = each(ask_to_claim("north-2", "north-4"), ask_to_claim("north-4", "north-2"))
  expect node.submit(request) fails :kept_apart(denial) and denial.id == id("south-1")
  expect node.submit(ask_to_claim("north-1", "south-9")) fails :unknown_registration(_)
  expect Storage.contents() == saved

  _ = node.submit(:retract(id("south-1")))
  expect node.submit(request) == id("north-6")
}

test "a shelter that sees two others' values in conflict can settle it" {
  var node = south_with_norths_claim()
  node.receive("north", :changes([
    correction("north-4", "north-1", :phone, "555", []),
    correction("east-1", "north-1", :phone, "556", []),
  ]))
  expect details.values(node.replica, id("north-1"), :phone) == ["556", "555"]

  _ = node.submit(:correct(id("north-1"), :phone, "557"))
  expect details.values(node.replica, id("north-1"), :phone) == ["557"]
}

test "a correction replaces the earlier ones that this shelter holds" {
  var node = north_with_a_claim()
  for phone in ["555", "556"] { _ = node.submit(:correct(id("north-1"), :phone, phone)) }
  expect details.values(node.replica, id("north-1"), :phone) == ["556"]
}

test "a correction replaces a value that arrives late, if the one on show had replaced it" {
  var node = south_with_norths_claim()
  node.receive("north", :changes([correction("north-4", "north-1", :phone, "556", ["east-1"])]))
  made = node.submit(:correct(id("north-1"), :phone, "557"))

  // This shelter never gets north-4.
  elsewhere = replica_of([
    Change { id: made, action: node.replica.changes[made] },
    correction("east-1", "north-1", :phone, "555", []),
  ])
  expect details.values(elsewhere, id("north-1"), :phone) == ["557"]
}

test "a node announces its change to every peer" {
  var node = Node.start("north", ["south", "east"])
  _ = node.submit(ask_to_register("Ana"))
  announcement = Message.changes([registration("north-1", "Ana")])
  expect Radio.sent == [("south", announcement), ("east", announcement)]
}

test "a node asks each peer in turn, and one with no peers asks nobody" {
  for now in 0..3 * ticks_between_summaries {
    Node.start("north", ["south", "east"]).tick(now)
    Node.start("north", []).tick(now)
  }

  expect Radio.sent.map(sent => sent.0) == ["south", "east", "south"]
}

test "what a peer sent is saved once, and survives a restart" {
  var node = Node.start("north", ["south"])
  message = Message.changes([registration("south-2", "Bo")])
  node.receive("south", message)
  saved = Storage.contents()
  node.receive("south", message)
  expect Storage.contents() == saved
  expect Node.start("north", ["south"]).replica.has_registration(id("south-2"))
}

test "a peer gets a long backlog in batches, even past a change that nobody has" {
  backlog = List.filled_by(changes_per_message + 1, at => registration("gone-{at + 2}", "Bo"))
  var node = Node.start("north", ["south"]), theirs = Summary.new()
  node.receive("gone", :changes(backlog))
  for batch in backlog.chunks(changes_per_message) {
    node.receive("south", :summary(theirs))
    expect Radio.sent.last() == ("south", :changes(copy batch))
    for change in batch { theirs.add(change.id) }
  }

  node.receive("south", :summary(theirs))
  expect Radio.sent.size == 2
}
