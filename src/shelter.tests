import ./samples { id, registration, retraction, same_person }

fn Shelter.receive(edit self, changes: [Change]) {
  var transmitter = Transmitter { from: @name }
  envelope = Envelope { from: "north", to: @name, message: :changes(changes) }
  _ = @handle(:arrival(envelope), edit transmitter)
}

test "a retraction that arrived before its claim outlasts a power cut in saving that claim" {
  made = same_person("north-3", "north-1", "north-2")
  late: List<Change> = [registration("north-1", "Ana"), made, registration("north-2", "Anna")]
  var shelter = Shelter.new("south")
  shelter.start([])
  shelter.receive([retraction("north-4", "north-3")])

  shelter.crash_in_next_save(each(0..=100))
  expect shelter.receive(late) fails PowerCut {}
  expect shelter.receive(late) fails ShelterIsDown {}

  shelter.start([])
  shelter.receive(late)
  shelter.crash(none)
  shelter.start([])
  expect shelter.power is :up(node)
    and node.replica.changes.size == 4
    and node.replica.is_retracted(id("north-3"))
}
