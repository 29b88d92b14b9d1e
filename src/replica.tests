import ./samples { id, registration, replica_of, retraction, same_person }

test "a repeated change is held once" {
  ana = registration("north-1", "Ana")
  expect replica_of([ana, ana]).changes.size == 1
}

test "a claim stays retracted whether it arrives before its retraction, after it, or both" {
  made = same_person("north-3", "north-1", "north-2")
  undone = retraction("north-4", "north-3")
  expect not replica_of([made]).is_retracted(made.id)
  expect replica_of([made, undone]).is_retracted(made.id)
  expect replica_of([undone, made]).is_retracted(made.id)
  expect replica_of([made, undone, made]).is_retracted(made.id)
}

test "another shelter's claim about the same pair survives a retraction" {
  replica = replica_of([
    same_person("north-3", "north-1", "north-2"),
    same_person("south-1", "north-1", "north-2"),
    retraction("north-4", "north-3"),
  ])
  expect not replica.is_retracted(id("south-1"))
}
