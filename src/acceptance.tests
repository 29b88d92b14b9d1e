import ./changes { Change, Field }
import ./duplicates
import ./samples { denial, id, registration_with, replica_of, retraction, same_person }

const details: List<(Field, Text)> = [(:name, "Ana"), (:born, "1980"), (:phone, "555")]

// Two registrations, r-1 and r-2, agree in every detail. No other has arrived.
fn plan_with(changes: [Change]) -> List<Step> {
  alike = ["r-1", "r-2"].map(record => registration_with(record, details))
  replica = replica_of(alike + changes)
  plan(replica, duplicates.likely(replica, :surest))
}

test "a member that hasn't arrived counts, as it does in a lookup" {
  claims = List.filled_by(4, at => same_person("a-{at + 1}", "r-1", "q-{at + 1}"))
  expect plan_with(claims[..3]) == [:join(id("r-1"), id("r-2"))]
  expect plan_with(claims) == [:leave([id("r-1"), id("r-2")], :too_many(6))]
}

test "so does a retracted claim about one, and the first by id is named" {
  steps = plan_with([
    same_person("a-1", "r-1", "q-1"),
    same_person("a-10", "r-1", "r-2"),
    same_person("a-9", "r-2", "q-1"),
    retraction("b-1", "a-10"),
    retraction("b-2", "a-9"),
  ])
  expect steps == [:leave([id("r-1"), id("r-2")], :retracted_claim(id("a-9")))]
}

test "a denial or a retracted claim doesn't count within one group, or if it leads out of the set" {
  other = each("q-1", "q-2")
  steps = plan_with([
    same_person("a-1", "r-1", "q-1"),
    denial("a-2", "r-1", other),
    same_person("a-3", other, "r-1"),
    retraction("a-4", "a-3"),
  ])
  expect steps == [:join(id("r-1"), id("r-2"))]
}

test "nor does a denial that's been retracted" {
  expect plan_with([denial("a-1", "r-1", "r-2"), retraction("a-2", "a-1")])
    == [:join(id("r-1"), id("r-2"))]
}
