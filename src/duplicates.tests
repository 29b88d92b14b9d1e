// Checks reviews against a slow model that compares every pair of groups, as README.md words it.
import random
import ./changes { Change, Field }
import ./details
import ./evidence
import ./groups
import ./likeness { has_digit, should_agree }
import ./samples { correction, denial, registration_with, replica_of, retraction, same_person }
import ./wording

const names: List<Text> = [
  "", "ana", "anna", "ana silva", "silva anna", "ana maria silva", "maria silva", "bao tran",
]

const dates: List<Text> = [
  "", "unknown", "1980", "1980 02", "1980 02 01", "1980 11 30", "19800201", "19801130", "1955",
]

const phones: List<Text> = ["", "none", "555 0101", "5550101", "555", "5550177"]

fn some_value(edit rng: random.Rng, field: Field) -> Text {
  pool = if field == :name { names[..] } else if field == :born { dates[..] } else { phones[..] }
  pool[rng.below(pool.size)]
}

// Some of the registrations never arrive, and some corrections are in conflict.
fn some_changes(edit rng: random.Rng) -> List<Change> {
  fields: List<Field> = [:name, :born, :phone]
  records = List.filled_by(rng.between(2, 16), at => "r-{at + 1}")
  var changes = List<Change>()
  for record in records {
    given = fields.map(field => (field, some_value(edit rng, field)))
    if rng.below(6) > 0 { changes.push(registration_with(record, given)) }
  }

  for serial in 1..=rng.between(1, 20) {
    (own_id, pair, field) = ("a-{serial}", rng.sample(records, 2), fields[rng.below(3)])
    made = match rng.below(3) {
      0 => same_person(own_id, pair[0], pair[1])
      1 => denial(own_id, pair[0], pair[1])
      else => correction(own_id, pair[0], field, some_value(edit rng, field), [])
    }

    changes.push(made)
    if made.action is not :correct(_) and rng.below(4) == 0 {
      changes.push(retraction("b-{serial}", own_id))
    }
  }

  changes
}

fn shown(replica: Replica, members: [Id], field: Field) -> List<Text> {
  members
    .filter(member => replica.changes.has(member))
    .flat_map(member => details.values(replica, member, field))
}

fn expected_suggestion(replica: Replica, one: [Id], another: [Id]) -> Suggestion? {
  for denial_id, action in replica.changes {
    :different_people(a, b, _) = action else continue
    is_between = (one.has(a) and another.has(b)) or (one.has(b) and another.has(a))
    if is_between and not replica.changes.values().has(:retract(denial_id)) { return none }
  }

  agreeing = Detail.all.filter(detail => {
    theirs = shown(replica, another, detail.field)
    shown(replica, one, detail.field).any(a => theirs.any(b => should_agree(detail, a, b)))
  })

  are_dated = [one, another].all(members => shown(replica, members, :born).any(has_digit))
  if agreeing.size < 2 and (are_dated or agreeing != [:name]) { return none }
  first = try one.filter(member => replica.changes.has(member)).min()
  second = try another.filter(member => replica.changes.has(member)).min()
  if first < second { Suggestion { first, second, agreeing } } else { none }
}

test "a review suggests exactly the pairs that the model does, in its order" (seed: u32) {
  var rng = random.new(seed)
  replica = replica_of(some_changes(edit rng))
  all = groups.all_groups(replica)
  expected = all.flat_map(one => {
    all.filter_map(another => expected_suggestion(replica, one.members, another.members))
  })

  expect likely(replica)
    == expected.sorted_by(pair => (-pair.agreeing.size, pair.first, pair.second))
}

test "the surest pairs are those that a review lists with all three details" (seed: u32) {
  var rng = random.new(seed)
  for _ in 0..10 {  // Most replicas have no such pair.
    replica = replica_of(some_changes(edit rng))
    expect likely(replica, :surest)
      == likely(replica).filter(pair => pair.agreeing == [:name, :born, :phone])
  }
}

test "shelters that hold the same changes give the same review" (seed: u32) {
  var rng = random.new(seed)
  changes = some_changes(edit rng)
  var arrivals = changes + changes
  rng.shuffle(edit arrivals)
  expect wording.review(replica_of(arrivals)) == wording.review(replica_of(changes))
}

test "claiming a suggested pair never starts a dispute" (seed: u32) {
  var rng = random.new(seed)
  changes = some_changes(edit rng)
  disputed = evidence.disputes(replica_of(changes)).map(dispute => dispute.denial)
  for pair in likely(replica_of(changes)) {
    joined = replica_of(changes + [same_person("z-1", "{pair.first}", "{pair.second}")])
    expect evidence.disputes(joined).map(dispute => dispute.denial) == disputed
  }
}
