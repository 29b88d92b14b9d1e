import random
import ./changes { Change }
import ./samples { denial, id, replica_of, retraction, same_person }

// Groups of every size come up, so that each search for the smaller one takes several turns.
test "groups are kept apart by the first standing denial that names a member of each" (seed: u32) {
  var rng = random.new(seed), changes = List<Change>()
  records = List.filled_by(rng.between(2, 40), at => "r-{at + 1}")
  for serial in 1..=rng.between(1, 80) {
    pair = rng.sample(records, 2)
    changes.push(
      if rng.below(3) == 0 {
        denial("a-{serial}", pair[0], pair[1])
      } else {
        same_person("a-{serial}", pair[0], pair[1])
      }
    )

    if rng.below(5) == 0 { changes.push(retraction("b-{serial}", "a-{serial}")) }
  }

  var arrivals = copy changes
  rng.shuffle(edit arrivals)
  replica = replica_of(arrivals)
  group = Map.of(records, record => (id(record), groups.group_of(replica, id(record)).name()))
  for _ in 0..20 {
    pair = rng.sample(records, 2).map(record => id(record))
    joined = Set.of(pair.map(record => group[record]))
    expected = changes.first_where(made => {
      :different_people(first, second, _) = made.action else return false
      joined.size == 2
        and Set.of([group[first], group[second]]) == joined
        and not replica.is_retracted(made.id)
    })

    expect keeping_apart(replica, pair[0], pair[1])?.id == expected?.id
  }
}
