import random
import ./changes { Change }
import ./groups { group_of }
import ./samples { denial, id, replica_of, retraction, same_person }

type Member = Int where 1 <= it <= 7

test "a group's claims are listed with their standing, and another group's aren't" {
  replica = replica_of([
    same_person("b-1", "r-2", "r-1"),
    same_person("a-1", "r-1", "r-2"),
    same_person("a-2", "r-2", "r-3"),
    same_person("a-3", "r-3", "r-4"),
    same_person("a-4", "r-4", "r-5"),
    retraction("c-1", "a-3"),
    retraction("b-2", "a-3"),
  ])
  claims = claims_about(replica, group_of(replica, id("r-1")))
  expect claims.map(each => "{each.verdict.id}") == ["a-1", "a-2", "a-3", "b-1"]
  expect claims.map(each => each.status)
    == [:backed_up, :only_link, :retracted([id("b-2"), id("c-1")]), :backed_up]
}

test "a claim is called the only link exactly when retracting it splits the group" (
  pairs: List<(Member, Member, Bool)>,
) {
  var changes = List<Change>()
  for at, (first, second, is_retracted) in pairs {
    changes.push(same_person("a-{at + 1}", "r-{first}", "r-{second}"))
    if is_retracted { changes.push(retraction("b-{at + 1}", "a-{at + 1}")) }
  }

  replica = replica_of(changes)
  group = group_of(replica, id("r-1"))
  claims = claims_about(replica, group)
  expect claims.size
    == pairs.count(pair => [pair.0, pair.1].any(end => group.members.has(id("r-{end}"))))
  for made in claims {
    expect (made.status is :retracted(_)) == pairs[made.verdict.id.serial - 1].2
    afterward = group_of(replica_of(changes + [retraction("z-1", "{made.verdict.id}")]), id("r-1"))
    expect (made.status is :only_link) == (afterward.members != group.members)
  }
}

// Every chain of these claims that leads from one registration to another, and visits none twice.
fn all_chains(claims: [Change], from: Id, to: Id) -> List<List<Id>> {
  if from == to { return [[]] }
  var chains = List<List<Id>>()
  others = claims.filter(made => not made.action.subjects().has(from))
  for made in claims {
    :same_person(first, second, _) = made.action else continue
    if first != from and second != from { continue }
    for rest in all_chains(others, if first == from { second } else { first }, to) {
      chains.push([made.id] + rest)
    }
  }

  chains
}

test "a dispute lists the shortest chain, and of those the lowest" (seed: u32) {
  var rng = random.new(seed), changes = List<Change>(), standing = List<Change>()
  records = List.filled_by(8, at => "r-{at + 1}")
  for serial in 1..=rng.between(1, 14) {
    pair = rng.sample(records, 2)
    made = same_person("{if rng.below(2) == 0 { "a" } else { "b" }}-{serial}", pair[0], pair[1])
    changes.push(made)
    if rng.below(5) == 0 {
      changes.push(retraction("c-{serial}", "{made.id}"))
    } else {
      standing.push(made)
    }
  }

  for at, other in records[1..] {
    changes.extend([denial("d-{at + 1}", "r-1", other), denial("e-{at + 1}", other, "r-1")])
  }

  rng.shuffle(edit changes)
  replica = replica_of(changes)
  denied = denials_about(replica, group_of(replica, id("r-1")))
  expect denied.size == 14
  for listed in denied {
    Denial { verdict: made, status } = listed
    best = all_chains(standing, made.first, made.second).map(chain => (chain.size, chain)).min()
    expect status == if best is some((_, chain)) { :disputed(chain) } else { :kept_apart }
  }
}
