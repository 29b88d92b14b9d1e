// Tests accept on random work. The rules' numbers are those in NOTES.md.
import random
import ./changes { Id }
import ./groups

const shelters: List<Text> = ["a", "b"]

// Most of these are alike, but not all agree. So one person may match two who don't match each
// other, and some pairs only agree once groups are joined. A repeated value is drawn more often.
const names: List<Text> = [
  "Maria Silva", "Maria Silva", "Mario Silva", "Mario Silva", "Mario Silve", "Mario Silve",
  "Dario Silve", "Marisa Silva", "Bao Tran", "Bao Tran",
]

const dates: List<Text> = [
  "2015", "2015", "2015", "2015", "2015-06-07", "2015-06-07", "2015-11-30", "2015-11-30", "",
]

const phones: List<Text> = [
  "555-0101", "555-0101", "555-0101", "555 0101", "555 0101", "555-0177", "555-0177", "",
]

fn pick(edit rng: random.Rng, choices: [Text]) -> Text { choices[rng.below(choices.size)] }

fn some_person(edit rng: random.Rng) -> Text {
  (name, born, phone) = (pick(edit rng, names), pick(edit rng, dates), pick(edit rng, phones))
  "name=\"{name}\" born={born} phone=\"{phone}\""
}

// It's usually one of these ids. Otherwise it may be of the wrong kind, or not have arrived.
fn some_id(edit rng: random.Rng, usual: [Id]) -> Text {
  if rng.below(10) > 0 and rng.choice(usual) is some(id) { return "{id}" }
  "{pick(edit rng, shelters)}-{rng.between(1, 6)}"
}

fn some_work(edit rng: random.Rng, replica: Replica) -> Text {
  records = replica.changes.keys().filter(id => replica.has_registration(id))
  verdicts = replica.changes.keys().filter(id => replica.changes[id].subjects().size == 2)
  (one, another) = (some_id(edit rng, records), some_id(edit rng, records))
  match rng.below(12) {
    0 if records.size >= 2 => "deny {one} {another}"
    1..=2 if records.size >= 2 => "claim {one} {another}"
    3..=5 if not verdicts.is_empty() => "retract {some_id(edit rng, verdicts)}"
    6 => "correct {one} phone=\"{pick(edit rng, phones)}\""
    else => "register {some_person(edit rng)}"
  }
}

fn Session.replica_at(self, shelter: Str) -> Replica {
  replica_at(@simulation else panic("the shelters are named"), shelter)
}

fn Session.restart_if_down(edit self, shelter: Str) {
  if @simulation is some(simulation) and simulation.node(shelter) is none {
    _ = @run_line("restart {shelter}")
  }
}

// One accept, with the session on each side of it. If the shelter crashed, it has been restarted.
data Trial { shelter: Text, reason: Text, before: Session, answers: List<Text>, after: Session }

// Staff at two shelters work, and accept several times. The network is poor, so a claim may arrive
// before its registrations, or a retraction before its claim.
fn check_each_accept(seed: u32, check: fn(Trial)) {
  var session = Session.new(seed), rng = random.new(seed)
  _ = session.run_line("shelters {shelters.join(" ")}")
  _ = session.run_line("network loss={rng.between(30, 50)} repeat=10 delay=1..{rng.between(4, 6)}")
  longest_wait = rng.between(1, 3)
  for round in 0..6 {
    for _ in 0..rng.between(4, 12) {
      shelter = pick(edit rng, shelters)
      _ = session.run_line("{shelter}: {some_work(edit rng, session.replica_at(shelter))}")
      _ = session.run_line("wait {rng.below(longest_wait + 1)}")
    }

    // No time passes, so if both accept, neither has heard of the other's claims.
    for shelter in rng.sample(shelters, rng.between(1, 2)) {
      may_crash = rng.below(4) == 0
      if may_crash {
        _ = session.run_line("crash {shelter} saving {min(rng.below(150), 100)}")
      }

      reason = pick(edit rng, ["", "round {round}"])
      before = copy session
      answers = session.run_line("{shelter}: accept {reason}")
      session.restart_if_down(shelter)
      check(Trial { shelter, reason, before, answers, after: session })

      // This also cancels a crash that hasn't happened.
      if may_crash or rng.below(2) == 0 { _ = session.run_line("restart {shelter}") }
    }
  }
}

// A slow model of accept, from README.md's words. It reads the review, and types a claim for each
// line with all three details, unless that line's set is left to staff.
fn Session.accept_by_hand(edit self, shelter: Str, reason: Str) -> List<Text> {
  lines = @run_line("{shelter}: review")
    .filter(line => line.ends_with("(name, born, phone)"))
    .map(line => line.words().filter_map(word => Id.parse(word)))
  at_start = @replica_at(shelter)
  var answers = List<Text>()
  for line in lines {
    ids = ids_in_set(lines, line)
    if reason_to_leave(at_start, ids) is some(why) {
      answers.push_unique("{shelter}: left to staff: {ids.map(id => "{id}").join(", ")} ({why})")
    } else {
      answers += @run_line("{shelter}: claim {line[0]} {line[1]} {reason}")
    }

    if answers.any(answer => answer.contains("crashed while saving")) { break }
  }

  if answers.is_empty() { ["{shelter}: nothing to accept"] } else { answers }
}

// A group goes by the same id in every line of a review.
fn ids_in_set(lines: [List<Id>], line: [Id]) -> List<Id> {
  var ids = Set.of(line)
  for _ in lines {
    for other in lines {
      if other.any(id => ids.has(id)) { ids.extend(other) }
    }
  }

  ids.keys().sorted()
}

fn reason_to_leave(replica: Replica, ids: [Id]) -> Text? {
  members = ids.map(id => groups.group_of(replica, id).members)
  in_order = replica.changes.keys().sorted()
  for id in in_order {
    :different_people(first, second, _) = replica.changes[id] else continue
    if not replica.is_retracted(id) and are_in_two(members, first, second) { return "denial {id}" }
  }

  for id in in_order {
    :same_person(first, second, _) = replica.changes[id] else continue
    if replica.is_retracted(id) and are_in_two(members, first, second) {
      return "retracted claim {id}"
    }
  }

  count = members.sum(group => group.size)
  if count > 5 { "{count} registrations" } else { none }
}

fn are_in_two(members: [List<Id>], first: Id, second: Id) -> Bool {
  members.any(group => group.has(first) and not group.has(second))
    and members.any(group => group.has(second))
}

test "accept claims, and leaves to staff, just what the model does by hand" (seed: u32) {
  check_each_accept(seed, trial => {
    shelter = trial.shelter
    var session = copy trial.after, by_hand = copy trial.before
    expect trial.answers == by_hand.accept_by_hand(shelter, trial.reason)  // Rule 13.

    by_hand.restart_if_down(shelter)
    for line in ["status", "restart {shelter}", "status"] {
      expect session.run_line(line) == by_hand.run_line(line)
      expect session.replica_at(shelter).changes == by_hand.replica_at(shelter).changes
    }
  })
}

fn Session.dispute_count(take self, shelter: Str) -> Int {
  @run_line("{shelter}: review").count(line => line.contains("disputed"))
}

test "a crash loses no claim that accept confirmed, and accept starts no dispute" (seed: u32) {
  check_each_accept(seed, trial => {
    shelter = trial.shelter
    var restarted = copy trial.after
    _ = restarted.run_line("restart {shelter}")
    kept = restarted.replica_at(shelter).changes
    for answer in trial.answers.filter(line => line.starts_with("{shelter}: claim")) {
      ids = answer.words().filter_map(word => Id.parse(word))
      expect kept.get(ids[0]) == :same_person(ids[1], ids[2], trial.reason)  // Rule 5.
    }

    expect restarted.dispute_count(shelter) == trial.before.dispute_count(shelter)  // Rule 12.
  })
}

fn are_in_one_group(replica: Replica, one: Id, another: Id) -> Bool {
  groups.group_of(replica, one).members.has(another)
}

test "accept never joins two people whom staff have denied or parted, through any chain" (
  seed: u32,
) {
  check_each_accept(seed, trial => {
    (was, now) = (trial.before.replica_at(trial.shelter), trial.after.replica_at(trial.shelter))
    for id, action in was.changes {
      [first, second] = action.subjects() else continue
      says_apart = was.is_retracted(id) == (action is :same_person(_, _, _))
      if says_apart and not are_in_one_group(was, first, second) {
        expect not are_in_one_group(now, first, second)  // Rules 12 and 14.
      }
    }
  })
}

test "accept never makes a group of more than five registrations" (seed: u32) {
  set_time_limit(120s)
  check_each_accept(seed, trial => {
    earlier = groups.all_groups(trial.before.replica_at(trial.shelter)).map(group => group.members)
    for group in groups.all_groups(trial.after.replica_at(trial.shelter)) {
      if not earlier.has(group.members) { expect group.members.size <= 5 }  // Rule 15.
    }
  })
}

// Registers the people in this order, says the same of them whatever it is, and accepts. Returns
// each person's group, as positions in `people`.
fn groups_after_accept(
  people: [Text],
  verdicts: [(Str, List<Int>)],
  order: [Int],
) -> List<List<Int>> {
  var session = Session.new(0)
  _ = session.run_line("shelters a")
  for person in order { _ = session.run_line("a: register {people[person]}") }
  ids = List.filled_by(people.size, person => {
    Id { shelter: "a", serial: (order.find(person) else panic("everyone is registered")) + 1 }
  })

  for (verb, pair) in verdicts {
    _ = session.run_line("a: {verb} {ids[pair[0]]} {ids[pair[1]]}")
  }

  _ = session.run_line("a: accept")
  replica = session.replica_at("a")
  ids.map(id => groups.group_of(replica, id).members.map(each => order[each.serial - 1]).sorted())
}

test "whom accept joins never depends on who was registered first" (seed: u32) {
  var rng = random.new(seed)
  for _ in 0..3 {  // Most draws leave no set to staff.
    people = List.filled_by(rng.between(3, 10), _ => some_person(edit rng))
    var order = List.filled_by(people.size, at => Int(at))
    verbs: List<Str> = ["deny", "deny", "claim"]
    verdicts = List.filled_by(rng.between(1, 4), _ => (verbs[rng.below(3)], rng.sample(order, 2)))
    expected = groups_after_accept(people, verdicts, order)
    rng.shuffle(edit order)
    expect groups_after_accept(people, verdicts, order) == expected
  }
}
