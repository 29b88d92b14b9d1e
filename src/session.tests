import random

fn some_id(edit rng: random.Rng) -> Text { "{["a", "b"][rng.below(2)]}-{rng.between(1, 6)}" }

// The values are few and alike, so many pairs agree, and some only do once groups are joined.
fn some_work(edit rng: random.Rng) -> Text {
  (one, another) = (some_id(edit rng), some_id(edit rng))
  name = ["Ana Silva", "Anna Silva", "Anna Silve", "Bao Tran"][rng.below(4)]
  born = ["1980", "1980", "1980-02-01", "1980-11-30", ""][rng.below(5)]
  phone = ["555-0101", "555 0101", "555-0177", ""][rng.below(4)]
  match rng.below(10) {
    0 => "claim {one} {another}"
    1 => "retract {one}"
    2 => "correct {one} phone=\"{phone}\""
    3..=5 => "deny {one} {another}"
    else => "register name=\"{name}\" born={born} phone=\"{phone}\""
  }
}

// A slow model of accept, from the ticket's words. It reads the review, and types a claim for each
// line with all three details, unless that line's set is left to staff.
fn Session.accept_by_hand(edit self, shelter: Str, reason: Str) -> List<Text> {
  lines = @run_line("{shelter}: review")
    .filter(line => line.ends_with("(name, born, phone)"))
    .map(line => line.words().filter_map(word => Id.parse(word)))
  at_start = @replica_at(shelter)
  var answers = List<Text>()
  for line in lines {
    ids = ids_in_set(lines, line)
    if reason_to_leave(at_start, ids) is some(why) {
      answers.push_unique("{shelter}: left to staff: {ids.map(id => "{id}").join(", ")} ({why})")
    } else {
      answers += @run_line("{shelter}: claim {line[0]} {line[1]} {reason}")
    }

    if answers.any(answer => answer.contains("crashed while saving")) { break }
  }

  if answers.is_empty() { ["{shelter}: nothing to accept"] } else { answers }
}

// A group goes by the same id in every line of a review.
fn ids_in_set(lines: [List<Id>], line: [Id]) -> List<Id> {
  var ids = Set.of(line)
  for _ in lines {
    for other in lines {
      if other.any(id => ids.has(id)) { ids.extend(other) }
    }
  }

  ids.keys().sorted()
}

fn reason_to_leave(replica: Replica, ids: [Id]) -> Text? {
  members = ids.map(id => groups.group_of(replica, id).members)
  in_order = replica.changes.keys().sorted()
  for id in in_order {
    :different_people(first, second, _) = replica.changes[id] else continue
    if not replica.is_retracted(id) and are_in_two(members, first, second) { return "denial {id}" }
  }

  for id in in_order {
    :same_person(first, second, _) = replica.changes[id] else continue
    if replica.is_retracted(id) and are_in_two(members, first, second) {
      return "retracted claim {id}"
    }
  }

  count = members.sum(group => group.size)
  if count > 5 { "{count} registrations" } else { none }
}

fn are_in_two(members: [List<Id>], first: Id, second: Id) -> Bool {
  members.any(group => group.has(first) and not group.has(second))
    and members.any(group => group.has(second))
}

fn Session.changes_at(self, shelter: Str) -> Map<Id, Action>? {
  (try (try @simulation).node(shelter)).replica.changes
}

fn Session.dispute_count(edit self, shelter: Str) -> Int {
  @run_line("{shelter}: review").count(line => line.contains("disputed"))
}

test "accept does just what the model does by hand, and a crash loses none that it confirmed" (
  seed: u32,
) {
  var session = Session.new(seed), rng = random.new(seed)
  _ = session.run_line("shelters a b")
  _ = session.run_line("network loss=30 repeat=10 delay=1..4")
  for round in 0..4 {
    for _ in 0..12 {
      _ = session.run_line("{["a", "b"][rng.below(2)]}: {some_work(edit rng)}")
      _ = session.run_line("wait {rng.below(4)}")
    }

    // No time passes, so each accepts without having heard of the other's claims.
    for shelter in ["a", "b"] {
      if rng.below(4) == 0 {
        _ = session.run_line("crash {shelter} saving {min(rng.below(150), 100)}")
      }

      var by_hand = copy session
      disputes = session.dispute_count(shelter)
      answers = session.run_line("{shelter}: accept round {round}")
      expect answers == by_hand.accept_by_hand(shelter, "round {round}")  // Rule 13.
      for line in ["restart {shelter}", "status"] {
        expect session.run_line(line) == by_hand.run_line(line)
      }

      kept = session.changes_at(shelter) else panic("it was restarted")
      expect by_hand.changes_at(shelter) == kept
      expect session.dispute_count(shelter) == disputes  // Rule 12.

      // Rule 5.
      for answer in answers.filter(line => line.starts_with("{shelter}: claim")) {
        ids = answer.words().filter_map(word => Id.parse(word))
        expect kept.get(ids[0]) == :same_person(ids[1], ids[2], "round {round}")
      }
    }
  }
}

// These are all alike, but not all agree. So one person may match two who don't match each other.
fn some_person(edit rng: random.Rng) -> Text {
  name = ["Maria Silva", "Mario Silva", "Mario Silve", "Dario Silve"][rng.below(4)]
  born = ["2015", "2015-06-07", "2015-11-30"][rng.below(3)]
  "name=\"{name}\" born={born} phone=555-010{rng.below(2)}"
}

// Registers the people in this order, says the same of them whatever it is, and accepts. Returns
// each person's group, as positions in `people`.
fn groups_after_accept(
  people: [Text],
  verdicts: [(Str, List<Int>)],
  order: [Int],
) -> List<List<Int>> {
  var session = Session.new(0)
  _ = session.run_line("shelters a")
  for person in order { _ = session.run_line("a: register {people[person]}") }
  ids = List.filled_by(people.size, person => {
    Id { shelter: "a", serial: (order.find(person) else panic("everyone is registered")) + 1 }
  })

  for (verb, pair) in verdicts {
    _ = session.run_line("a: {verb} {ids[pair[0]]} {ids[pair[1]]}")
  }

  _ = session.run_line("a: accept")
  replica = session.replica_at("a")
  ids.map(id => groups.group_of(replica, id).members.map(each => order[each.serial - 1]).sorted())
}

fn Session.replica_at(self, shelter: Str) -> Replica {
  replica_at(@simulation else panic("the shelters are named"), shelter)
}

test "whom accept joins never depends on who was registered first" (seed: u32) {
  var rng = random.new(seed)
  people = List.filled_by(rng.between(3, 10), _ => some_person(edit rng))
  var order = List.filled_by(people.size, at => Int(at))
  verbs: List<Str> = ["deny", "deny", "claim"]
  verdicts = List.filled_by(rng.between(1, 4), _ => (verbs[rng.below(3)], rng.sample(order, 2)))
  expected = groups_after_accept(people, verdicts, order)
  rng.shuffle(edit order)
  expect groups_after_accept(people, verdicts, order) == expected
}

// Staff at two shelters register people who are alike, and claim, deny and retract among them. The
// network is poor, so a claim may arrive before its registrations, or a retraction before its
// claim.
fn Session.do_some_work(edit self, edit rng: random.Rng) {
  for _ in 0..rng.between(4, 12) {
    shelter = ["a", "b"][rng.below(2)]
    replica = @replica_at(shelter)
    records = replica.changes.keys().filter(id => replica.has_registration(id))
    verdicts = replica.changes.keys().filter(id => replica.changes[id].subjects().size == 2)
    pair = rng.sample(records, min(records.size, 2)).map(id => "{id}").join(" ")
    command = match rng.below(10) {
      0 if records.size >= 2 => "deny {pair}"
      1..=2 if records.size >= 2 => "claim {pair}"
      3..=5 if not verdicts.is_empty() => "retract {verdicts[rng.below(verdicts.size)]}"
      else => "register {some_person(edit rng)}"
    }

    _ = @run_line("{shelter}: {command}")
    _ = @run_line("wait {rng.below(3)}")
  }
}

// Has each shelter accept several times, with work in between, and checks every answer with the
// session before and after it.
fn check_each_accept(seed: u32, check: fn(Session, Str, [Text], Session)) {
  var session = Session.new(seed), rng = random.new(seed)
  _ = session.run_line("shelters a b")
  _ = session.run_line("network loss=40 repeat=10 delay=1..6")
  for shelter in ["a", "b", "a", "b", "a"] {
    session.do_some_work(edit rng)
    before = copy session
    answers = session.run_line("{shelter}: accept")
    check(before, shelter, answers, session)
  }
}

fn are_in_one_group(replica: Replica, one: Id, another: Id) -> Bool {
  groups.group_of(replica, one).members.has(another)
}

test "accept never joins two people whom staff have denied or parted, through any chain" (
  seed: u32,
) {
  check_each_accept(seed, (before, shelter, _, after) => {
    (was, now) = (before.replica_at(shelter), after.replica_at(shelter))
    for id, action in was.changes {
      [first, second] = action.subjects() else continue
      says_apart = was.is_retracted(id) == (action is :same_person(_, _, _))
      if says_apart and not are_in_one_group(was, first, second) {
        expect not are_in_one_group(now, first, second)  // Rules 12 and 14.
      }
    }
  })
}

test "accept leaves to staff just the sets that the model does, for the same reasons" (seed: u32) {
  check_each_accept(seed, (before, shelter, answers, after) => {
    var by_hand = copy before
    expect answers == by_hand.accept_by_hand(shelter, "")
    expect after.changes_at(shelter) == by_hand.changes_at(shelter)
  })
}

test "accept never makes a group of more than five registrations" (seed: u32) {
  check_each_accept(seed, (before, shelter, _, after) => {
    earlier = groups.all_groups(before.replica_at(shelter)).map(group => group.members)
    for group in groups.all_groups(after.replica_at(shelter)) {
      if not earlier.has(group.members) { expect group.members.size <= 5 }  // Rule 15.
    }
  })
}
