// Decides which of the surest matches `accept` claims, and which it leaves to staff. Matches that
// share a group, directly or through other matches, make a set. Claiming them would make one group
// of all its registrations, so a set is claimed whole or not at all.
import ./changes { Action, Id }
import ./duplicates { Suggestion }
import ./groups { are_linked }
import ./replica { Replica, was_retracted }

part proofs/acceptance

// The claims here and in proofs/acceptance say 5 and not this name, on purpose. Five is a rule in
// NOTES.md, so changing just this constant has to fail the proofs.
const largest_group = 5

// Why a set is left to staff.
pub type Doubt = denial(Id) | retracted_claim(Id) | too_many(registrations: Size)

pub type Step = join(first: Id, second: Id) | leave(ids: List<Id>, Doubt)

// It's a claim or a denial, retracted or not, about two of these who are in different groups.
spec fn is_between(changes: Map<Id, Action>, id: Id, members: Set<Id>) -> Bool {
  changes.get(id) is some(:same_person(first, second, _) | :different_people(first, second, _))
    and members.has(first)
    and members.has(second)
    and not are_linked(changes, first, second)
}

spec fn is_standing_denial(changes: Map<Id, Action>, id: Id) -> Bool {
  changes.get(id) is some(:different_people(_, _, _)) and not was_retracted(changes, id)
}

spec fn is_retracted_claim(changes: Map<Id, Action>, id: Id) -> Bool {
  changes.get(id) is some(:same_person(_, _, _)) and was_retracted(changes, id)
}

// The steps are in the order of the pairs. A set that's left has one, in place of its first pair.
pub fn plan(replica: Replica, pairs: [Suggestion]) -> List<Step> {
  claim every step in result {
    if step is :join(first, second) {
      any pair in pairs { pair.first == first and pair.second == second }
    }
  }

  claim every step in result {
    if step is :join(first, _) { is_cleared(replica.changes, pairs, first) }
  }

  partners = partners_in(pairs)
  var steps = List<Step>(), judged = Set<Id>(), cleared = Set<Id>()
  for pair in pairs {
    invariant every id in cleared { is_cleared(replica.changes, pairs, id) }

    if not judged.has(pair.first) {
      members = set_around(replica, partners, pair.first)
      judged.add_all(members)
      if doubt_about(replica, members) is some(doubt) {
        steps.push(:leave(members.keys().filter(id => partners.has(id)).sorted(), doubt))
      } else {
        prove is_whole(replica.changes, pairs, members)
        prove is_harmless(replica.changes, members)
        cleared.add_all(members)
      }
    }

    if cleared.has(pair.first) { steps.push(:join(pair.first, pair.second)) }
  }

  steps
}

// The later changes are the earlier ones, and claims that these steps call for: all of them, or as
// many as were saved before a crash. The claims on accept and Node.submit rule out any others.
spec fn follows(steps: [Step], earlier: Map<Id, Action>, later: Map<Id, Action>) -> Bool {
  (every id, action in earlier { later.get(id) == action }) and every id, action in later {
    earlier.has(id)
      or (action is :same_person(first, second, _) and steps.has(:join(first, second)))
  }
}

// Accept never joins the two registrations of a standing denial or of a retracted claim, through
// any chain.
pub proof fn never_overrules_staff(earlier: Replica, later: Replica, pairs: [Suggestion], id: Id) {
  claim if plan(earlier, pairs) returns steps
      and follows(steps, earlier.changes, later.changes)
      and (is_standing_denial(earlier.changes, id) or is_retracted_claim(earlier.changes, id))
      and earlier.changes[id] is :same_person(first, second, _)
        | :different_people(first, second, _)
      and not are_linked(earlier.changes, first, second) {
    not are_linked(later.changes, first, second)
  }

  if plan(earlier, pairs) returns steps
      and follows(steps, earlier.changes, later.changes)
      and earlier.changes.get(id)
        is some(:same_person(first, second, _) | :different_people(first, second, _)) {
    new_links_are_harmless(earlier, later.changes, pairs, steps, first, second)
    groups.links_are_an_equivalence(later.changes)
  }
}

// Any group that accept adds to ends up with at most five registrations.
pub proof fn never_makes_a_large_group(
  earlier: Replica,
  later: Replica,
  pairs: [Suggestion],
  record: Id,
  added: Id,
) {
  claim if plan(earlier, pairs) returns steps
      and follows(steps, earlier.changes, later.changes)
      and groups.group_of(later, record) returns group
      and group.members.has(added)
      and not are_linked(earlier.changes, record, added) {
    group.members.size <= 5
  }

  if plan(earlier, pairs) returns steps
      and follows(steps, earlier.changes, later.changes)
      and groups.group_of(later, record) returns group {
    new_links_are_harmless(earlier, later.changes, pairs, steps, record, added)
    prove every members: Set<Id> {
      if holds_group(later.changes, members, record) { group.members.size <= members.size }
    } by {
      // A group lists nobody twice, so it's no larger than a set that holds it.
      pigeonhole(group.members, member => member, members.keys())
    }
  }
}

// For each registration that's in a pair, those that it's paired with.
fn partners_in(pairs: [Suggestion]) -> Map<Id, List<Id>> {
  claim every pair in pairs {
    lists(result, pair.first, pair.second) and lists(result, pair.second, pair.first)
  }

  var partners = Map<Id, List<Id>>()
  for at, pair in pairs {
    invariant every done in pairs[..at] {
      lists(partners, done.first, done.second) and lists(partners, done.second, done.first)
    }

    partners.get_or_insert(pair.first, []).push(pair.second)
    partners.get_or_insert(pair.second, []).push(pair.first)
  }

  partners
}

// The registrations that would be in this one's group if every pair were claimed.
fn set_around(replica: Replica, partners: Map<Id, List<Id>>, start: Id) -> Set<Id> {
  claim result.has(start)
  claim every member in result { is_followed(replica.changes, partners, result, member) }

  var found = Set.of([start]), pending: List<Id> = [start]
  while pending.pop() is some(id) {
    invariant found.has(start)
    invariant every member in found {
      pending.has(member) or is_followed(replica.changes, partners, found, member)
    }

    next = groups.neighbors(replica, id) + (partners.get(id) else [])
    for at, other in next {
      invariant found.has(start), every i in 0..at { found.has(next[i]) }
      invariant every member in found {
        member == id or pending.has(member) or is_followed(replica.changes, partners, found, member)
      }

      if found.add(other) { pending.push(other) }
    }
  }

  found
}

// The first reason that applies, and of several denials or claims, the first by id.
fn doubt_about(replica: Replica, members: Set<Id>) -> Doubt? {
  claim every id: Id {
    if is_between(replica.changes, id, members) and is_standing_denial(replica.changes, id) {
      result is some(:denial(named)) and named <= id
    }
  }

  claim every id: Id {
    if is_between(replica.changes, id, members) and is_retracted_claim(replica.changes, id) {
      result is some(:denial(_)) or (result is some(:retracted_claim(named)) and named <= id)
    }
  }

  // Whatever reason it gives is true.
  claim match result {
    some(:denial(id)) =>
      is_between(replica.changes, id, members) and is_standing_denial(replica.changes, id)
    some(:retracted_claim(id)) =>
      is_between(replica.changes, id, members) and is_retracted_claim(replica.changes, id)
    some(:too_many(count)) => count == members.size and count > 5
    none => members.size <= 5
  }

  between = changes_between_groups(replica, members)
  denials = between.filter(id => replica.denials.has(id) and not replica.is_retracted(id))
  if denials.min() is some(id) { return :denial(id) }

  claims = between.filter(id => not replica.denials.has(id) and replica.is_retracted(id))
  if claims.min() is some(id) { return :retracted_claim(id) }
  if members.size > largest_group { :too_many(members.size) } else { none }
}

// The claims and denials, retracted or not, that name two of these who are in different groups.
fn changes_between_groups(replica: Replica, members: Set<Id>) -> List<Id> {
  claim every id: Id { result.has(id) == is_between(replica.changes, id, members) }

  names = groups.names_of(replica, members.keys())
  about = members.keys().flat_map(member => copy replica.changes_about(member))
  prove every member in members {
    every id in replica.changes_about(member) { about.has(id) }
  }

  prove every id: Id {
    if is_between(replica.changes, id, members) { about.has(id) }
  }

  about.filter(id => {
    match replica.changes[id] {
      :same_person(first, second, _) | :different_people(first, second, _) =>
        members.has(first) and members.has(second) and names[first] != names[second]
      :register(_) | :retract(_) | :correct(_) => false
    }
  })
}
