// Decides which of the surest matches `accept` claims, and which it leaves to staff. Matches that
// share a group, directly or through other matches, make a set. Claiming them would make one group
// of all its registrations, so a set is claimed whole or not at all.
import graph
import ./changes { Action, Id }
import ./duplicates { Suggestion }
import ./groups { are_linked }
import ./replica { Replica, was_retracted }

const largest_group = 5

// Why a set is left to staff.
pub type Doubt = denial(Id) | retracted_claim(Id) | too_many(registrations: Size)

pub type Step = join(first: Id, second: Id) | leave(ids: List<Id>, Doubt)

// It's a claim or a denial, retracted or not, about two of these who are in different groups.
spec fn is_between(changes: Map<Id, Action>, id: Id, members: Set<Id>) -> Bool {
  changes.get(id) is some(:same_person(first, second, _) | :different_people(first, second, _))
    and members.has(first)
    and members.has(second)
    and not are_linked(changes, first, second)
}

spec fn is_standing_denial(changes: Map<Id, Action>, id: Id) -> Bool {
  changes.get(id) is some(:different_people(_, _, _)) and not was_retracted(changes, id)
}

spec fn is_retracted_claim(changes: Map<Id, Action>, id: Id) -> Bool {
  changes.get(id) is some(:same_person(_, _, _)) and was_retracted(changes, id)
}

// The steps are in the order of the pairs. A set that's left has one, in place of its first pair.
pub fn plan(replica: Replica, pairs: [Suggestion]) -> List<Step> {
  claim every step in result {
    if step is :join(first, second) {
      any pair in pairs { pair.first == first and pair.second == second }
    }
  }

  partners = partners_in(pairs)
  var steps = List<Step>(), judged = Set<Id>(), cleared = Set<Id>()
  for pair in pairs {
    if not judged.has(pair.first) {
      members = set_around(replica, partners, pair.first)
      judged.add_all(members)
      if doubt_about(replica, members) is some(doubt) {
        steps.push(:leave(members.keys().filter(id => partners.has(id)).sorted(), doubt))
      } else {
        cleared.add_all(members)
      }
    }

    if cleared.has(pair.first) { steps.push(:join(pair.first, pair.second)) }
  }

  steps
}

// For each registration that's in a pair, those that it's paired with.
fn partners_in(pairs: [Suggestion]) -> Map<Id, List<Id>> {
  var partners = Map<Id, List<Id>>()
  for pair in pairs {
    partners.get_or_insert(pair.first, []).push(pair.second)
    partners.get_or_insert(pair.second, []).push(pair.first)
  }

  partners
}

// The registrations that would be in this one's group if every pair were claimed.
fn set_around(replica: Replica, partners: Map<Id, List<Id>>, start: Id) -> Set<Id> {
  graph.reachable([start], id => groups.neighbors(replica, id) + (partners.get(id) else []))
}

// The first reason that applies, and of several denials or claims, the first by id.
fn doubt_about(replica: Replica, members: Set<Id>) -> Doubt? {
  claim every id: Id {
    if is_between(replica.changes, id, members) and is_standing_denial(replica.changes, id) {
      result is some(:denial(named)) and named <= id
    }
  }

  claim every id: Id {
    if is_between(replica.changes, id, members) and is_retracted_claim(replica.changes, id) {
      result is some(:denial(_)) or (result is some(:retracted_claim(named)) and named <= id)
    }
  }

  // Whatever reason it gives is true.
  claim match result {
    some(:denial(id)) =>
      is_between(replica.changes, id, members) and is_standing_denial(replica.changes, id)
    some(:retracted_claim(id)) =>
      is_between(replica.changes, id, members) and is_retracted_claim(replica.changes, id)
    some(:too_many(count)) => count == members.size and count > 5
    none => members.size <= 5
  }

  between = changes_between_groups(replica, members)
  denials = between.filter(id => replica.denials.has(id) and not replica.is_retracted(id))
  if denials.min() is some(id) { return :denial(id) }

  claims = between.filter(id => not replica.denials.has(id) and replica.is_retracted(id))
  if claims.min() is some(id) { return :retracted_claim(id) }
  if members.size > largest_group { :too_many(members.size) } else { none }
}

// The claims and denials, retracted or not, that name two of these who are in different groups.
fn changes_between_groups(replica: Replica, members: Set<Id>) -> List<Id> {
  claim every id: Id { result.has(id) == is_between(replica.changes, id, members) }

  names = groups.names_of(replica, members.keys())
  about = members.keys().flat_map(member => copy replica.changes_about(member))
  prove every member in members {
    every id in replica.changes_about(member) { about.has(id) }
  }

  prove every id: Id {
    if is_between(replica.changes, id, members) { about.has(id) }
  } by {
    if replica.changes.get(id) is some(:same_person(first, _, _) | :different_people(first, _, _)) {
      prove members.keys().has(first)
      prove replica.changes_about(first).has(id)
    }
  }

  about.filter(id => {
    match replica.changes[id] {
      :same_person(first, second, _) | :different_people(first, second, _) =>
        members.has(first) and members.has(second) and names[first] != names[second]
      :register(_) | :retract(_) | :correct(_) => false
    }
  })
}
