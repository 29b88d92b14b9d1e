// Decides which of the surest matches `accept` claims, and which it leaves to staff. Matches that
// share a group, directly or through other matches, make a set. Claiming them would make one group
// of all its registrations, so a set is claimed whole or not at all.
import graph
import ./changes { Id }
import ./duplicates { Suggestion }
import ./groups
import ./replica { Replica }

const largest_group = 5

// Why a set is left to staff.
pub type Doubt = denial(Id) | retracted_claim(Id) | too_many(registrations: Size)

pub type Step = join(first: Id, second: Id) | leave(ids: List<Id>, Doubt)

// The steps are in the order of the pairs. A set that's left has one, in place of its first pair.
pub fn plan(replica: Replica, pairs: [Suggestion]) -> List<Step> {
  partners = partners_in(pairs)
  var steps = List<Step>(), judged = Set<Id>(), cleared = Set<Id>()
  for pair in pairs {
    if not judged.has(pair.first) {
      members = set_around(replica, partners, pair.first)
      judged.add_all(members)
      if doubt_about(replica, members) is some(doubt) {
        steps.push(:leave(members.keys().filter(id => partners.has(id)).sorted(), doubt))
      } else {
        cleared.add_all(members)
      }
    }

    if cleared.has(pair.first) { steps.push(:join(pair.first, pair.second)) }
  }

  steps
}

// For each registration that's in a pair, those that it's paired with.
fn partners_in(pairs: [Suggestion]) -> Map<Id, List<Id>> {
  var partners = Map<Id, List<Id>>()
  for pair in pairs {
    partners.get_or_insert(pair.first, []).push(pair.second)
    partners.get_or_insert(pair.second, []).push(pair.first)
  }

  partners
}

// The registrations that would be in this one's group if every pair were claimed.
fn set_around(replica: Replica, partners: Map<Id, List<Id>>, start: Id) -> Set<Id> {
  graph.reachable([start], id => groups.neighbors(replica, id) + (partners.get(id) else []))
}

// The first reason that applies, and of several denials or claims, the first by id.
fn doubt_about(replica: Replica, members: Set<Id>) -> Doubt? {
  between = changes_between_groups(replica, members)
  denials = between.filter(id => replica.denials.has(id) and not replica.is_retracted(id))
  if denials.min() is some(id) { return :denial(id) }

  // A claim between two groups has been retracted, or they'd be one.
  claims = between.filter(id => replica.changes[id] is :same_person(_, _, _))
  if claims.min() is some(id) { return :retracted_claim(id) }
  if members.size > largest_group { :too_many(members.size) } else { none }
}

// The claims and denials, retracted or not, that name two of these who are in different groups.
fn changes_between_groups(replica: Replica, members: Set<Id>) -> List<Id> {
  names = group_names(replica, members.keys())
  members.keys().flat_map(member => replica.changes_about(member).filter(id => {
    replica.changes[id].subjects()
      .any(other => members.has(other) and names[other] != names[member])
  }))
}

// For each member of these registrations' groups, its group's name.
fn group_names(replica: Replica, records: [Id]) -> Map<Id, Id> {
  var names = Map<Id, Id>()
  for group in groups.groups_of(replica, records) {
    for member in group.members { names[member] = group.name() }
  }

  names
}
