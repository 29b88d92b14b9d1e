// Explains a group: the claims about its members, which of them it can't do without, and which go
// against a denial.
import ./changes { Action, Id }
import ./denials
import ./groups { Group }
import ./links { Links }
import ./replica { Replica, was_retracted }
import ./verdicts { Verdict }

pub type ClaimStatus =
  | only_link  // Retracting it would split the group.
  | backed_up  // Another chain of standing claims connects the same pair.
  | retracted(retractions: List<Id>)

pub type DenialStatus =
  | kept_apart
  | disputed(chain: List<Id>)  // The claims that lead from its first registration to its second.
  | retracted(retractions: List<Id>)

pub data Claim { verdict: Verdict, status: ClaimStatus }
pub data Denial { verdict: Verdict, status: DenialStatus }

// A standing denial, and the claims that lead from its first registration to its second.
pub data Dispute { denial: Verdict, chain: List<Id> }

// Every claim that names a member of the group, in order of their ids.
pub fn claims_about(replica: Replica, group: Group) -> List<Claim> {
  claims = claims_naming(replica, group)
  is_backed_up = Links.of(replica, group, claims).on_cycles()
  var found = List<Claim>()
  for at, verdict in take claims {
    status: ClaimStatus = if is_backed_up[at] {
      :backed_up
    } else if replica.is_retracted(verdict.id) {
      :retracted(retractions_of(replica, verdict.id))
    } else {
      :only_link
    }

    found.push(Claim { verdict, status })
  }

  found
}

fn claims_naming(replica: Replica, group: Group) -> List<Verdict> {
  ids = Set.of(group.members.flat_map(member => copy replica.changes_about(member))).keys().sorted()
  ids.filter_map(id => {
    action = replica.changes[id]
    if action is :same_person(_, _, _) { Verdict.of(id, action) } else { none }
  })
}

fn retractions_of(replica: Replica, verdict_id: Id) -> List<Id> {
  replica.changes_about(verdict_id).sorted()
}

// Every denial that names a member of the group, in order of their ids.
pub fn denials_about(replica: Replica, group: Group) -> List<Denial> {
  // It lists every one of them, and no other.
  claim every id: Id {
    denials.names_any(replica.changes, id, group.members)
      == any listed in result { listed.verdict.id == id }
  }

  claim every listed in result {
    listed.verdict.is_in(replica.changes)
      and (listed.status is :retracted(_)) == was_retracted(replica.changes, listed.verdict.id)
      and (listed.status is :disputed(_))
        == (not was_retracted(replica.changes, listed.verdict.id)
          and group.members.has(listed.verdict.first)
          and group.members.has(listed.verdict.second))
  }

  about = denials.about(replica, group.members)
  if about.is_empty() { return [] }
  claims = claims_naming(replica, group)
  links = Links.of(replica, group, claims)
  members = Set.of(group.members)
  about.map(denial => {
    status: DenialStatus = if replica.is_retracted(denial.id) {
      :retracted(retractions_of(replica, denial.id))
    } else if members.has(denial.first) and members.has(denial.second) {
      :disputed(links.shortest_chain(denial.first, denial.second).map(at => claims[at].id))
    } else {
      :kept_apart
    }

    Denial { verdict: denial, status }
  })
}

// Every denial that's disputed, in order of their ids.
pub fn disputes(replica: Replica) -> List<Dispute> {
  claim every listed in result { is_dispute(replica.changes, listed) }
  claim every id: Id {
    if denials.is_disputed(replica.changes, id) {
      any listed in result { listed.denial.id == id }
    }
  }

  named = replica.denials.keys().flat_map(id => replica.changes[id].subjects())
  touched = groups.groups_of(replica, named)
  var found = List<Dispute>()
  for at, group in touched {
    invariant every listed in found { is_dispute(replica.changes, listed) }
    invariant every id: Id {
      if denials.is_disputed(replica.changes, id)
          and any i in 0..at { denials.names_any(replica.changes, id, touched[i].members) } {
        any listed in found { listed.denial.id == id }
      }
    }

    found.append(disputes_in(replica, group))
  }

  prove every id: Id {
    if replica.changes.get(id) is some(:different_people(first, _, _)) { named.has(first) }
  } by {
    prove replica.denials.keys().has(id)
  }

  found.sort_with((a, b) => a.denial.id < b.denial.id)
  found
}

spec fn is_dispute(changes: Map<Id, Action>, listed: Dispute) -> Bool {
  listed.denial.is_in(changes) and denials.is_disputed(changes, listed.denial.id)
}

fn disputes_in(replica: Replica, group: Group) -> List<Dispute> {
  proved require any record: Id { groups.is_group_of(replica.changes, group, record) }
  claim every listed in result { is_dispute(replica.changes, listed) }
  claim every id: Id {
    if denials.is_disputed(replica.changes, id)
        and denials.names_any(replica.changes, id, group.members) {
      any listed in result { listed.denial.id == id }
    }
  }

  proof groups.links_are_an_equivalence(replica.changes)
  denials_about(replica, group).filter_map(listed => {
    :disputed(chain) = listed.status else return none
    Dispute { denial: listed.verdict, chain }
  })
}
