// Explains a group: the claims about its members, which of them it can't do without, and which go
// against a denial.
import graph
import ./changes { Action, Id }
import ./denials
import ./groups { Group }
import ./replica { Replica, was_retracted }
import ./verdicts { Verdict }

pub type ClaimStatus =
  | only_link  // Retracting it would split the group.
  | backed_up  // Another chain of standing claims connects the same pair.
  | retracted(retractions: List<Id>)

pub type DenialStatus =
  | kept_apart
  | disputed(chain: List<Id>)  // The claims that lead from its first registration to its second.
  | retracted(retractions: List<Id>)

pub data Claim { verdict: Verdict, status: ClaimStatus }
pub data Denial { verdict: Verdict, status: DenialStatus }

// A standing denial, and the claims that lead from its first registration to its second.
pub data Dispute { denial: Verdict, chain: List<Id> }

// A standing claim, with its two registrations as positions in the group.
type Edge { ends: (Size, Size), claim_at: Size }

// Every claim that names a member of the group, in order of their ids.
pub fn claims_about(replica: Replica, group: Group) -> List<Claim> {
  ids = Set.of(group.members.flat_map(member => copy replica.changes_about(member))).keys().sorted()
  position = positions_in(group)

  var claims = List<Claim>(), edges = List<Edge>()
  for id in ids {
    :same_person(first, second, reason) = replica.changes[id] else continue
    var status = ClaimStatus.only_link
    if replica.is_retracted(id) {
      status = :retracted(replica.changes_about(id).sorted())
    } else {
      edges.push(Edge { ends: (position[first], position[second]), claim_at: claims.size })
    }

    claims.push(Claim { verdict: Verdict { id, kind: :same, first, second, reason }, status })
  }

  for at in claims_on_cycles(group.members.size, edges) { claims[at].status = :backed_up }
  claims
}

fn positions_in(group: Group) -> Map<Id, Size> {
  var position = Map<Id, Size>()
  for at, member in group.members { position[member] = at }
  position
}

// For each member, its edges in order, each as the member that it leads to and its claim.
fn exits_of(member_count: Size, edges: [Edge]) -> List<List<(Size, Size)>> {
  var exits = List.filled(member_count, List<(Size, Size)>())
  for edge in edges {
    exits[edge.ends.0].push((edge.ends.1, edge.claim_at))
    exits[edge.ends.1].push((edge.ends.0, edge.claim_at))
  }

  exits
}

// A spanning tree's entry for one member. A parent always has a lower rank than its children.
type Branch { parent_rank: Size, claim_at: Size? }

// Each edge that a spanning tree leaves out closes a cycle with the tree's path between its ends.
// Paths are collapsed once they've been climbed, so a large group takes about linear time.
fn claims_on_cycles(member_count: Size, edges: [Edge]) -> List<Size> {
  (rank, tree) = spanning_tree(member_count, edges)
  in_tree = Set.of(tree.filter_map(branch => branch.claim_at))
  var on_cycles = List<Size>(), collapsed = graph.UnionFind.new()
  for edge in edges {
    if in_tree.has(edge.claim_at) { continue }
    on_cycles.push(edge.claim_at)
    loop {
      // A set's root is its lowest rank, which is the top of a collapsed path.
      one = collapsed.find(rank[edge.ends.0])
      another = collapsed.find(rank[edge.ends.1])
      if one == another { break }
      deeper = max(one, another)
      on_cycles.push(tree[deeper].claim_at else panic("only rank 0 has no parent"))
      _ = collapsed.union(deeper, tree[deeper].parent_rank)
    }
  }

  on_cycles
}

// Ranks the members breadth first. Returns each member's rank, and each rank's branch.
fn spanning_tree(member_count: Size, edges: [Edge]) -> (Map<Size, Size>, List<Branch>) {
  exits = exits_of(member_count, edges)
  var rank = Map<Size, Size>(), pending = Deque<Size>()
  var tree: List<Branch> = [Branch { parent_rank: 0, claim_at: none }]
  rank[0] = 0
  pending.push_back(0)
  while pending.pop_front() is some(member) {
    for (other, claim_at) in exits[member] {
      if rank.has(other) { continue }
      rank[other] = tree.size
      tree.push(Branch { parent_rank: rank[member], claim_at })
      pending.push_back(other)
    }
  }

  (rank, tree)
}

// Every denial that names a member of the group, in order of their ids.
pub fn denials_about(replica: Replica, group: Group) -> List<Denial> {
  // It lists every one of them, and no other.
  claim every id: Id {
    denials.names_any(replica.changes, id, group.members)
      == any listed in result { listed.verdict.id == id }
  }

  claim every listed in result {
    listed.verdict.is_in(replica.changes)
      and (listed.status is :retracted(_)) == was_retracted(replica.changes, listed.verdict.id)
      and (listed.status is :disputed(_))
        == (not was_retracted(replica.changes, listed.verdict.id)
          and group.members.has(listed.verdict.first)
          and group.members.has(listed.verdict.second))
  }

  about = denials.about(replica, group.members)
  if about.is_empty() { return [] }
  links = Links.of(replica, group)
  members = Set.of(group.members)
  about.map(denial => {
    status: DenialStatus = if replica.is_retracted(denial.id) {
      :retracted(replica.changes_about(denial.id).sorted())
    } else if members.has(denial.first) and members.has(denial.second) {
      :disputed(links.shortest_chain(denial.first, denial.second))
    } else {
      :kept_apart
    }

    Denial { verdict: denial, status }
  })
}

// Every denial that's disputed, in order of their ids.
pub fn disputes(replica: Replica) -> List<Dispute> {
  claim every listed in result { is_dispute(replica.changes, listed) }
  claim every id: Id {
    if denials.is_disputed(replica.changes, id) {
      any listed in result { listed.denial.id == id }
    }
  }

  named = replica.denials.keys().flat_map(id => replica.changes[id].subjects())
  touched = groups.groups_of(replica, named)
  var found = List<Dispute>()
  for at, group in touched {
    invariant every listed in found { is_dispute(replica.changes, listed) }
    invariant every id: Id {
      if denials.is_disputed(replica.changes, id)
          and any i in 0..at { denials.names_any(replica.changes, id, touched[i].members) } {
        any listed in found { listed.denial.id == id }
      }
    }

    found.append(disputes_in(replica, group))
  }

  prove every id: Id {
    if replica.changes.get(id) is some(:different_people(first, _, _)) { named.has(first) }
  } by {
    prove replica.denials.keys().has(id)
  }

  found.sort_with((a, b) => a.denial.id < b.denial.id)
  found
}

spec fn is_dispute(changes: Map<Id, Action>, listed: Dispute) -> Bool {
  listed.denial.is_in(changes) and denials.is_disputed(changes, listed.denial.id)
}

fn disputes_in(replica: Replica, group: Group) -> List<Dispute> {
  proved require any record: Id { groups.is_group_of(replica.changes, group, record) }
  claim every listed in result { is_dispute(replica.changes, listed) }
  claim every id: Id {
    if denials.is_disputed(replica.changes, id)
        and denials.names_any(replica.changes, id, group.members) {
      any listed in result { listed.denial.id == id }
    }
  }

  proof groups.links_are_an_equivalence(replica.changes)
  denials_about(replica, group).filter_map(listed => {
    :disputed(chain) = listed.status else return none
    Dispute { denial: listed.verdict, chain }
  })
}

// A group's standing claims. Members go by their positions, and claims are in order of their ids.
type Links { position: Map<Id, Size>, claims: List<Id>, exits: List<List<(Size, Size)>> }

fn Links.of(replica: Replica, group: Group) -> Links {
  position = positions_in(group)
  standing = claims_about(replica, group).filter(made => made.status is not :retracted(_))
  edges = List.filled_by(standing.size, at => Edge {
    ends: (position[standing[at].verdict.first], position[standing[at].verdict.second]),
    claim_at: at,
  })

  Links {
    position,
    claims: standing.map(made => made.verdict.id),
    exits: exits_of(position.size, edges),
  }
}

// The search is breadth first, and tries each member's claims in order. So of the shortest chains,
// it finds the one with the lowest first claim, then the lowest second, and so on.
fn Links.shortest_chain(self, from: Id, to: Id) -> List<Id> {
  (start, end) = (@position[from], @position[to])
  var way_back = List<(Size, Size)?>(), pending = Deque<Size>()
  way_back.grow_to(@exits.size, none)
  pending.push_back(start)
  while way_back[end] is none and pending.pop_front() is some(member) {
    for (other, claim_at) in @exits[member] {
      if way_back[other] is not none { continue }
      way_back[other] = (member, claim_at)
      pending.push_back(other)
    }
  }

  var chain = List<Id>(), member = end
  while member != start {
    (previous, claim_at) = way_back[member] else panic("a chain links any two members")
    chain.push(@claims[claim_at])
    member = previous
  }

  chain.reversed()
}
