// A group's standing claims as a graph. A member goes by its position in the group, and a claim by
// its position in the list that the graph was made from.
import graph
import ./changes { Id }
import ./groups { Group }
import ./replica { Replica }
import ./verdicts { Verdict }

pub type Links {
  position: Map<Id, Size>,
  claim_count: Size,
  edges: List<Edge>,
  exits: List<List<Exit>>,  // For each member, in the order of the claims.
}

type Edge { first: Size, second: Size, claim_at: Size }

// An edge, as it's seen from one of its ends.
type Exit { to: Size, claim_at: Size }

// The claims are those that name the group's members. One that's retracted makes no edge.
pub fn Links.of(replica: Replica, group: Group, claims: [Verdict]) -> Links {
  var position = Map<Id, Size>()
  for at, member in group.members { position[member] = at }

  var edges = List<Edge>(), exits = List.filled(group.members.size, List<Exit>())
  for claim_at, made in claims {
    if replica.is_retracted(made.id) { continue }
    (first, second) = (position[made.first], position[made.second])
    edges.push(Edge { first, second, claim_at })
    exits[first].push(Exit { to: second, claim_at })
    exits[second].push(Exit { to: first, claim_at })
  }

  Links { position, claim_count: claims.size, edges, exits }
}

// For each claim, whether it stands and another chain also links its two registrations.
//
// Each edge that a spanning tree leaves out closes a cycle with the tree's path between its ends.
// Paths are collapsed once they've been climbed, so a large group takes about linear time.
pub fn Links.on_cycles(self) -> List<Bool> {
  (rank, tree) = @spanning_tree()
  in_tree = Set.of(tree.filter_map(branch => branch.claim_at))
  var is_on_cycle = List.filled(@claim_count, false), collapsed = graph.UnionFind.new()
  for edge in @edges {
    if in_tree.has(edge.claim_at) { continue }
    is_on_cycle[edge.claim_at] = true
    loop {
      // A set's root is its lowest rank, which is the top of a collapsed path.
      one = collapsed.find(rank[edge.first])
      another = collapsed.find(rank[edge.second])
      if one == another { break }
      deeper = max(one, another)
      is_on_cycle[tree[deeper].claim_at else panic("only rank 0 has no parent")] = true
      _ = collapsed.union(deeper, tree[deeper].parent_rank)
    }
  }

  is_on_cycle
}

// A spanning tree's entry for one member. A parent always has a lower rank than its children.
type Branch { parent_rank: Size, claim_at: Size? }

// Ranks the members breadth first. Returns each member's rank, and each rank's branch.
fn Links.spanning_tree(self) -> (Map<Size, Size>, List<Branch>) {
  var rank = Map<Size, Size>(), pending = Deque<Size>()
  var tree: List<Branch> = [Branch { parent_rank: 0, claim_at: none }]
  rank[0] = 0
  pending.push_back(0)
  while pending.pop_front() is some(member) {
    for exit in @exits[member] {
      if rank.has(exit.to) { continue }
      rank[exit.to] = tree.size
      tree.push(Branch { parent_rank: rank[member], claim_at: exit.claim_at })
      pending.push_back(exit.to)
    }
  }

  (rank, tree)
}

// The claims that lead from one member to another.
//
// The search is breadth first, and tries each member's claims in order. So of the shortest chains,
// it finds the one with the earliest first claim, then the earliest second, and so on.
pub fn Links.shortest_chain(self, from: Id, to: Id) -> List<Size> {
  (start, end) = (@position[from], @position[to])
  var way_back = List<Exit?>(), pending = Deque<Size>()
  way_back.grow_to(@exits.size, none)
  pending.push_back(start)
  while way_back[end] is none and pending.pop_front() is some(member) {
    for exit in @exits[member] {
      if way_back[exit.to] is not none { continue }
      way_back[exit.to] = Exit { to: member, claim_at: exit.claim_at }
      pending.push_back(exit.to)
    }
  }

  var chain = List<Size>(), member = end
  while member != start {
    back = way_back[member] else panic("a chain links any two members")
    chain.push(back.claim_at)
    member = back.to
  }

  chain.reversed()
}
