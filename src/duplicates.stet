// Says which pairs of groups are likely to be one person. src/census.stet finds them quickly.
import ./census { Census }
import ./changes { Id }
import ./denials
import ./likeness { Detail }
import ./replica { Replica }

// It has each group's first registration that has arrived, and the details that agree.
pub data Suggestion { first: Id, second: Id, agreeing: List<Detail> }

// Which of the likely pairs to look for. The surest agree in name, birth date and phone. There may
// be millions of others, so it would be too slow to find them all and then pick those out.
pub type Scope = every_pair | surest

// Whether two groups that agree in just these details are likely to be one person. The census only
// compares those that could pass this, so a wider rule also needs a wider search in `candidates`.
pub fn is_likely(agreeing: [Detail], is_either_undated: Bool, scope: Scope) -> Bool {
  match scope {
    :every_pair => agreeing.size >= 2 or (agreeing.has(:name) and is_either_undated)
    :surest => agreeing.size == Detail.all.size
  }
}

// The pairs with the most details that agree come first, and then they're in order of their ids.
pub fn likely(replica: Replica, scope: Scope = :every_pair) -> List<Suggestion> {
  claim every pair in result {
    not denials.are_kept_apart(replica.changes, pair.first, pair.second)
  }

  // The pairs with all three details are the same in either scope, and the surest has no others.
  claim if scope == :surest {
    every pair in result { is_all_three(pair.agreeing) }
  }

  claim if Census.of(replica) returns census {
    every pair: Suggestion {
      if is_all_three(pair.agreeing) {
        result.has(pair)
          == (census.fully_agree(pair.first, pair.second)
            and not denials.are_kept_apart(replica.changes, pair.first, pair.second))
      }
    }
  }

  var found = Census.of(replica).lookalikes(scope)
  found.retain(pair => denials.keeping_apart(replica, pair.first, pair.second) is none)
  found
}

pub spec fn is_all_three(agreeing: [Detail]) -> Bool { agreeing == [:name, :born, :phone] }

// The search for the surest pairs finds exactly those that a review lists with all three details.
pub proof fn surest_are_as_reviewed(replica: Replica, pair: Suggestion) {
  claim if likely(replica, :surest) returns surest and likely(replica) returns reviewed {
    surest.has(pair) == (reviewed.has(pair) and is_all_three(pair.agreeing))
  }
}
